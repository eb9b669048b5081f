// What else is known of each sample, such as its depth or its batch, and has to be held equal.

type Values = numbers(List<F64>) | labels(List<Text>)

pub type Covariate { pub readonly name: Text, values: Values }

// One number for each sample. It's fitted as a slope.
pub fn Covariate.numeric(take name: Text, numbers: [F64]) -> Covariate {
  Covariate { name, values: :numbers(copy numbers) }
}

// One label for each sample. Each label is fitted an effect of its own.
pub fn Covariate.labeled(take name: Text, labels: [Text]) -> Covariate {
  Covariate { name, values: :labels(copy labels) }
}

// Each case has the covariate's name.
pub type CovariateError = wrong_length(Text) | not_finite(Text) | name_already_used(Text)

CovariateError is Shown {
  fn text(self) -> Text {
    match self {
      :wrong_length(name) => "covariate {name} doesn't have exactly one value for each sample"
      :not_finite(name) => "covariate {name} has a value that isn't a finite number"
      :name_already_used(name) => "there's already a covariate named {name}"
    }
  }
}

// Why a study of this many samples can't have this covariate after the earlier ones, if it can't.
internal fn Covariate.refusal(self, earlier: [Covariate], size: Size) -> CovariateError? {
  if earlier.any(other => other.name == @name) { return :name_already_used(@name) }
  match @values {
    :numbers(numbers) if numbers.size != size => :wrong_length(@name)
    :labels(labels) if labels.size != size => :wrong_length(@name)
    :numbers(numbers) if not numbers.all(value => value.is_finite()) => :not_finite(@name)
    else => none
  }
}
