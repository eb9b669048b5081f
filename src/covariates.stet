// What else is known of each sample, such as its depth or its batch, and has to be held equal.

import ./numbering { number }
import ./regression { Column }

// A caller's number may be out by this share of itself, after a step or two of arithmetic.
const given_rounding = 4e-16

// A fit may lose this much of a column's value, which is at most 1.
const fitting_rounding = 1e-14

type Values = numbers(List<F64>) | labels(List<Text>)

pub type Covariate { pub readonly name: Text, values: Values }

// One number for each sample. It's fitted as a slope.
pub fn Covariate.numeric(take name: Text, numbers: [F64]) -> Covariate {
  Covariate { name, values: :numbers(copy numbers) }
}

// One label for each sample. Each label is fitted an effect of its own.
pub fn Covariate.labeled(take name: Text, labels: [Text]) -> Covariate {
  Covariate { name, values: :labels(copy labels) }
}

// Each case has the covariate's name.
pub type CovariateError = wrong_length(Text) | not_finite(Text) | name_already_used(Text)

CovariateError is Shown {
  fn text(self) -> Text {
    match self {
      :wrong_length(name) => "covariate {name} doesn't have exactly one value for each sample"
      :not_finite(name) => "covariate {name} has a value that isn't a finite number"
      :name_already_used(name) => "there's already a covariate named {name}"
    }
  }
}

internal spec fn Covariate.is_usable(self, size: Int) -> Bool {
  match @values {
    :numbers(numbers) => numbers.size == size and every value in numbers { value.is_finite() }
    :labels(labels) => labels.size == size
  }
}

// Why a study of this many samples can't have this covariate after the earlier ones, if it can't.
internal fn Covariate.refusal(self, earlier: [Covariate], size: Size) -> CovariateError? {
  claim (result is none) == (@is_usable(size) and every other in earlier { other.name != @name })

  if earlier.any(other => other.name == @name) { return :name_already_used(@name) }
  match @values {
    :numbers(numbers) if numbers.size != size => :wrong_length(@name)
    :labels(labels) if labels.size != size => :wrong_length(@name)
    :numbers(numbers) if not numbers.all(value => value.is_finite()) => :not_finite(@name)
    else => none
  }
}

// The columns that fit the covariates on just these samples.
internal fn columns_among(covariates: [Covariate], samples: [Size]) -> List<Column> {
  covariates.flat_map(covariate => match covariate.values {
    :numbers(numbers) => columns_for_numbers(samples.map(at => numbers[at]))
    :labels(labels) => columns_for_labels(number(samples.map(at => labels[at])).numbers)
  })
}

// The column is measured from the first number, in a unit that makes the largest step 1, so that
// the caller's unit and zero can't matter. A constant has none.
fn columns_for_numbers(numbers: [F64]) -> List<Column> {
  // Halving keeps the difference of two huge numbers finite.
  scale = if largest_in(numbers) > 1.0 { 0.5 } else { 1.0 }
  steps = numbers.map(value => scale * value - scale * numbers[0])
  unit = largest_in(steps)
  if unit == 0.0 { return [] }

  error = given_rounding * (scale * largest_in(numbers) / unit) + fitting_rounding
  [Column { values: steps.map(step => step / unit), doubt: error * F64(numbers.size).sqrt() }]
}

// The blocks' effects already stand for the first label's.
fn columns_for_labels(labels: [Size]) -> List<Column> {
  List.filled_by(Set.of(labels).size - 1, before => Column {
    values: labels.map(label => F64(Int(label == before + 1))),
    doubt: fitting_rounding * F64(labels.size).sqrt(),
  })
}

fn largest_in(numbers: [F64]) -> F64 {
  numbers.map(value => value.abs()).max() else panic("there are samples")
}
