import ./helpers { letters, on_line }

fn message_for(covariates: [Covariate]) -> Text {
  _ = on_line([1.0, 2.0, 3.0, 4.0], "aabb").with_covariates(covariates) catch e { return "{e}" }
  "accepted"
}

fn depth() -> Covariate { Covariate.numeric("depth", [1.0, 2.0, 2.0, 5.0]) }

test "a study takes any number of covariates" {
  expect message_for([]) == "accepted"
  expect message_for([depth(), Covariate.labeled("batch", letters("xyxy"))]) == "accepted"
}

test "a covariate of the wrong length is refused by name" {
  size = each(0, 3, 5)
  age = each(
    Covariate.numeric("age", List.filled(size, 1.0)),
    Covariate.labeled("age", letters("x".repeat(size))),
  )

  expect message_for([depth(), age])
    == "covariate age doesn't have exactly one value for each sample"
}

test "so is one with a number that isn't finite" {
  age = Covariate.numeric("age", [1.0, 2.0, 3.0, each(0.0 / 0.0, F64.infinity(), -F64.infinity())])
  expect message_for([age, depth()]) == "covariate age has a value that isn't a finite number"
}

test "so is one whose name is already used, even by an earlier call" {
  again = each(depth(), Covariate.labeled("depth", letters("xyxy")))
  expect message_for([depth(), again]) == "there's already a covariate named depth"

  study = on_line([1.0, 2.0, 3.0, 4.0], "aabb").with_covariates([depth()])
  expect study.with_covariates([again]) fails :name_already_used("depth")
}
