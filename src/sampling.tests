import ./helpers { matrices_agree }
import ./problem { InvalidInput, Model }

test "a mass on a spring is sampled exactly" {
  period = each(0.001, 1.0, 40.0)
  (sine, cosine) = (period.sin(), period.cos())
  model = Model.from_continuous([[0.0, 1.0], [-1.0, 0.0]], [[0.0], [1.0]], period)
  expect matrices_agree(Matrix.of(model.a), Matrix.of([[cosine, sine], [-sine, cosine]]), 1e-13)
  expect matrices_agree(Matrix.of(model.b), Matrix.of([[1.0 - cosine], [sine]]), 1e-13)
}

test "a very fast motion doesn't spoil a slow one" {
  model = Model.from_continuous([[-1e15, 0.0], [0.0, -1.0]], [[1e15], [1.0]], 1.0)
  left = (-1.0).exp()
  expect matrices_agree(Matrix.of(model.a), Matrix.diagonal([0.0, left]), 1e-14)
  expect matrices_agree(Matrix.of(model.b), Matrix.of([[1.0], [1.0 - left]]), 1e-14)
}

test "a model that can't be sampled is refused" {
  expect Model.from_continuous([[1.0, 2.0]], [[1.0]], 1.0) fails InvalidInput {
    what: "model.a",
    ..,
  }

  expect Model.from_continuous([[1.0]], [[1.0]], 0.0) fails InvalidInput { what: "period", .. }
  expect Model.from_continuous([[1e3]], [[1.0]], each(1.0, 1e308)) fails InvalidInput {
    flaw: :not_finite,
    ..,
  }
}

test "sampling keeps each command in its own column" {
  model = Model.from_continuous([[0.0, 1.0], [0.0, 0.0]], [[1.0, 0.0, 2.0], [0.0, 3.0, -1.0]], 2.0)
  expect model == Model { a: [[1.0, 2.0], [0.0, 1.0]], b: [[2.0, 6.0, 2.0], [0.0, 6.0, -2.0]] }
}
