import random
import ./helpers { Dimension, random_matrix }

test "a cost on position notices speed, in any units, but not the other way around" {
  cart = Matrix.of([[1.0, each(1e-30, 0.1, 1e30)], [0.0, 1.0]])
  expect not ignores_lasting_motion(cart, Matrix.diagonal([1.0, 0.0]))
  expect ignores_lasting_motion(cart, Matrix.diagonal([0.0, each(0.0, 1.0)]))
}

test "one view reveals every coupled state, however fast it's sampled" (
  seed: u32,
  size: Dimension,
) {
  var rng = random.new(seed)
  a = Matrix.identity(size).plus(random_matrix(edit rng, size, size).scaled(each(1.0, 1e-6)))
  view = random_matrix(edit rng, 1, size)
  expect not ignores_lasting_motion(a, view.transposed().times(view))
}

test "a bias that decays very slowly needs no cost" {
  biased = Matrix.of([[1.0, 0.0], [0.0, 1.0 - 1e-9]])
  expect not ignores_lasting_motion(biased, Matrix.diagonal([1.0, 0.0]))
}
