import random
import ./helpers { Dimension, matrices_agree, random_matrix }

test "a covariance of any rank is its root's square" (seed: u32, size: Dimension, rank: Dimension) {
  var rng = random.new(seed)
  factor = random_matrix(edit rng, size, rank)
  covariance = factor.times(factor.transposed())
  root = square_root(covariance) else panic("refused")
  expect root.width == min(size, rank)
  expect matrices_agree(root.times(root.transposed()), covariance, 1e-12)
}

test "a matrix that can't be a covariance has no root" {
  expect square_root(Matrix.of([[1.0, 2.0], [2.0, 1.0]])) is none
  expect square_root(Matrix.of([[1.0, 0.5], [0.4, 1.0]])) is none
  expect square_root(Matrix.of([[0.0, 1e-30], [1e-30, 1.0]])) is none
  expect square_root(Matrix.diagonal([1.0, each(-1e-30, F64.nan(), F64.infinity())])) is none
}

test "being definite doesn't depend on the units" {
  expect is_positive_definite(Matrix.of([[1e-40, 0.5], [0.5, 1e40]]))
  expect not is_positive_definite(Matrix.of([[1e-40, 1.0], [1.0, 1e40]]))
}

test "zero is semidefinite, but not definite" {
  expect square_root(Matrix.diagonal([0.0, 0.0]))?.width == 0
  expect not is_positive_definite(Matrix.diagonal([0.0, 1.0]))
}
