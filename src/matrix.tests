import random
import ./helpers { Dimension, matrices_agree, random_matrix }

test "arithmetic matches sums done by hand" {
  wide = Matrix.of([[1.0, 2.0, 3.0], [4.0, 5.0, 6.0]])
  expect wide.transposed().rows() == [[1.0, 4.0], [2.0, 5.0], [3.0, 6.0]]
  expect wide.times(wide.transposed()).rows() == [[14.0, 32.0], [32.0, 77.0]]
  expect wide.top_block(2, 1, 3).beside(Matrix.zeros(2, 1)).rows()
    == [[2.0, 3.0, 0.0], [5.0, 6.0, 0.0]]
  expect wide.apply([1.0, 0.0, -2.0]) == [-5.0, -8.0]
  expect wide.scaled(3.0).minus(wide) == wide.plus(wide)
  expect Matrix.diagonal([1.0, 2.0]).seen_through(Matrix.of([[3.0], [4.0]])).rows() == [[41.0]]
}

test "a diagonal carries on from a matrix's corner" {
  wide = Matrix.of([[1.0, 2.0]])
  expect wide.with_diagonal([]) == wide
  expect wide.with_diagonal([3.0, 4.0]).rows()
    == [[1.0, 2.0, 0.0, 0.0], [0.0, 0.0, 3.0, 0.0], [0.0, 0.0, 0.0, 4.0]]
}

test "solving swaps rows to avoid a zero pivot" {
  swapped = Matrix.of([[0.0, 2.0], [4.0, 0.0]])
  expect swapped.solve(Matrix.identity(2)) == Matrix.of([[0.0, 0.25], [0.5, 0.0]])
}

test "a singular or infinite system has no solution" {
  expect Matrix.of([[1.0, 2.0], [2.0, 4.0]]).solve(Matrix.identity(2)) is none
  expect Matrix.diagonal([F64.infinity()]).solve(Matrix.identity(1)) is none
  expect Matrix.diagonal([1e-200]).solve(Matrix.diagonal([1e200])) is none
}

// A system that's nearly singular has a large solution, and rounding is in proportion to that.
fn expect_solution_to_fit(seed: u32, size: Size, columns: Size) {
  var rng = random.new(seed)
  left = random_matrix(edit rng, size, size)
  right = random_matrix(edit rng, size, columns)
  solution = left.solve(right) else panic("singular")
  largest = solution.magnitudes().rows().join([]).max() else panic("empty")
  expect matrices_agree(left.times(solution), right, 1e-13 * (1.0 + largest))
}

test "a solution satisfies its equation" (seed: u32, size: Dimension, columns: Dimension) {
  expect_solution_to_fit(seed, size, columns)
}

test "a nearly singular system's solution satisfies its equation" {
  expect_solution_to_fit(39898602, 3, 1)
}

test "a triangular root keeps what the other columns say, however tiny one is" (
  seed: u32,
  size: Dimension,
) {
  var rng = random.new(seed)
  var tall = random_matrix(edit rng, size + 2, size + 1)
  (faint, scale) = (rng.below(size + 1), 10.0.pow(F64(rng.between(-324, -300))))
  for i in 0..tall.height { tall.row(i)[faint] *= scale }

  root = tall.triangular()
  expect matrices_agree(root.transposed().times(root), tall.transposed().times(tall), 1e-13)
}
