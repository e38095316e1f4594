test "a sum that cancels apart from rounding is exactly zero, and a small one isn't" {
  (left, right) = (Matrix.of([[0.1 + 0.2, 1e-20]]), Matrix.of([[0.3, 0.0]]))
  expect left.minus(right).at(0, 0) != 0.0
  expect minus_or_zero(left, right).rows() == [[0.0, 1e-20]]
  expect times_or_zero(Matrix.of([[1.0, -1.0]]), left.above(right)).rows() == [[0.0, 1e-20]]
  expect row_times_or_zero([1.0, -1.0], left.above(right)) == [0.0, 1e-20]
}

test "a pivot leaves every column with no effect, and uses up its own" {
  pivot = Pivot.largest([1.0, -4.0, 2.0]) else panic("no pivot")
  expect pivot.eliminated_from(Matrix.identity(3)).rows()
    == [[1.0, 0.0, 0.0], [0.25, 0.0, 0.5], [0.0, 0.0, 1.0]]
}

test "a pivot that's chosen per unit is among the columns that have one" {
  expect Pivot.largest_per_unit([1.0, -4.0, 99.0], [1.0, 8.0])?.column == 0
  expect Pivot.largest_per_unit([0.0, 0.0, 99.0], [1.0, 8.0]) is none
}

test "a row with no effect has no pivot" {
  expect Pivot.largest([0.0, -0.0]) is none and Pivot.largest([]) is none
}
