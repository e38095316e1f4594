import ./helpers { matrices_agree }

test "two unknowns share a sum by their prices, whatever the units of the search" {
  (sum, price) = (Matrix.of([[1.0, 1.0]]), Matrix.diagonal([1.0, 3.0]))
  rough_price = Matrix.diagonal([each(0.0, 1e-9, 1e9), 1.0])
  found = solve(sum, Matrix.of([[8.0, -4.0]]), price, rough_price) else panic("refused")
  expect matrices_agree(found.per_condition, Matrix.of([[0.75], [0.25]]), 1e-15)
  expect matrices_agree(found.per_side, Matrix.of([[6.0, -3.0], [2.0, -1.0]]), 1e-15)
}

test "conditions that can clash have no solutions" {
  twice = Matrix.of([[1.0, 1.0], [2.0, 2.0]])
  expect solve(twice, Matrix.zeros(2, 0), Matrix.identity(2), Matrix.identity(2)) is none
}

test "no solution is the cheapest if a free direction costs nothing" {
  price = Matrix.diagonal([1.0, 0.0])
  expect solve(Matrix.of([[1.0, 0.0]]), Matrix.zeros(1, 0), price, price) is none
}
