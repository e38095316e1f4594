// Steps of Gaussian elimination in which a sum that cancels is exactly zero, so that rounding isn't
// mistaken for a pivot.
import math
import ./matrix { Matrix }

// A sum that's no more than this part of its terms' sizes is taken to be zero.
pub const rounding = 1e-12

// Subtracts the pivot's column from each column, that column's weight times.
pub fn eliminated(matrix: Matrix, pivot: Size, weights: [F64]) -> Matrix {
  require pivot < matrix.width, weights.size == matrix.width

  Matrix.filled_by(matrix.height, matrix.width, (i, j) => {
    dot_or_zero([matrix.at(i, j), matrix.at(i, pivot)], [1.0, -weights[j]])
  })
}

pub fn product(row: [F64], matrix: Matrix) -> List<F64> {
  require row.size == matrix.height

  claim result.size == matrix.width

  columns = matrix.transposed()
  List.filled_by(columns.height, j => dot_or_zero(row, columns.row(j)))
}

pub fn times(left: Matrix, right: Matrix) -> Matrix {
  require left.width == right.height

  claim result.has_shape(left.height, right.width)

  columns = right.transposed()
  Matrix.filled_by(left.height, right.width, (i, j) => dot_or_zero(left.row(i), columns.row(j)))
}

pub fn minus(left: Matrix, right: Matrix) -> Matrix {
  require left.has_shape(right.height, right.width)

  claim result.has_shape(left.height, left.width)

  Matrix.filled_by(left.height, left.width, (i, j) => {
    dot_or_zero([left.at(i, j), right.at(i, j)], [1.0, -1.0])
  })
}

fn dot_or_zero(a: [F64], b: [F64]) -> F64 {
  require a.size == b.size

  sum = math.dot(a, b)
  if sum.abs() <= rounding * math.sum_of_pairs(a, b, (x, y) => (x * y).abs()) { 0.0 } else { sum }
}
