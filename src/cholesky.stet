// Factors costs and covariances, which also tells whether a matrix can be one.
import ./matrix { Matrix }

// What rounding may leave in a cell of a matrix whose diagonal is 1. Without this allowance, noise
// that was worked out as g gᵀ would often be refused for a variance just below zero.
const rounding = 1e-13

// Returns S such that S Sᵀ is the matrix, with as many columns as the matrix has rank. Returns none
// unless the matrix is symmetric and positive semidefinite.
pub fn square_root(matrix: Matrix) -> Matrix? {
  require matrix.height == matrix.width

  claim if result is some(root) { root.height == matrix.height }

  size = matrix.height
  scales = List.filled_by(size, i => matrix.at(i, i).sqrt())

  // Scaling the diagonal to 1 makes the answer the same in any units. A negative diagonal, or a
  // zero one whose row isn't all zeros, leaves cells that aren't finite.
  var rest = Matrix.filled_by(size, size, (i, j) => {
    if matrix.at(i, j) == 0.0 { 0.0 } else { matrix.at(i, j) / scales[i] / scales[j] }
  })

  var columns = List<List<F64>>()
  for _ in 0..size {
    invariant rest.is_square(size) and every earlier in columns { earlier.size == size }

    pivot = largest_on_diagonal(rest)
    if not (rest.at(pivot, pivot) > rounding) { break }

    column = List.filled_by(size, i => rest.at(i, pivot) / rest.at(pivot, pivot).sqrt())
    rest = Matrix.filled_by(size, size, (i, j) => rest.at(i, j) - column[i] * column[j])
    columns.push(column)
  }

  if not rest.rows().all(row => row.all(cell => cell.abs() <= rounding)) { return none }
  Matrix.filled_by(size, columns.size, (i, j) => scales[i] * columns[j][i])
}

pub fn is_positive_definite(matrix: Matrix) -> Bool {
  require matrix.height == matrix.width

  square_root(matrix) is some(root) and root.width == matrix.height
}

fn largest_on_diagonal(matrix: Matrix) -> Int {
  require 0 < matrix.height, matrix.height == matrix.width

  claim 0 <= result < matrix.height

  var largest = 0
  for i in 0..matrix.height {
    if matrix.at(i, i) > matrix.at(largest, largest) { largest = i }
  }

  largest
}
