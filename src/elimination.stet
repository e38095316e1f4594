// Gaussian elimination in which a sum that cancels is exactly zero, so that rounding isn't mistaken
// for a pivot. Each function whose name ends in `or_zero` treats its sums in that way.
import math
import ./matrix { Matrix, size_of_terms }

// A sum that's no more than this part of its terms' sizes is taken to be zero.
pub const rounding = 1e-12

// One step of elimination, which clears a row that has an effect for each column of some matrix.
// `weights` is that row, divided by its effect at `column`.
pub type Pivot { column: Size, pub readonly weights: List<F64> } where column < weights.size

// Returns none if that column has no effect.
pub fn Pivot.at(effects: [F64], column: Size) -> Pivot? {
  require column < effects.size

  claim if result is some(pivot) { pivot.weights.size == effects.size }

  if effects[column] == 0.0 { return none }
  Pivot { column, weights: effects.map(effect => effect / effects[column]) }
}

// Chooses the column with the largest effect, or returns none if none has any.
pub fn Pivot.largest(effects: [F64]) -> Pivot? {
  claim if result is some(pivot) { pivot.weights.size == effects.size }

  Pivot.at(effects, try effects.find_max_by(effect => effect.abs()))
}

// Like `largest`, but it chooses among the columns that have a unit, by their effects per unit.
pub fn Pivot.largest_per_unit(effects: [F64], units: [F64]) -> Pivot? {
  require units.size <= effects.size

  claim if result is some(pivot) { pivot.weights.size == effects.size }

  sizes = List.filled_by(units.size, j => effects[j].abs() / units[j])
  Pivot.at(effects, try sizes.find_max_by(size => size))
}

// Takes from each column as much of the pivot's column as leaves it with no effect. The pivot's own
// column is used up, and becomes zeros.
pub fn Pivot.eliminated_from(self, matrix: Matrix) -> Matrix {
  require @weights.size == matrix.width

  claim result.has_shape(matrix.height, matrix.width)

  Matrix.filled_by(matrix.height, matrix.width, (i, j) => {
    dot_or_zero([matrix.at(i, j), matrix.at(i, @column)], [1.0, -@weights[j]])
  })
}

pub fn row_times_or_zero(row: [F64], matrix: Matrix) -> List<F64> {
  require row.size == matrix.height

  claim result.size == matrix.width

  columns = matrix.transposed()
  List.filled_by(columns.height, j => dot_or_zero(row, columns.row(j)))
}

pub fn times_or_zero(left: Matrix, right: Matrix) -> Matrix {
  require left.width == right.height

  claim result.has_shape(left.height, right.width)

  columns = right.transposed()
  Matrix.filled_by(left.height, right.width, (i, j) => dot_or_zero(left.row(i), columns.row(j)))
}

pub fn minus_or_zero(left: Matrix, right: Matrix) -> Matrix {
  require left.has_shape(right.height, right.width)

  claim result.has_shape(left.height, left.width)

  Matrix.filled_by(left.height, left.width, (i, j) => {
    dot_or_zero([left.at(i, j), right.at(i, j)], [1.0, -1.0])
  })
}

fn dot_or_zero(a: [F64], b: [F64]) -> F64 {
  require a.size == b.size

  sum = math.dot(a, b)
  if sum.abs() <= rounding * size_of_terms(a, b) { 0.0 } else { sum }
}
