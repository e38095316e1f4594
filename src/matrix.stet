// Dense matrices of floats. Shapes that don't match are a bug here, since a user's matrices are
// checked where they come in.
//
// A result's shape is claimed apart from its cells. Callers' indexes are proved from the shape, and
// `stet add` may not find it inside a claim about every cell.
import math

// A matrix as users write it, one list for each row.
pub type Rows = List<List<F64>>

pub type Matrix { pub readonly height: Size, pub readonly width: Size, cells: List<F64> }
  where cells.size == height * width

pub spec fn Matrix.cell(self, i: Int, j: Int) -> F64 { @cells.get(i * @width + j) else 0.0 }

pub fn Matrix.has_shape(self, height: Int, width: Int) -> Bool {
  @height == height and @width == width
}

pub fn Matrix.is_square(self, size: Int) -> Bool { @has_shape(size, size) }

// Whether the matrix is exactly the one that a user wrote as `rows`.
pub spec fn Matrix.has_rows(self, rows: [List<F64>]) -> Bool {
  @height == rows.size and every i, row in rows {
    row.size == @width and every j, value in row { identical(@cell(i, j), value) }
  }
}

// Whether the matrix has `rows` in its top left corner.
pub spec fn Matrix.starts_with_rows(self, rows: [List<F64>]) -> Bool {
  rows.size <= @height and every i, row in rows {
    row.size <= @width and every j, value in row { identical(@cell(i, j), value) }
  }
}

pub inline fn Matrix.filled_by(height: Size, width: Size, cell: fn(Int, Int) -> F64) -> Matrix {
  claim result.has_shape(height, width)
  claim every i in 0..height {
    every j in 0..width { identical(result.cell(i, j), cell(i, j)) }
  }

  var cells = List<F64>()
  cells.reserve(cell_count(height, width))
  for i in 0..height {
    invariant cells.size == i * width
    invariant every row in 0..i {
      every j in 0..width { identical(cells[row * width + j], cell(row, j)) }
    }

    for j in 0..width {
      invariant cells.size == i * width + j
      invariant every row in 0..i {
        every k in 0..width { identical(cells[row * width + k], cell(row, k)) }
      }

      invariant every k in 0..j { identical(cells[i * width + k], cell(i, k)) }

      cells.push(cell(i, j))
      prove identical(cells[i * width + j], cell(i, j))
    }
  }

  Matrix { height, width, cells }
}

fn cell_count(height: Size, width: Size) -> Size {
  count = height.checked_mul(width) else too_large()
  Size.of(count) else too_large()
}

fn too_large() -> never { panic("a matrix fits in memory") }

pub fn Matrix.of(rows: [List<F64>]) -> Matrix {
  proved require rows.all(row => row.size == rows[0].size)

  claim result.has_shape(rows.size, rows.first()?.size else 0)
  claim result.has_rows(rows)

  Matrix.of_width(rows.first()?.size else 0, rows)
}

// Like `of`, but it keeps its width if there are no rows.
pub fn Matrix.of_width(width: Size, rows: [List<F64>]) -> Matrix {
  proved require rows.all(row => row.size == width)

  claim result.has_shape(rows.size, width)
  claim result.has_rows(rows)

  var cells = List<F64>()
  for row in rows { cells.extend(row) }

  Matrix { height: rows.size, width, cells }
}

pub fn Matrix.diagonal(values: [F64]) -> Matrix {
  Matrix.filled_by(values.size, values.size, (i, j) => if i == j { values[i] } else { 0.0 })
}

pub fn Matrix.zeros(height: Size, width: Size) -> Matrix {
  Matrix { height, width, cells: List.filled(cell_count(height, width), 0.0) }
}

pub fn Matrix.identity(size: Size) -> Matrix { Matrix.diagonal(List.filled(size, 1.0)) }

pub fn Matrix.row(self, i: Int) -> edit [F64] {
  require 0 <= i < @height

  @cells.chunk(i, @width)
}

pub fn Matrix.at(self, i: Int, j: Int) -> F64 {
  require 0 <= i < @height, 0 <= j < @width

  @row(i)[j]
}

pub fn Matrix.rows(self) -> Rows {
  claim result.size == @height and result.all(row => row.size == @width)
  claim @has_rows(result)

  List.filled_by(@height, i => copy @row(i))
}

pub fn Matrix.is_finite(self) -> Bool { all_finite(@cells) }
pub fn all_finite(values: [F64]) -> Bool { values.all(value => value.is_finite()) }

pub fn Matrix.transposed(self) -> Matrix {
  claim result.has_shape(@width, @height)
  claim every i in 0..@width {
    every j in 0..@height { identical(result.cell(i, j), @cell(j, i)) }
  }

  Matrix.filled_by(@width, @height, (i, j) => @at(j, i))
}

pub fn Matrix.above(self, lower: Matrix) -> Matrix {
  require @width == lower.width

  height = Size.of(@height + lower.height) else too_large()
  Matrix { height, width: @width, cells: @cells + lower.cells }
}

pub fn Matrix.beside(self, right: Matrix) -> Matrix {
  require @height == right.height

  claim result.has_shape(@height, @width + right.width)

  @transposed().above(right.transposed()).transposed()
}

// Returns [U 0; 0 L].
pub fn Matrix.block_diagonal(upper: Matrix, lower: Matrix) -> Matrix {
  claim result.has_shape(upper.height + lower.height, upper.width + lower.width)

  top = upper.beside(Matrix.zeros(upper.height, lower.width))
  top.above(Matrix.zeros(lower.height, upper.width).beside(lower))
}

pub fn Matrix.top_block(self, height: Size, left: Size, right: Size) -> Matrix {
  require height <= @height, left <= right <= @width

  claim result.has_shape(height, right - left)
  claim every i in 0..height {
    every j in 0..right - left { identical(result.cell(i, j), @cell(i, left + j)) }
  }

  Matrix.filled_by(height, right - left, (i, j) => @at(i, left + j))
}

// Adds a row and a column for each value, which are zero except where they cross.
pub fn Matrix.with_diagonal(self, values: [F64]) -> Matrix {
  claim result.has_shape(@height + values.size, @width + values.size)
  claim result.is_with_diagonal(self, values)

  height = Size.of(@height + values.size) else too_large()
  width = Size.of(@width + values.size) else too_large()
  Matrix.filled_by(height, width, (i, j) => {
    if i < @height and j < @width {
      @at(i, j)
    } else if i - @height == j - @width {
      values[i - @height]
    } else {
      0.0
    }
  })
}

pub spec fn Matrix.is_with_diagonal(self, corner: Matrix, values: [F64]) -> Bool {
  @height == corner.height + values.size
    and @width == corner.width + values.size
    and every i in 0..@height {
      every j in 0..@width {
        (down, across) = (i - corner.height, j - corner.width)
        if down < 0 and across < 0 {
          identical(@cell(i, j), corner.cell(i, j))
        } else {
          identical(@cell(i, j), if down == across { values[down] } else { 0.0 })
        }
      }
    }
}

// Keeps just the diagonal, with 1 for each cell that isn't above zero. Of a cost, that gives a
// scale for every state, even one that costs nothing.
pub fn Matrix.positive_diagonal(self) -> Matrix {
  require @height == @width

  claim result.is_square(@height)

  Matrix.diagonal(List.filled_by(@height, i => if @at(i, i) > 0.0 { @at(i, i) } else { 1.0 }))
}

// Averages the matrix with its transpose, to undo the asymmetry that rounding leaves.
pub fn Matrix.symmetrized(self) -> Matrix {
  require @height == @width

  @plus(@transposed()).scaled(0.5)
}

pub fn Matrix.scaled(self, factor: F64) -> Matrix {
  Matrix { height: @height, width: @width, cells: @cells.map(cell => cell * factor) }
}

pub fn Matrix.magnitudes(self) -> Matrix {
  Matrix { height: @height, width: @width, cells: @cells.map(cell => cell.abs()) }
}

pub fn Matrix.at_least(self, floor: F64) -> Matrix {
  Matrix { height: @height, width: @width, cells: @cells.map(cell => max(cell, floor)) }
}

// Whether each cell is less than the other's, which a NaN never is.
pub fn Matrix.is_below(self, other: Matrix) -> Bool {
  require @height == other.height, @width == other.width

  for at, cell in @cells {
    if not (cell < other.cells[at]) { return false }
  }

  true
}

pub fn Matrix.plus(self, other: Matrix) -> Matrix {
  require @height == other.height, @width == other.width

  claim result.has_shape(@height, @width)

  Matrix.filled_by(@height, @width, (i, j) => @at(i, j) + other.at(i, j))
}

pub fn Matrix.minus(self, other: Matrix) -> Matrix {
  require @height == other.height, @width == other.width

  @plus(other.scaled(-1.0))
}

pub fn Matrix.times(self, other: Matrix) -> Matrix {
  require @width == other.height

  claim result.has_shape(@height, other.width)

  columns = other.transposed()
  Matrix.filled_by(@height, other.width, (i, j) => dot(@row(i), columns.row(j)))
}

// filled_by's proof can tell that two calls of this agree, but not two inlined copies of math.dot.
fn dot(a: [F64], b: [F64]) -> F64 {
  require a.size == b.size

  math.dot(a, b)
}

// What a dot product would be if none of its terms cancelled. Its rounding is in proportion to
// this. It's inline for elimination's sums of two terms, or a large design does half as much work
// again.
pub inline fn size_of_terms(weights: [F64], values: [F64]) -> F64 {
  require weights.size == values.size

  math.sum_of_pairs(weights, values, (weight, value) => (weight * value).abs())
}

pub fn Matrix.apply(self, vector: [F64]) -> List<F64> {
  require @width == vector.size

  claim result.size == @height
  claim every i in 0..@height { identical(result[i], math.dot(@row(i), vector)) }

  List.filled_by(@height, i => math.dot(@row(i), vector))
}

// Returns Fᵀ M F, where M is this matrix, which is symmetric. If M prices a state, the result
// prices the state that F turns into it.
pub fn Matrix.seen_through(self, f: Matrix) -> Matrix {
  require @height == @width, @width == f.height

  claim result.is_square(f.width)

  f.transposed().times(@times(f)).symmetrized()
}

// Solves M X = right by Gaussian elimination with partial pivoting. Returns none if M is singular,
// or a number overflows.
pub fn Matrix.solve(self, right: Matrix) -> Matrix? {
  require @height == @width, @height == right.height

  claim if result is some(answer) { answer.has_shape(right.height, right.width) }

  var left = copy self, solution = copy right
  for k in 0..@height {
    var pivot = k
    for i in k + 1..@height {
      if left.at(i, k).abs() > left.at(pivot, k).abs() { pivot = i }
    }

    if left.at(pivot, k) == 0.0 { return none }
    left.swap_rows(k, pivot)
    solution.swap_rows(k, pivot)
    for i in k + 1..@height {
      factor = left.at(i, k) / left.at(k, k)
      left.subtract_row(i, k, factor)
      solution.subtract_row(i, k, factor)
    }
  }

  for k in reverse 0..@height {
    for edit cell in solution.row(k) { cell /= left.at(k, k) }
    for i in 0..k { solution.subtract_row(i, k, left.at(i, k)) }
  }

  if left.is_finite() and solution.is_finite() { solution } else { none }
}

// Returns a square, upper triangular U such that Uᵀ U = Mᵀ M, by Givens rotations.
pub fn Matrix.triangular(self) -> Matrix {
  require @height >= @width

  claim result.is_square(@width)

  var rotated = copy self
  for k in 0..@width {
    // Going upward keeps the zeros of rows that are triangular already.
    for i in reverse k + 1..@height {
      if rotated.at(i, k) != 0.0 { rotated.rotate_to_zero(i, k) }
    }
  }

  Matrix { height: @width, width: @width, cells: rotated.cells[..@width * @width] }
}

// Rotates rows i and k, whose first k cells are zero, so that cell (i, k) is zero too.
fn Matrix.rotate_to_zero(edit self, i: Int, k: Int) {
  require 0 <= k < i < @height, k < @width

  (cosine, sine) = direction(@at(k, k), @at(i, k))
  for j in k..@width {
    upper = @at(k, j)
    lower = @at(i, j)
    @row(k)[j] = cosine * upper + sine * lower
    @row(i)[j] = cosine * lower - sine * upper
  }

  @row(i)[k] = 0.0
}

// Scales a point that isn't the origin to a length of 1.
fn direction(x: F64, y: F64) -> (F64, F64) {
  radius = x.hypot(y)
  (cosine, sine) = (x / radius, y / radius)
  if radius >= F64.smallest_normal() { return (cosine, sine) }

  // A radius this small has few digits, so these two would stretch the rows that they rotate. The
  // uncertainty of a state with no noise gets here after a few thousand steps.
  stretch = cosine.hypot(sine)
  (cosine / stretch, sine / stretch)
}

fn Matrix.swap_rows(edit self, i: Int, k: Int) {
  require 0 <= i < @height, 0 <= k < @height

  for j in 0..@width { @cells.swap(i * @width + j, k * @width + j) }
}

fn Matrix.subtract_row(edit self, target: Int, source: Int, factor: F64) {
  require 0 <= target < @height, 0 <= source < @height

  for j in 0..@width { @cells[target * @width + j] -= factor * @at(source, j) }
}
