// Finds the z with the least cost zᵀ W z that meets the conditions M z = s, for several sides s at
// once. It knows nothing of plants, and its caller has to check the answers.
import ./elimination { Pivot, minus_or_zero, row_times_or_zero, times_or_zero }
import ./matrix { Matrix }

// Each refinement should double the digits that are right, so a few are enough.
const max_refinements = 6

// Each column is a z. Those of `per_condition` give one unit of one condition and none of the
// others, and those of `per_side` meet the sides that were asked for.
pub data Solutions { per_condition: Matrix, per_side: Matrix }

// `conditions` is M and `price` is W. `rough_price` only sets the units of the search. Returns none
// if the conditions clash, no z is the cheapest, or a number overflows.
pub fn solve(conditions: Matrix, sides: Matrix, price: Matrix, rough_price: Matrix) -> Solutions? {
  require sides.height == conditions.height
  require price.is_square(conditions.width), rough_price.is_square(conditions.width)

  claim if result is some(found) {
    found.per_condition.has_shape(conditions.width, conditions.height)
  }

  claim if result is some(found) { found.per_side.has_shape(conditions.width, sides.width) }

  all_sides = Matrix.identity(conditions.height).beside(sides)
  equations = conditions.beside(all_sides.scaled(-1.0))
  rough = try meeting(equations, rough_price)
  best = (try rough.refined(equations).cheapened(price)).refined(equations)
  if not best.columns.is_finite() { return none }
  Solutions { per_condition: best.per_condition(), per_side: best.per_side() }
}

// The search keeps each z as a column of one matrix, so that a step of elimination reaches them
// all. First comes a free direction for each unknown, which changes no condition, and is zeros once
// it's used up. Then come `per_condition` and `per_side`.
type Candidates { columns: Matrix, condition_count: Size }
  where columns.height + condition_count <= columns.width

fn Candidates.free_count(self) -> Size { @columns.height }

fn Candidates.per_condition(self) -> Matrix {
  claim result.has_shape(@columns.height, @condition_count)

  @columns.top_block(@columns.height, @free_count(), @free_count() + @condition_count)
}

fn Candidates.per_side(self) -> Matrix {
  claim result.has_shape(@columns.height, @columns.width - @free_count() - @condition_count)

  @columns.top_block(@columns.height, @free_count() + @condition_count, @columns.width)
}

// How much of each side each column is meant to meet, which is none for a free direction.
fn Candidates.shares(self) -> Matrix {
  claim result.has_shape(@columns.width - @free_count(), @columns.width)

  sides = @columns.width - @free_count()
  Matrix.zeros(sides, @free_count()).beside(Matrix.identity(sides))
}

// Meets the conditions at any cost. `equations` is [M -I -S], so it takes a z above its shares to
// what that z misses of each condition.
fn meeting(equations: Matrix, rough_price: Matrix) -> Candidates? {
  require rough_price.is_square(rough_price.height)
  require rough_price.height + equations.height <= equations.width

  claim if result is some(found) { found.columns.has_shape(rough_price.height, equations.width) }
  claim if result is some(found) { found.condition_count == equations.height }

  // Each condition uses up one free direction. The one that's cheapest for its effect loses the
  // fewest digits.
  scales = rough_price.positive_diagonal()
  units = List.filled_by(scales.height, j => scales.at(j, j).sqrt())
  var with_shares = Matrix.identity(equations.width)
  for i in 0..equations.height {
    misses = row_times_or_zero(equations.row(i), with_shares)
    pivot = try Pivot.largest_per_unit(misses, units)
    with_shares = pivot.eliminated_from(with_shares)
  }

  Candidates {
    columns: with_shares.top_block(units.size, 0, equations.width),
    condition_count: equations.height,
  }
}

// Follows each free direction that's left to where the cost stops falling.
fn Candidates.cheapened(take self, price: Matrix) -> Candidates? {
  require price.is_square(@columns.height)

  claim if result is some(found) { found.has_layout_of(old self) }

  (size, width) = (@free_count(), @columns.width)
  var columns = take @columns
  for j in 0..size {
    // The prover only finds this by a long search.
    invariant columns.has_shape(size, width)

    is_used_up = columns.at(j, j) == 0.0
    if is_used_up { continue }

    direction = List.filled_by(size, i => columns.at(i, j))
    slopes = row_times_or_zero(price.apply(direction), columns)
    if not (slopes[j] > 0.0) { return none }
    pivot = try Pivot.at(slopes, j)
    columns = pivot.eliminated_from(columns)
  }

  Candidates { columns, condition_count: @condition_count }
}

// If a pivot is just a trace of rounding, part of a z can cancel away. So this finds what each
// column misses of each condition, and takes off that much of the z that meets just that condition.
// A column that only misses by rounding is left exactly as it is.
fn Candidates.refined(take self, equations: Matrix) -> Candidates {
  require equations.has_shape(@condition_count, @columns.width)

  claim result.has_layout_of(old self)

  shares = @shares()
  var found = self
  for _ in 0..max_refinements {
    misses = times_or_zero(equations, found.columns.above(shares))
    if misses == Matrix.zeros(misses.height, misses.width) { break }

    found.columns = minus_or_zero(found.columns, times_or_zero(found.per_condition(), misses))
  }

  found
}

spec fn Candidates.has_layout_of(self, other: Candidates) -> Bool {
  @columns.has_shape(other.columns.height, other.columns.width)
    and @condition_count == other.condition_count
}
