// Finds the cheapest rests. A rest lists a state x and then commands u, such that the held
// quantities H x are at their setpoints, and (A - I) x + B u cancels the pushes E d.
import ./elimination { Pivot, minus_or_zero, rounding, row_times_or_zero, times_or_zero }
import ./matrix { Matrix }
import ./riccati { Equation }

// The search is refused if it misses its conditions by this part. It's usually nearer 1e-15.
const tolerance = 1e-3

// A rest may miss each of its own conditions by this part of that condition's terms.
const rest_tolerance = 1e-9

// Each correction should double the digits that are right, so a few are enough.
const max_corrections = 6

// The cheapest rest is linear in the setpoints and the disturbances. Each column here is the rest
// for one unit of one of them.
pub data Rests { per_setpoint: Matrix, per_disturbance: Matrix }

// `held` is H and `pushes` is E. `cost_to_go` only sets the units of the search. Returns none if
// some setpoints have no rest, or rounding hides whether they do.
pub fn cheapest(feedback: Equation, cost_to_go: Matrix, held: Matrix, pushes: Matrix) -> Rests? {
  require cost_to_go.is_square(feedback.a.height)
  require held.width == feedback.a.height, pushes.height == feedback.a.height

  spec size = feedback.a.height + feedback.b.width

  claim if result is some(found) { found.per_setpoint.has_shape(size, held.height) }
  claim if result is some(found) { found.per_disturbance.has_shape(size, pushes.width) }
  claim if held.height == 0 and pushes.width == 0 { result is not none }
  claim if result is not none and held.height + pushes.width > 0 { is_beyond_doubt returned true }
  claim if result is some(found) and held.height + pushes.width > 0 {
    Rests.are_true(found, feedback, held, pushes) returned true
  }

  Equation { a, b, q, r } = feedback
  if held.height == 0 and pushes.width == 0 {
    nothing = Matrix.zeros(a.height + b.width, 0)
    return Rests { per_setpoint: nothing, per_disturbance: nothing }
  }

  conditions = below_held(held, a.minus(Matrix.identity(a.height)), b)
  (count, unknowns) = (conditions.height, conditions.width)

  // The first sides ask for one unit of each condition in turn, and the others cancel the pushes.
  cancelled = Matrix.zeros(held.height, pushes.width).above(pushes.scaled(-1.0))
  sides = Matrix.identity(count).beside(cancelled)

  // The cost to go usually gives the best units. But a state that only a trace of rounding joins to
  // any cost gets a vast one, and the search may then lose too many digits to be corrected.
  for weight in [cost_to_go, q] {
    units = joined(weight, r).positive_diagonal()
    rests = least_costly(conditions, sides, joined(q, r), units) else continue
    inverse = rests.top_block(unknowns, 0, count)
    if not is_beyond_doubt(conditions, below_held(held, a, b), inverse) { continue }

    found = Rests {
      per_setpoint: rests.top_block(unknowns, 0, held.height),
      per_disturbance: rests.top_block(unknowns, count, rests.width),
    }

    if found.are_true(feedback, held, pushes) { return found }
  }

  none
}

// Whether each column stays put under its pushes, with each held quantity at its setpoint.
fn Rests.are_true(self, feedback: Equation, held: Matrix, pushes: Matrix) -> Bool {
  require held.width == feedback.a.height, pushes.height == feedback.a.height
  require @per_setpoint.has_shape(feedback.a.height + feedback.b.width, held.height)
  require @per_disturbance.has_shape(feedback.a.height + feedback.b.width, pushes.width)

  conditions = below_held(held, feedback.a.minus(Matrix.identity(held.width)), feedback.b)
  rests = @per_setpoint.beside(@per_disturbance)
  misses = conditions.times(rests).minus(joined(Matrix.identity(held.height), pushes.scaled(-1.0)))

  // A number that's smaller than this has lost digits, so it's allowed as much rounding as this is.
  least = F64.smallest_normal()
  terms = conditions.magnitudes().times(rests.magnitudes().at_least(least)).at_least(least)
  misses.magnitudes().is_below(terms.scaled(rest_tolerance))
}

// Returns [H 0; A B].
fn below_held(held: Matrix, a: Matrix, b: Matrix) -> Matrix {
  require a.has_shape(b.height, held.width)

  claim result.has_shape(held.height + a.height, a.width + b.width)

  held.beside(Matrix.zeros(held.height, b.width)).above(a.beside(b))
}

// Returns [U 0; 0 L], such as one cost for a state and commands together.
fn joined(upper: Matrix, lower: Matrix) -> Matrix {
  claim result.has_shape(upper.height + lower.height, upper.width + lower.width)

  below_held(upper, Matrix.zeros(lower.height, upper.width), lower)
}

// For each column s of `sides`, finds the z with the least zᵀ W z such that M z = s. The first
// sides have to be the identity.
fn least_costly(conditions: Matrix, sides: Matrix, price: Matrix, units: Matrix) -> Matrix? {
  require sides.height == conditions.height, sides.width >= sides.height
  require price.is_square(conditions.width), units.is_square(conditions.width)

  claim if result is some(found) { found.has_shape(conditions.width, sides.width) }

  size = conditions.width
  equations = conditions.beside(sides.scaled(-1.0))

  // Each column lists a z and then how much of each side it meets. The first `size` columns meet
  // none, so they're the directions in which z is still free. Each condition uses up one of those.
  spans = List.filled_by(size, j => units.at(j, j).sqrt())
  var solutions = Matrix.identity(equations.width)
  for i in 0..equations.height {
    invariant solutions.is_square(equations.width) and size <= equations.width

    // The direction that's cheapest for its effect loses the fewest digits.
    pivot = try Pivot.largest_per_unit(row_times_or_zero(equations.row(i), solutions), spans)
    solutions = pivot.eliminated_from(solutions)
  }

  // Each direction that's left is then followed to where the cost stops falling.
  var found = corrected(solutions.top_block(size, 0, solutions.width), equations)
  for j in 0..size {
    // The prover only finds this by a long search.
    invariant found.has_shape(size, equations.width)

    if found.at(j, j) == 0.0 { continue }

    slopes = row_times_or_zero(price.apply(List.filled_by(size, i => found.at(i, j))), found)
    if not (slopes[j] > 0.0) { return none }
    found = (try Pivot.at(slopes, j)).eliminated_from(found)
  }

  found = corrected(found, equations)
  if found.is_finite() { found.top_block(size, size, found.width) } else { none }
}

// If a pivot is just a trace of rounding, part of a z can cancel away. So this finds what each
// column misses of each condition, and takes off that much of the z that meets just that condition.
// A column that only misses by rounding is left exactly as it is.
fn corrected(take rough: Matrix, equations: Matrix) -> Matrix {
  require rough.width == equations.width, rough.height + equations.height <= rough.width

  claim result.has_shape((old rough).height, equations.width)

  (size, width) = (rough.height, rough.width)
  shares = Matrix.zeros(width - size, size).beside(Matrix.identity(width - size))
  var found = rough
  for _ in 0..max_corrections {
    misses = times_or_zero(equations, found.above(shares))
    if misses == Matrix.zeros(misses.height, width) { break }

    found = minus_or_zero(
      found,
      times_or_zero(found.top_block(size, size, size + equations.height), misses),
    )
  }

  found
}

// Rounding can make conditions that clash seem to have a huge solution. But if I - M Z shrinks
// everything, then M Z has an inverse, and so M z = s has a solution for any s. This tests that
// for every M that's within rounding of the `given` numbers that it was made from.
fn is_beyond_doubt(conditions: Matrix, given: Matrix, inverse: Matrix) -> Bool {
  require given.has_shape(conditions.height, conditions.width)
  require inverse.has_shape(conditions.width, conditions.height)

  misses = Matrix.identity(conditions.height).minus(conditions.times(inverse)).magnitudes()
  doubt = given.magnitudes().times(inverse.magnitudes()).scaled(rounding)
  shrinks_everything(misses.scaled(1.0 / tolerance).plus(doubt))
}

// A matrix with no negative cells does so if it shrinks each of some positive weights. The search
// for those works in any units, where the Lyapunov test's squares could overflow.
fn shrinks_everything(sizes: Matrix) -> Bool {
  require sizes.is_square(sizes.height)

  // A change in one weight takes at most a round for each of the others to reach them all.
  var weights = List.filled(sizes.height, 1.0)
  for _ in 0..=sizes.height {
    next = sizes.apply(weights)
    if List.filled_by(next.size, i => next[i] < weights[i]).all(is_less => is_less) { return true }
    weights = next.map(weight => 1.0 + 2.0 * weight)
  }

  false
}
