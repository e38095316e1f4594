// Finds the cheapest rests. A rest lists a state x and then commands u, such that the held
// quantities H x are at their setpoints, and (A - I) x + B u cancels the pushes E d.
import ./elimination { rounding }
import ./least_cost
import ./matrix { Matrix }
import ./riccati { Equation }

// In showing that every setpoint has a rest, the search's inverse of the conditions may be off by
// this part. It only has to show that an inverse exists, though it's usually off by about 1e-15.
const inverse_tolerance = 1e-3

// A rest that's returned is steered by, so it may only miss each of its conditions by this part of
// that condition's terms.
const rest_tolerance = 1e-9

// The cheapest rest is linear in the setpoints and the disturbances. Each column here is the rest
// for one unit of one of them.
pub data Rests { per_setpoint: Matrix, per_disturbance: Matrix }

// `held` is H and `pushes` is E. `cost_to_go` only sets the units of the search. Returns none if
// some setpoints have no rest, or rounding hides whether they do.
pub fn cheapest(feedback: Equation, cost_to_go: Matrix, held: Matrix, pushes: Matrix) -> Rests? {
  require cost_to_go.is_square(feedback.a.height)
  require held.width == feedback.a.height, pushes.height == feedback.a.height

  spec size = feedback.a.height + feedback.b.width

  claim if result is some(found) { found.per_setpoint.has_shape(size, held.height) }
  claim if result is some(found) { found.per_disturbance.has_shape(size, pushes.width) }
  claim if held.height == 0 and pushes.width == 0 { result is not none }
  claim if result is not none and held.height + pushes.width > 0 { is_beyond_doubt returned true }
  claim if result is some(found) and held.height + pushes.width > 0 {
    Rests.are_true(found, feedback, held, pushes) returned true
  }

  if held.height == 0 and pushes.width == 0 {
    nothing = Matrix.zeros(feedback.a.height + feedback.b.width, 0)
    return Rests { per_setpoint: nothing, per_disturbance: nothing }
  }

  // The cost to go usually gives the best units. But a state that only a trace of rounding joins to
  // any cost gets a vast one, and the search may then lose too many digits to be refined.
  conditions = Conditions(feedback, held, pushes)
  for rough_cost in [cost_to_go, feedback.q] {
    found = conditions.search(feedback, rough_cost) else continue
    if found.are_true(feedback, held, pushes) { return found }
  }

  none
}

// A rest z meets M z = s. There's a condition for each held quantity, and then one for each state.
type Conditions {
  held_count: Size,

  // M, which is [H 0; A - I, B], and [H 0; A B], which has the numbers that it was made from.
  matrix: Matrix,
  given: Matrix,

  // For each disturbance, the s that cancels one unit of its pushes with every setpoint at zero.
  cancelling_sides: Matrix,
}
  where held_count <= matrix.height
    and given.has_shape(matrix.height, matrix.width)
    and cancelling_sides.height == matrix.height

fn Conditions.new(feedback: Equation, held: Matrix, pushes: Matrix) -> Conditions {
  require held.width == feedback.a.height, pushes.height == feedback.a.height

  claim result.held_count == held.height and result.cancelling_sides.width == pushes.width
  claim result.matrix.width == feedback.a.height + feedback.b.width

  Equation { a, b, .. } = feedback
  holding = held.beside(Matrix.zeros(held.height, b.width))
  Conditions {
    held_count: held.height,
    matrix: holding.above(a.minus(Matrix.identity(a.height)).beside(b)),
    given: holding.above(a.beside(b)),
    cancelling_sides: Matrix.zeros(held.height, pushes.width).above(pushes.scaled(-1.0)),
  }
}

// Makes one try, in the units that `rough_cost` gives the states. Returns none unless it shows that
// every setpoint has a rest.
fn Conditions.search(self, feedback: Equation, rough_cost: Matrix) -> Rests? {
  require @matrix.width == feedback.a.height + feedback.b.width
  require rough_cost.is_square(feedback.a.height)

  claim if result is some(found) { found.per_setpoint.has_shape(@matrix.width, @held_count) }
  claim if result is some(found) {
    found.per_disturbance.has_shape(@matrix.width, @cancelling_sides.width)
  }

  claim if result is not none { is_beyond_doubt returned true }

  price = Matrix.block_diagonal(feedback.q, feedback.r)
  rough_price = Matrix.block_diagonal(rough_cost, feedback.r)
  found = try least_cost.solve(@matrix, @cancelling_sides, price, rough_price)
  if not is_beyond_doubt(@matrix, @given, found.per_condition) { return none }

  Rests {
    per_setpoint: found.per_condition.top_block(@matrix.width, 0, @held_count),
    per_disturbance: found.per_side,
  }
}

// Rounding can make conditions that clash seem to have a huge solution. But if I - M Z shrinks
// everything, then M Z has an inverse, and so M z = s has a solution for any s. This tests that
// for every M that's within rounding of the `given` numbers that it was made from.
fn is_beyond_doubt(conditions: Matrix, given: Matrix, inverse: Matrix) -> Bool {
  require given.has_shape(conditions.height, conditions.width)
  require inverse.has_shape(conditions.width, conditions.height)

  misses = Matrix.identity(conditions.height).minus(conditions.times(inverse)).magnitudes()
  doubt = given.magnitudes().times(inverse.magnitudes()).scaled(rounding)
  shrinks_everything(misses.scaled(1.0 / inverse_tolerance).plus(doubt))
}

// A matrix with no negative cells does so if it shrinks each of some positive weights. The search
// for those works in any units, where the Lyapunov test's squares could overflow.
fn shrinks_everything(sizes: Matrix) -> Bool {
  require sizes.is_square(sizes.height)

  // A change in one weight takes at most a round for each of the others to reach them all.
  var weights = List.filled(sizes.height, 1.0)
  for _ in 0..=sizes.height {
    next = sizes.apply(weights)
    if List.filled_by(next.size, i => next[i] < weights[i]).all(is_less => is_less) { return true }
    weights = next.map(weight => 1.0 + 2.0 * weight)
  }

  false
}

// Whether each column stays put under its pushes, with each held quantity at its setpoint. This
// checks the search, so it writes out the conditions for itself.
fn Rests.are_true(self, feedback: Equation, held: Matrix, pushes: Matrix) -> Bool {
  require held.width == feedback.a.height, pushes.height == feedback.a.height
  require @per_setpoint.has_shape(feedback.a.height + feedback.b.width, held.height)
  require @per_disturbance.has_shape(feedback.a.height + feedback.b.width, pushes.width)

  motion = feedback.a.minus(Matrix.identity(held.width)).beside(feedback.b)
  conditions = held.beside(Matrix.zeros(held.height, feedback.b.width)).above(motion)
  wanted = Matrix.block_diagonal(Matrix.identity(held.height), pushes.scaled(-1.0))
  rests = @per_setpoint.beside(@per_disturbance)
  misses = conditions.times(rests).minus(wanted)

  // A number that's smaller than this has lost digits, so it's allowed as much rounding as this is.
  least = F64.smallest_normal()
  terms = conditions.magnitudes().times(rests.magnitudes().at_least(least)).at_least(least)
  misses.magnitudes().is_below(terms.scaled(rest_tolerance))
}
