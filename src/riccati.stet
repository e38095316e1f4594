// Finds the best feedback gain by iterating the discrete Riccati equation. The estimator's gain is
// the same problem with its matrices transposed.
import ./matrix { Matrix }
import ./stability

// The iteration has converged when a step changes no cell by more than this part of its scale.
const step_tolerance = 1e-9

// A cost that grows without end soon dwarfs any one step, so a whole leap must leave it in place
// too. This is looser because a leap adds up the rounding of all its steps.
const leap_tolerance = 1e-4

// Normally one leap converges and a second confirms it. Each corrects the rounding of the last, and
// should gain at least a digit, so there's no use in more leaps than an F64 has digits.
const max_leaps = 16

// Minimize the sum of xᵀ Q x + uᵀ R u over all steps of x' = A x + B u.
pub data Equation { a: Matrix, b: Matrix, q: Matrix, r: Matrix }
  where a.is_square(b.height) and q.is_square(b.height) and r.is_square(b.width)

// Returns the cost to go, P, at which the recurrence settles, or none if it doesn't.
pub fn Equation.solve(self) -> Matrix? {
  claim if result is some(solution) { solution.is_square(@a.height) }
  claim if result is some(solution) { @is_solved_by(solution) }

  var cost = copy @q
  for _ in 0..max_leaps {
    if @leap(cost) is some(limit) {
      if has_settled(cost, limit, leap_tolerance) and @is_solved_by(limit) { return limit }
      cost = limit
    } else {
      // If effort is nearly free, a leap may only work once the commands have a cost to act on.
      cost = try @step(cost)
    }
  }

  none
}

// Whether one more step of the recurrence leaves the cost where it is.
pub fn Equation.is_solved_by(self, cost: Matrix) -> Bool {
  require cost.is_square(@a.height)

  @step(cost) is some(next) and has_settled(cost, next, step_tolerance)
}

// K = (R + Bᵀ P B)⁻¹ Bᵀ P A, for the command u = -K x. This is none if the numbers overflow.
pub fn Equation.gain(self, cost: Matrix) -> Matrix? {
  require cost.is_square(@a.height)

  claim if result is some(gain) { gain.has_shape(@b.width, @a.height) }

  @r.plus(cost.seen_through(@b)).solve(@b.transposed().times(cost).times(@a))
}

pub fn Equation.closed_loop(self, gain: Matrix) -> Matrix {
  require gain.has_shape(@b.width, @a.height)

  @a.minus(@b.times(gain))
}

// Large gains that nearly cancel leave far more rounding in A - B K than its own size suggests.
pub fn Equation.is_stabilized_by(self, gain: Matrix) -> Bool {
  require gain.has_shape(@b.width, @a.height)

  terms = @a.magnitudes().plus(@b.magnitudes().times(gain.magnitudes()))
  error = terms.scaled(F64(@b.width + 1) * F64.epsilon())
  stability.is_stable_within(@closed_loop(gain), error)
}

// One step of the recurrence, written as a sum of costs so that rounding can't make it negative.
fn Equation.step(self, cost: Matrix) -> Matrix? {
  require cost.is_square(@a.height)

  claim if result is some(next) { next.is_square(@a.height) }

  gain = try @gain(cost)
  @q.plus(@r.seen_through(gain)).plus(cost.seen_through(@closed_loop(gain)))
}

// Runs the recurrence from `cost` to its limit. The change from `cost` follows a Riccati equation
// of its own, whose R includes what a command does to that cost. So it stays well conditioned even
// if effort is nearly free or a sensor nearly perfect.
fn Equation.leap(self, cost: Matrix) -> Matrix? {
  require cost.is_square(@a.height)

  claim if result is some(next) { next.is_square(@a.height) }

  change = Equation {
    a: @closed_loop(try @gain(cost)),
    b: @b,
    q: (try @step(cost)).minus(cost),
    r: @r.plus(cost.seen_through(@b)),
  }

  cost.plus(try change.iterate_by_doubling())
}

// The structure-preserving doubling algorithm. Round k gives step 2^k of the recurrence, so a model
// that's sampled far faster than it moves takes tens of rounds and not millions of steps.
fn Equation.iterate_by_doubling(self) -> Matrix? {
  claim if result is some(next) { next.is_square(@a.height) }

  identity = Matrix.identity(@a.height)
  var motion = copy @a, reach = @b.times(try @r.solve(@b.transposed())), cost = copy @q
  for _ in 0..stability.max_doublings {
    coupling = identity.plus(reach.times(cost))
    steered_motion = try coupling.solve(motion)
    longer = cost.plus(motion.transposed().times(cost).times(steered_motion)).symmetrized()
    if longer == cost { return cost }

    steered_reach = try coupling.solve(reach)
    reach = reach.plus(motion.times(steered_reach).times(motion.transposed())).symmetrized()
    motion = motion.times(steered_motion)
    cost = longer
  }

  none
}

// Each cell is judged on the scale of its own two states, so that a state in large units can't hide
// one in small units that's still moving. A state that costs nothing has no scale of its own, and
// is allowed the rounding that leaks in from the largest.
fn has_settled(cost: Matrix, next: Matrix, tolerance: F64) -> Bool {
  require cost.is_square(next.height), next.is_square(next.height)

  if not next.is_finite() { return false }

  scales = List.filled_by(next.height, i => next.at(i, i).abs().sqrt())
  var leak = 0.0
  for scale in scales { leak = max(leak, 1e-14 * scale) }
  for i, row_scale in scales {
    for j, column_scale in scales {
      allowed = tolerance * row_scale * column_scale + leak * (row_scale + column_scale)
      if not next.at(i, j).is_near(cost.at(i, j), allowed) { return false }
    }
  }

  true
}
