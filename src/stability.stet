// Checks that every motion of the loop x' = F x dies away, by Lyapunov's theorem: it does exactly
// when there's a positive energy xᵀ X x that falls at every step. A search proposes X and a
// separate test decides, so rounding in the search can only cause a refusal.
import ./cholesky
import ./matrix { Matrix }

// A sum that needs more than 2^40 steps belongs to a motion that shrinks by about a part in 10^11
// at each, which F64 can barely tell from one that doesn't shrink at all.
pub const max_doublings = 40

pub fn is_stable(motion: Matrix) -> Bool {
  require motion.is_square(motion.height)

  is_stable_within(motion, no_error(motion))
}

// The `error` of a loop whose cells are exact.
pub fn no_error(motion: Matrix) -> Matrix { Matrix.zeros(motion.height, motion.width) }

// Whether the loop is stable even if each of its cells is off by as much as that cell of `error`.
pub fn is_stable_within(closed_loop: Matrix, error: Matrix) -> Bool {
  require closed_loop.is_square(closed_loop.height), error.is_square(closed_loop.height)

  // No loop passes on the search's word alone.
  claim if result {
    any proposed: Matrix {
      proposed.is_square(closed_loop.height) and always_falls(proposed, closed_loop, error)
    }
  }

  rough = total_energy(closed_loop, Matrix.identity(closed_loop.height)) else return false
  if always_falls(rough, closed_loop, error) { return true }

  // Equal weights get lost in rounding if the states have very different units. The first attempt
  // shows each state's scale, so the second uses those as its weights.
  weights = Matrix.diagonal(List.filled_by(rough.height, i => rough.at(i, i)))
  total_energy(closed_loop, weights) is some(energy) and always_falls(energy, closed_loop, error)
}

// Adds up a state's weighted size over all later steps, doubling the number of steps each time.
pub fn total_energy(closed_loop: Matrix, weights: Matrix) -> Matrix? {
  require closed_loop.is_square(closed_loop.height), weights.is_square(closed_loop.height)

  claim if result is some(total) { total.is_square(closed_loop.height) }

  var energy = copy weights, power = copy closed_loop
  for _ in 0..max_doublings {
    longer = energy.plus(energy.seen_through(power))
    if not longer.is_finite() { return none }
    if longer == energy { return energy }
    energy = longer
    power = power.times(power)
  }

  none
}

// Tests that X and X - Fᵀ X F are both positive definite, by more than rounding could explain.
fn always_falls(energy: Matrix, closed_loop: Matrix, error: Matrix) -> Bool {
  require energy.is_square(energy.height),
    closed_loop.is_square(energy.height),
    error.is_square(energy.height)

  fall = energy.minus(energy.seen_through(closed_loop))
  cholesky.is_positive_definite(energy)
    and cholesky.is_positive_definite(fall.minus(rounding_bound(energy, closed_loop, error)))
}

// With s the square roots of X's diagonal and g = s + |F|ᵀ s, rounding moves cell (i, j) of
// X - Fᵀ X F by at most (n + 2) ε g[i] g[j]. If F's own error E has Eᵀ s <= d g, that adds at most
// d (2 + d) g[i] g[j]. Such an error is no greater than n times that bound's own diagonal.
pub fn rounding_bound(energy: Matrix, closed_loop: Matrix, error: Matrix) -> Matrix {
  require energy.is_square(energy.height),
    closed_loop.is_square(energy.height),
    error.is_square(energy.height)

  size = energy.height
  var reaches = List<F64>(), doubt = 0.0
  for j in 0..size {
    var reach = energy.at(j, j).sqrt(), stray = 0.0
    for i in 0..size {
      scale = energy.at(i, i).sqrt()
      reach += closed_loop.at(i, j).abs() * scale
      stray += error.at(i, j) * scale
    }

    reaches.push(reach)
    doubt = max(doubt, stray / reach)
  }

  precision = F64(size + 2) * F64.epsilon() + doubt * (2.0 + doubt)
  Matrix.diagonal(reaches.map(reach => F64(size) * precision * reach * reach))
}
