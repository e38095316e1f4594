// Finds the motions of x' = A x that the cost xᵀ Q x never notices. The best gain leaves those
// alone, so they have to die away by themselves. Checking the closed loop doesn't show that, since
// rounding gives them a cost near 1e-16, and that's enough to move a pole by 1e-8.
import ./cholesky
import ./elimination { Pivot, rounding, row_times_or_zero }
import ./matrix { Matrix }
import ./riccati { Equation }
import ./stability

pub fn ignores_lasting_motion(a: Matrix, q: Matrix) -> Bool {
  require a.is_square(a.height), q.is_square(a.height)

  if cholesky.is_positive_definite(q) { return false }

  unseen = unseen_states(a, q)
  terms = unseen.magnitudes().times(a.magnitudes()).times(unseen.magnitudes())
  not stability.is_stable_within(unseen.times(a).times(unseen), terms.scaled(rounding))
}

// Following Q through many steps magnifies rounding, until a motion with no cost can seem to have
// one. That's harmless if the motion grows, since the gain then stops it properly. So this asks for
// evidence that each steady or swinging motion that seemed to have a cost really has one.
// `cost` is the cost to go, and only sets the units of the search.
pub fn charges_steady_motions(a: Matrix, q: Matrix, cost: Matrix) -> Bool {
  require a.is_square(a.height), q.is_square(a.height), cost.is_square(a.height)

  if cholesky.is_positive_definite(q) { return true }

  // The search gives each seen state a command of its own. The slower the plant, the more those
  // commands have to cost.
  seen = Matrix.identity(a.height).minus(unseen_states(a, q))
  var search = Equation { a: seen.times(a), b: seen, q, r: scales(cost) }
  for _ in 0..3 {
    if finds_evidence(search) { return true }
    search.r = search.r.scaled(1e6)
  }

  // A state whose cost to go is just a trace of rounding spoils those units, so this tries Q's. And
  // a plant that settles by itself has no steady motion to charge.
  search.r = scales(q)
  finds_evidence(search) or stability.is_stable(a)
}

// An equation's cost to go never falls by more than a step's cost. Taking off a reserve, which is
// a few times the rounding of every later step, makes that hold with room to spare.
fn finds_evidence(equation: Equation) -> Bool {
  Equation { a, q, .. } = equation
  cost = equation.solve() else return false
  gain = equation.gain(cost) else never
  each_step = stability.rounding_bound(scales(cost).plus(q), a, a.scaled(0.0))
  reserve = stability.total_energy(equation.closed_loop(gain), each_step) else return false
  [4.0, 400.0].any(times => is_evidence(a, q, cost, reserve.scaled(times)))
}

// With X as `cost` less `reserve`, tests that Q + Aᵀ X A - X is positive definite, by more than
// rounding could explain. A motion that neither grows nor shrinks leaves any xᵀ X x as it was, so
// then it has to have a cost.
fn is_evidence(a: Matrix, q: Matrix, cost: Matrix, reserve: Matrix) -> Bool {
  require a.is_square(a.height), q.is_square(a.height)
  require cost.is_square(a.height), reserve.is_square(a.height)

  potential = cost.minus(reserve)
  surplus = q.plus(potential.seen_through(a)).minus(potential)
  doubt = stability.rounding_bound(cost.plus(reserve).plus(q), a, a.scaled(0.0))
  cholesky.is_positive_definite(surplus.minus(doubt))
}

// The diagonal of a cost, with 1 for each state that costs nothing.
pub fn scales(cost: Matrix) -> Matrix {
  require cost.is_square(cost.height)

  claim result.is_square(cost.height)

  Matrix.diagonal(List.filled_by(cost.height, i => {
    if cost.at(i, i) > 0.0 { cost.at(i, i) } else { 1.0 }
  }))
}

// Returns a projection onto the states that no row of Q sees, now or after any number of steps.
fn unseen_states(a: Matrix, q: Matrix) -> Matrix {
  require a.is_square(a.height), q.is_square(a.height)

  claim result.is_square(a.height)

  size = a.height
  var unseen = Matrix.identity(size), views = q.rows()
  for _ in 0..size {
    invariant unseen.is_square(size) and every view in views { view.size == size }

    var later_views = List<List<F64>>()
    for view in views {
      // Following only what's new in a view keeps its digits when A is near the identity.
      news = Pivot.largest(row_times_or_zero(view, unseen)) else continue
      later_views.push(row_times_or_zero(news.weights, a))
      unseen = news.eliminated_from(unseen)
    }

    views = later_views
  }

  unseen
}
