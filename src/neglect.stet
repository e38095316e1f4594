// Finds the motions of x' = A x that the cost xᵀ Q x never notices. The best gain leaves those
// alone, so they have to die away by themselves. Checking the closed loop doesn't show that, since
// rounding gives them a cost near 1e-16, and that's enough to move a pole by 1e-8.
import ./cholesky
import ./elimination { Pivot, rounding, row_times_or_zero }
import ./matrix { Matrix }
import ./riccati { Equation }
import ./stability

// The search for evidence only works if its commands have about the right price. If they're too
// cheap, states that Q only sees through others get too little cost to go to show above rounding,
// and if they're too dear, a growing motion's cost swamps the rest. So it starts at the design's
// own cost to go, and makes the commands a million times dearer for each further try. The second
// try is for a slow plant or cheap effort, and the third for effort that's nearly free.
const price_tries = 3
const price_rise = 1e6

// Reserves, as multiples of the rounding of every later step. The small one only has to outweigh
// that rounding, and leaves the most of a faint cost. Where the cost to go has no room to spare in
// some direction, the reserve is all the evidence there is, and it takes the large one to clear the
// part in 10^13 that `cholesky.is_positive_definite` counts as zero.
const small_reserve = 4.0
const large_reserve = 400.0

pub fn ignores_lasting_motion(a: Matrix, q: Matrix) -> Bool {
  require a.is_square(a.height), q.is_square(a.height)

  if cholesky.is_positive_definite(q) { return false }

  unseen = unseen_states(a, q)
  terms = unseen.magnitudes().times(a.magnitudes()).times(unseen.magnitudes())
  not stability.is_stable_within(unseen.times(a).times(unseen), terms.scaled(rounding))
}

// Following Q through many steps magnifies rounding, until a motion with no cost can seem to have
// one. That's harmless if the motion grows, since the gain then stops it properly. So this asks for
// evidence that each steady or swinging motion that seemed to have a cost really has one.
// `cost` is the cost to go, and only sets the units of the search.
pub fn charges_steady_motions(a: Matrix, q: Matrix, cost: Matrix) -> Bool {
  require a.is_square(a.height), q.is_square(a.height), cost.is_square(a.height)

  if cholesky.is_positive_definite(q) { return true }

  // A plant that settles by itself has no steady motion to charge, so it needs no evidence.
  finds_evidence_at_some_price(a, q, cost) or stability.is_stable(a)
}

// Each try solves an equation in which every seen state has a command of its own, priced by R. Only
// `is_evidence` decides, so a further try can't let in a motion that has no cost.
fn finds_evidence_at_some_price(a: Matrix, q: Matrix, cost: Matrix) -> Bool {
  require a.is_square(a.height), q.is_square(a.height), cost.is_square(a.height)

  seen = Matrix.identity(a.height).minus(unseen_states(a, q))
  var search = Equation { a: seen.times(a), b: seen, q, r: cost.positive_diagonal() }
  for _ in 0..price_tries {
    if finds_evidence(search) { return true }
    search.r = search.r.scaled(price_rise)
  }

  // A state whose cost to go is just a trace of rounding spoils all those prices, but not Q's.
  search.r = q.positive_diagonal()
  finds_evidence(search)
}

// An equation's cost to go never falls by more than a step's cost. Taking off a reserve makes
// that hold with room to spare.
fn finds_evidence(equation: Equation) -> Bool {
  Equation { a, q, .. } = equation
  cost = equation.solve() else return false
  gain = equation.gain(cost) else never
  each_step = stability.rounding_bound(cost.positive_diagonal().plus(q), a, stability.no_error(a))
  reserve = stability.total_energy(equation.closed_loop(gain), each_step) else return false
  [small_reserve, large_reserve].any(times => is_evidence(a, q, cost, reserve.scaled(times)))
}

// With X as `cost` less `reserve`, tests that Q + Aᵀ X A - X is positive definite, by more than
// rounding could explain. A motion that neither grows nor shrinks leaves any xᵀ X x as it was, so
// then it has to have a cost.
fn is_evidence(a: Matrix, q: Matrix, cost: Matrix, reserve: Matrix) -> Bool {
  require a.is_square(a.height), q.is_square(a.height)
  require cost.is_square(a.height), reserve.is_square(a.height)

  potential = cost.minus(reserve)
  surplus = q.plus(potential.seen_through(a)).minus(potential)
  doubt = stability.rounding_bound(cost.plus(reserve).plus(q), a, stability.no_error(a))
  cholesky.is_positive_definite(surplus.minus(doubt))
}

// Returns a projection onto the states that no row of Q sees, now or after any number of steps.
fn unseen_states(a: Matrix, q: Matrix) -> Matrix {
  require a.is_square(a.height), q.is_square(a.height)

  claim result.is_square(a.height)

  size = a.height
  var unseen = Matrix.identity(size), views = q.rows()
  for _ in 0..size {
    invariant unseen.is_square(size) and every view in views { view.size == size }

    var later_views = List<List<F64>>()
    for view in views {
      // Following only what's new in a view keeps its digits when A is near the identity.
      news = Pivot.largest(row_times_or_zero(view, unseen)) else continue
      later_views.push(row_times_or_zero(news.weights, a))
      unseen = news.eliminated_from(unseen)
    }

    views = later_views
  }

  unseen
}
