// Turns a model in continuous time into one that moves in steps.
import ./matrix { Matrix }
import ./precise { Precise }

// For dx/dt = A x + B u, with u held for each period, returns the A and B of one step. They're the
// top rows of the exponential of [A B; 0 0] times the period. Returns none if they overflow.
pub fn sample(a: Matrix, b: Matrix, period: F64) -> (Matrix, Matrix)? {
  require a.is_square(b.height)

  states = a.height
  size = states + b.width
  rates = Matrix.filled_by(size, size, (i, j) => {
    if i >= states { 0.0 } else if j < states { a.at(i, j) } else { b.at(i, j - states) }
  })

  // A stiff model's sums cancel, and an F64's rounding of them would act as a small force from
  // outside. The design could then seem to steer a motion that no command reaches.
  step = try exponential(Precise.of(rates).scaled(period))
  (step.top_block(states, 0, states), step.top_block(states, states, size))
}

// Once a matrix's norm is at most a half, later terms of its series are below F64's precision.
const series_terms = 16

// Scaling and squaring. The identity is only added at the end, since it would round away a slow
// motion that was scaled down for the sake of a fast one.
fn exponential(matrix: Precise) -> Matrix? {
  require matrix.high.is_square(matrix.high.height)

  claim if result is some(power) { power.is_square(matrix.high.height) }

  if not matrix.high.is_finite() { return none }

  var small = copy matrix, halvings = 0
  while small.high.rows().any(row => row.sum(cell => cell.abs()) > 0.5) {
    small = small.scaled(0.5)
    halvings += 1
  }

  var change = copy small, term = copy small
  for k in 2..=series_terms {
    term = term.times(small).scaled(1.0 / F64(k))
    change = change.plus(term)
  }

  for _ in 0..halvings { change = change.scaled(2.0).plus(change.times(change)) }
  power = change.plus(Precise.of(Matrix.identity(matrix.high.height))).high
  if power.is_finite() { power } else { none }
}
