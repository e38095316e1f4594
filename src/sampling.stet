// Turns a model in continuous time into one that moves in steps.
import ./matrix { Matrix }

// For dx/dt = A x + B u, with u held for each period, returns the A and B of one step. They're the
// top rows of the exponential of [A B; 0 0] times the period. Returns none if they overflow.
pub fn sample(a: Matrix, b: Matrix, period: F64) -> (Matrix, Matrix)? {
  require a.is_square(b.height)

  states = a.height
  size = states + b.width
  rates = Matrix.filled_by(size, size, (i, j) => {
    if i >= states { 0.0 } else if j < states { a.at(i, j) } else { b.at(i, j - states) }
  })

  step = try exponential(rates.scaled(period))
  (step.top_block(states, 0, states), step.top_block(states, states, size))
}

// Once a matrix's norm is at most a half, later terms of its series are below F64's precision.
const series_terms = 16

// Scaling and squaring. The identity is only added at the end, since it would round away a slow
// motion that was scaled down for the sake of a fast one.
fn exponential(matrix: Matrix) -> Matrix? {
  require matrix.is_square(matrix.height)

  claim if result is some(power) { power.is_square(matrix.height) }

  if not matrix.is_finite() { return none }

  var small = copy matrix, halvings = 0
  while small.rows().any(row => row.sum(cell => cell.abs()) > 0.5) {
    small = small.scaled(0.5)
    halvings += 1
  }

  var change = copy small, term = copy small
  for k in 2..=series_terms {
    term = term.times(small).scaled(1.0 / F64(k))
    change = change.plus(term)
  }

  for _ in 0..halvings { change = change.scaled(2.0).plus(change.times(change)) }
  if change.is_finite() { change.plus(Matrix.identity(matrix.height)) } else { none }
}
