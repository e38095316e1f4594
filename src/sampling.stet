// Turns a model in continuous time into one that moves in steps.
import math
import ./elimination { Pivot, rounding, row_times_or_zero }
import ./matrix { Matrix, size_of_terms }
import ./precise { Precise }

// For dx/dt = A x + B u, with u held for each period, returns the A and B of one step. They're the
// top rows of the exponential of [A B; 0 0] times the period. Returns none if they overflow.
pub fn sample(a: Matrix, b: Matrix, period: F64) -> (Matrix, Matrix)? {
  require a.is_square(b.height)

  states = a.height
  size = states + b.width
  rates = Matrix.filled_by(size, size, (i, j) => {
    if i >= states { 0.0 } else if j < states { a.at(i, j) } else { b.at(i, j - states) }
  })

  // A stiff model's sums cancel, and an F64's rounding of them would act as a small force from
  // outside. The design could then seem to steer a motion that no command reaches.
  step = try exponential(without_leak(rates, states).scaled(period))
  (step.top_block(states, 0, states), step.top_block(states, states, size))
}

// Rounding in the rates themselves, such as 1e5 / 0.3, can make a quantity that the plant keeps,
// such as momentum, seem to leak. This moves each rate within its rounding, so that it doesn't.
fn without_leak(rates: Matrix, states: Size) -> Precise {
  require states <= rates.height

  claim result.high.has_shape(rates.height, rates.width)

  columns = rates.top_block(states, 0, rates.width).transposed()
  weights = kept_quantity(columns) else return Precise.of(rates)
  leaks = List.filled_by(rates.width, j => {
    terms = size_of_terms(weights, columns.row(j))
    if terms == 0.0 { 0.0 } else { math.exact_dot(weights, columns.row(j)) / terms }
  })

  if not leaks.all(leak => leak.abs() <= rounding) { return Precise.of(rates) }
  moves = Matrix.filled_by(rates.height, rates.width, (i, j) => {
    if i < weights.size { -leaks[j] * weights[i].sign() * rates.at(i, j).abs() } else { 0.0 }
  })

  Precise.of(rates).plus(Precise.of(moves))
}

// Finds the weights of a mix of the states that none of these effects seems to change. One is
// enough, since no plant that has one can be steered.
fn kept_quantity(effects: Matrix) -> List<F64>? {
  claim if result is some(weights) { weights.size == effects.width }

  // An effect on few states comes first, since it has no large terms to swamp a small one.
  var mixes = Matrix.identity(effects.width)
  for effect in effects.rows().sorted_by(row => row.count(rate => rate != 0.0)) {
    invariant mixes.is_square(effects.width)

    pivot = Pivot.largest(row_times_or_zero(effect, mixes)) else continue
    mixes = pivot.eliminated_from(mixes)
  }

  for weights in mixes.transposed().rows() {
    if weights.any(weight => weight != 0.0) { return weights }
  }

  none
}

// Once a matrix's norm is at most a half, later terms of its series are below F64's precision.
const series_terms = 16

// Scaling and squaring. The identity is only added at the end, since it would round away a slow
// motion that was scaled down for the sake of a fast one.
fn exponential(matrix: Precise) -> Matrix? {
  require matrix.high.is_square(matrix.high.height)

  claim if result is some(power) { power.is_square(matrix.high.height) }

  if not matrix.high.is_finite() { return none }

  var small = copy matrix, halvings = 0
  while small.high.rows().any(row => row.sum(cell => cell.abs()) > 0.5) {
    small = small.scaled(0.5)
    halvings += 1
  }

  var change = copy small, term = copy small
  for k in 2..=series_terms {
    term = term.times(small).scaled(1.0 / F64(k))
    change = change.plus(term)
  }

  for _ in 0..halvings { change = change.scaled(2.0).plus(change.times(change)) }
  power = change.plus(Precise.of(Matrix.identity(matrix.high.height))).high
  if power.is_finite() { power } else { none }
}
