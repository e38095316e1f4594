// A Kalman filter in square-root form. It tracks its own uncertainty at every step, so its gains
// are the best ones for whichever readings have arrived.
import math
import ./matrix { Matrix, all_finite }

// With no readings, an unstable plant's uncertainty grows exponentially, and so does its estimate
// if the commands are at their limits. Predictions are held within this, where they already mean
// "unknown", so that a long outage can't overflow them.
const unknown = 1e100

// Holding a prediction leaves alone any part that's below this, which a sensor may still be
// tracking.
const lost = 1e50

// The covariance of the state's error is rootᵀ root. Kept that way, rounding can't make a variance
// negative, as it otherwise does when a precise sensor returns after a long outage.
pub type Belief { pub readonly state: List<F64>, root: Matrix } where root.is_square(state.size)

// The covariance of each step's disturbance is noise_rootᵀ noise_root.
pub data Plant { a: Matrix, b: Matrix, noise_root: Matrix }
  where a.is_square(b.height) and noise_root.width == a.height

pub fn Belief.new(state: [F64], uncertainty: [F64]) -> Belief {
  require state.size == uncertainty.size

  Belief { state, root: Matrix.diagonal(uncertainty.map(spread => min(spread, unknown))) }
}

// The standard deviation of each state's error.
pub fn Belief.uncertainty(self) -> List<F64> { column_lengths(@root) }
pub fn Belief.is_finite(self) -> Bool { all_finite(@state) and @root.is_finite() }

// The belief one step later, if the plant gets these commands.
pub fn Belief.predicted(self, plant: Plant, commands: [F64]) -> Belief {
  require plant.b.has_shape(@state.size, commands.size)

  claim result.state.size == @state.size
  claim every value in result.state { -1e100 <= value <= 1e100 }

  state = List.filled_by(@state.size, i => {
    math.dot(plant.a.row(i), @state) + math.dot(plant.b.row(i), commands)
  })

  common = common_shrink(state)
  held = state.map(value => within_unknown(value * shrink(value, common)))
  root = @root.times(plant.a.transposed()).above(plant.noise_root).triangular()
  Belief { state: held, root: held_at_unknown(root) }
}

// How many standard deviations a reading is from the one that this belief expects.
pub fn Belief.surprise(self, measures: [F64], noise: F64, reading: F64) -> F64 {
  require measures.size == @state.size

  (reading - math.dot(measures, @state)).abs() / length(@root.apply(measures)).hypot(noise)
}

// The belief after one reading of `measures` times the state.
pub fn Belief.corrected(self, measures: [F64], noise: F64, reading: F64) -> Belief {
  require measures.size == @state.size

  claim result.state.size == @state.size

  size = @state.size
  seen = @root.apply(measures)

  // This is a root of the joint covariance of the reading and the state. Once it's triangular, its
  // first row is what the reading explains, and the rest is the root of what's still uncertain.
  joint = Matrix
    .filled_by(size + 1, size + 1, (i, j) => match (i, j) {
      (0, 0) => noise
      (0, _) => 0.0
      (_, 0) => seen[i - 1]
      else => @root.at(i - 1, j - 1)
    })
    .triangular()

  root = Matrix.filled_by(size, size, (i, j) => joint.at(i + 1, j + 1))
  deviations = (reading - math.dot(measures, @state)) / joint.at(0, 0)
  Belief {
    state: List.filled_by(size, i => @state[i] + joint.at(0, i + 1) * deviations),
    root: if @rounding_beyond(measures, noise) is some(rounding) {
      root.above(rounding).triangular()
    } else {
      root
    },
  }
}

// Correcting an estimate that has run far away leaves its rounding error behind. If that's more
// than the sensor's noise, this returns it as a root to add to the uncertainty. Otherwise the
// filter would trust a wrong answer, and take thousands of steps to recover.
fn Belief.rounding_beyond(self, measures: [F64], noise: F64) -> Matrix? {
  require measures.size == @state.size

  precision = F64(@state.size + 2) * F64.epsilon()
  seen = math.sum_of_pairs(measures, @state, (weight, value) => (weight * value).abs())
  if precision * seen <= noise { return none }
  Matrix.diagonal(@state).scaled(precision)
}

// A sum whose terms overflowed with opposite signs is NaN. That's unknown too, and if it were left
// to fail the step, every later step would fail in the same way.
fn within_unknown(value: F64) -> F64 {
  if value.is_nan() { unknown } else { value.clamp(-unknown, unknown) }
}

fn held_at_unknown(root: Matrix) -> Matrix {
  lengths = column_lengths(root)
  common = common_shrink(lengths)
  Matrix.filled_by(root.height, root.width, (i, j) => root.at(i, j) * shrink(lengths[j], common))
}

// The parts that have run away are all scaled by this one factor. Holding each by itself would turn
// the estimate at every step, and could keep it for ever where the sensors can't correct it.
fn common_shrink(values: [F64]) -> F64 {
  var largest = unknown
  for value in values {
    if value.is_finite() { largest = max(largest, value.abs()) }
  }

  unknown / largest
}

fn shrink(value: F64, common: F64) -> F64 {
  if value.abs() > lost { max(common, lost / value.abs()) } else { 1.0 }
}

fn column_lengths(root: Matrix) -> List<F64> {
  claim result.size == root.width

  columns = root.transposed()
  List.filled_by(columns.height, j => length(columns.row(j)))
}

fn length(vector: [F64]) -> F64 {
  var total = 0.0
  for value in vector { total = total.hypot(value) }
  total
}
