// A Kalman filter in square-root form. It tracks its own uncertainty at every step, so its gains
// are the best ones for whichever readings have arrived.
import math
import ./matrix { Matrix, all_finite, size_of_terms }

// With no readings, an unstable plant's uncertainty grows exponentially, and so does its estimate
// if the commands are at their limits. Predictions are held within this, where they already mean
// "unknown", so that a long outage can't overflow them.
const unknown = 1e100

// Holding a prediction leaves alone any part that's below this, which a sensor may still be
// tracking.
const lost = 1e50

// The covariance of the state's error is rootᵀ root. Kept that way, rounding can't make a variance
// negative, as it otherwise does when a precise sensor returns after a long outage.
pub type Belief { pub readonly state: List<F64>, root: Matrix } where root.is_square(state.size)

// The covariance of each step's random noise is noise_rootᵀ noise_root.
pub data Plant { a: Matrix, b: Matrix, noise_root: Matrix }
  where a.is_square(b.height) and noise_root.width == a.height

pub fn Belief.new(state: [F64], uncertainty: [F64]) -> Belief {
  require state.size == uncertainty.size

  Belief { state, root: Matrix.diagonal(uncertainty.map(spread => min(spread, unknown))) }
}

// The standard deviation of each state's error.
pub fn Belief.uncertainty(self) -> List<F64> { column_lengths(@root) }
pub fn Belief.is_finite(self) -> Bool { all_finite(@state) and @root.is_finite() }

// The belief one step later, if the plant gets these commands.
pub fn Belief.predicted(self, plant: Plant, commands: [F64]) -> Belief {
  require plant.b.has_shape(@state.size, commands.size)

  claim result.state.size == @state.size
  claim every value in result.state { -1e100 <= value <= 1e100 }

  state = List.filled_by(@state.size, i => {
    math.dot(plant.a.row(i), @state) + math.dot(plant.b.row(i), commands)
  })

  root = @root.times(plant.a.transposed()).above(plant.noise_root).triangular()
  held_at_unknown(state, @with_prediction_rounding(root, plant, commands))
}

// How many standard deviations a reading is from the one that this belief expects.
pub fn Belief.surprise(self, measures: [F64], noise: F64, reading: F64) -> F64 {
  require measures.size == @state.size

  (reading - math.dot(measures, @state)).abs() / length(@root.apply(measures)).hypot(noise)
}

// The belief after one reading of `measures` times the state.
pub fn Belief.corrected(self, measures: [F64], noise: F64, reading: F64) -> Belief {
  require measures.size == @state.size

  claim result.state.size == @state.size

  size = @state.size
  seen = @root.apply(measures)

  // This is a root of the joint covariance of the reading and the state. Once it's triangular, its
  // first row is what the reading explains, and the rest is the root of what's still uncertain.
  joint = Matrix
    .filled_by(size + 1, size + 1, (i, j) => match (i, j) {
      (0, 0) => noise
      (0, _) => 0.0
      (_, 0) => seen[i - 1]
      else => @root.at(i - 1, j - 1)
    })
    .triangular()

  root = Matrix.filled_by(size, size, (i, j) => joint.at(i + 1, j + 1))
  deviations = (reading - math.dot(measures, @state)) / joint.at(0, 0)
  Belief {
    state: List.filled_by(size, i => @state[i] + joint.at(0, i + 1) * deviations),
    root: @with_correction_rounding(root, measures, noise),
  }
}

// Once an estimate or its uncertainty has run far away, rounding swamps whatever was known about
// the other directions. It has to count as uncertainty, or the filter would trust a wrong answer,
// and could take thousands of steps to recover.
fn Belief.with_prediction_rounding(self, root: Matrix, plant: Plant, commands: [F64]) -> Matrix {
  require root.is_square(@state.size), plant.b.has_shape(@state.size, commands.size)

  claim result.is_square(@state.size)

  rounding = List.filled_by(@state.size, i => {
    error = @rounding_in(plant.a.row(i)) + @precision() * size_of_terms(plant.b.row(i), commands)
    if error.is_finite() { error } else { unknown }
  })

  for i, error in rounding {
    // The diagonal is what would still be uncertain if the states before this one were known.
    if error > root.at(i, i).abs() { return widened(root, rounding) }
  }

  root
}

// Likewise, a correction leaves behind the rounding of the belief that it started from.
fn Belief.with_correction_rounding(self, root: Matrix, measures: [F64], noise: F64) -> Matrix {
  require root.is_square(@state.size), measures.size == @state.size

  claim result.is_square(@state.size)

  if @rounding_in(measures) <= noise { return root }

  (before, after) = (@uncertainty(), column_lengths(root))
  widened(root, List.filled_by(@state.size, i => {
    // A measured state whose uncertainty fell to the sensor's noise has none of the old one left.
    is_pinned = measures[i] != 0.0 and after[i] * measures[i].abs() <= 2.0 * noise
    @precision() * (@state[i].abs() + if is_pinned { 0.0 } else { before[i] })
  }))
}

// About the most that rounding adds to a weighted sum of the states, or to that sum's uncertainty.
fn Belief.rounding_in(self, weights: [F64]) -> F64 {
  require weights.size == @state.size

  var largest = size_of_terms(weights, @state)
  for i in 0..@root.height { largest = max(largest, size_of_terms(weights, @root.row(i))) }
  @precision() * largest
}

fn Belief.precision(self) -> F64 { F64(@state.size + 2) * F64.epsilon() }

// Adds an independent error to each state, with these standard deviations.
fn widened(root: Matrix, spreads: [F64]) -> Matrix {
  require root.is_square(spreads.size)

  claim result.is_square(spreads.size)

  root.above(Matrix.diagonal(spreads)).triangular()
}

// A sum whose terms overflowed with opposite signs is NaN. That's unknown too, and if it were left
// to fail the step, every later step would fail in the same way.
fn within_unknown(value: F64) -> F64 {
  if value.is_nan() { unknown } else { value.clamp(-unknown, unknown) }
}

// A part's estimate and its uncertainty are scaled alike, or the one would no longer describe the
// other's error.
fn held_at_unknown(state: [F64], root: Matrix) -> Belief {
  require root.is_square(state.size)

  claim result.state.size == state.size
  claim every value in result.state { -1e100 <= value <= 1e100 }

  spreads = column_lengths(root)
  sizes = List.filled_by(state.size, i => max(state[i].abs(), spreads[i]))
  common = common_shrink(sizes)
  factors = sizes.map(size => shrink(size, common))
  Belief {
    state: List.filled_by(state.size, i => within_unknown(state[i] * factors[i])),
    root: Matrix.filled_by(state.size, state.size, (i, j) => root.at(i, j) * factors[j]),
  }
}

// The parts that have run away are all scaled by this one factor. Holding each by itself would turn
// the estimate at every step, and could keep it for ever where the sensors can't correct it.
fn common_shrink(sizes: [F64]) -> F64 {
  var largest = unknown
  for size in sizes {
    if size.is_finite() { largest = max(largest, size) }
  }

  unknown / largest
}

fn shrink(size: F64, common: F64) -> F64 {
  if lost < size < F64.infinity() { max(common, lost / size) } else { 1.0 }
}

fn column_lengths(root: Matrix) -> List<F64> {
  claim result.size == root.width

  columns = root.transposed()
  List.filled_by(columns.height, j => length(columns.row(j)))
}

fn length(vector: [F64]) -> F64 {
  var total = 0.0
  for value in vector { total = total.hypot(value) }
  total
}
