// What the user gives, and the mistakes that can be seen in it before any design work.
import ./cholesky
import ./limits { Limits, believable }
import ./matrix { Matrix, Rows, all_finite }
import ./sampling
import ./sensors { Sensor }

// One step takes the state x to A x + B u, where u holds the commands.
pub data Model { a: Rows, b: Rows }

// Samples dx/dt = A x + B u, for commands that are held for `period`, in the model's unit of time.
pub fn Model.from_continuous(a: Rows, b: Rows, period: F64) -> Model fails InvalidInput {
  Model { a, b }.validate()
  validate_positive("period", period)
  (step_a, step_b) = sampling.sample(Matrix.of(a), Matrix.of(b), period)
    else fail InvalidInput { what: "the model's growth in one period", flaw: :not_finite }
  Model { a: step_a.rows(), b: step_b.rows() }
}

// An unknown number, such as a slope or a sensor's bias, that stays steady apart from random drift.
pub data Disturbance {
  // What one unit of it adds to each state in a step, and to each sensor's reading. Either is all
  // zeros if it's left out.
  pushes: List<F64>? = none,
  biases: List<F64>? = none,

  // The standard deviation of its change in a step, which is independent of all other noise.
  drift: F64,
}

pub data Problem {
  model: Model,

  // Q and R. Each step costs eᵀ Q e + uᵀ R u, where e is the error in the state.
  error_cost: Rows,
  effort_cost: Rows,

  // The covariance of the random noise that's added to the state at each step.
  process_noise: Rows,
  sensors: List<Sensor>,

  // One for each column of B.
  command_limits: List<Limits>,

  // The most that each command may change in one step, up or down. Infinity means no limit, and no
  // command has one if this is left out.
  slew_limits: List<F64>? = none,
  disturbances: List<Disturbance> = [],

  // The quantities that setpoints are given for. Each is a row with a number for each state.
  held: Rows = [],
}

// An estimate lists the states, and then the disturbances.
internal fn Problem.estimate_size(self) -> Size { @model.a.size + @disturbances.size }

// `what` names the input, such as "effort_cost" or "noise of sensor gyro".
pub data InvalidInput { what: Text, flaw: Flaw }

pub type Flaw =
  | empty
  | wrong_size(Size)
  | wrong_shape(Size, Size)
  | not_finite
  | too_large
  | negative
  | not_positive
  | not_semidefinite
  | not_definite
  | empty_range
  | repeated

pub InvalidInput is Shown {
  fn text(self) -> Text {
    match @flaw {
      :empty => "{@what} can't be empty"
      :wrong_size(size) => "{@what} must have {size.with_noun("item", "items")}"
      :wrong_shape(height, width) => "{@what} must be {height} by {width}"
      :not_finite => "{@what} must be finite"
      :too_large => "{@what} must be between -1e100 and 1e100"
      :negative => "{@what} can't be negative"
      :not_positive => "{@what} must be above zero"
      :not_semidefinite => "{@what} must be symmetric and positive semidefinite"
      :not_definite => "{@what} must be symmetric and positive definite"
      :empty_range => "{@what} must include a finite number"
      :repeated => "{@what} is used twice"
    }
  }
}

internal fn Model.validate(self) {
  if @a.is_empty() { fail InvalidInput { what: "model.a", flaw: :empty } }
  if @b.is_empty() or @b[0].is_empty() { fail InvalidInput { what: "model.b", flaw: :empty } }
  validate_matrix("model.a", @a, @a.size, @a.size)
  validate_matrix("model.b", @b, @a.size, @b[0].size)
}

internal fn Problem.validate(self) {
  claim succeeds == @is_well_formed()

  @model.validate()
  states = @model.a.size
  inputs = @model.b[0].size
  validate_semidefinite("error_cost", @error_cost, states)
  validate_semidefinite("process_noise", @process_noise, states)
  validate_matrix("effort_cost", @effort_cost, inputs, inputs)
  if not cholesky.is_positive_definite(Matrix.of(@effort_cost)) {
    fail InvalidInput { what: "effort_cost", flaw: :not_definite }
  }

  validate_size("command_limits", @command_limits.size, inputs)
  for i, limits in @command_limits {
    // Without this the proof needs a long search, which each user's `stet add` would repeat.
    invariant every k in 0..i { @command_limits[k].is_usable() }

    validate_limits("command_limits[{i}]", limits)
  }

  if @slew_limits is some(slews) { validate_slew_limits(slews, inputs) }
  for i, sensor in @sensors {
    validate_sensor(sensor, states)
    if @sensors[..i].any(earlier => earlier.name == sensor.name) {
      fail InvalidInput { what: "name of sensor {sensor.name}", flaw: :repeated }
    }
  }

  for i, disturbance in @disturbances {
    invariant every k in 0..i {
      is_sound_disturbance(@disturbances[k], states, @sensors.size)
    }

    validate_disturbance("disturbances[{i}]", disturbance, states, @sensors.size)
  }

  for i, row in @held { validate_vector("held[{i}]", row, states) }
}

fn validate_slew_limits(slews: [F64], inputs: Size) {
  claim succeeds == are_sound_slew_limits(slews, inputs)

  validate_size("slew_limits", slews.size, inputs)
  if slews.find_where(slew => slew.is_nan() or slew <= 0.0) is some(i) {
    fail InvalidInput { what: "slew_limits[{i}]", flaw: :not_positive }
  }
}

fn validate_disturbance(what: Str, disturbance: Disturbance, states: Size, sensors: Size) {
  claim succeeds == is_sound_disturbance(disturbance, states, sensors)

  if disturbance.pushes is some(pushes) { validate_vector("{what}.pushes", pushes, states) }
  if disturbance.biases is some(biases) { validate_vector("{what}.biases", biases, sensors) }
  validate_positive("{what}.drift", disturbance.drift)
}

fn validate_sensor(sensor: Sensor, states: Size) {
  claim succeeds == is_sound_sensor(sensor, states)

  validate_vector("measures of sensor {sensor.name}", sensor.measures, states)
  validate_positive("noise of sensor {sensor.name}", sensor.noise)
  validate_limits("range of sensor {sensor.name}", sensor.range)
  if sensor.gate is some(gate) {
    validate_positive("gate.deviations of sensor {sensor.name}", gate.deviations)
  }
}

fn validate_limits(what: Str, limits: Limits) {
  if not limits.is_usable() { fail InvalidInput { what, flaw: :empty_range } }
}

fn validate_positive(what: Str, value: F64) {
  if not value.is_finite() { fail InvalidInput { what, flaw: :not_finite } }
  if value <= 0.0 { fail InvalidInput { what, flaw: :not_positive } }
}

pub fn validate_size(what: Str, size: Size, expected: Size) {
  if size != expected { fail InvalidInput { what, flaw: :wrong_size(expected) } }
}

pub fn validate_vector(what: Str, values: [F64], size: Size) {
  validate_size(what, values.size, size)
  if not all_finite(values) { fail InvalidInput { what, flaw: :not_finite } }
}

pub fn validate_believable(what: Str, values: [F64], size: Size) {
  validate_vector(what, values, size)
  if not values.all(value => believable.has(value)) { fail InvalidInput { what, flaw: :too_large } }
}

fn validate_matrix(what: Str, rows: Rows, height: Size, width: Size) {
  claim succeeds == is_finite_matrix(rows, height, width)

  if rows.size != height or rows.any(row => row.size != width) {
    fail InvalidInput { what, flaw: :wrong_shape(height, width) }
  }

  if not rows.all(row => all_finite(row)) { fail InvalidInput { what, flaw: :not_finite } }
}

fn validate_semidefinite(what: Str, rows: Rows, size: Size) {
  validate_matrix(what, rows, size, size)
  if cholesky.square_root(Matrix.of(rows)) is none {
    fail InvalidInput { what, flaw: :not_semidefinite }
  }
}

internal spec fn Problem.is_well_formed(self) -> Bool {
  (states, inputs) = (@model.a.size, @command_limits.size)
  states > 0
    and inputs > 0
    and is_finite_matrix(@model.a, states, states)
    and is_finite_matrix(@model.b, states, inputs)
    and is_finite_matrix(@error_cost, states, states)
    and is_finite_matrix(@effort_cost, inputs, inputs)
    and is_finite_matrix(@process_noise, states, states)
    and cholesky.square_root(Matrix.of(@error_cost)) is not none
    and cholesky.square_root(Matrix.of(@process_noise)) is not none
    and cholesky.is_positive_definite(Matrix.of(@effort_cost))
    and (every limits in @command_limits { limits.is_usable() })
    and (if @slew_limits is some(slews) { are_sound_slew_limits(slews, inputs) } else { true })
    and (every sensor in @sensors { is_sound_sensor(sensor, states) })
    and (every i, sensor in @sensors {
      every k in 0..i { @sensors[k].name != sensor.name }
    })
    and (every disturbance in @disturbances {
      is_sound_disturbance(disturbance, states, @sensors.size)
    })
    and (every row in @held { is_finite_vector(row, states) })
}

spec fn are_sound_slew_limits(slews: [F64], inputs: Int) -> Bool {
  slews.size == inputs and every slew in slews { slew > 0.0 }
}

spec fn is_sound_disturbance(disturbance: Disturbance, states: Int, sensors: Int) -> Bool {
  (if disturbance.pushes is some(pushes) { is_finite_vector(pushes, states) } else { true })
    and (if disturbance.biases is some(biases) { is_finite_vector(biases, sensors) } else { true })
    and 0.0 < disturbance.drift < F64.infinity()
}

spec fn is_sound_sensor(sensor: Sensor, states: Int) -> Bool {
  is_finite_vector(sensor.measures, states)
    and 0.0 < sensor.noise < F64.infinity()
    and sensor.range.is_usable()
    and if sensor.gate is some(gate) { 0.0 < gate.deviations < F64.infinity() } else { true }
}

spec fn is_finite_matrix(rows: [List<F64>], height: Int, width: Int) -> Bool {
  rows.size == height and every row in rows { is_finite_vector(row, width) }
}

pub spec fn is_finite_vector(values: [F64], size: Int) -> Bool {
  values.size == size and every value in values { value.is_finite() }
}
