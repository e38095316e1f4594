// Compares the package with the Kalman filter as textbooks give it: a full covariance, and one
// correction by all of a step's readings. The two share only matrix arithmetic.
//
// In F64s a full covariance loses digits on a barely observable plant, and it would then be this
// filter that's off. So its covariance has twice the digits.
import lqg
import random
import /src/helpers {
  Dimension, add_disturbances_and_held, rests_by_multipliers, matrices_agree, random_problem,
  random_slew_limits, random_vector, vectors_agree,
}
import /src/matrix { Matrix }
import /src/precise { Precise }

type Filter { problem: lqg.Problem, x: Matrix, p: Precise }

fn column(values: [F64]) -> Matrix { Matrix.filled_by(values.size, 1, (i, _) => values[i]) }

// The covariance of M times the state.
fn Filter.covariance_of(self, m: Matrix) -> Precise {
  Precise.of(m).times(@p).times(Precise.of(m.transposed()))
}

fn Filter.predict(edit self, commands: [F64]) {
  a = Matrix.of(@problem.model.a)
  @x = a.times(@x).plus(Matrix.of(@problem.model.b).times(column(commands)))
  @p = @covariance_of(a).plus(Precise.of(Matrix.of(@problem.process_noise)))
}

// Returns the gain that it used.
fn Filter.correct(edit self, sensors: [lqg.Sensor], readings: [F64]) -> Matrix {
  c = Matrix.filled_by(sensors.size, @x.height, (i, j) => sensors[i].measures[j])
  noise = Matrix.diagonal(sensors.map(sensor => sensor.noise * sensor.noise))
  spread = @covariance_of(c).high.plus(noise)
  gain = (spread.solve(Precise.of(c).times(@p).high) else panic("singular")).transposed()
  @x = @x.plus(gain.times(column(readings).minus(c.times(@x))))

  // This is Joseph's form, in which the gain's rounding barely matters.
  kept = Matrix.identity(@x.height).minus(gain.times(c))
  @p = @covariance_of(kept).plus(Precise.of(noise.seen_through(gain.transposed())))
  gain
}

test "estimator_gain() is the gain that a textbook's filter settles on" (
  seed: u32,
  states: Dimension,
  sensors: Dimension,
) {
  var rng = random.new(seed)
  problem = random_problem(edit rng, states, 1, sensors)
  var filter = Filter {
    problem,
    x: column(List.filled(states, 0.0)),
    p: Precise.of(Matrix.identity(states)),
  }

  readings = List.filled(sensors, 0.0)
  for _ in 0..1_000 {
    _ = filter.correct(problem.sensors, readings)
    filter.predict([0.0])
  }

  settled = Matrix.of(problem.model.a).times(filter.correct(problem.sensors, readings))
  expect matrices_agree(Matrix.of(lqg.Design(problem).estimator_gain()), settled, 1e-6)
}

// The problem that a textbook's filter is given, in which each disturbance is one more state.
fn widened(problem: lqg.Problem) -> lqg.Problem {
  var wide = copy problem
  (states, count) = (problem.model.a.size, problem.disturbances.size)
  for k, listed in problem.disturbances {
    pushes = listed.pushes else List.filled(states, 0.0)
    biases = listed.biases else List.filled(problem.sensors.size, 0.0)
    for i, push in pushes {
      wide.model.a[i].push(push)
      wide.process_noise[i].push(0.0)
    }

    for i, bias in biases { wide.sensors[i].measures.push(bias) }
    own = List.filled_by(states + count, j => if j == states + k { 1.0 } else { 0.0 })
    wide.model.a.push(own)
    wide.model.b.push(List.filled(problem.command_limits.size, 0.0))
    wide.process_noise.push(own.map(cell => cell * listed.drift * listed.drift))
  }

  wide
}

// The whole controller, as README.md and NOTES.md describe it.
type PlainController {
  problem: lqg.Problem,
  filter: Filter,
  gain: Matrix,
  target: Matrix,
  feedforward: Matrix,
  applied: List<F64>? = none,
  outliers_in_a_row: Map<Text, Int> = Map(),
  lost_last_vote: Map<Text, Bool> = Map(),
}

// The mean and the standard deviation of a sensor's next reading.
fn Filter.expected(self, sensor: lqg.Sensor) -> (F64, F64) {
  c = column(sensor.measures).transposed()
  variance = @covariance_of(c).high.at(0, 0) + sensor.noise * sensor.noise
  (c.times(@x).at(0, 0), variance.sqrt())
}

fn defect(sensor: lqg.Sensor, reading: F64?) -> lqg.Reason? {
  value = reading else return :missing
  if not value.is_finite() { return :not_finite }
  if value.abs() > 1e100 { return :out_of_range }
  if value < sensor.range.low or value > sensor.range.high { return :out_of_range }
  none
}

fn PlainController.objection(edit self, at: Size, readings: [F64?]) -> lqg.Reason? {
  sensor = @filter.problem.sensors[at]
  if defect(sensor, readings[at]) is some(reason) { return reason }

  (value, gate) = (try readings[at], try sensor.gate)
  (mean, spread) = @filter.expected(sensor)
  edit run = @outliers_in_a_row.get_or_insert(sensor.name, 0)
  edit is_outvoted = @lost_last_vote.get_or_insert(sensor.name, false)
  if (value - mean).abs() <= gate.deviations * spread {
    run = 0
    is_outvoted = false
    return none
  }

  var votes: List<Bool> = [true]
  for i, twin in @filter.problem.sensors {
    if twin.name != sensor.name
        and twin.measures == sensor.measures
        and defect(twin, readings[i]) is none
        and readings[i] is some(seen) {
      joint_noise = (sensor.noise * sensor.noise + twin.noise * twin.noise).sqrt()
      votes.push((value - seen).abs() <= gate.deviations * joint_noise)
    }
  }

  if votes.size > 1 {
    is_outvoted = 2 * votes.count(is_for => is_for) <= votes.size
  }

  run += 1
  if is_outvoted or run <= gate.patience { :outlier } else { none }
}

// The cheapest state and commands that stay put under these disturbances.
fn PlainController.rest(self, setpoints: [F64], disturbances: [F64]) -> (Matrix, Matrix) {
  states = @problem.model.a.size
  var pushes = List.filled(states, 0.0)
  for k, listed in @problem.disturbances {
    for i, push in listed.pushes else [] { pushes[i] += push * disturbances[k] }
  }

  rests = rests_by_multipliers(@problem, Matrix.of_width(states, @problem.held), column(pushes))
  rest = rests.apply(setpoints + [1.0])
  (column(rest[..states]), column(rest[states..]))
}

fn PlainController.command(self, at: Size, requested: F64) -> F64 {
  lqg.Limits { low, high } = @problem.command_limits[at]
  wanted = max(low, min(high, requested))
  slews = @problem.slew_limits else return wanted
  last = if @applied is some(applied) { applied[at] } else { 0.0 }
  if (wanted - last).abs() <= slews[at] { return wanted }

  moved = last + (wanted - last).sign() * slews[at]
  if moved < low { low } else if moved > high { high } else { moved }
}

fn PlainController.correct_and_steer(edit self, readings: [F64?]) -> lqg.Step {
  problem = copy @filter.problem
  var skipped = List<lqg.Skipped>(), forced = List<lqg.Forced>()
  var working = List<lqg.Sensor>(), values = List<F64>()
  for i, sensor in problem.sensors {
    if @objection(i, readings) is some(reason) {
      skipped.push(lqg.Skipped { sensor: i, name: sensor.name, reason })
    } else {
      working.push(sensor)
      values.push(readings[i] else panic("a missing reading is skipped"))
      if @outliers_in_a_row.get(sensor.name) is some(run) and run > 0 {
        forced.push(lqg.Forced { sensor: i, name: sensor.name })
      }
    }
  }

  _ = @filter.correct(working, values)
  (estimate, states) = (@filter.x.rows().join([]), @target.height)
  (shift, effort) = @rest(List.filled(problem.held.size, 0.0), estimate[states..])
  (target, feedforward) = (@target.plus(shift), @feedforward.plus(effort))
  requested =
    feedforward.plus(@gain.times(target.minus(column(estimate[..states])))).rows().join([])
  limits = problem.command_limits
  commands = List.filled_by(limits.size, i => @command(i, requested[i]))
  @applied = commands
  lqg.Step {
    commands,
    requested,
    estimate,
    uncertainty: List.filled_by(@filter.x.height, i => @filter.p.high.at(i, i).sqrt()),
    skipped,
    forced,
    target: target.rows().join([]),
    feedforward: feedforward.rows().join([]),
    out_of_reach: List<Size>.filled_by(limits.size, i => i).filter(i => {
      feedforward.at(i, 0) < limits[i].low or feedforward.at(i, 0) > limits[i].high
    }),
  }
}

// The package's controller and the plain one, which are given the same calls.
type Pair { controller: lqg.Controller, plain: PlainController }

fn Pair.new(problem: lqg.Problem, start: [F64], spreads: [F64]) -> Pair {
  design = lqg.Design(problem)
  plain = PlainController {
    problem,
    filter: Filter {
      problem: widened(problem),
      x: column(start),
      p: Precise.of(Matrix.diagonal(spreads.map(spread => spread * spread))),
    },
    gain: Matrix.of(design.feedback_gain()),
    target: Matrix.zeros(problem.model.a.size, 1),
    feedforward: Matrix.zeros(problem.command_limits.size, 1),
  }

  Pair { controller: lqg.Controller(design, start, spreads), plain }
}

fn Pair.set_target(edit self, target: [F64], feedforward: [F64]) {
  @controller.set_target(target, feedforward)
  @plain.target = column(target)
  @plain.feedforward = column(feedforward)
}

fn Pair.set_setpoints(edit self, setpoints: [F64]) {
  @controller.set_setpoints(setpoints)
  (target, feedforward) = @plain.rest(setpoints, List.filled(@plain.problem.disturbances.size, 0.0))
  @plain.target = target
  @plain.feedforward = feedforward
}

fn Pair.report_applied(edit self, commands: [F64]) {
  @controller.report_applied(commands)
  @plain.applied = copy commands
}

// `reading_of` is asked for each sensor's reading in turn, and may look at the prediction.
fn Pair.expect_step_to_match(edit self, reading_of: fn(Filter, lqg.Sensor) -> F64?) {
  if @plain.applied is some(applied) { @plain.filter.predict(applied) }
  readings = @plain.filter.problem.sensors.map(sensor => reading_of(@plain.filter, sensor))
  (step, expected) = (@controller.step(readings), @plain.correct_and_steer(readings))
  expect step.skipped == expected.skipped
  expect step.forced == expected.forced
  expect step.out_of_reach == expected.out_of_reach
  tolerance = if @plain.problem.disturbances.is_empty() { 0.0 } else { 1e-7 }
  expect vectors_agree(step.target, expected.target, tolerance)
  expect vectors_agree(step.feedforward, expected.feedforward, tolerance)
  expect vectors_agree(step.estimate, expected.estimate, 1e-7)
  expect vectors_agree(step.uncertainty, expected.uncertainty, 1e-7)
  expect vectors_agree(step.requested, expected.requested, 1e-7)
  expect vectors_agree(step.commands, expected.commands, 1e-7)
}

// Three readings in seven are missing, broken or out of range, and the rest ignore the prediction.
fn expect_dropouts_to_match(seed: u32, states: Size, inputs: Size, sensors: Size) {
  var rng = random.new(seed)
  var problem = random_problem(edit rng, states, inputs, sensors)
  for edit sensor in problem.sensors { sensor.range = lqg.Limits.plus_or_minus(50.0) }
  var both = Pair(problem, random_vector(edit rng, states), List.filled(states, 2.0))
  faults: List<F64?> = [none, F64.nan(), -51.0]
  for _ in 0..20 {
    both.expect_step_to_match((_, _) => {
      kind = rng.below(7)
      if kind < faults.size { faults[kind] } else { rng.normal() }
    })
  }
}

test "every step matches the textbook's, whichever sensors fail" (
  seed: u32,
  states: Dimension,
  inputs: Dimension,
  sensors: Dimension,
) {
  expect_dropouts_to_match(seed, states, inputs, sensors)
}

test "every step matches the textbook's on a plant that's barely observable" {
  expect_dropouts_to_match(100, 3, 1, 1)
}

type TwinCount = Int where 0 <= it <= 5

fn add_twins(edit sensors: List<lqg.Sensor>, count: TwinCount, edit rng: random.Rng) {
  for i in 0..count {
    measures = sensors[rng.below(sensors.size)].measures
    twin = lqg.Sensor { name: "twin {i}", measures, noise: 0.1 + rng.float() }
    sensors.insert(rng.below(sensors.size + 1), twin)
  }
}

fn add_ranges_and_gates(edit sensors: [lqg.Sensor], edit rng: random.Rng) {
  for edit sensor in sensors {
    if rng.chance(0.5) {
      sensor.range = lqg.Limits { low: -20.0 * rng.float(), high: 20.0 * rng.float() }
    }

    if rng.chance(0.7) {
      sensor.gate = lqg.Gate { deviations: 0.5 + 2.0 * rng.float(), patience: rng.below(4) }
    }
  }
}

// About half of the finite readings fall outside their gates, so runs of outliers are common.
fn Filter.random_reading(self, sensor: lqg.Sensor, edit rng: random.Rng) -> F64? {
  (mean, spread) = @expected(sensor)
  match rng.below(10) {
    0 | 1 => none
    2 => [F64.nan(), F64.infinity(), -F64.infinity(), 1.1e100, -1e308][rng.below(5)]
    else => mean + 2.0 * spread * rng.normal()
  }
}

test "any series of calls matches the textbook's, with gates, twins, targets and reports" (
  seed: u32,
  states: Dimension,
  inputs: Dimension,
  sensors: Dimension,
  twins: TwinCount,
) {
  var rng = random.new(seed)
  var problem = random_problem(edit rng, states, inputs, sensors)
  add_twins(edit problem.sensors, twins, edit rng)
  add_ranges_and_gates(edit problem.sensors, edit rng)
  expect_calls_to_match(problem, edit rng)
}

test "any series of calls matches the textbook's, with disturbances and setpoints" (
  seed: u32,
  states: Dimension,
  inputs: Dimension,
  sensors: Dimension,
  twins: TwinCount,
) {
  expect_disturbed_calls_to_match(seed, states, inputs, sensors, twins)
}

test "a series of calls matches the textbook's when its rests need huge commands" {
  expect_disturbed_calls_to_match(515, 4, 4, 3, 5)
}

test "any series of calls matches the textbook's with slew limits, even if limits leave out zero" (
  seed: u32,
  states: Dimension,
  inputs: Dimension,
  sensors: Dimension,
) {
  var rng = random.new(seed)
  var problem = random_problem(edit rng, states, inputs, sensors)
  add_ranges_and_gates(edit problem.sensors, edit rng)
  if rng.chance(0.5) { add_disturbances_and_held(edit problem, sensors, edit rng) }
  problem.slew_limits = random_slew_limits(edit rng, inputs)
  for edit limits in problem.command_limits {
    low = rng.normal() - 1.0
    limits = lqg.Limits { low, high: low + 4.0 * rng.float() }
  }

  expect_calls_to_match(problem, edit rng)
}

fn expect_disturbed_calls_to_match(
  seed: u32,
  states: Dimension,
  inputs: Dimension,
  sensors: Dimension,
  twins: TwinCount,
) {
  var rng = random.new(seed)
  var problem = random_problem(edit rng, states, inputs, sensors)
  add_twins(edit problem.sensors, twins, edit rng)
  add_ranges_and_gates(edit problem.sensors, edit rng)
  add_disturbances_and_held(edit problem, sensors, edit rng)
  expect_calls_to_match(problem, edit rng)
}

fn expect_calls_to_match(problem: lqg.Problem, edit rng: random.Rng) {
  (states, inputs) = (problem.model.a.size, problem.command_limits.size)
  start = random_vector(edit rng, states + problem.disturbances.size)
  var both = Pair(problem, start, List.filled_by(start.size, _ => 2.0 * rng.float()))
  for _ in 0..15 {
    while rng.chance(0.2) {
      (target, feedforward) = (random_vector(edit rng, states), random_vector(edit rng, inputs))
      both.set_target(target, feedforward)
    }

    if not problem.held.is_empty() and rng.chance(0.3) {
      both.set_setpoints(random_vector(edit rng, problem.held.size))
    }

    while rng.chance(0.2) { both.report_applied(random_vector(edit rng, inputs)) }
    both.expect_step_to_match((filter, sensor) => filter.random_reading(sensor, edit rng))
  }
}
