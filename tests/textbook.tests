// Compares the package with the Kalman filter as textbooks give it: a full covariance, and one
// correction by all of a step's readings. The two share only matrix arithmetic.
import lqg
import random
import /src/helpers { Dimension, matrices_agree, random_problem, random_vector, vectors_agree }
import /src/matrix { Matrix }

type Filter { problem: lqg.Problem, x: Matrix, p: Matrix }

fn column(values: [F64]) -> Matrix { Matrix.filled_by(values.size, 1, (i, _) => values[i]) }

fn Filter.predict(edit self, commands: [F64]) {
  a = Matrix.of(@problem.model.a)
  @x = a.times(@x).plus(Matrix.of(@problem.model.b).times(column(commands)))
  @p = a.times(@p).times(a.transposed()).plus(Matrix.of(@problem.process_noise))
}

// Returns the gain that it used.
fn Filter.correct(edit self, sensors: [lqg.Sensor], readings: [F64]) -> Matrix {
  c = Matrix.filled_by(sensors.size, @x.height, (i, j) => sensors[i].measures[j])
  noise = Matrix.diagonal(sensors.map(sensor => sensor.noise * sensor.noise))
  spread = c.times(@p).times(c.transposed()).plus(noise)
  gain = (spread.solve(c.times(@p)) else panic("singular")).transposed()
  @x = @x.plus(gain.times(column(readings).minus(c.times(@x))))
  @p = @p.minus(gain.times(c).times(@p)).symmetrized()
  gain
}

test "every step matches, whichever sensors fail" (
  seed: u32,
  states: Dimension,
  inputs: Dimension,
  sensors: Dimension,
) {
  var rng = random.new(seed)
  var problem = random_problem(edit rng, states, inputs, sensors)
  for edit sensor in problem.sensors { sensor.range = lqg.Limits.plus_or_minus(50.0) }
  design = lqg.Design(problem)
  start = random_vector(edit rng, states)
  var controller = lqg.Controller(design, start, List.filled(states, 2.0))
  var filter = Filter { problem, x: column(start), p: Matrix.identity(states).scaled(4.0) }
  faults: List<(F64?, lqg.Reason)> = [
    (none, :missing),
    (F64.nan(), :not_finite),
    (-51.0, :out_of_range),
  ]

  for _ in 0..20 {
    var readings = List<F64?>(), skipped = List<lqg.Skipped>()
    var working = List<lqg.Sensor>(), values = List<F64>()
    for i, sensor in problem.sensors {
      if faults.get(rng.below(7)) is some((reading, reason)) {
        readings.push(reading)
        skipped.push(lqg.Skipped { sensor: i, name: sensor.name, reason })
      } else {
        value = rng.normal()
        readings.push(value)
        working.push(sensor)
        values.push(value)
      }
    }

    step = controller.step(readings)
    _ = filter.correct(working, values)
    wish = Matrix.of(design.feedback_gain()).times(filter.x).scaled(-1.0)
    limits = problem.command_limits
    commands = List.filled_by(inputs, i => max(limits[i].low, min(limits[i].high, wish.at(i, 0))))
    expect step.skipped == skipped
    expect matrices_agree(column(step.estimate), filter.x, 1e-7)
    expect vectors_agree(
      step.uncertainty,
      List.filled_by(states, i => filter.p.at(i, i).sqrt()),
      1e-7,
    )
    expect vectors_agree(step.commands, commands, 1e-7)
    filter.predict(commands)
  }
}

test "the filter settles on the gain that was checked" (
  seed: u32,
  states: Dimension,
  sensors: Dimension,
) {
  var rng = random.new(seed)
  problem = random_problem(edit rng, states, 1, sensors)
  var filter = Filter { problem, x: column(List.filled(states, 0.0)), p: Matrix.identity(states) }
  readings = List.filled(sensors, 0.0)
  for _ in 0..1_000 {
    _ = filter.correct(problem.sensors, readings)
    filter.predict([0.0])
  }

  settled = Matrix.of(problem.model.a).times(filter.correct(problem.sensors, readings))
  expect matrices_agree(Matrix.of(lqg.Design(problem).estimator_gain()), settled, 1e-6)
}
