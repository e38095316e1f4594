// A sensor can be switched off by giving it a vast noise.
import lqg
import random
import /src/helpers {
  Dimension, digits, example_cart, plain_encoder, random_problem, random_vector, sloped_cart,
  vectors_agree,
}
import ./harness { refused_part }

test "a cart's switched-off second sensor changes nothing" {
  off = lqg.Sensor { name: "speed", measures: [0.0, 1.0], noise: each(1e150, 1e200, 1.7e308) }
  sensors: List<lqg.Sensor> = [plain_encoder("encoder"), off]
  design = lqg.Design(lqg.Problem { ..example_cart(), sensors })
  expect design.estimator_gain().map(row => digits(row, 4)) == ["0.4481 0.0000", "0.7946 0.0000"]

  var controller = lqg.Controller(design, [0.0, 0.0], [1.0, 1.0])
  step = controller.step([0.01, 5.0])
  expect step.skipped.is_empty()
  expect digits(step.estimate, 4) == "0.0100 0.0000"
  expect digits(step.uncertainty, 4) == "0.0100 1.0000"
}

test "a switched-off sensor has no part in finding a slope, and can't reveal its own bias" {
  var problem = sloped_cart()
  problem.sensors.push(lqg.Sensor { name: "speed", measures: [0.0, 1.0], noise: 1e200 })
  expect lqg.Design(problem).estimator_gain().map(row => digits(row, 4))
    == ["0.5366 0.0000", "1.1804 0.0000", "0.7600 0.0000"]

  problem.disturbances.push(lqg.Disturbance { biases: [0.0, 1.0], drift: 0.01 })
  expect refused_part(problem) == :estimator
  problem.sensors[1].noise = 0.01
  expect lqg.Design(problem) succeeds
}

fn vast(edit rng: random.Rng) -> F64 {
  if rng.chance(0.1) { F64.max_value() } else { 10.0.pow(30.0 + 278.0 * rng.float()) }
}

test "a switched-off sensor anywhere in the list leaves the gains and the steps as they were" (
  seed: u32,
  states: Dimension,
  sensors: Dimension,
) {
  var rng = random.new(seed)
  var problem = random_problem(edit rng, states, 1, sensors)

  // A random plant may, rarely, be too hard to steer or observe with any sensors.
  without = lqg.Design(problem) catch lqg.Refusal(_) { return }
  at = rng.between(0, sensors)
  measures = random_vector(edit rng, states)
  problem.sensors.insert(at, lqg.Sensor { name: "off", measures, noise: vast(edit rng) })
  design = lqg.Design(problem)
  for i, row in without.estimator_gain() {
    expect vectors_agree(design.estimator_gain()[i], row[..at] + [0.0] + row[at..], 1e-6)
  }

  (zeros, ones) = (List.filled(states, 0.0), List.filled(states, 1.0))
  var controller = lqg.Controller(design, zeros, ones), plain = lqg.Controller(without, zeros, ones)
  for _ in 0..5 {
    var readings = List<F64?>.filled_by(sensors, _ => rng.normal())
    expected = plain.step(readings)
    readings.insert(at, rng.normal())
    step = controller.step(readings)
    expect step.skipped.is_empty()
    expect vectors_agree(step.estimate, expected.estimate, 1e-9)
    expect vectors_agree(step.uncertainty, expected.uncertainty, 1e-9)
  }
}

test "a sensor whose noise is only vast because its unit is tiny still counts in full" (
  seed: u32,
  states: Dimension,
  sensors: Dimension,
) {
  var rng = random.new(seed)
  var problem = random_problem(edit rng, states, 1, sensors)
  expected = lqg.Design(problem).estimator_gain() catch lqg.Refusal(_) { return }
  (at, scale) = (rng.below(sensors), vast(edit rng) / 100.0)
  problem.sensors[at].noise *= scale
  for edit weight in problem.sensors[at].measures { weight *= scale }

  var gain = lqg.Design(problem).estimator_gain()
  for edit row in gain { row[at] *= scale }
  expect vectors_agree(gain.join([]), expected.join([]), 1e-6)
}
