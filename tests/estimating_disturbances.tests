// The estimator learns slopes and sensors' biases, and mistakes nothing else for them.
import lqg
import random
import /src/helpers {
  Dimension, digits, plain_encoder, random_matrix, random_problem, random_slew_limits,
  random_vector, slope, sloped_cart, vectors_agree,
}
import ./harness { ClosedLoop, TruePlant, random_plant, refused_part }

test "a slope adds a row to the estimator gain, and leaves the feedback gain alone" {
  design = lqg.Design(sloped_cart())
  level = lqg.Design(lqg.Problem { ..sloped_cart(), disturbances: [] })
  expect design.feedback_gain() == level.feedback_gain()
  expect design.feedback_gain().map(row => digits(row, 4)) == ["2.7150 2.7643"]
  expect design.estimator_gain().map(row => digits(row, 4)) == ["0.5366", "1.1804", "0.7600"]
}

test "a stalled motor that's reported, or a missing reading, isn't taken for a slope" {
  var cart = ClosedLoop(sloped_cart()).under([-0.3]).holding([2.0])
  for tick in 0..400 {
    step = cart.controller.step(if 200 <= tick < 220 { [none] } else { cart.plant.readings() })
    if tick >= 100 { expect digits(step.estimate[2..], 3) == "-0.300" }
    if tick == 199 { expect digits(step.uncertainty[2..], 4) == "0.0381" }
    if tick == 219 { expect digits(step.uncertainty[2..], 4) == "0.0588" }

    is_stalled = 100 <= tick < 120
    if is_stalled { cart.controller.report_applied([0.0]) }
    cart.plant.advance(if is_stalled { [0.0] } else { step.commands })
  }

  expect cart.position().to_fixed(3) == "2.000"
}

fn with_three_encoders(biases: List<F64>) -> lqg.Problem {
  gate = lqg.Gate { deviations: 5.0, patience: 0 }
  lqg.Problem {
    ..sloped_cart(),
    sensors: ["a", "b", "c"].map(name => lqg.Sensor { ..plain_encoder(name), gate }),
    disturbances: [slope(), lqg.Disturbance { biases, drift: 0.001 }],
  }
}

test "a gate allows for its sensor's bias" {
  var cart = ClosedLoop(with_three_encoders([0.0, 1.0, 0.0])).under([-0.3, 0.5]).holding([2.0])
  for tick in 0..400 {
    step = cart.step()
    expect step.skipped.is_empty() and step.forced.is_empty()
    if tick == 399 {
      expect digits(step.estimate, 3) == "2.000 0.000 -0.300 0.500"
    }
  }
}

test "encoders are twins only if they're biased equally" {
  missing = lqg.Skipped { sensor: 2, name: "c", reason: :missing }
  apart = ClosedLoop(with_three_encoders([0.0, 1.0, 0.0]), spread: 0.0).step_with([0.0, 1.0, none])
  expect apart.forced == [lqg.Forced { sensor: 1, name: "b" }] and apart.skipped == [missing]

  alike = ClosedLoop(with_three_encoders([1.0, 1.0, 0.0]), spread: 0.0).step_with([0.0, 1.0, none])
  expect alike.forced.is_empty()
  expect alike.skipped == [lqg.Skipped { sensor: 1, name: "b", reason: :outlier }, missing]
}

test "a disturbance that the sensors can't tell from the rest is refused for the estimator" {
  cases: List<List<lqg.Disturbance>> = [
    [slope(), slope()],
    [lqg.Disturbance { biases: [1.0], drift: 0.01 }],
    [lqg.Disturbance { drift: 0.01 }],
  ]

  disturbances = cases[each(0..cases.size)]
  expect refused_part(lqg.Problem { ..sloped_cart(), disturbances }) == :estimator
}

test "a starting guess covers the disturbances under the same rules, and a target doesn't" {
  design = lqg.Design(sloped_cart())
  cases: List<(List<F64>, List<F64>, Text)> = [
    ([0.0, 0.0], [1.0, 1.0, 1.0], "estimate must have 3 items"),
    ([0.0, 0.0, 0.0], [1.0, 1.0], "uncertainty must have 3 items"),
    ([0.0, 0.0, 1.1e100], [1.0, 1.0, 1.0], "estimate must be between -1e100 and 1e100"),
    ([0.0, 0.0, 0.0], [1.0, 1.0, -1.0], "uncertainty can't be negative"),
  ]

  (estimate, uncertainty, expected) = cases[each(0..cases.size)]
  var cart = ClosedLoop(sloped_cart())
  expect cart.controller.set_target([2.0, 0.0, 0.0], [0.0]) fails lqg.InvalidInput {
    what: "state",
    flaw: :wrong_size(2),
  }

  _ = lqg.Controller(design, estimate, uncertainty) catch e {
    expect "{e}" == expected
    return
  }

  panic("it was accepted")
}

test "limits, reports and bad readings never move a right estimate of the disturbances" (
  seed: u32,
  states: Dimension,
  inputs: Dimension,
  sensors: Dimension,
) {
  var rng = random.new(seed)
  expect_estimate_to_stay_right(random_plant(edit rng, states, inputs, sensors), edit rng)
}

test "slew limits never move a right estimate of the disturbances" (
  seed: u32,
  states: Dimension,
  inputs: Dimension,
  sensors: Dimension,
) {
  var rng = random.new(seed)
  var plant = random_plant(edit rng, states, inputs, sensors)
  plant.problem.slew_limits = random_slew_limits(edit rng, inputs)
  expect_estimate_to_stay_right(plant, edit rng)
}

fn expect_estimate_to_stay_right(take given: TruePlant, edit rng: random.Rng) {
  var plant = given
  (states, inputs) = (plant.state.size, plant.problem.command_limits.size)
  for edit sensor in plant.problem.sensors {
    sensor.gate = lqg.Gate { deviations: 5.0, patience: 100 }
  }

  truth = plant.state + plant.disturbances
  var controller = lqg.Controller(lqg.Design(plant.problem), truth, List.filled(truth.size, 1.0))
  controller.set_setpoints(random_vector(edit rng, plant.problem.held.size))
  faults: List<F64?> = [none, F64.nan(), 1e101, 1e50]
  for _ in 0..12 {
    var readings = plant.readings()
    for edit reading in readings {
      if rng.chance(0.3) { reading = faults[rng.below(faults.size)] }
    }

    step = controller.step(readings)
    expect vectors_agree(step.estimate[states..], plant.disturbances, 1e-6)

    var applied = step.commands
    if rng.chance(0.3) {
      applied = random_vector(edit rng, inputs)
      controller.report_applied(applied)
    }

    plant.advance(applied)
  }
}

test "a disturbance that's a rounded mix of the others is refused for the estimator" (
  seed: u32,
  states: Dimension,
  count: Dimension,
) {
  var rng = random.new(seed)
  var problem = random_problem(edit rng, states, 1, count + 1)
  effects = random_matrix(edit rng, count, states + count + 1)
  problem.disturbances = effects.above(random_matrix(edit rng, 1, count).times(effects))
    .rows()
    .map(row => {
      lqg.Disturbance {
        pushes: copy row[..states],
        biases: copy row[states..],
        drift: 10.0.powi(rng.between(-4, 4)),
      }
    })

  expect refused_part(problem) == :estimator
}
