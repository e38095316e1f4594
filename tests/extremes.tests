// Any F64 can reach the package from a caller or a sensor, and none may crash it.
import lqg
import random
import /src/helpers {
  Dimension, add_disturbances_and_held, cart, example_cart, plain_encoder, random_problem,
  sloped_cart, two_tanks,
}
import ./harness { cart_at_two, listing }

const extremes: List<F64> = [
  0.0,
  5e-324,
  1e-200,
  1e-20,
  1.0,
  1e20,
  1e100,
  1e200,
  F64.max_value(),
  F64.infinity(),
  F64.nan(),
]

fn extreme(edit rng: random.Rng) -> F64 {
  size = extremes[rng.below(extremes.size)]
  if rng.chance(0.5) { size } else { -size }
}

fn disturb(edit values: [F64], edit rng: random.Rng) {
  for edit value in values {
    if rng.chance(0.1) { value = extreme(edit rng) }
  }
}

fn extreme_cart(edit rng: random.Rng) -> lqg.Problem {
  var problem = cart()
  for edit row in problem.model.a { disturb(edit row, edit rng) }
  for edit row in problem.model.b { disturb(edit row, edit rng) }
  for edit row in problem.error_cost { disturb(edit row, edit rng) }
  for edit row in problem.effort_cost { disturb(edit row, edit rng) }
  for edit row in problem.process_noise { disturb(edit row, edit rng) }
  for edit sensor in problem.sensors {
    disturb(edit sensor.measures, edit rng)
    if rng.chance(0.2) { sensor.noise = extreme(edit rng) }
  }

  problem
}

test "extreme numbers give a refusal, or finite estimates and commands within their limits" {
  var rng = random.new(1), steps = 0
  for _ in 0..2_000 {
    design = lqg.Design(extreme_cart(edit rng)) catch _ { continue }
    var controller = lqg.Controller(design, [0.0, 0.0], [1.0, 0.0])
    for _ in 0..10 {
      step = controller.step([extreme(edit rng), extreme(edit rng)]) catch lqg.Overflow(_) {
        continue
      }

      expect -1.0 <= step.commands[0] <= 1.0
      expect (step.estimate + step.uncertainty).all(value => value.is_finite())
      steps += 1
    }
  }

  expect steps > 2_000
}

test "extreme disturbances, held rows and setpoints give a refusal, or finite steps within limits" {
  var rng = random.new(1), steps = 0
  for _ in 0..1_000 {
    var problem = extreme_cart(edit rng), effects: List<F64> = [0.005, 0.1, 0.0, 0.0, 0.01]
    disturb(edit effects, edit rng)
    problem.disturbances = [
      lqg.Disturbance { pushes: copy effects[..2], biases: copy effects[2..4], drift: effects[4] },
    ]
    problem.held = [[if rng.chance(0.5) { 1.0 } else { extreme(edit rng) }, 0.0]]
    design = lqg.Design(problem) catch _ { continue }
    var controller = lqg.Controller(design, [0.0; 3], [1.0; 3])
    for _ in 0..10 {
      controller.set_setpoints([extreme(edit rng)]) catch _ {}
      step = controller.step([extreme(edit rng), extreme(edit rng)]) catch lqg.Overflow(_) {
        continue
      }

      expect -1.0 <= step.commands[0] <= 1.0
      expect (step.estimate + step.target + step.feedforward).all(value => value.is_finite())
      steps += 1
    }
  }

  expect steps > 500
}

test "a cart on a slope gets over a wild reading" {
  var controller = lqg.Controller(lqg.Design(sloped_cart()), [0.0; 3], [1.0; 3])
  for _ in 0..50 { _ = controller.step([0.0]) }
  _ = controller.step([each(1e6, 1e30, 1e100)])
  for _ in 0..2_000 {
    _ = controller.step([0.0])
    controller.report_applied([0.3])
  }

  expect controller.step([0.0]).estimate[2].is_near(-0.3, 1e-6)
}

test "the estimate recovers from a wild reading that no range or gate stopped" {
  var controller = lqg.Controller(lqg.Design(cart()), [0.0, 0.0], [1.0, 1.0])
  _ = controller.step([each(1e6, 1e12, 1e30, 1e100, 1e300), 0.0])
  for _ in 0..400 { _ = controller.step([0.0, 0.0]) }
  expect controller.step([0.0, 0.0]).estimate.all(value => value.abs() < 0.01)
}

test "a reading beyond 1e100 is out of range, whatever its sensor's range" {
  range = each(lqg.Limits {}, lqg.Limits.plus_or_minus(1e200))
  var held = cart_at_two([plain_encoder("a"), lqg.Sensor { ..plain_encoder("b"), range }])
  (size, expected) = each((1e100, ""), (1.1e100, "b out_of_range"))
  expect listing(held.step_with([2.0, each(-size, size)])) == expected
}

test "a starting estimate beyond 1e100 is refused" {
  (position, speed) = each((0.0, 1e308), (-1.1e100, 0.0))
  expect lqg.Controller(
    lqg.Design(example_cart()),
    [position, speed],
    [1.0, 1.0],
  ) fails lqg.InvalidInput { what: "estimate", .. }
}

test "a starting estimate of 1e100 fails no step" {
  speed = each(1e100, -1e100)
  design = lqg.Design(lqg.Problem { ..example_cart(), sensors: [plain_encoder("a")] })
  var controller = lqg.Controller(design, [0.0, speed], [1.0, 1.0])
  for _ in 0..50 { expect controller.step([0.0]) succeeds }
}

test "the largest starting uncertainty stays unknown" {
  vast = F64.max_value()
  var controller = lqg.Controller(lqg.Design(cart()), [0.0, 0.0], [vast, vast])
  for _ in 0..3 {
    expect controller.step([none, none]).uncertainty.all(spread => spread > 1e99)
  }
}

test "a wild reading or report whose prediction overflows doesn't fail every later step" {
  // Both terms of each prediction overflow, with opposite signs.
  swings: List<List<F64>> = [[4.0, -4.0], [4.0, -4.0]]
  design = lqg.Design(lqg.Problem {
    ..two_tanks(),
    model: lqg.Model { a: swings, b: swings },
    sensors: [
      lqg.Sensor { name: "mean", measures: [0.5, 0.5], noise: 1.0 },
      lqg.Sensor { name: "faint", measures: [0.5e-208, 0.5e-208], noise: 1e-150 },
    ],
  })

  var controller = lqg.Controller(design, [0.0, 0.0], [1e60, 1e60])
  if each(true, false) {
    expect controller.step([none, 1e100]).estimate.all(value => value > 9e307)
  } else {
    controller.report_applied([1e308, 1e308])
  }

  expect controller.step([none, none]).estimate.all(value => value.abs() == 1e100)
  for _ in 0..20 { _ = controller.step([0.0, none]) }
  expect controller.step([0.0, none]).estimate.all(value => value.abs() < 0.01)
}

// Any sign and power of ten, and often one near the largest that's allowed or that an F64 holds.
fn any_size(edit rng: random.Rng) -> F64 {
  if rng.chance(0.3) { return extreme(edit rng) }
  power = if rng.chance(0.5) { rng.between(-323, 308) } else { [99, 100, 307, 308][rng.below(4)] }
  10.0.pow(F64(power)) * if rng.chance(0.5) { 1.0 } else { -1.0 }
}

test "with limits and reports of any size, a command keeps its limits and never jumps needlessly" {
  var rng = random.new(1), steps = 0
  for _ in 0..1_000 {
    (low, high, slew) = (any_size(edit rng), any_size(edit rng), any_size(edit rng).abs())
    limits = lqg.Limits { low: min(low, high), high: max(low, high) }
    problem = lqg.Problem { ..cart(), command_limits: [limits], slew_limits: [slew] }
    design = lqg.Design(problem) catch lqg.InvalidInput(_) { continue }
    var controller = lqg.Controller(design, [0.0, 0.0], [1.0, 1.0]), last = 0.0
    for _ in 0..10 {
      (feedforward, reported) = (any_size(edit rng), any_size(edit rng))
      if feedforward.is_finite() { controller.set_target([0.0, 0.0], [feedforward]) }
      if reported.is_finite() and rng.chance(0.3) {
        controller.report_applied([reported])
        last = reported
      }

      command = controller.step([none, none]).commands[0]
      expect command.is_finite() and limits.has(command)
      rounding = F64.epsilon() * max(command.abs(), last.abs())
      if (command - last).abs() > slew + rounding {
        expect not limits.has(last) and command == last.clamp(limits.low, limits.high)
      }

      last = command
      steps += 1
    }
  }

  expect steps > 5_000
}

test "no readings, and no starting estimate that's accepted, fail an ordinary plant's step" (
  seed: u32,
  states: Dimension,
  sensors: Dimension,
) {
  var rng = random.new(seed)
  expect_no_step_to_fail(random_problem(edit rng, states, 1, sensors), edit rng)
}

test "no readings or accepted starting estimate fail a step of a plant with disturbances" (
  seed: u32,
  states: Dimension,
  sensors: Dimension,
) {
  var rng = random.new(seed)
  var problem = random_problem(edit rng, states, 1, sensors)
  add_disturbances_and_held(edit problem, sensors, edit rng)
  expect_no_step_to_fail(problem, edit rng)
}

fn expect_no_step_to_fail(take given: lqg.Problem, edit rng: random.Rng) {
  var problem = given
  size = problem.model.a.size + problem.disturbances.size
  for edit sensor in problem.sensors {
    if rng.chance(0.3) {
      sensor.gate = lqg.Gate { deviations: 5.0, patience: rng.below(3) }
    }
  }

  design = lqg.Design(problem)
  for _ in 0..5 {
    start = List.filled_by(size, _ => if rng.chance(0.3) { any_size(edit rng) } else { 0.0 })
    var controller = lqg.Controller(design, start, List.filled(size, 1.0)) catch e {
      expect e.what == "estimate" and not start.all(value => value.abs() <= 1e100)
      continue
    }

    // A sensor sticks at each reading for about five steps.
    var readings = List<F64?>.filled(problem.sensors.size, none)
    for _ in 0..30 {
      for edit reading in readings {
        if rng.chance(0.2) {
          reading = if rng.chance(0.2) { none } else { any_size(edit rng) }
        }
      }

      expect controller.step(readings) succeeds
    }
  }
}
