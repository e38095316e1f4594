// The ways in which README.md warns that a bad sensor can get in, or a good one be shut out.
import lqg
import /src/helpers { digits, plain_encoder }
import ./harness { ClosedLoop, cart_at_two, gated_encoder, listing }

test "a twin that's switched off by a vast noise still votes" {
  var held = cart_at_two([
    lqg.Sensor { ..plain_encoder("a"), gate: lqg.Gate { deviations: 5.0, patience: 0 } },
    plain_encoder("b"),
    lqg.Sensor { ..plain_encoder("c"), noise: 1e200 },
  ])

  cases: List<(F64?, Text, Text)> = [
    (2.0, "a forced", "50.998 0.000"),
    (none, "a outlier, c missing", "2.000 0.000"),
  ]

  (c, listed, estimate) = cases[each(0..cases.size)]
  step = held.step_with([100.0, 2.0, c])
  expect listing(step) == listed and digits(step.estimate, 3) == estimate
}

test "a stuck encoder with no twin gets in, and isn't forced while it's inside its gate" {
  var held = cart_at_two([gated_encoder("a")])
  for tick in 0..300 {
    listed = listing(held.step_with([if tick < 50 { held.position() } else { 2.5 }]))
    if tick == 55 { expect listed == "a forced" }
    if 56 <= tick <= 65 { expect listed == "" }
  }

  expect held.position() < 0.0
}

test "of two twins that disagree, the one that fits the prediction is believed" {
  var held = cart_at_two([gated_encoder("a"), gated_encoder("b")])
  for tick in 0..300 {
    if tick == 50 { held.plant.state[0] += 0.5 }
    expect listing(held.step_with([held.position(), 2.0]))
      == if tick < 50 { "" } else { "a outlier" }
  }

  expect held.position().to_fixed(2) == "2.50"
}

test "if neither of two twins fits, the good one waits for its gate to widen" {
  var held = cart_at_two([gated_encoder("a"), gated_encoder("b")])
  for tick in 0..300 {
    if tick == 60 { held.plant.state[0] += 0.5 }
    listed =
      listing(held.step_with([held.position(), if tick < 50 { held.position() } else { 9.0 }]))
    expect listed == match tick {
      0..=49 => ""
      60..=85 => "a outlier, b outlier"
      else => "b outlier"
    }
  }

  expect held.position().to_fixed(2) == "2.00"
}

test "an outage that widens a gate far enough lets an outvoted encoder back in" {
  var held = cart_at_two([gated_encoder("a"), gated_encoder("b")])
  for tick in 0..=277 {
    a: F64? = if tick <= 100 { held.position() } else { none }
    listed = listing(held.step_with([a, if tick < 50 { held.position() } else { 9.0 }]))
    if tick > 100 {
      expect listed == if tick < 277 { "a missing, b outlier" } else { "a missing" }
    }
  }
}

fn twin_gauge_tank() -> lqg.Problem {
  gate = lqg.Gate { deviations: 5.0, patience: 3 }
  lqg.Problem {
    model: lqg.Model { a: [[0.9]], b: [[1.0]] },
    error_cost: [[1.0]],
    effort_cost: [[1.0]],
    process_noise: [[1e-4]],
    sensors: ["a", "b"].map(name => lqg.Sensor { name, measures: [1.0], noise: 0.01, gate }),
    command_limits: [lqg.Limits {}],
    held: [[1.0]],
  }
}

test "a tank's good gauge is shut out for good, even if the stuck one then goes missing" {
  goes_missing = each(false, true)
  var tank = ClosedLoop(twin_gauge_tank()).holding([8.0])
  for tick in 0..2_000 {
    level = tank.plant.state[0]
    is_missing = goes_missing and tick > 201
    b: F64? = if is_missing { none } else if tick < 100 { level } else { 0.0 }
    step = tank.step_with([level, b])
    expect listing(step) == match tick {
      0..=99 => ""
      100..=200 => "b outlier"
      else => if is_missing { "a outlier, b missing" } else { "a outlier, b outlier" }
    }

    if tick == 1_999 {
      expect digits([level, step.estimate[0]], 3) == "5.000 8.000"
      expect digits(step.uncertainty, 4) == "0.0229"
    }

    if tick >= 200 { tank.plant.state[0] -= 0.3 }
  }
}

test "a tank's good gauge gets back in if the leak that shut it out is listed" {
  leak = lqg.Disturbance { pushes: [1.0], drift: 0.01 }
  var tank = ClosedLoop(lqg.Problem { ..twin_gauge_tank(), disturbances: [leak] }).holding([8.0])
  for tick in 0..400 {
    if tick == 200 { tank.plant.disturbances = [-0.3] }
    level = tank.plant.state[0]
    step = tank.step_with([level, if tick < 100 { level } else { 0.0 }])
    expect listing(step) == match tick {
      0..=99 => ""
      201..=248 => "a outlier, b outlier"
      else => "b outlier"
    }

    if tick == 399 {
      expect digits(step.estimate + step.commands, 3) == "8.000 -0.300 1.100"
    }
  }
}

test "a stuck encoder that got in during an outage then keeps its good twin out" {
  var held = cart_at_two([gated_encoder("a"), gated_encoder("b")])
  for tick in 0..2_000 {
    a: F64? = if 100 <= tick < 400 { none } else { held.position() }
    step = held.step_with([a, if tick < 50 { held.position() } else { 9.0 }])
    if tick >= 400 { expect listing(step).starts_with("a outlier") }
  }
}

test "twins that are read on alternate steps never vote a stuck one out" {
  var held = cart_at_two([gated_encoder("a"), gated_encoder("b")]), forced = 0
  for tick in 0..100 {
    b = if tick < 50 { held.position() } else { 0.0 }
    step = if tick % 2 == 0 {
      held.step_with([held.position(), none])
    } else {
      held.step_with([none, b])
    }

    forced += step.forced.count(entry => entry.name == "b")
  }

  expect forced > 0
}
