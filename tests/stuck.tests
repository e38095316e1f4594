// README.md's cart is held at 2 m, while its encoders stick or it's shoved.
import lqg
import random
import /src/helpers { digits, example_cart, plain_encoder }
import ./harness { ClosedLoop }

fn encoder(name: Str) -> lqg.Sensor {
  lqg.Sensor { ..plain_encoder(name), gate: lqg.Gate { deviations: 5.0, patience: 5 } }
}

fn cart_at_two(sensors: List<lqg.Sensor>) -> ClosedLoop {
  ClosedLoop(lqg.Problem { ..example_cart(), sensors }, [2.0, 0.0]).aimed_at(2.0)
}

// All that a step lists, such as "a outlier, b forced".
fn listing(step: lqg.Step) -> Text {
  skipped = step.skipped.map(entry => "{entry.name} {entry.reason}")
  (skipped + step.forced.map(entry => "{entry.name} forced")).join(", ")
}

test "a lone encoder's gate gives way after a shove, and the step says so" {
  var held = cart_at_two([encoder("a")])
  for tick in 0..300 {
    if tick == 50 { held.plant.state[0] += 0.5 }
    step = held.step_with([held.position()])
    if tick < 55 {
      expect listing(step) == if tick < 50 { "" } else { "a outlier" }
    }

    if tick == 55 {
      expect step.skipped.is_empty() and step.forced == [lqg.Forced { sensor: 0, name: "a" }]
      expect step.estimate[0].to_fixed(3) == "2.391"
    }
  }

  expect held.position().to_fixed(2) == "2.00"
}

test "two good encoders keep out a third that's stuck" {
  var held = cart_at_two([encoder("a"), encoder("b"), encoder("c")])
  for tick in 0..300 {
    step = held.step_with([
      held.position(),
      held.position(),
      if tick < 50 { held.position() } else { 0.0 },
    ])
    expect listing(step) == if tick < 50 { "" } else { "c outlier" }
  }

  expect held.position().to_fixed(2) == "2.00"
}

test "a stuck encoder stays out while its only twin is missing" {
  var held = cart_at_two([encoder("a"), encoder("b")])
  for tick in 0..300 {
    a: F64? = if 100 <= tick < 120 { none } else { held.position() }
    step = held.step_with([a, if tick < 50 { held.position() } else { 9.0 }])
    expect listing(step) == match tick {
      0..=49 => ""
      100..=119 => "a missing, b outlier"
      else => "b outlier"
    }
  }

  expect held.position().to_fixed(2) == "2.00"
}

fn random_encoder(name: Str, edit rng: random.Rng) -> lqg.Sensor {
  gate = lqg.Gate { deviations: 1.0 + 5.0 * rng.float(), patience: rng.below(8) }
  lqg.Sensor { ..plain_encoder(name), noise: 0.001 + 0.02 * rng.float(), gate }
}

// The good encoders drop out at random, except in the step where the fault begins.
test "an encoder that's stuck far from its twins does no more harm than one that's unplugged" (
  seed: u32,
) {
  var rng = random.new(seed)
  sensors = List.filled_by(rng.between(2, 5), i => random_encoder("{i}", edit rng))
  (faulty, onset) = (rng.below(sensors.size), rng.between(10, 30))
  stuck_at = 2.0 + (if rng.chance(0.5) { 3.0 } else { -3.0 }) * (20.0 * rng.float()).exp()
  var held = cart_at_two(sensors)
  held.controller.set_target([1.0 + 2.0 * rng.float(), 0.0], [0.0])
  var unplugged = copy held.controller
  for tick in 0..100 {
    var readings = List<F64?>.filled_by(sensors.size, _ => {
      if tick > onset and rng.chance(0.4) { none } else { held.position() }
    })

    if tick >= onset { readings[faulty] = none }
    expected = unplugged.step(readings)
    if tick >= onset { readings[faulty] = stuck_at }
    step = held.step_with(readings)
    expect lqg.Step { ..step, skipped: expected.skipped } == expected
    expect step.skipped.map(entry => entry.name) == expected.skipped.map(entry => entry.name)
  }
}

test "a coarse twin that agrees within its noise doesn't keep a gate shut after a shove" {
  var held = cart_at_two([encoder("a"), lqg.Sensor { ..encoder("b"), noise: 1.0 }])
  for tick in 0..300 {
    if tick == 50 { held.plant.state[0] += 0.5 }
    listed = listing(held.step_with([held.position(), 2.0]))
    if 50 <= tick <= 55 {
      expect listed == if tick < 55 { "a outlier" } else { "a forced" }
    }

    expect not listed.contains("b ")
  }
}

test "after a shove, two good encoders outvote a stuck one that fits the prediction" {
  var held = cart_at_two([encoder("a"), encoder("b"), encoder("c")])
  for tick in 0..300 {
    if tick == 50 { held.plant.state[0] += 0.5 }
    listed = listing(held.step_with([held.position(), held.position(), 2.0]))
    if 50 <= tick <= 54 { expect listed == "a outlier, b outlier" }
    if tick == 55 { expect listed == "a forced, b forced" }
    if tick == 56 { expect listed == "c outlier, a forced, b forced" }
  }

  expect held.position().to_fixed(2) == "2.00"
}

test "twins agree up to the gate's deviations of their joint noise" {
  var held = cart_at_two([
    lqg.Sensor {
      ..plain_encoder("a"),
      noise: 3.0,
      gate: lqg.Gate { deviations: 2.0, patience: 0 },
    },
    lqg.Sensor { ..plain_encoder("b"), noise: 4.0 },
  ])

  cases: List<(F64?, Text)> = [
    (90.0, "a forced"),
    (89.9, "a outlier"),
    (110.0, "a forced"),
    (110.1, "a outlier"),
    (none, "b missing, a forced"),
  ]

  (b, expected) = cases[each(0..cases.size)]
  expect listing(held.step_with([100.0, b])) == expected
}

test "only a sensor whose measures are equal, number for number, is a twin" {
  cases: List<(List<F64>, Text)> = [
    ([1.0, -0.0], "a outlier"),
    ([1.0, 1e-300], "a forced"),
    ([1.0 + F64.epsilon(), 0.0], "a forced"),
    ([-1.0, 0.0], "a forced"),
  ]

  (measures, expected) = cases[each(0..cases.size)]
  var held = cart_at_two([
    lqg.Sensor { ..plain_encoder("a"), gate: lqg.Gate { deviations: 5.0, patience: 0 } },
    lqg.Sensor { ..plain_encoder("b"), measures },
  ])

  expect listing(held.step_with([100.0, 2.0])) == expected
}

test "a step that fails leaves the runs and votes as they were" {
  var held = cart_at_two([encoder("a"), encoder("b")])
  for _ in 0..each(4, 10) { _ = held.step_with([2.0, 9.0]) }
  var untouched = copy held

  // These would lengthen a's run, and either uphold b or clear its run and vote.
  held.controller.set_target([F64.max_value(), 0.0], [0.0])
  expect held.controller.step([9.0, each(9.0, 2.0)]) fails lqg.Overflow {}
  held.controller.set_target([2.0, 0.0], [0.0])
  for _ in 0..3 {
    expect held.step_with([none, 9.0]) == untouched.step_with([none, 9.0])
  }

  for _ in 0..8 {
    expect held.step_with([9.0, 9.0]) == untouched.step_with([9.0, 9.0])
  }
}

test "an ungated encoder that sticks at 1e308 doesn't stop the one that works" {
  var held = cart_at_two([plain_encoder("a"), plain_encoder("b")])
  for tick in 0..300 {
    step = held.step_with([held.position(), if tick < 50 { held.position() } else { 1e308 }])
    expect listing(step) == if tick < 50 { "" } else { "b out_of_range" }
  }

  expect held.position().to_fixed(2) == "2.00"
}

test "a reading beyond 1e100 is out of range, whatever its sensor's range" {
  range = each(lqg.Limits {}, lqg.Limits.plus_or_minus(1e200))
  var held = cart_at_two([plain_encoder("a"), lqg.Sensor { ..plain_encoder("b"), range }])
  (size, expected) = each((1e100, ""), (1.1e100, "b out_of_range"))
  expect listing(held.step_with([2.0, each(-size, size)])) == expected
}

test "a starting estimate beyond 1e100 is refused" {
  (position, speed) = each((0.0, 1e308), (-1.1e100, 0.0))
  expect lqg.Controller(
    lqg.Design(example_cart()),
    [position, speed],
    [1.0, 1.0],
  ) fails lqg.InvalidInput { what: "estimate", .. }
}

test "a starting estimate of 1e100 fails no step" {
  speed = each(1e100, -1e100)
  design = lqg.Design(lqg.Problem { ..example_cart(), sensors: [plain_encoder("a")] })
  var controller = lqg.Controller(design, [0.0, speed], [1.0, 1.0])
  for _ in 0..50 { expect controller.step([0.0]) succeeds }
}

test "a twin whose reading is huge, broken or out of range has no vote" {
  (seen, reason) = each((1e101, "out_of_range"), (-1.0, "out_of_range"), (F64.nan(), "not_finite"))
  var held = cart_at_two([
    lqg.Sensor { ..plain_encoder("a"), gate: lqg.Gate { deviations: 5.0, patience: 0 } },
    lqg.Sensor { ..plain_encoder("b"), range: lqg.Limits { low: 0.0 } },
  ])

  expect listing(held.step_with([100.0, seen])) == "b {reason}, a forced"
}

// The rest are the limits that README.md gives.

test "a twin that's switched off by a vast noise still votes" {
  var held = cart_at_two([
    lqg.Sensor { ..plain_encoder("a"), gate: lqg.Gate { deviations: 5.0, patience: 0 } },
    plain_encoder("b"),
    lqg.Sensor { ..plain_encoder("c"), noise: 1e200 },
  ])

  cases: List<(F64?, Text, Text)> = [
    (2.0, "a forced", "50.998 0.000"),
    (none, "a outlier, c missing", "2.000 0.000"),
  ]

  (c, listed, estimate) = cases[each(0..cases.size)]
  step = held.step_with([100.0, 2.0, c])
  expect listing(step) == listed and digits(step.estimate, 3) == estimate
}

test "a stuck encoder with no twin gets in, and isn't forced while it's inside its gate" {
  var held = cart_at_two([encoder("a")])
  for tick in 0..300 {
    listed = listing(held.step_with([if tick < 50 { held.position() } else { 2.5 }]))
    if tick == 55 { expect listed == "a forced" }
    if 56 <= tick <= 65 { expect listed == "" }
  }

  expect held.position() < 0.0
}

test "of two twins that disagree, the one that fits the prediction is believed" {
  var held = cart_at_two([encoder("a"), encoder("b")])
  for tick in 0..300 {
    if tick == 50 { held.plant.state[0] += 0.5 }
    expect listing(held.step_with([held.position(), 2.0]))
      == if tick < 50 { "" } else { "a outlier" }
  }

  expect held.position().to_fixed(2) == "2.50"
}

test "if neither of two twins fits, the good one waits for its gate to widen" {
  var held = cart_at_two([encoder("a"), encoder("b")])
  for tick in 0..300 {
    if tick == 60 { held.plant.state[0] += 0.5 }
    listed =
      listing(held.step_with([held.position(), if tick < 50 { held.position() } else { 9.0 }]))
    expect listed == match tick {
      0..=49 => ""
      60..=85 => "a outlier, b outlier"
      else => "b outlier"
    }
  }

  expect held.position().to_fixed(2) == "2.00"
}

test "an outage that widens a gate far enough lets an outvoted encoder back in" {
  var held = cart_at_two([encoder("a"), encoder("b")])
  for tick in 0..=277 {
    a: F64? = if tick <= 100 { held.position() } else { none }
    listed = listing(held.step_with([a, if tick < 50 { held.position() } else { 9.0 }]))
    if tick > 100 {
      expect listed == if tick < 277 { "a missing, b outlier" } else { "a missing" }
    }
  }
}

// The rest of these show the gaps in the vote that README.md warns of.
fn twin_gauge_tank() -> lqg.Problem {
  gate = lqg.Gate { deviations: 5.0, patience: 3 }
  lqg.Problem {
    model: lqg.Model { a: [[0.9]], b: [[1.0]] },
    error_cost: [[1.0]],
    effort_cost: [[1.0]],
    process_noise: [[1e-4]],
    sensors: ["a", "b"].map(name => lqg.Sensor { name, measures: [1.0], noise: 0.01, gate }),
    command_limits: [lqg.Limits {}],
    held: [[1.0]],
  }
}

test "a tank's good gauge is shut out for good, even if the stuck one then goes missing" {
  goes_missing = each(false, true)
  var tank = ClosedLoop(twin_gauge_tank()).holding([8.0])
  for tick in 0..2_000 {
    level = tank.plant.state[0]
    is_missing = goes_missing and tick > 201
    b: F64? = if is_missing { none } else if tick < 100 { level } else { 0.0 }
    step = tank.step_with([level, b])
    expect listing(step) == match tick {
      0..=99 => ""
      100..=200 => "b outlier"
      else => if is_missing { "a outlier, b missing" } else { "a outlier, b outlier" }
    }

    if tick == 1_999 {
      expect digits([level, step.estimate[0]], 3) == "5.000 8.000"
      expect digits(step.uncertainty, 4) == "0.0229"
    }

    if tick >= 200 { tank.plant.state[0] -= 0.3 }
  }
}

test "a tank's good gauge gets back in if the leak that shut it out is listed" {
  leak = lqg.Disturbance { pushes: [1.0], drift: 0.01 }
  var tank = ClosedLoop(lqg.Problem { ..twin_gauge_tank(), disturbances: [leak] }).holding([8.0])
  for tick in 0..400 {
    if tick == 200 { tank.plant.disturbances = [-0.3] }
    level = tank.plant.state[0]
    step = tank.step_with([level, if tick < 100 { level } else { 0.0 }])
    expect listing(step) == match tick {
      0..=99 => ""
      201..=248 => "a outlier, b outlier"
      else => "b outlier"
    }

    if tick == 399 {
      expect digits(step.estimate + step.commands, 3) == "8.000 -0.300 1.100"
    }
  }
}

test "a stuck encoder that got in during an outage then keeps its good twin out" {
  var held = cart_at_two([encoder("a"), encoder("b")])
  for tick in 0..2_000 {
    a: F64? = if 100 <= tick < 400 { none } else { held.position() }
    step = held.step_with([a, if tick < 50 { held.position() } else { 9.0 }])
    if tick >= 400 { expect listing(step).starts_with("a outlier") }
  }
}

test "twins that are read on alternate steps never vote a stuck one out" {
  var held = cart_at_two([encoder("a"), encoder("b")]), forced = 0
  for tick in 0..100 {
    b = if tick < 50 { held.position() } else { 0.0 }
    step = if tick % 2 == 0 {
      held.step_with([held.position(), none])
    } else {
      held.step_with([none, b])
    }

    forced += step.forced.count(entry => entry.name == "b")
  }

  expect forced > 0
}
