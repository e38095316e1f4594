// Gates and twins keep out an encoder that sticks, and give way when the cart has been shoved.
import lqg
import random
import /src/helpers { plain_encoder }
import ./harness { cart_at_two, gated_encoder, listing }

test "a lone encoder's gate gives way after a shove, and the step says so" {
  var held = cart_at_two([gated_encoder("a")])
  for tick in 0..300 {
    if tick == 50 { held.plant.state[0] += 0.5 }
    step = held.step_with([held.position()])
    if tick < 55 {
      expect listing(step) == if tick < 50 { "" } else { "a outlier" }
    }

    if tick == 55 {
      expect step.skipped.is_empty() and step.forced == [lqg.Forced { sensor: 0, name: "a" }]
      expect step.estimate[0].to_fixed(3) == "2.391"
    }
  }

  expect held.position().to_fixed(2) == "2.00"
}

test "two good encoders keep out a third that's stuck" {
  var held = cart_at_two([gated_encoder("a"), gated_encoder("b"), gated_encoder("c")])
  for tick in 0..300 {
    step = held.step_with([
      held.position(),
      held.position(),
      if tick < 50 { held.position() } else { 0.0 },
    ])
    expect listing(step) == if tick < 50 { "" } else { "c outlier" }
  }

  expect held.position().to_fixed(2) == "2.00"
}

test "a stuck encoder stays out while its only twin is missing" {
  var held = cart_at_two([gated_encoder("a"), gated_encoder("b")])
  for tick in 0..300 {
    a: F64? = if 100 <= tick < 120 { none } else { held.position() }
    step = held.step_with([a, if tick < 50 { held.position() } else { 9.0 }])
    expect listing(step) == match tick {
      0..=49 => ""
      100..=119 => "a missing, b outlier"
      else => "b outlier"
    }
  }

  expect held.position().to_fixed(2) == "2.00"
}

fn random_encoder(name: Str, edit rng: random.Rng) -> lqg.Sensor {
  gate = lqg.Gate { deviations: 1.0 + 5.0 * rng.float(), patience: rng.below(8) }
  lqg.Sensor { ..plain_encoder(name), noise: 0.001 + 0.02 * rng.float(), gate }
}

// The good encoders drop out at random, except in the step where the fault begins.
test "an encoder that's stuck far from its twins does no more harm than one that's unplugged" (
  seed: u32,
) {
  var rng = random.new(seed)
  sensors = List.filled_by(rng.between(2, 5), i => random_encoder("{i}", edit rng))
  (faulty, onset) = (rng.below(sensors.size), rng.between(10, 30))
  stuck_at = 2.0 + (if rng.chance(0.5) { 3.0 } else { -3.0 }) * (20.0 * rng.float()).exp()
  var held = cart_at_two(sensors)
  held.controller.set_target([1.0 + 2.0 * rng.float(), 0.0], [0.0])
  var unplugged = copy held.controller
  for tick in 0..100 {
    var readings = List<F64?>.filled_by(sensors.size, _ => {
      if tick > onset and rng.chance(0.4) { none } else { held.position() }
    })

    if tick >= onset { readings[faulty] = none }
    expected = unplugged.step(readings)
    if tick >= onset { readings[faulty] = stuck_at }
    step = held.step_with(readings)
    expect lqg.Step { ..step, skipped: expected.skipped } == expected
    expect step.skipped.map(entry => entry.name) == expected.skipped.map(entry => entry.name)
  }
}

test "a coarse twin that agrees within its noise doesn't keep a gate shut after a shove" {
  var held = cart_at_two([gated_encoder("a"), lqg.Sensor { ..gated_encoder("b"), noise: 1.0 }])
  for tick in 0..300 {
    if tick == 50 { held.plant.state[0] += 0.5 }
    listed = listing(held.step_with([held.position(), 2.0]))
    if 50 <= tick <= 55 {
      expect listed == if tick < 55 { "a outlier" } else { "a forced" }
    }

    expect not listed.contains("b ")
  }
}

test "after a shove, two good encoders outvote a stuck one that fits the prediction" {
  var held = cart_at_two([gated_encoder("a"), gated_encoder("b"), gated_encoder("c")])
  for tick in 0..300 {
    if tick == 50 { held.plant.state[0] += 0.5 }
    listed = listing(held.step_with([held.position(), held.position(), 2.0]))
    if 50 <= tick <= 54 { expect listed == "a outlier, b outlier" }
    if tick == 55 { expect listed == "a forced, b forced" }
    if tick == 56 { expect listed == "c outlier, a forced, b forced" }
  }

  expect held.position().to_fixed(2) == "2.00"
}

test "twins agree up to the gate's deviations of their joint noise" {
  var held = cart_at_two([
    lqg.Sensor {
      ..plain_encoder("a"),
      noise: 3.0,
      gate: lqg.Gate { deviations: 2.0, patience: 0 },
    },
    lqg.Sensor { ..plain_encoder("b"), noise: 4.0 },
  ])

  cases: List<(F64?, Text)> = [
    (90.0, "a forced"),
    (89.9, "a outlier"),
    (110.0, "a forced"),
    (110.1, "a outlier"),
    (none, "b missing, a forced"),
  ]

  (b, expected) = cases[each(0..cases.size)]
  expect listing(held.step_with([100.0, b])) == expected
}

test "only a sensor whose measures are equal, number for number, is a twin" {
  cases: List<(List<F64>, Text)> = [
    ([1.0, -0.0], "a outlier"),
    ([1.0, 1e-300], "a forced"),
    ([1.0 + F64.epsilon(), 0.0], "a forced"),
    ([-1.0, 0.0], "a forced"),
  ]

  (measures, expected) = cases[each(0..cases.size)]
  var held = cart_at_two([
    lqg.Sensor { ..plain_encoder("a"), gate: lqg.Gate { deviations: 5.0, patience: 0 } },
    lqg.Sensor { ..plain_encoder("b"), measures },
  ])

  expect listing(held.step_with([100.0, 2.0])) == expected
}

test "a step that fails leaves the runs and votes as they were" {
  var held = cart_at_two([gated_encoder("a"), gated_encoder("b")])
  for _ in 0..each(4, 10) { _ = held.step_with([2.0, 9.0]) }
  var untouched = copy held

  // These would lengthen a's run, and either uphold b or clear its run and vote.
  held.controller.set_target([F64.max_value(), 0.0], [0.0])
  expect held.controller.step([9.0, each(9.0, 2.0)]) fails lqg.Overflow {}
  held.controller.set_target([2.0, 0.0], [0.0])
  for _ in 0..3 {
    expect held.step_with([none, 9.0]) == untouched.step_with([none, 9.0])
  }

  for _ in 0..8 {
    expect held.step_with([9.0, 9.0]) == untouched.step_with([9.0, 9.0])
  }
}

test "an ungated encoder that sticks at 1e308 doesn't stop the one that works" {
  var held = cart_at_two([plain_encoder("a"), plain_encoder("b")])
  for tick in 0..300 {
    step = held.step_with([held.position(), if tick < 50 { held.position() } else { 1e308 }])
    expect listing(step) == if tick < 50 { "" } else { "b out_of_range" }
  }

  expect held.position().to_fixed(2) == "2.00"
}

test "a twin whose reading is huge, broken or out of range has no vote" {
  (seen, reason) = each((1e101, "out_of_range"), (-1.0, "out_of_range"), (F64.nan(), "not_finite"))
  var held = cart_at_two([
    lqg.Sensor { ..plain_encoder("a"), gate: lqg.Gate { deviations: 5.0, patience: 0 } },
    lqg.Sensor { ..plain_encoder("b"), range: lqg.Limits { low: 0.0 } },
  ])

  expect listing(held.step_with([100.0, seen])) == "b {reason}, a forced"
}
