// README.md's cart is held at 2 m, while its encoders stick or it's shoved.
import lqg
import random
import /src/helpers { cart }

fn ungated(name: Str) -> lqg.Sensor { lqg.Sensor { name, measures: [1.0, 0.0], noise: 0.01 } }

fn encoder(name: Str) -> lqg.Sensor {
  lqg.Sensor { ..ungated(name), gate: lqg.Gate { deviations: 5.0, patience: 5 } }
}

fn design_with(sensors: List<lqg.Sensor>) -> lqg.Design {
  error_cost = lqg.diagonal([10.0, 3.0])
  lqg.Design(lqg.Problem { ..cart(), error_cost, effort_cost: [[1.0]], sensors })
}

// A cart that follows its model exactly.
type HeldCart { controller: lqg.Controller, position: F64 = 2.0, speed: F64 = 0.0 }

fn HeldCart.new(sensors: List<lqg.Sensor>) -> HeldCart {
  var controller = lqg.Controller(design_with(sensors), [2.0, 0.0], [1.0, 1.0])
  controller.set_target([2.0, 0.0], [0.0])
  HeldCart { controller }
}

fn HeldCart.step(edit self, readings: [F64?]) -> lqg.Step {
  step = @controller.step(readings)
  @position += 0.1 * @speed + 0.005 * step.commands[0]
  @speed += 0.1 * step.commands[0]
  step
}

// All that a step lists, such as "a outlier, b forced".
fn listing(step: lqg.Step) -> Text {
  skipped = step.skipped.map(entry => "{entry.name} {entry.reason}")
  (skipped + step.forced.map(entry => "{entry.name} forced")).join(", ")
}

test "a lone encoder's gate gives way after a shove, and the step says so" {
  var held = HeldCart.new([encoder("a")])
  for tick in 0..300 {
    if tick == 50 { held.position += 0.5 }
    step = held.step([held.position])
    if tick < 55 {
      expect listing(step) == if tick < 50 { "" } else { "a outlier" }
    }

    if tick == 55 {
      expect step.skipped.is_empty() and step.forced == [lqg.Forced { sensor: 0, name: "a" }]
      expect step.estimate[0].to_fixed(3) == "2.391"
    }
  }

  expect held.position.to_fixed(2) == "2.00"
}

test "two good encoders keep out a third that's stuck" {
  var held = HeldCart.new([encoder("a"), encoder("b"), encoder("c")])
  for tick in 0..300 {
    step = held.step([held.position, held.position, if tick < 50 { held.position } else { 0.0 }])
    expect listing(step) == if tick < 50 { "" } else { "c outlier" }
  }

  expect held.position.to_fixed(2) == "2.00"
}

test "a stuck encoder stays out while its only twin is missing" {
  var held = HeldCart.new([encoder("a"), encoder("b")])
  for tick in 0..300 {
    a: F64? = if 100 <= tick < 120 { none } else { held.position }
    step = held.step([a, if tick < 50 { held.position } else { 9.0 }])
    expect listing(step) == match tick {
      0..=49 => ""
      100..=119 => "a missing, b outlier"
      else => "b outlier"
    }
  }

  expect held.position.to_fixed(2) == "2.00"
}

fn random_encoder(name: Str, edit rng: random.Rng) -> lqg.Sensor {
  gate = lqg.Gate { deviations: 1.0 + 5.0 * rng.float(), patience: rng.below(8) }
  lqg.Sensor { ..ungated(name), noise: 0.001 + 0.02 * rng.float(), gate }
}

// The good encoders drop out at random, except in the step where the fault begins.
test "an encoder that's stuck far from its twins does no more harm than one that's unplugged" (
  seed: u32,
) {
  var rng = random.new(seed)
  sensors = List.filled_by(rng.between(2, 5), i => random_encoder("{i}", edit rng))
  (faulty, onset) = (rng.below(sensors.size), rng.between(10, 30))
  stuck_at = 2.0 + (if rng.chance(0.5) { 3.0 } else { -3.0 }) * (20.0 * rng.float()).exp()
  var held = HeldCart.new(sensors)
  held.controller.set_target([1.0 + 2.0 * rng.float(), 0.0], [0.0])
  var unplugged = copy held.controller
  for tick in 0..100 {
    var readings = List<F64?>.filled_by(sensors.size, _ => {
      if tick > onset and rng.chance(0.4) { none } else { held.position }
    })

    if tick >= onset { readings[faulty] = none }
    expected = unplugged.step(readings)
    if tick >= onset { readings[faulty] = stuck_at }
    step = held.step(readings)
    expect lqg.Step { ..step, skipped: expected.skipped } == expected
    expect step.skipped.map(entry => entry.name) == expected.skipped.map(entry => entry.name)
  }
}
