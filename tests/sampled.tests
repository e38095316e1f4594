// Sampling mustn't turn a plant that can't be steered into one that can.
import lqg
import random
import /src/helpers { digits }
import /src/matrix { Matrix, Rows }
import ./harness { refused_part }

// Two free masses, joined by a stiff spring and a damper. The states are each one's position and
// speed.
const stiff_pair: Rows = [
  [0.0, 1.0, 0.0, 0.0],
  [-1e5, -100.0, 1e5, 100.0],
  [0.0, 0.0, 0.0, 1.0],
  [1e6, 1000.0, -1e6, -1000.0],
]

const periods: List<F64> = [0.001, 0.02, 0.05, 0.1, 0.2, 0.5, 1.0]

// The first mass's position is measured, and held.
fn masses(rates: Rows, motor: [F64], period: F64) -> lqg.Problem {
  identity = lqg.diagonal(List.filled(rates.size, 1.0))
  lqg.Problem {
    model: lqg.Model.from_continuous(rates, motor.map(push => List.filled(1, push)), period),
    error_cost: identity,
    effort_cost: [[1.0]],
    process_noise: lqg.diagonal(List.filled(rates.size, 1e-6)),
    sensors: [lqg.Sensor { name: "first", measures: identity[0], noise: 0.01 }],
    command_limits: [lqg.Limits.plus_or_minus(100.0)],
    held: [identity[0]],
  }
}

test "two free masses can't be steered by a motor that's between them" {
  problem = masses(stiff_pair, [0.0, -1.0, 0.0, 10.0], periods[each(0..periods.size)])
  expect refused_part(problem) == :feedback
  expect refused_part(lqg.Problem { ..problem, held: [] }) == :feedback
}

test "two free masses with rounded rates can't be steered by a motor that's between them" {
  mass = each(0.3, 0.6, 0.7, 3.0)
  var rates = copy stiff_pair
  rates[3] = rates[1].map(rate => -rate / mass)
  period = periods[each(0..periods.size)]
  expect refused_part(masses(rates, [0.0, -1.0, 0.0, 1.0 / mass], period)) == :feedback
}

test "two free masses can be steered by a motor that pushes from outside" {
  period = periods[each(0..periods.size)]
  gain = lqg.Design(masses(stiff_pair, [0.0, 1.0, 0.0, 0.0], period)).feedback_gain()
  if period == 0.1 { expect digits(gain[0], 3) == "1.160 1.915 0.116 0.191" }
  if period == 1.0 { expect digits(gain[0], 3) == "0.487 1.100 0.049 0.110" }
}

// The rates for a free row of masses, each joined to the next by a spring and a damper. `lightness`
// is 1 / each mass.
fn row_of_masses(lightness: [F64], edit rng: random.Rng) -> Rows {
  var rates = Matrix.zeros(2 * lightness.size, 2 * lightness.size).rows()
  for i in 0..lightness.size { rates[2 * i][2 * i + 1] = 1.0 }
  for left in 0..lightness.size - 1 {
    spring = F64(rng.between(1, 9)) * 10.0.powi(rng.between(1, 7))
    damper = (spring.sqrt() * 10.0.pow(2.0 * rng.float() - 1.7)).ceil()
    for (own, other) in [(left, left + 1), (left + 1, left)] {
      for part, strength in [spring, damper] {
        rates[2 * own + 1][2 * own + part] -= strength * lightness[own]
        rates[2 * own + 1][2 * other + part] += strength * lightness[own]
      }
    }
  }

  rates
}

fn expect_steering_only_from_outside(seed: u32) {
  var rng = random.new(seed)
  for _ in 0..5 {
    // With a unit of 1 every rate is exact, and otherwise momentum is only kept apart from
    // rounding.
    unit = if rng.chance(0.5) { 1.0 } else { 0.5 + rng.float() }
    lightness = List.filled_by(rng.between(2, 4), _ => unit * F64(rng.between(1, 20)))
    (rates, period) = (row_of_masses(lightness, edit rng), 10.0.pow(-3.0 * rng.float()))
    var motor = List.filled(rates.size, 0.0)
    motor[1] = lightness[0]
    expect lqg.Design(masses(rates, motor, period)) succeeds

    // Now the motor pushes against another of the masses.
    base = rng.between(1, lightness.size - 1)
    motor[2 * base + 1] = -lightness[base]
    expect refused_part(masses(rates, motor, period)) == :feedback
  }
}

test "however stiff they are, free masses can be steered just if something pushes from outside" (
  seed: u32,
) {
  expect_steering_only_from_outside(seed)
}

test "free masses with very unequal springs can be steered just if something pushes from outside" {
  expect_steering_only_from_outside(1193001783)
}
