// A pole balanced on a cart: its linear model for the controller, and its real physics.
// The state is the cart's position and speed, and the pole's tilt and turn rate, in SI units.
import lqg
import random

pub const steps_per_second = 100
const period = 1.0 / F64(steps_per_second)
const gravity = 9.81
const cart_mass = 1.0
const pole_mass = 0.2  // All of it is at the tip.
const pole_length = 0.5

pub fn problem() -> lqg.Problem {
  a: List<List<F64>> = [
    [0.0, 1.0, 0.0, 0.0],
    [0.0, 0.0, -pole_mass * gravity / cart_mass, 0.0],
    [0.0, 0.0, 0.0, 1.0],
    [0.0, 0.0, (cart_mass + pole_mass) * gravity / (cart_mass * pole_length), 0.0],
  ]

  b: List<List<F64>> = [[0.0], [1.0 / cart_mass], [0.0], [-1.0 / (cart_mass * pole_length)]]
  lqg.Problem {
    model: lqg.Model.from_continuous(a, b, period),
    error_cost: lqg.diagonal([10.0, 1.0, 100.0, 1.0]),
    effort_cost: [[0.1]],
    process_noise: lqg.diagonal([0.0, 1e-5, 0.0, 1e-4]),

    // Nothing measures the cart's speed.
    sensors: [
      lqg.Sensor { name: "encoder", measures: [1.0, 0.0, 0.0, 0.0], noise: 0.002 },
      lqg.Sensor {
        name: "tilt",
        measures: [0.0, 0.0, 1.0, 0.0],
        noise: 0.01,
        range: lqg.Limits.plus_or_minus(1.0),
        gate: lqg.Gate { deviations: 5.0, patience: 10 },
      },
      lqg.Sensor { name: "gyro", measures: [0.0, 0.0, 0.0, 1.0], noise: 0.02 },
    ],
    command_limits: [lqg.Limits.plus_or_minus(6.0)],
  }
}

pub data Robot { position: F64 = 0.0, speed: F64 = 0.0, tilt: F64 = 0.0, turn_rate: F64 = 0.0 }

pub fn Robot.readings(self, edit rng: random.Rng) -> List<F64?> {
  [@position + 0.002 * rng.normal(), @tilt + 0.01 * rng.normal(), @turn_rate + 0.02 * rng.normal()]
}

// Moves one period by the nonlinear equations of motion, and adds a random gust.
pub fn Robot.advance(edit self, force: F64, edit rng: random.Rng) {
  slices = 20
  slice = period / F64(slices)
  for _ in 0..slices {
    (sine, cosine) = (@tilt.sin(), @tilt.cos())
    pull = pole_mass * sine * (pole_length * @turn_rate * @turn_rate - gravity * cosine)
    acceleration = (force + pull) / (cart_mass + pole_mass * sine * sine)
    @speed += slice * acceleration
    @turn_rate += slice * (gravity * sine - acceleration * cosine) / pole_length
    @position += slice * @speed
    @tilt += slice * @turn_rate
  }

  @speed += 0.003 * rng.normal()
  @turn_rate += 0.01 * rng.normal()
}
