import random
import ./limits { Limits }
import ./matrix { Matrix }
import ./problem { Model, Problem }
import ./sensors { Sensor }

pub type Dimension = Int where 1 <= it <= 5

pub fn random_vector(edit rng: random.Rng, size: Size) -> List<F64> {
  List.filled_by(size, _ => rng.normal())
}

pub fn random_matrix(edit rng: random.Rng, height: Size, width: Size) -> Matrix {
  Matrix.filled_by(height, width, (_, _) => rng.normal())
}

pub fn vectors_agree(a: [F64], b: [F64], tolerance: F64) -> Bool {
  if a.size != b.size { return false }
  for i, value in a {
    if not value.is_near(b[i], tolerance * (1.0 + b[i].abs())) { return false }
  }

  true
}

pub fn matrices_agree(a: Matrix, b: Matrix, tolerance: F64) -> Bool {
  a.height == b.height and vectors_agree(a.rows().join([]), b.rows().join([]), tolerance)
}

// A cart's position and speed, sampled ten times a second. The command is its acceleration.
pub fn cart() -> Problem {
  Problem {
    model: Model { a: [[1.0, 0.1], [0.0, 1.0]], b: [[0.005], [0.1]] },
    error_cost: [[1.0, 0.0], [0.0, 1.0]],
    effort_cost: [[0.1]],
    process_noise: [[1e-6, 0.0], [0.0, 1e-4]],
    sensors: [
      Sensor { name: "position", measures: [1.0, 0.0], noise: 0.01 },
      Sensor { name: "speed", measures: [0.0, 1.0], noise: 0.1 },
    ],
    command_limits: [Limits.plus_or_minus(1.0)],
  }
}

// Two separate levels, each with a pump and a gauge. The best feedback gains are 0.5 and 0.75.
pub fn two_tanks() -> Problem {
  Problem {
    model: Model { a: [[1.0, 0.0], [0.0, 1.0]], b: [[1.0, 0.0], [0.0, 1.0]] },
    error_cost: [[1.0, 0.0], [0.0, 9.0]],
    effort_cost: [[2.0, 0.0], [0.0, 4.0]],
    process_noise: [[0.01, 0.0], [0.0, 0.04]],
    sensors: [
      Sensor { name: "left", measures: [1.0, 0.0], noise: 0.1 },
      Sensor { name: "right", measures: [0.0, 1.0], noise: 0.5 },
    ],
    command_limits: [Limits.plus_or_minus(1.0), Limits { low: -7.0, high: 3.0 }],
  }
}

// About half of these have a motion that grows unless it's steered.
pub fn random_problem(edit rng: random.Rng, states: Size, inputs: Size, sensors: Size) -> Problem {
  a = random_matrix(edit rng, states, states).scaled(1.0 / F64(states).sqrt())
  Problem {
    model: Model { a: a.rows(), b: random_matrix(edit rng, states, inputs).rows() },
    error_cost: random_definite(edit rng, states).rows(),
    effort_cost: random_definite(edit rng, inputs).rows(),
    process_noise: random_definite(edit rng, states).scaled(0.01).rows(),
    sensors: List.filled_by(sensors, i => Sensor {
      name: "sensor {i}",
      measures: random_vector(edit rng, states),
      noise: 0.1 + rng.float(),
    }),
    command_limits: List.filled_by(inputs, _ => Limits { low: -rng.float(), high: rng.float() }),
  }
}

fn random_definite(edit rng: random.Rng, size: Size) -> Matrix {
  factor = random_matrix(edit rng, size, size)
  factor.times(factor.transposed()).plus(Matrix.identity(size))
}
