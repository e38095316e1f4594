import random
import ./limits { Limits }
import ./matrix { Matrix }
import ./problem { Disturbance, Model, Problem }
import ./sensors { Gate, Sensor }

pub type Dimension = Int where 1 <= it <= 5

pub fn random_vector(edit rng: random.Rng, size: Size) -> List<F64> {
  List.filled_by(size, _ => rng.normal())
}

pub fn random_matrix(edit rng: random.Rng, height: Size, width: Size) -> Matrix {
  Matrix.filled_by(height, width, (_, _) => rng.normal())
}

pub fn vectors_agree(a: [F64], b: [F64], tolerance: F64) -> Bool {
  if a.size != b.size { return false }
  for i, value in a {
    if not value.is_near(b[i], tolerance * (1.0 + b[i].abs())) { return false }
  }

  true
}

// Such as "2.000 0.000", with no sign on a number that rounds to zero.
pub fn digits(values: [F64], places: u8) -> Text {
  zero = 0.0.to_fixed(places)
  values
    .map(value => value.to_fixed(places))
    .map(text => {
      if text == "-{zero}" { zero } else { text }
    })
    .join(" ")
}

pub fn matrices_agree(a: Matrix, b: Matrix, tolerance: F64) -> Bool {
  a.height == b.height and vectors_agree(a.rows().join([]), b.rows().join([]), tolerance)
}

// A cart's position and speed, sampled ten times a second. The command is its acceleration.
pub fn cart() -> Problem {
  Problem {
    model: Model { a: [[1.0, 0.1], [0.0, 1.0]], b: [[0.005], [0.1]] },
    error_cost: [[1.0, 0.0], [0.0, 1.0]],
    effort_cost: [[0.1]],
    process_noise: [[1e-6, 0.0], [0.0, 1e-4]],
    sensors: [
      Sensor { name: "position", measures: [1.0, 0.0], noise: 0.01 },
      Sensor { name: "speed", measures: [0.0, 1.0], noise: 0.1 },
    ],
    command_limits: [Limits.plus_or_minus(1.0)],
  }
}

pub fn plain_encoder(name: Str) -> Sensor { Sensor { name, measures: [1.0, 0.0], noise: 0.01 } }
pub fn slope() -> Disturbance { Disturbance { pushes: [0.005, 0.1], drift: 0.01 } }

// The cart of README.md's first example. It has the model of `cart`, with other costs and sensors.
pub fn example_cart() -> Problem {
  gate = Gate { deviations: 5.0, patience: 3 }
  Problem {
    ..cart(),
    error_cost: [[10.0, 0.0], [0.0, 3.0]],
    effort_cost: [[1.0]],
    sensors: [Sensor { ..plain_encoder("encoder"), range: Limits.plus_or_minus(10.0), gate }],
  }
}

// That cart on a slope, with no range or gate.
pub fn sloped_cart() -> Problem {
  Problem {
    ..example_cart(),
    sensors: [plain_encoder("encoder")],
    disturbances: [slope()],
    held: [[1.0, 0.0]],
  }
}

// A level with a cheap pump, a dear one and a leak.
pub fn leaky_tank() -> Problem {
  Problem {
    model: Model { a: [[0.9]], b: [[1.0, 1.0]] },
    error_cost: [[1.0]],
    effort_cost: [[1.0, 0.0], [0.0, 3.0]],
    process_noise: [[1e-4]],
    sensors: [Sensor { name: "level", measures: [1.0], noise: 0.01 }],
    command_limits: List.filled(2, Limits { low: 0.0, high: 0.8 }),
    disturbances: [Disturbance { pushes: [1.0], drift: 0.01 }],
    held: [[1.0]],
  }
}

// Two separate levels, each with a pump and a gauge. The best feedback gains are 0.5 and 0.75.
pub fn two_tanks() -> Problem {
  Problem {
    model: Model { a: [[1.0, 0.0], [0.0, 1.0]], b: [[1.0, 0.0], [0.0, 1.0]] },
    error_cost: [[1.0, 0.0], [0.0, 9.0]],
    effort_cost: [[2.0, 0.0], [0.0, 4.0]],
    process_noise: [[0.01, 0.0], [0.0, 0.04]],
    sensors: [
      Sensor { name: "left", measures: [1.0, 0.0], noise: 0.1 },
      Sensor { name: "right", measures: [0.0, 1.0], noise: 0.5 },
    ],
    command_limits: [Limits.plus_or_minus(1.0), Limits { low: -7.0, high: 3.0 }],
  }
}

// About half of these have a motion that grows unless it's steered.
pub fn random_problem(edit rng: random.Rng, states: Size, inputs: Size, sensors: Size) -> Problem {
  a = random_matrix(edit rng, states, states).scaled(1.0 / F64(states).sqrt())
  Problem {
    model: Model { a: a.rows(), b: random_matrix(edit rng, states, inputs).rows() },
    error_cost: random_definite(edit rng, states).rows(),
    effort_cost: random_definite(edit rng, inputs).rows(),
    process_noise: random_definite(edit rng, states).scaled(0.01).rows(),
    sensors: List.filled_by(sensors, i => Sensor {
      name: "sensor {i}",
      measures: random_vector(edit rng, states),
      noise: 0.1 + rng.float(),
    }),
    command_limits: List.filled_by(inputs, _ => Limits { low: -rng.float(), high: rng.float() }),
  }
}

// About one command in five gets no limit.
pub fn random_slew_limits(edit rng: random.Rng, inputs: Size) -> List<F64> {
  List.filled_by(inputs, _ => if rng.chance(0.2) { F64.infinity() } else { 0.01 + rng.float() })
}

// Adds a disturbance for up to each sensor, and holds a quantity for up to each command. Biases are
// 0 or 1, so that some sensors share theirs. `distinct` counts the sensors apart from their twins.
pub fn add_disturbances_and_held(edit problem: Problem, distinct: Size, edit rng: random.Rng) {
  states = problem.model.a.size
  for _ in 0..rng.between(1, min(states, distinct)) {
    var listed = Disturbance { pushes: random_vector(edit rng, states), drift: 0.05 + rng.float() }
    if rng.chance(0.5) {
      listed.biases = List.filled_by(problem.sensors.size, _ => F64(rng.below(2)))
    }

    problem.disturbances.push(listed)
  }

  most = min(states, problem.command_limits.size)
  problem.held = random_matrix(edit rng, rng.between(0, most), states).rows()
}

// The rests for one unit of each setpoint and then each push, as textbooks find them: by one linear
// system for a rest and its Lagrange multipliers.
pub fn rests_by_multipliers(problem: Problem, held: Matrix, pushes: Matrix) -> Matrix {
  (a, b) = (Matrix.of(problem.model.a), Matrix.of(problem.model.b))
  (q, r) = (Matrix.of(problem.error_cost), Matrix.of(problem.effort_cost))
  (n, m, h, d) = (a.height, b.width, held.height, pushes.width)
  still = a.minus(Matrix.identity(n))
  system = q
    .beside(Matrix.zeros(n, m))
    .beside(still.transposed())
    .beside(held.transposed())
    .above(Matrix.zeros(m, n).beside(r).beside(b.transposed()).beside(Matrix.zeros(m, h)))
    .above(still.beside(b).beside(Matrix.zeros(n, n + h)))
    .above(held.beside(Matrix.zeros(h, m + n + h)))
  sides = Matrix.zeros(n + m, h + d)
    .above(Matrix.zeros(n, h).beside(pushes.scaled(-1.0)))
    .above(Matrix.identity(h).beside(Matrix.zeros(h, d)))

  // Large multipliers swamp a rest's last digits, and solving again for what's missed restores
  // them.
  rough = system.solve(sides) else panic("singular")
  correction = system.solve(sides.minus(system.times(rough))) else panic("singular")
  rough.plus(correction).top_block(n + m, 0, h + d)
}

fn random_definite(edit rng: random.Rng, size: Size) -> Matrix {
  factor = random_matrix(edit rng, size, size)
  factor.times(factor.transposed()).plus(Matrix.identity(size))
}
