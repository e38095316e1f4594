// The states and then the disturbances, as the one plant that the estimator follows. A disturbance
// is a state that no command moves, and that stays as it is apart from its drift.
import ./cholesky
import ./kalman { Plant }
import ./matrix { Matrix }
import ./problem { Problem }
import ./sensors { Sensor }

pub fn plant_of(problem: Problem) -> Plant {
  proved require problem.is_well_formed()

  claim is_plant_for(result, problem)

  (states, size) = (problem.model.a.size, problem.estimate_size())
  a = Matrix.of_width(states, problem.model.a)
  b = Matrix.of_width(problem.command_limits.size, problem.model.b)
  root = cholesky.square_root(Matrix.of(problem.process_noise)) else never
  pushes =
    Matrix.of_width(states, problem.disturbances.map(listed => or_zeros(listed.pushes, states)))
  Plant {
    a: Matrix.filled_by(size, size, (i, j) => {
      if i >= states {
        if i == j { 1.0 } else { 0.0 }
      } else if j >= states {
        pushes.at(j - states, i)
      } else {
        a.at(i, j)
      }
    }),
    b: Matrix.filled_by(size, b.width, (i, j) => {
      if i < b.height { b.at(i, j) } else { 0.0 }
    }),
    noise_root: root.transposed().with_diagonal(problem.disturbances.map(listed => listed.drift)),
  }
}

// The covariance of what's added at random to the states and the disturbances in a step.
pub fn noise_of(problem: Problem) -> Matrix {
  proved require problem.is_well_formed()

  claim is_noise_for(result, problem) and result.is_square(problem.estimate_size())

  variances = problem.disturbances.map(listed => listed.drift * listed.drift)
  Matrix.of(problem.process_noise).with_diagonal(variances)
}

// Each sensor also measures the disturbances that bias it. So its gate allows for them, and its
// twins are just the sensors that they bias equally.
pub fn sensors_of(problem: Problem) -> List<Sensor> {
  proved require problem.is_well_formed()

  claim are_sensors_for(result, problem)

  count = problem.sensors.size
  biases = problem.disturbances.map(listed => or_zeros(listed.biases, count))
  List.filled_by(count, i => {
    sensor = problem.sensors[i]
    Sensor { ..sensor, measures: sensor.measures + biases.map(row => row[i]) }
  })
}

fn or_zeros(values: List<F64>?, size: Size) -> List<F64> {
  if values is some(given) { given } else { List.filled(size, 0.0) }
}

pub spec fn is_plant_for(plant: Plant, problem: Problem) -> Bool {
  (states, disturbances) = (problem.model.a.size, problem.disturbances)
  size = states + disturbances.size
  plant.a.is_square(size)
    and plant.b.has_shape(size, problem.command_limits.size)
    and plant.a.starts_with_rows(problem.model.a)
    and plant.b.starts_with_rows(problem.model.b)
    and (every k, disturbance in disturbances {
      every i in 0..states {
        identical(plant.a.cell(i, states + k), given_or_zero(disturbance.pushes, i))
      }
    })
    and (every i in states..size {
      (every j in 0..size {
        plant.a.cell(i, j) == if i == j { 1.0 } else { 0.0 }
      }) and every j in 0..plant.b.width { plant.b.cell(i, j) == 0.0 }
    })
    and cholesky.square_root(Matrix.of(problem.process_noise)) is some(root)
    and plant.noise_root.is_with_diagonal(
      root.transposed(),
      disturbances.map(listed => listed.drift),
    )
}

pub spec fn is_noise_for(noise: Matrix, problem: Problem) -> Bool {
  variances = problem.disturbances.map(listed => listed.drift * listed.drift)
  noise.starts_with_rows(problem.process_noise)
    and noise.is_with_diagonal(Matrix.of(problem.process_noise), variances)
}

pub spec fn are_sensors_for(sensors: [Sensor], problem: Problem) -> Bool {
  sensors.size == problem.sensors.size and every i, given in problem.sensors {
    biases = problem.disturbances.map(listed => given_or_zero(listed.biases, i))
    identical(Sensor { ..sensors[i], measures: given.measures }, given)
      and identical(sensors[i].measures, given.measures + biases)
  }
}

spec fn given_or_zero(values: List<F64>?, at: Int) -> F64 { values?.get(at) else 0.0 }
