// The rules for disturbances and setpoints that must always hold, on random plants that follow
// their models exactly. These look at the plant itself, and know nothing of how a rest is found.
import lqg
import random
import /src/helpers {
  Dimension, add_disturbances_and_held, random_matrix, random_problem, random_slew_limits,
  random_vector, vectors_agree,
}
import /src/matrix { Matrix }
import ./harness { ClosedLoop, TruePlant, refused_part }

fn random_plant(
  edit rng: random.Rng,
  states: Dimension,
  inputs: Dimension,
  sensors: Dimension,
) -> TruePlant {
  var problem = random_problem(edit rng, states, inputs, sensors)
  add_disturbances_and_held(edit problem, sensors, edit rng)
  TruePlant {
    state: random_vector(edit rng, states),
    disturbances: random_vector(edit rng, problem.disturbances.size),
    problem,
  }
}

test "each held quantity settles on its setpoint" (
  seed: u32,
  states: Dimension,
  inputs: Dimension,
  sensors: Dimension,
) {
  var rng = random.new(seed)
  var plant = random_plant(edit rng, states, inputs, sensors)
  plant.problem.command_limits = List.filled(inputs, lqg.Limits {})
  held = Matrix.of_width(states, plant.problem.held)
  setpoints = random_vector(edit rng, held.height)
  var running = ClosedLoop(plant.problem).holding(setpoints)
  running.plant = plant

  // Most take under a hundred steps, but a disturbance that the sensors barely reveal is slow.
  var steps_there = 0
  for _ in 0..1_000_000 {
    _ = running.step()
    steps_there = if vectors_agree(held.apply(running.plant.state), setpoints, 1e-6) {
      steps_there + 1
    } else {
      0
    }

    if steps_there == 30 { break }
  }

  expect steps_there == 30
}

test "limits, reports and bad readings never move a right estimate of the disturbances" (
  seed: u32,
  states: Dimension,
  inputs: Dimension,
  sensors: Dimension,
) {
  var rng = random.new(seed)
  expect_estimate_to_stay_right(random_plant(edit rng, states, inputs, sensors), edit rng)
}

test "nor do slew limits" (seed: u32, states: Dimension, inputs: Dimension, sensors: Dimension) {
  var rng = random.new(seed)
  var plant = random_plant(edit rng, states, inputs, sensors)
  plant.problem.slew_limits = random_slew_limits(edit rng, inputs)
  expect_estimate_to_stay_right(plant, edit rng)
}

fn expect_estimate_to_stay_right(take given: TruePlant, edit rng: random.Rng) {
  var plant = given
  (states, inputs) = (plant.state.size, plant.problem.command_limits.size)
  for edit sensor in plant.problem.sensors {
    sensor.gate = lqg.Gate { deviations: 5.0, patience: 100 }
  }

  truth = plant.state + plant.disturbances
  var controller = lqg.Controller(lqg.Design(plant.problem), truth, List.filled(truth.size, 1.0))
  controller.set_setpoints(random_vector(edit rng, plant.problem.held.size))
  faults: List<F64?> = [none, F64.nan(), 1e101, 1e50]
  for _ in 0..12 {
    var readings = plant.readings()
    for edit reading in readings {
      if rng.chance(0.3) { reading = faults[rng.below(faults.size)] }
    }

    step = controller.step(readings)
    expect vectors_agree(step.estimate[states..], plant.disturbances, 1e-6)

    var applied = step.commands
    if rng.chance(0.3) {
      applied = random_vector(edit rng, inputs)
      controller.report_applied(applied)
    }

    plant.advance(applied)
  }
}

test "a disturbance that's a rounded mix of the others is refused for the estimator" (
  seed: u32,
  states: Dimension,
  count: Dimension,
) {
  var rng = random.new(seed)
  var problem = random_problem(edit rng, states, 1, count + 1)
  effects = random_matrix(edit rng, count, states + count + 1)
  problem.disturbances = effects.above(random_matrix(edit rng, 1, count).times(effects))
    .rows()
    .map(row => {
      lqg.Disturbance {
        pushes: copy row[..states],
        biases: copy row[states..],
        drift: 10.0.powi(rng.between(-4, 4)),
      }
    })

  expect refused_part(problem) == :estimator
}
