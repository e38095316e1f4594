// A controller's answers don't depend on how long it has run.
import lqg
import random
import /src/helpers { Dimension, digits, matrices_agree, random_problem }
import /src/matrix { Matrix }
import ./harness { ClosedLoop }

// A cart on a slope. Its third state is its motor's lag, which has no process noise.
fn lagged_cart(lag: F64) -> lqg.Problem {
  lqg.Problem {
    model: lqg.Model {
      a: [[1.0, 0.1, 0.005], [0.0, 1.0, 0.1], [0.0, 0.0, lag]],
      b: [[0.0], [0.0], [1.0 - lag]],
    },
    error_cost: lqg.diagonal([10.0, 3.0, 0.0]),
    effort_cost: [[1.0]],
    process_noise: lqg.diagonal([1e-6, 1e-4, 0.0]),
    sensors: [lqg.Sensor { name: "encoder", measures: [1.0, 0.0, 0.0], noise: 0.01 }],
    command_limits: [lqg.Limits.plus_or_minus(1.0)],
    disturbances: [lqg.Disturbance { pushes: [0.005, 0.1, 0.0], drift: 0.001 }],
  }
}

test "a reading corrects a parked cart by as much, however long it has been parked" {
  (lag, steps) = each((0.8, 3_000), (0.8, 5_000), (0.8, 20_000), (0.6, 2_000), (0.6, 20_000))
  var controller = lqg.Controller(lqg.Design(lagged_cart(lag)), [0.0; 4], [1.0; 4])
  for _ in 0..steps { _ = controller.step([0.0]) }
  step = controller.step([0.01])
  expect digits(step.estimate, 5) == "0.00375 0.00827 0.00000 0.00079"
  expect digits(step.uncertainty, 5) == "0.00612 0.02194 0.00000 0.01023"
}

test "an outage leaves a parked cart as uncertain, however long it has been parked" {
  var controller = lqg.Controller(lqg.Design(lagged_cart(0.8)), [0.0; 4], [1.0; 4])
  for _ in 0..each(1_000, 5_000) { _ = controller.step([0.0]) }
  for _ in 0..49 { _ = controller.step([none]) }
  expect digits(controller.step([none]).uncertainty, 4) == "0.2769 0.0945 0.0000 0.0124"

  step = controller.step([0.1])
  expect digits(step.estimate, 4) == "0.0999 0.0303 0.0000 0.0022"
  expect digits(step.commands, 3) == "-0.400"
}

test "a push that faded long ago doesn't make the commands jitter more" {
  var problem = lqg.Problem { ..lagged_cart(0.8), held: [[1.0, 0.0, 0.0]] }
  problem.model.b = [[0.005], [0.1], [0.0]]
  var cart = ClosedLoop(problem).under([-0.3]).holding([2.0])
  cart.plant.state = [0.0, 0.0, 1.0]
  settled = cart.run(5_000)
  expect digits(settled.commands, 3) == "0.300"
  expect digits(settled.uncertainty, 5) == "0.00612 0.02194 0.00000 0.01023"
  expect digits(cart.step_with([cart.position() + 0.01]).commands, 3) == "0.266"
}

// The gain that the next step would use, from how far each sensor's reading moves the estimate.
fn running_gain(controller: lqg.Controller, problem: lqg.Problem) -> Matrix {
  moves = Matrix.identity(problem.sensors.size).rows().map(readings => {
    var trial = copy controller
    trial.step(List<F64?>.filled_by(readings.size, i => readings[i])).estimate
  })

  Matrix.of(problem.model.a).times(Matrix.of(moves).transposed())
}

// No noise reaches the state, even through the others, so it's known ever more exactly.
fn make_noiseless(edit problem: lqg.Problem, state: Size, lag: F64) {
  for other in 0..problem.model.a.size {
    problem.model.a[state][other] = if other == state { lag } else { 0.0 }
    problem.process_noise[state][other] = 0.0
    problem.process_noise[other][state] = 0.0
  }
}

test "the running estimator settles on the gain that was checked, and stays there" (
  seed: u32,
  states: Dimension,
  sensors: Dimension,
) {
  var rng = random.new(seed)
  var problem = random_problem(edit rng, states + 1, 1, sensors)
  for state in 0..=states {
    // By the last step, any of these lags has shrunk an uncertainty past the smallest F64.
    if rng.chance(0.4) { make_noiseless(edit problem, state, 0.4 + 0.3 * rng.float()) }
  }

  design = lqg.Design(problem)
  checked = Matrix.of(design.estimator_gain())
  var controller =
    lqg.Controller(design, List.filled(states + 1, 0.0), List.filled(states + 1, 1.0))
  for tick in 0..=2_500 {
    _ = controller.step(List<F64?>.filled(sensors, 0.0))
    if tick >= 1_000 and tick % 50 == 0 {
      expect matrices_agree(running_gain(controller, problem), checked, 1e-6)
    }
  }
}
