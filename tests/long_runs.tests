// A controller's answers don't depend on how long it has run.
import lqg
import /src/helpers { TruePlant, digits }

// A cart on a slope. Its third state is its motor's lag, which has no process noise.
fn lagged_cart(lag: F64) -> lqg.Problem {
  lqg.Problem {
    model: lqg.Model {
      a: [[1.0, 0.1, 0.005], [0.0, 1.0, 0.1], [0.0, 0.0, lag]],
      b: [[0.0], [0.0], [1.0 - lag]],
    },
    error_cost: lqg.diagonal([10.0, 3.0, 0.0]),
    effort_cost: [[1.0]],
    process_noise: lqg.diagonal([1e-6, 1e-4, 0.0]),
    sensors: [lqg.Sensor { name: "encoder", measures: [1.0, 0.0, 0.0], noise: 0.01 }],
    command_limits: [lqg.Limits.plus_or_minus(1.0)],
    disturbances: [lqg.Disturbance { pushes: [0.005, 0.1, 0.0], drift: 0.001 }],
  }
}

test "a reading corrects a parked cart by as much, however long it has been parked" {
  (lag, steps) = each((0.8, 3_000), (0.8, 5_000), (0.8, 20_000), (0.6, 2_000), (0.6, 20_000))
  var controller = lqg.Controller(lqg.Design(lagged_cart(lag)), [0.0; 4], [1.0; 4])
  for _ in 0..steps { _ = controller.step([0.0]) }
  step = controller.step([0.01])
  expect digits(step.estimate, 5) == "0.00375 0.00827 0.00000 0.00079"
  expect digits(step.uncertainty, 5) == "0.00612 0.02194 0.00000 0.01023"
}

test "a push that faded long ago doesn't make the commands jitter more" {
  var problem = lqg.Problem { ..lagged_cart(0.8), held: [[1.0, 0.0, 0.0]] }
  problem.model.b = [[0.005], [0.1], [0.0]]
  var controller = lqg.Controller(lqg.Design(problem), [0.0; 4], [1.0; 4])
  controller.set_setpoints([2.0])
  var cart = TruePlant { problem, state: [0.0, 0.0, 1.0], disturbances: [-0.3] }
  for _ in 0..4_999 { cart.advance(controller.step(cart.readings()).commands) }

  settled = controller.step(cart.readings())
  expect digits(settled.commands, 3) == "0.300"
  expect digits(settled.uncertainty, 5) == "0.00612 0.02194 0.00000 0.01023"
  cart.advance(settled.commands)
  expect digits(controller.step([cart.state[0] + 0.01]).commands, 3) == "0.266"
}
