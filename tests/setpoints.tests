// A cart and a tank are held at their setpoints.
import lqg
import /src/helpers { TruePlant, digits, leaky_tank, sloped_cart }

fn started(problem: lqg.Problem, estimate: [F64], setpoints: [F64]) -> lqg.Controller {
  var controller = lqg.Controller(lqg.Design(problem), estimate, List.filled(estimate.size, 1.0))
  controller.set_setpoints(setpoints)
  controller
}

test "a setpoint gives the target and the feedforward" {
  problem = lqg.Problem { ..leaky_tank(), disturbances: [] }
  var controller = started(problem, [0.0], [8.0]), tank = TruePlant.at_zero(problem, [])
  for _ in 0..100 { tank.advance(controller.step(tank.readings()).commands) }
  expect digits(tank.state + controller.step(tank.readings()).commands, 3) == "8.000 0.600 0.200"
}

test "malformed setpoints are named, and leave the controller as it was" {
  var controller = started(sloped_cart(), [0.0; 3], [2.0])
  var untouched = copy controller
  cases: List<(List<F64>, lqg.Flaw)> = [
    ([], :wrong_size(1)),
    ([1.0, 1.0], :wrong_size(1)),
    ([F64.nan()], :not_finite),
    ([1.1e100], :too_large),
    ([-1.1e100], :too_large),
  ]

  (setpoints, flaw) = cases[each(0..cases.size)]
  expect controller.set_setpoints(setpoints) fails lqg.InvalidInput { what: "setpoints", flaw }
  expect controller.step([0.0]) == untouched.step([0.0])
}

test "the largest setpoints can be steered toward" {
  side = each(1.0, -1.0)
  expect started(sloped_cart(), [0.0; 3], [side * 1e100]).step([0.0]).commands == [side]
}

test "setpoints whose rest overflows leave the controller as it was" {
  var controller =
    started(lqg.Problem { ..sloped_cart(), held: [[1e-250, 0.0]] }, [0.0; 3], [2e-250])
  var untouched = copy controller
  expect controller.set_setpoints([1e100]) fails lqg.Overflow {}
  expect controller.step([0.0]) == untouched.step([0.0])
}
