// A cart and a tank are held at their setpoints.
import lqg
import /src/helpers { TruePlant, digits, leaky_tank, sloped_cart, two_tanks }

fn started(problem: lqg.Problem, estimate: [F64], setpoints: [F64]) -> lqg.Controller {
  var controller = lqg.Controller(lqg.Design(problem), estimate, List.filled(estimate.size, 1.0))
  controller.set_setpoints(setpoints)
  controller
}

// Both sums, such as "2.000 0.000 with 0.300".
fn sums(step: lqg.Step) -> Text {
  "{digits(step.target, 3)} with {digits(step.feedforward, 3)}"
}

// Holds the cart at 2 for 400 steps, and returns the last one and where the cart ends.
fn run_cart(problem: lqg.Problem, disturbance: F64) -> (lqg.Step, List<F64>) {
  var controller = started(problem, [0.0; 3], [2.0])
  var cart = TruePlant.at_zero(problem, [disturbance])
  for _ in 0..399 { cart.advance(controller.step(cart.readings()).commands) }
  last = controller.step(cart.readings())
  cart.advance(last.commands)
  (last, cart.state)
}

test "a cart on a slope stops at its setpoint" {
  (last, state) = run_cart(sloped_cart(), -0.3)
  expect digits(state, 3) == "2.000 0.000"
  expect digits(last.estimate, 3) == "2.000 0.000 -0.300"
  expect digits(last.uncertainty, 4) == "0.0065 0.0255 0.0381"
  expect digits(last.commands, 3) == "0.300"
  expect sums(last) == "2.000 0.000 with 0.300"
}

test "a slope that isn't listed leaves an offset" {
  var controller = started(lqg.Problem { ..sloped_cart(), disturbances: [] }, [0.0; 2], [2.0])
  var cart = TruePlant.at_zero(sloped_cart(), [-0.3])
  for _ in 0..400 { cart.advance(controller.step(cart.readings()).commands) }
  expect digits(cart.state[..1], 2) == "1.74"
}

test "a pump that a rest doesn't need isn't rounded past its limit of zero" {
  // The leak takes from the two tanks in just the shares that the first pump fills them.
  share = each(0.1, 0.3, 0.7, 0.9)
  problem = lqg.Problem {
    ..two_tanks(),
    model: lqg.Model { a: [[0.9, 0.0], [0.0, 1.0]], b: [[0.3, 0.1], [0.3 * share, 0.7]] },
    command_limits: List.filled(2, lqg.Limits { low: 0.0 }),
    disturbances: [lqg.Disturbance { pushes: [0.7, 0.7 * share], drift: 0.01 }],
    held: [[1.0, 0.0], [0.0, 1.0]],
  }

  step = started(problem, [0.0, 0.0, -1.0], [0.0, 5.0]).step([none, none])
  expect step.feedforward[1] == 0.0 and step.out_of_reach.is_empty()
}

test "a slope that's too steep is out of reach, and winds nothing up" {
  var controller = started(sloped_cart(), [0.0; 3], [2.0])
  var cart = TruePlant.at_zero(sloped_cart(), [-0.3])
  for tick in 0..400 {
    step = controller.step(cart.readings())
    expect step.out_of_reach == if 114 <= tick <= 139 { [0] } else { [] }
    if tick == 129 {
      expect step.commands == [1.0] and digits(step.estimate[2..], 3) == "-1.404"
    }

    cart.disturbances = [if 100 <= tick <= 129 { -1.5 } else { -0.3 }]
    cart.advance(step.commands)
    expect tick < 129 or cart.state[0] <= 2.03
  }

  expect digits(cart.state[..1], 3) == "2.000"
}

test "a cart in a current keeps moving through it to stay put" {
  var problem = sloped_cart()
  problem.sensors.push(lqg.Sensor { name: "speed", measures: [0.0, 1.0], noise: 0.01 })
  problem.disturbances = [lqg.Disturbance { pushes: [0.1, 0.0], drift: 0.01 }]
  (last, state) = run_cart(problem, 0.25)
  expect digits(state, 3) == "2.000 -0.250"
  expect sums(last) == "2.000 -0.250 with 0.000"
}

test "a tank's pumps share its leak by their costs, whatever their limits" {
  sound = started(leaky_tank(), [8.0, 0.0], [8.0]).step([none])
  expect sums(sound) == "8.000 with 0.600 0.200" and sound.out_of_reach.is_empty()

  leaking = started(leaky_tank(), [8.0, -0.4], [8.0]).step([none])
  expect sums(leaking) == "8.000 with 0.900 0.300" and leaking.out_of_reach == [0]
  expect digits(leaking.commands, 3) == "0.800 0.300"
}

test "raising the cost of a pump that's out of reach moves load to the other" {
  problem = lqg.Problem { ..leaky_tank(), effort_cost: lqg.diagonal([2.0, 3.0]) }
  step = started(problem, [8.0, -0.4], [8.0]).step([none])
  expect sums(step) == "8.000 with 0.720 0.480" and step.out_of_reach.is_empty()
  expect digits(step.commands, 3) == "0.720 0.480"
}

test "the later of a setpoint and a target wins, and no step's rest carries over" {
  var controller = started(leaky_tank(), [8.0, -0.4], [5.0])
  controller.set_target([8.0], [0.4, 0.4])
  for _ in 0..2 {
    expect sums(controller.step([none])) == "8.000 with 0.700 0.500"
  }

  controller.set_setpoints([5.0])
  expect sums(controller.step([none])) == "5.000 with 0.675 0.225"
}

test "with nothing held, the state gives way to a leak as far as that's cheapest" {
  var controller = started(lqg.Problem { ..leaky_tank(), held: [] }, [8.0, -0.4], [])
  controller.set_target([8.0], [0.4, 0.4])
  expect sums(controller.step([none])) == "7.970 with 0.698 0.499"
  controller.set_setpoints([])
  expect sums(controller.step([none])) == "-0.030 with 0.298 0.099"
}

test "a feedforward that's just at its limit is in reach" {
  var controller = started(lqg.Problem { ..leaky_tank(), disturbances: [] }, [0.0], [0.0])
  expect controller.step([none]).out_of_reach.is_empty()
  controller.set_target([0.0], [0.8, 0.0])
  expect controller.step([none]).out_of_reach.is_empty()
  controller.set_target([0.0], [0.81, -0.01])
  expect controller.step([none]).out_of_reach == [0, 1]
}

test "a setpoint gives the target and the feedforward" {
  problem = lqg.Problem { ..leaky_tank(), disturbances: [] }
  var controller = started(problem, [0.0], [8.0]), tank = TruePlant.at_zero(problem, [])
  for _ in 0..100 { tank.advance(controller.step(tank.readings()).commands) }
  expect digits(tank.state + controller.step(tank.readings()).commands, 3) == "8.000 0.600 0.200"
}

test "malformed setpoints are named, and leave the controller as it was" {
  var controller = started(sloped_cart(), [0.0; 3], [2.0])
  var untouched = copy controller
  cases: List<(List<F64>, lqg.Flaw)> = [
    ([], :wrong_size(1)),
    ([1.0, 1.0], :wrong_size(1)),
    ([F64.nan()], :not_finite),
    ([1.1e100], :too_large),
    ([-1.1e100], :too_large),
  ]

  (setpoints, flaw) = cases[each(0..cases.size)]
  expect controller.set_setpoints(setpoints) fails lqg.InvalidInput { what: "setpoints", flaw }
  expect controller.step([0.0]) == untouched.step([0.0])
}

test "the largest setpoints can be steered toward" {
  side = each(1.0, -1.0)
  expect started(sloped_cart(), [0.0; 3], [side * 1e100]).step([0.0]).commands == [side]
}

test "setpoints whose rest overflows leave the controller as it was" {
  var controller =
    started(lqg.Problem { ..sloped_cart(), held: [[1e-250, 0.0]] }, [0.0; 3], [2e-250])
  var untouched = copy controller
  expect controller.set_setpoints([1e100]) fails lqg.Overflow {}
  expect controller.step([0.0]) == untouched.step([0.0])
}
