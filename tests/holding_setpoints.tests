// Setpoints and targets: the rests that they give, and whether a plant settles on them.
import lqg
import random
import /src/helpers {
  Dimension, digits, leaky_tank, random_vector, sloped_cart, two_tanks, vectors_agree,
}
import /src/matrix { Matrix }
import ./harness { ClosedLoop, random_plant }

// Both sums, such as "2.000 0.000 with 0.300".
fn sums(step: lqg.Step) -> Text {
  "{digits(step.target, 3)} with {digits(step.feedforward, 3)}"
}

test "a cart on a slope stops at its setpoint" {
  var cart = ClosedLoop(sloped_cart()).under([-0.3]).holding([2.0])
  last = cart.run(400)
  expect digits(cart.plant.state, 3) == "2.000 0.000"
  expect digits(last.estimate, 3) == "2.000 0.000 -0.300"
  expect digits(last.uncertainty, 4) == "0.0065 0.0255 0.0381"
  expect digits(last.commands, 3) == "0.300"
  expect sums(last) == "2.000 0.000 with 0.300"
}

test "a slope that isn't listed leaves an offset" {
  var cart = ClosedLoop(lqg.Problem { ..sloped_cart(), disturbances: [] }).holding([2.0])
  cart.plant = ClosedLoop(sloped_cart()).under([-0.3]).plant
  _ = cart.run(400)
  expect cart.position().to_fixed(2) == "1.74"
}

test "a pump that a rest doesn't need isn't rounded past its limit of zero" {
  // The leak takes from the two tanks in just the shares that the first pump fills them.
  share = each(0.1, 0.3, 0.7, 0.9)
  problem = lqg.Problem {
    ..two_tanks(),
    model: lqg.Model { a: [[0.9, 0.0], [0.0, 1.0]], b: [[0.3, 0.1], [0.3 * share, 0.7]] },
    command_limits: List.filled(2, lqg.Limits { low: 0.0 }),
    disturbances: [lqg.Disturbance { pushes: [0.7, 0.7 * share], drift: 0.01 }],
    held: [[1.0, 0.0], [0.0, 1.0]],
  }

  step = ClosedLoop(problem, [0.0, 0.0, -1.0]).holding([0.0, 5.0]).step_with([none, none])
  expect step.feedforward[1] == 0.0 and step.out_of_reach.is_empty()
}

test "a slope that's too steep is out of reach, and winds nothing up" {
  var cart = ClosedLoop(sloped_cart()).holding([2.0])
  for tick in 0..400 {
    cart.plant.disturbances = [if 100 <= tick <= 129 { -1.5 } else { -0.3 }]
    step = cart.step()
    expect step.out_of_reach == if 114 <= tick <= 139 { [0] } else { [] }
    if tick == 129 {
      expect step.commands == [1.0] and digits(step.estimate[2..], 3) == "-1.404"
    }

    expect tick < 129 or cart.position() <= 2.03
  }

  expect cart.position().to_fixed(3) == "2.000"
}

test "a cart in a current keeps moving through it to stay put" {
  var problem = sloped_cart()
  problem.sensors.push(lqg.Sensor { name: "speed", measures: [0.0, 1.0], noise: 0.01 })
  problem.disturbances = [lqg.Disturbance { pushes: [0.1, 0.0], drift: 0.01 }]
  var cart = ClosedLoop(problem).under([0.25]).holding([2.0])
  last = cart.run(400)
  expect digits(cart.plant.state, 3) == "2.000 -0.250"
  expect sums(last) == "2.000 -0.250 with 0.000"
}

test "a tank's pumps share its leak by their costs, whatever their limits" {
  sound = ClosedLoop(leaky_tank(), [8.0, 0.0]).holding([8.0]).step_with([none])
  expect sums(sound) == "8.000 with 0.600 0.200" and sound.out_of_reach.is_empty()

  leaking = ClosedLoop(leaky_tank(), [8.0, -0.4]).holding([8.0]).step_with([none])
  expect sums(leaking) == "8.000 with 0.900 0.300" and leaking.out_of_reach == [0]
  expect digits(leaking.commands, 3) == "0.800 0.300"
}

test "raising the cost of a pump that's out of reach moves load to the other" {
  problem = lqg.Problem { ..leaky_tank(), effort_cost: lqg.diagonal([2.0, 3.0]) }
  step = ClosedLoop(problem, [8.0, -0.4]).holding([8.0]).step_with([none])
  expect sums(step) == "8.000 with 0.720 0.480" and step.out_of_reach.is_empty()
  expect digits(step.commands, 3) == "0.720 0.480"
}

test "the later of a setpoint and a target wins, and no step's rest carries over" {
  var controller = ClosedLoop(leaky_tank(), [8.0, -0.4]).holding([5.0]).controller
  controller.set_target([8.0], [0.4, 0.4])
  for _ in 0..2 {
    expect sums(controller.step([none])) == "8.000 with 0.700 0.500"
  }

  controller.set_setpoints([5.0])
  expect sums(controller.step([none])) == "5.000 with 0.675 0.225"
}

test "with nothing held, the state gives way to a leak as far as that's cheapest" {
  var controller =
    ClosedLoop(lqg.Problem { ..leaky_tank(), held: [] }, [8.0, -0.4]).holding([]).controller
  controller.set_target([8.0], [0.4, 0.4])
  expect sums(controller.step([none])) == "7.970 with 0.698 0.499"
  controller.set_setpoints([])
  expect sums(controller.step([none])) == "-0.030 with 0.298 0.099"
}

test "a feedforward that's just at its limit is in reach" {
  var controller =
    ClosedLoop(lqg.Problem { ..leaky_tank(), disturbances: [] }).holding([0.0]).controller
  expect controller.step([none]).out_of_reach.is_empty()
  controller.set_target([0.0], [0.8, 0.0])
  expect controller.step([none]).out_of_reach.is_empty()
  controller.set_target([0.0], [0.81, -0.01])
  expect controller.step([none]).out_of_reach == [0, 1]
}

test "a setpoint gives the target and the feedforward" {
  var tank = ClosedLoop(lqg.Problem { ..leaky_tank(), disturbances: [] }).holding([8.0])
  _ = tank.run(100)
  expect digits(tank.plant.state, 3) == "8.000"
  expect digits(tank.step().commands, 3) == "0.600 0.200"
}

test "malformed setpoints are named, and leave the controller as it was" {
  var controller = ClosedLoop(sloped_cart()).holding([2.0]).controller
  var untouched = copy controller
  cases: List<(List<F64>, lqg.Flaw)> = [
    ([], :wrong_size(1)),
    ([1.0, 1.0], :wrong_size(1)),
    ([F64.nan()], :not_finite),
    ([1.1e100], :too_large),
    ([-1.1e100], :too_large),
  ]

  (setpoints, flaw) = cases[each(0..cases.size)]
  expect controller.set_setpoints(setpoints) fails lqg.InvalidInput { what: "setpoints", flaw }
  expect controller.step([0.0]) == untouched.step([0.0])
}

test "the largest setpoints can be steered toward" {
  side = each(1.0, -1.0)
  expect ClosedLoop(sloped_cart()).holding([side * 1e100]).step_with([0.0]).commands == [side]
}

test "setpoints whose rest overflows leave the controller as it was" {
  var controller =
    ClosedLoop(lqg.Problem { ..sloped_cart(), held: [[1e-250, 0.0]] }).holding([2e-250]).controller
  var untouched = copy controller
  expect controller.set_setpoints([1e100]) fails lqg.Overflow {}
  expect controller.step([0.0]) == untouched.step([0.0])
}

// This looks at the plant itself, and knows nothing of how a rest is found.
test "each held quantity settles on its setpoint" (
  seed: u32,
  states: Dimension,
  inputs: Dimension,
  sensors: Dimension,
) {
  var rng = random.new(seed)
  var plant = random_plant(edit rng, states, inputs, sensors)
  plant.problem.command_limits = List.filled(inputs, lqg.Limits {})
  held = Matrix.of_width(states, plant.problem.held)
  setpoints = random_vector(edit rng, held.height)
  var running = ClosedLoop(plant.problem).holding(setpoints)
  running.plant = plant

  // Most take under a hundred steps, but a disturbance that the sensors barely reveal is slow.
  var steps_there = 0
  for _ in 0..1_000_000 {
    _ = running.step()
    steps_there = if vectors_agree(held.apply(running.plant.state), setpoints, 1e-6) {
      steps_there + 1
    } else {
      0
    }

    if steps_there == 30 { break }
  }

  expect steps_there == 30
}
