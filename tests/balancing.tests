// Runs the controller against the demo's nonlinear robot.
import lqg
import random
import /demo/robot { Robot }

fn new_controller(problem: lqg.Problem) -> lqg.Controller {
  lqg.Controller(lqg.Design(problem), [0.0, 0.0, 0.0, 0.0], [0.1, 0.1, 0.2, 0.1])
}

test "the pole stays up while half of all readings are lost" (seed: u32) {
  var controller = new_controller(robot.problem())
  var cart = Robot { tilt: 0.1 }, rng = random.new(seed)
  controller.set_target([1.0, 0.0, 0.0, 0.0], [0.0])
  for _ in 0..500 {
    var readings = cart.readings(edit rng)
    for edit reading in readings {
      if rng.chance(0.5) { reading = none }
    }

    cart.advance(controller.step(readings).commands[0], edit rng)
    expect cart.tilt.abs() < 0.4
  }

  expect cart.position.is_near(1.0, 0.3)
}

fn survives_a_shove(patience: Size) -> Bool {
  var problem = robot.problem()
  for edit sensor in problem.sensors { sensor.gate = lqg.Gate { deviations: 5.0, patience } }
  var controller = new_controller(problem), cart = Robot {}, rng = random.new(1)
  for tick in 0..600 {
    if tick == 100 { cart = Robot { ..cart, speed: 1.5, turn_rate: -1.0 } }
    cart.advance(controller.step(cart.readings(edit rng)).commands[0], edit rng)
    if cart.tilt.abs() > 0.6 { return false }
  }

  true
}

test "a gate has to give way for the pole to survive a shove" {
  expect survives_a_shove(3)
  expect not survives_a_shove(1_000_000)
}

test "a robot that fell while blind is found within two seconds of being stood up" {
  design = lqg.Design(robot.problem())
  var controller = lqg.Controller(design, [0.0, 0.0, 0.9, 0.0], [0.1, 0.1, 0.1, 0.1])
  for _ in 0..each(100, 700, 1_000, 2_000, 5_000, 20_000) {
    expect controller.step([none, none, none]).commands[0].abs() == 6.0
  }

  for tick in 0..250 {
    step = controller.step([0.0, 0.0, 0.0])
    controller.report_applied([0.0])
    expect tick < 200 or step.estimate.all(value => value.abs() < 0.01)
  }
}
