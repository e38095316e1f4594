// README.md's cart and a tank, with limits on how fast their commands may change.
import lqg
import /src/helpers { digits, example_cart, leaky_tank }
import ./harness { ClosedLoop }

fn slewed_cart(slew: F64) -> lqg.Problem { lqg.Problem { ..example_cart(), slew_limits: [slew] } }

// The cart, on its way from 0 to `target`.
fn drive(slew: F64, target: F64 = 2.0) -> ClosedLoop {
  ClosedLoop(slewed_cart(slew)).aimed_at(target)
}

fn ClosedLoop.next_commands(edit self, count: Size) -> List<F64> {
  List.filled_by(count, _ => @step().commands[0])
}

test "the cart's command ramps up from zero, and what it requests isn't slowed" {
  expect drive(0.25).next_commands(5) == [0.25, 0.5, 0.75, 1.0, 1.0]
  expect digits(drive(0.25).step().requested, 3) == "5.430"
}

test "a slew limit slows a command on its way down" {
  expect drive(0.25).next_commands(21)[12..]
    == [1.0, 0.75, 0.5, 0.25, 0.0, -0.25, -0.5, -0.75, -1.0]
  expect drive(0.25, -2.0).next_commands(4) == [-0.25, -0.5, -0.75, -1.0]
}

test "a command ramps up again from a stall that's reported" {
  var cart = drive(0.25)
  _ = cart.next_commands(4)
  expect cart.controller.step(cart.plant.readings()).commands == [1.0]
  cart.plant.advance([0.0])
  cart.controller.report_applied([0.0])
  expect cart.next_commands(4) == [0.25, 0.5, 0.75, 1.0]
}

test "a slew limit's ramp starts from a report that's made before the first step" {
  var cart = drive(0.25)
  cart.controller.report_applied([-0.5])
  expect cart.next_commands(3) == [-0.25, 0.0, 0.25]
}

test "a call that fails doesn't move the last command" {
  var cart = drive(0.25)
  expect cart.next_commands(1) == [0.25]
  expect cart.controller.report_applied([F64.nan()]) fails lqg.InvalidInput { .. }
  cart.controller.set_target([F64.max_value(), 0.0], [0.0])
  expect cart.controller.step([none]) fails lqg.Overflow {}
  cart.controller.set_target([2.0, 0.0], [0.0])
  expect cart.next_commands(1) == [0.5]
}

test "limits that leave out zero are kept from the first step, and then the ramp starts" {
  side = each(1.0, -1.0)
  limits = lqg.Limits { low: min(2.0 * side, 5.0 * side), high: max(2.0 * side, 5.0 * side) }
  problem = lqg.Problem { ..slewed_cart(0.25), command_limits: [limits] }
  expect ClosedLoop(problem).aimed_at(9.0 * side).next_commands(3)
    == [2.0 * side, 2.25 * side, 2.5 * side]
}

test "after a report outside the limits, the slew limit gives way only as far as it has to" {
  // The cart wants -1 throughout.
  (reported, expected) = each((1.125, 0.875), (1.25, 1.0), (1.5, 1.0), (-1.125, -1.0), (-3.0, -1.0))
  var cart = drive(0.25, -2.0)
  cart.controller.report_applied([reported])
  expect cart.next_commands(1) == [expected]
}

test "a slew limit moves a vast command, unless it's lost in that command's rounding" {
  (reported, expected) = each((1e15, 1e15 - 1.0), (1e17, 1e17))
  var cart = ClosedLoop(lqg.Problem { ..slewed_cart(1.0), command_limits: [lqg.Limits {}] })
  cart.controller.report_applied([reported])
  expect cart.controller.step([none]).commands == [expected]
}

fn first_tank_step(slew_limits: List<F64>, leak: F64) -> lqg.Step {
  ClosedLoop(lqg.Problem { ..leaky_tank(), slew_limits }, [8.0, leak])
    .holding([8.0])
    .step_with([none])
}

test "each pump is slowed by itself, and that puts none out of reach" {
  small = first_tank_step([0.1, F64.infinity()], -0.2)
  expect digits(small.requested, 9) == "0.750000000 0.250000000"
  expect small.commands == [0.1, small.requested[1]] and small.out_of_reach.is_empty()

  large = first_tank_step([0.1, 0.5], -0.4)
  expect digits(large.requested, 9) == "0.900000000 0.300000000"
  expect large.commands == [0.1, large.requested[1]] and large.out_of_reach == [0]
}

test "a slew limit that's never passed changes no gain and no step" {
  var limited = drive(each(2.0, F64.infinity())), free = ClosedLoop(example_cart()).aimed_at(2.0)
  expect limited.controller.design.feedback_gain() == free.controller.design.feedback_gain()
  expect limited.controller.design.estimator_gain() == free.controller.design.estimator_gain()
  for tick in 0..200 {
    // This swings the command from one limit to the other in a step.
    if tick == 5 {
      limited.controller.set_target([-2.0, 0.0], [0.0])
      free.controller.set_target([-2.0, 0.0], [0.0])
    }

    step = limited.step()
    expect step == free.step()
    if tick is 4 | 5 {
      expect step.commands == [if tick == 4 { 1.0 } else { -1.0 }]
    }
  }
}

test "a slew limit that's too tight leaves the cart swinging after 100 s" {
  (slew, has_settled) = each((0.25, true), (0.1, false))
  var cart = drive(slew)
  _ = cart.run(1_000)
  var furthest = 0.0
  for _ in 0..200 {
    _ = cart.step()
    furthest = max(furthest, (cart.position() - 2.0).abs())
  }

  expect if has_settled { furthest < 1e-6 } else { furthest > 0.5 }
}
