import ./helpers { cart, two_tanks, vectors_agree }
import ./limits { Limits }
import ./problem { Problem }
import ./sensors { Gate }

fn plain_cart(position: F64) -> Controller {
  Controller.new(Design.new(cart()), [position, 0.0], [0.1, 0.1])
}

fn guarded_cart() -> Controller {
  var problem = cart()
  problem.sensors[0].range = Limits.plus_or_minus(10.0)
  problem.sensors[0].gate = Gate { deviations: 4.0, patience: 2 }
  Controller.new(Design.new(problem), [0.0, 0.0], [0.1, 0.1])
}

test "a rejected reading is listed, and has the effect of a missing one" {
  (reading, reason) = each(
    (F64.nan(), "not_finite"),
    (F64.infinity(), "not_finite"),
    (11.0, "out_of_range"),
    (5.0, "outlier"),
  )

  step = guarded_cart().step([reading, 0.2])
  expect step.skipped.map(entry => "{entry.name} {entry.reason}") == ["position {reason}"]
  expect Step { ..guarded_cart().step([none, 0.2]), skipped: step.skipped } == step
}

test "with no readings, the first step keeps the starting guess and lists every sensor" {
  step = plain_cart(3.0).step([none, none])
  expect step.estimate == [3.0, 0.0] and step.uncertainty == [0.1, 0.1]
  expect step.skipped == [
    Skipped { sensor: 0, name: "position", reason: :missing },
    Skipped { sensor: 1, name: "speed", reason: :missing },
  ]
}

test "the estimate moves by the limited command" {
  var controller = plain_cart(100.0)
  step = controller.step([none, none])
  expect step.commands == [-1.0] and step.requested[0] < -200.0
  expect vectors_agree(controller.step([none, none]).estimate, [99.995, -0.1], 1e-15)
}

test "a gate gives way to a lasting jump, even if readings go missing in between" {
  var controller = guarded_cart(), reasons = List<Text>()
  positions: List<F64?> = [5.0, none, 11.0, 5.0, 5.0, 5.0]
  for position in positions {
    reasons.push(controller.step([position, 0.0]).skipped.first()?.reason.name else "used")
  }

  expect reasons == ["outlier", "missing", "out_of_range", "outlier", "used", "used"]
}

test "a call that fails changes nothing" {
  var controller = plain_cart(1.0), untouched = plain_cart(1.0)
  expect controller.step([1.0]) fails InvalidInput { what: "readings", flaw: :wrong_size(2) }
  controller.set_target([F64.max_value(), 0.0], [0.0])
  expect controller.step([5.0, none]) fails Overflow {}
  controller.set_target([0.0, 0.0], [0.0])
  expect controller.set_target([5.0], [0.0]) fails InvalidInput { what: "state", .. }
  expect controller.set_target([5.0, 0.0], []) fails InvalidInput { what: "feedforward", .. }
  expect controller.report_applied([F64.nan()]) fails InvalidInput { flaw: :not_finite, .. }
  expect controller.step([1.0, 0.5]) == untouched.step([1.0, 0.5])
}

test "a malformed starting guess is refused" {
  design = Design.new(cart())
  expect Controller.new(design, [0.0], [1.0, 1.0]) fails InvalidInput {
    what: "estimate",
    flaw: :wrong_size(2),
  }

  expect Controller.new(design, [0.0, F64.infinity()], [1.0, 1.0]) fails InvalidInput {
    what: "estimate",
    flaw: :not_finite,
  }

  expect Controller.new(design, [0.0, 1.1e100], [1.0, 1.0]) fails InvalidInput {
    what: "estimate",
    flaw: :too_large,
  }

  expect Controller.new(design, [0.0, 0.0], [1.0, F64.nan()]) fails InvalidInput {
    what: "uncertainty",
    flaw: :not_finite,
  }

  expect Controller.new(design, [0.0, 0.0], [1.0, -1.0]) fails InvalidInput {
    what: "uncertainty",
    flaw: :negative,
  }
}

test "the estimate moves by what the actuator reports" {
  var controller = plain_cart(100.0)
  _ = controller.step([none, none])
  controller.report_applied([-0.2])
  expect vectors_agree(controller.step([none, none]).estimate, [99.999, -0.02], 1e-15)

  // A report covers just one step.
  expect vectors_agree(controller.step([none, none]).estimate, [99.992, -0.12], 1e-15)
}

test "a cart on a spring is held at its target" {
  var problem = cart()
  problem.model.a = [[0.995, 0.1], [-0.1, 1.0]]
  var controller = Controller.new(Design.new(problem), [0.0, 0.0], [1.0, 1.0])
  controller.set_target([0.5, 0.0], [0.5])
  var position = 0.0, speed = 0.0
  for _ in 0..300 {
    push = controller.step([position, none]).commands[0] - position
    position += 0.1 * speed + 0.005 * push
    speed += 0.1 * push
  }

  expect vectors_agree([position, speed], [0.5, 0.0], 1e-9)
}

test "a gate expects a fast cart where it's going, and not where it was" {
  var problem = cart()
  problem.sensors[0].gate = Gate { deviations: 4.0, patience: 2 }
  var controller = Controller.new(Design.new(problem), [0.0, 50.0], [0.01, 0.01])
  _ = controller.step([none, none])
  (position, verdict) = each((5.0, "used"), (0.0, "outlier"))
  expect (controller.step([position, 50.0]).skipped.first()?.reason.name else "used") == verdict
}

test "each command has its own feedforward and limits, and each state its own target" {
  design = Design.new(two_tanks())
  var controller = Controller.new(design, [1.0, 2.0], [1.0, 1.0])
  controller.set_target([3.0, -2.0], [0.25, -5.0])
  step = controller.step([none, none])
  expect vectors_agree(step.requested, [0.25 + 0.5 * 2.0, -5.0 - 0.75 * 4.0], 1e-14)
  expect step.commands == [1.0, -7.0]
}

test "a plant with no sensors and no noise is steered by prediction alone" {
  var problem = Problem { ..two_tanks(), sensors: [], process_noise: [[0.0, 0.0], [0.0, 0.0]] }
  problem.model.a = [[0.5, 0.0], [0.0, 0.5]]
  var controller = Controller.new(Design.new(problem), [9.0, 9.0], [1.0, 0.0])
  controller.set_target([1.0, -4.0], [0.5, -2.0])
  for _ in 0..60 { _ = controller.step([]) }
  step = controller.step([])
  expect vectors_agree(step.estimate + step.commands, [1.0, -4.0, 0.5, -2.0], 1e-12)
}

test "a cart that starts out wholly unknown is placed within ten readings of its position" {
  spread = each(1e6, 1e15, 1e100)
  var controller = Controller.new(Design.new(cart()), [0.0, 0.0], [spread, spread])
  for tick in 0..10 {
    step = controller.step([3.0 + 0.2 * F64(tick), none])
    controller.report_applied([0.0])
    expect tick == 0 or step.estimate[1].is_near(2.0, 1e-6)
    expect tick < 9 or step.uncertainty.all(left => left < 0.1)
  }
}

test "a starting estimate that's too large is told the limit" {
  _ = Controller.new(Design.new(cart()), [-1e101, 0.0], [1.0, 1.0]) catch e {
    expect "{e}" == "estimate must be between -1e100 and 1e100"
    return
  }

  panic("it was accepted")
}
