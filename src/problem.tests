import ./helpers { cart, plain_encoder, slope, two_tanks }
import ./sensors { Gate }

fn verdict(problem: Problem) -> Text {
  problem.validate() catch e { return "{e}" }
  "valid"
}

fn verdict_on_model(a: Rows, b: Rows) -> Text {
  verdict(Problem { ..cart(), model: Model { a, b } })
}

fn verdict_on_sensors(sensors: List<Sensor>) -> Text { verdict(Problem { ..cart(), sensors }) }

test "a model's matrices must fit each other" {
  Model { a, b } = cart().model
  expect verdict_on_model(a, b) == "valid"
  expect verdict_on_model([], b) == "model.a can't be empty"
  expect verdict_on_model(a, []) == "model.b can't be empty"
  expect verdict_on_model(a, [[], []]) == "model.b can't be empty"
  expect verdict_on_model([[1.0, 0.0], [1.0]], b) == "model.a must be 2 by 2"
  expect verdict_on_model(a, [[1.0]]) == "model.b must be 2 by 1"
  expect verdict_on_model(a, [[1.0], [F64.nan()]]) == "model.b must be finite"
}

test "no error can be rewarded, no effort free and no variance negative" {
  expect verdict(Problem { ..cart(), error_cost: [[1.0]] }) == "error_cost must be 2 by 2"
  expect verdict(Problem { ..cart(), effort_cost: [] }) == "effort_cost must be 1 by 1"
  expect verdict(Problem { ..cart(), error_cost: [[1.0, 2.0], [2.0, 1.0]] })
    == "error_cost must be symmetric and positive semidefinite"
  expect verdict(Problem { ..cart(), effort_cost: [[0.0]] })
    == "effort_cost must be symmetric and positive definite"
  expect verdict(Problem { ..cart(), process_noise: [[1.0, 0.0], [0.0, -1.0]] })
    == "process_noise must be symmetric and positive semidefinite"
}

test "each command needs limits that some number meets" {
  expect verdict(Problem { ..cart(), command_limits: [] }) == "command_limits must have 1 item"
  usable = each(Limits {}, Limits { low: 0.0 }, Limits { low: 2.0, high: 2.0 })
  expect verdict(Problem { ..cart(), command_limits: [usable] }) == "valid"
  unusable = each(
    Limits.plus_or_minus(-1.0),
    Limits { low: F64.nan() },
    Limits { low: F64.infinity() },
    Limits { high: -F64.infinity() },
  )

  expect verdict(Problem { ..cart(), command_limits: [unusable] })
    == "command_limits[0] must include a finite number"
}

test "slew limits that are given need a number above zero for each command" {
  usable = each(5e-324, 0.25, F64.infinity())
  expect verdict(Problem { ..cart(), slew_limits: [usable] }) == "valid"
  expect verdict(Problem { ..cart(), slew_limits: [] }) == "slew_limits must have 1 item"
  expect verdict(Problem { ..cart(), slew_limits: [0.25, 0.25] }) == "slew_limits must have 1 item"
  unusable = each(0.0, -0.25, F64.nan(), -F64.infinity())
  expect verdict(Problem { ..cart(), slew_limits: [unusable] })
    == "slew_limits[0] must be above zero"
  expect verdict(Problem { ..two_tanks(), slew_limits: [usable, unusable] })
    == "slew_limits[1] must be above zero"
}

test "a flawed sensor is named" {
  gyro = Sensor { name: "gyro", measures: [0.0, 1.0], noise: 0.1 }
  expect verdict_on_sensors([gyro, gyro]) == "name of sensor gyro is used twice"
  expect verdict_on_sensors([Sensor { ..gyro, measures: [1.0] }])
    == "measures of sensor gyro must have 2 items"
  expect verdict_on_sensors([Sensor { ..gyro, noise: 0.0 }])
    == "noise of sensor gyro must be above zero"
  expect verdict_on_sensors([Sensor { ..gyro, noise: F64.nan() }])
    == "noise of sensor gyro must be finite"
  expect verdict_on_sensors([Sensor { ..gyro, range: Limits { low: 1.0, high: 0.0 } }])
    == "range of sensor gyro must include a finite number"
  expect verdict_on_sensors([Sensor { ..gyro, gate: Gate { deviations: 0.0, patience: 1 } }])
    == "gate.deviations of sensor gyro must be above zero"
}

test "a flawed disturbance is named" {
  cases: List<(Disturbance, Text)> = [
    (Disturbance { ..slope(), drift: 0.0 }, "drift must be above zero"),
    (Disturbance { ..slope(), drift: -0.01 }, "drift must be above zero"),
    (Disturbance { ..slope(), drift: F64.nan() }, "drift must be finite"),
    (Disturbance { ..slope(), drift: F64.infinity() }, "drift must be finite"),
    (Disturbance { ..slope(), pushes: [1.0] }, "pushes must have 2 items"),
    (Disturbance { ..slope(), pushes: [] }, "pushes must have 2 items"),
    (Disturbance { ..slope(), pushes: [1.0, F64.nan()] }, "pushes must be finite"),
    (Disturbance { ..slope(), biases: [1.0, 1.0] }, "biases must have 1 item"),
    (Disturbance { ..slope(), biases: [F64.infinity()] }, "biases must be finite"),
  ]

  (flawed, expected) = cases[each(0..cases.size)]
  expect verdict(Problem {
    ..cart(),
    sensors: cart().sensors[..1],
    disturbances: [slope(), flawed],
  }) == "disturbances[1].{expected}"
}

test "a flawed held row is named" {
  expect verdict(Problem { ..cart(), held: [[1.0]] }) == "held[0] must have 2 items"
  expect verdict(Problem { ..cart(), held: [[1.0, 0.0], [F64.nan(), 0.0]] })
    == "held[1] must be finite"
}

test "of eight flaws at once, each is named when those before it are mended" {
  var problem = Problem {
    model: cart().model,
    error_cost: [[-1.0, 0.0], [0.0, 1.0]],
    process_noise: [[-1.0, 0.0], [0.0, 1.0]],
    effort_cost: [[0.0]],
    command_limits: [Limits { low: 1.0, high: -1.0 }],
    slew_limits: [0.0],
    sensors: [Sensor { ..plain_encoder("a"), noise: 0.0 }],
    disturbances: [Disturbance { ..slope(), drift: 0.0 }],
    held: [[1.0]],
  }

  expect problem.validate() fails InvalidInput { what: "error_cost", .. }
  problem.error_cost = [[10.0, 0.0], [0.0, 3.0]]
  expect problem.validate() fails InvalidInput { what: "process_noise", .. }
  problem.process_noise = cart().process_noise
  expect problem.validate() fails InvalidInput { what: "effort_cost", .. }
  problem.effort_cost = [[1.0]]
  expect problem.validate() fails InvalidInput { what: "command_limits[0]", .. }
  problem.command_limits = [Limits.plus_or_minus(1.0)]
  expect problem.validate() fails InvalidInput { what: "slew_limits[0]", .. }
  problem.slew_limits = none
  expect problem.validate() fails InvalidInput { what: "noise of sensor a", .. }
  problem.sensors = [plain_encoder("a")]
  expect problem.validate() fails InvalidInput { what: "disturbances[0].drift", .. }
  problem.disturbances = [slope()]
  expect problem.validate() fails InvalidInput { what: "held[0]", .. }
  problem.held = [[1.0, 0.0]]
  expect problem.validate() succeeds
}
