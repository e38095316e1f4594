// Rounding leaves traces in a model, such as 6.1e-17 for the cosine of 90°. None may spoil a rest.
import lqg
import /src/helpers { TruePlant, digits }

fn three_lags(trace: F64) -> lqg.Problem {
  held: List<List<F64>> = [[1.0, 0.0, 0.0], [0.0, 0.0, 1.0]]
  lqg.Problem {
    model: lqg.Model {
      a: [[0.5, trace, 0.0], [0.0, 0.5, 0.0], [0.0, 0.1, 0.9]],
      b: [[1.0, 0.0], [1.0, 0.0], [0.0, 1.0]],
    },
    error_cost: lqg.diagonal([1.0, 0.0, 0.0]),
    effort_cost: lqg.diagonal([1.0, 1.0]),
    process_noise: lqg.diagonal([1e-4; 3]),
    sensors: List.filled_by(2, i => lqg.Sensor { name: "{i}", measures: held[i], noise: 0.01 }),
    command_limits: List.filled(2, lqg.Limits {}),
    held,
  }
}

// Holds each quantity at 2 for 1,000 steps, and returns the last one and where the plant ends.
fn hold_at_two(problem: lqg.Problem, disturbances: [F64]) -> (lqg.Step, List<F64>) {
  size = problem.model.a.size + disturbances.size
  var controller =
    lqg.Controller(lqg.Design(problem), List.filled(size, 0.0), List.filled(size, 1.0))
  controller.set_setpoints(List.filled(problem.held.size, 2.0))
  var plant = TruePlant.at_zero(problem, disturbances)
  for _ in 0..999 { plant.advance(controller.step(plant.readings()).commands) }
  last = controller.step(plant.readings())
  plant.advance(last.commands)
  (last, plant.state)
}

test "three lags settle on their setpoints, whatever trace joins the first two" {
  (last, state) = hold_at_two(three_lags(each(0.0, 6.1e-17, 1e-14, 1e-13, 1e-12)), [])
  expect digits(last.target, 3) == "2.000 2.000 2.000"
  expect digits(last.feedforward, 3) == "1.000 0.000"
  expect digits(state, 3) == "2.000 2.000 2.000"
}

test "they do so under a push too" {
  var problem = three_lags(each(0.0, 6.1e-17, 1e-14, 1e-13, 1e-12))
  problem.disturbances = [lqg.Disturbance { pushes: [1.0, 0.0, 0.0], drift: 0.01 }]
  (last, state) = hold_at_two(problem, [0.25])
  expect digits(last.target, 3) == "2.000 1.500 2.000"
  expect digits(last.feedforward, 3) == "0.750 0.050"
  expect digits(state, 3) == "2.000 1.500 2.000"
}

test "a lag that dies away within a period has its true rest" {
  period = each(1.0, 20.0, 30.0, 40.0, 60.0, 100.0)
  problem = lqg.Problem {
    model: lqg.Model.from_continuous([[-1.0, 1.0], [0.0, -2.0]], [[0.0], [2.0]], period),
    error_cost: lqg.diagonal([1.0, 0.0]),
    effort_cost: [[1.0]],
    process_noise: lqg.diagonal([1e-4, 1e-4]),
    sensors: [lqg.Sensor { name: "first", measures: [1.0, 0.0], noise: 0.01 }],
    command_limits: [lqg.Limits {}],
    held: [[1.0, 0.0]],
  }

  (last, _) = hold_at_two(problem, [])
  expect digits(last.target, 3) == "2.000 2.000" and digits(last.feedforward, 3) == "2.000"
}
