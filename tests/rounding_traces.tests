// Rounding leaves traces in a model, such as 6.1e-17 for the cosine of 90°. None may spoil a rest.
import lqg
import random
import /src/helpers { Dimension, digits, random_problem, rests_by_multipliers, vectors_agree }
import /src/matrix { Matrix }
import ./harness { ClosedLoop }

fn three_lags(trace: F64) -> lqg.Problem {
  held: List<List<F64>> = [[1.0, 0.0, 0.0], [0.0, 0.0, 1.0]]
  lqg.Problem {
    model: lqg.Model {
      a: [[0.5, trace, 0.0], [0.0, 0.5, 0.0], [0.0, 0.1, 0.9]],
      b: [[1.0, 0.0], [1.0, 0.0], [0.0, 1.0]],
    },
    error_cost: lqg.diagonal([1.0, 0.0, 0.0]),
    effort_cost: lqg.diagonal([1.0, 1.0]),
    process_noise: lqg.diagonal([1e-4; 3]),
    sensors: List.filled_by(2, i => lqg.Sensor { name: "{i}", measures: held[i], noise: 0.01 }),
    command_limits: List.filled(2, lqg.Limits {}),
    held,
  }
}

test "three lags settle on their setpoints, whatever trace joins the first two" {
  var lags = ClosedLoop(three_lags(each(0.0, 6.1e-17, 1e-14, 1e-13, 1e-12))).holding([2.0, 2.0])
  last = lags.run(1_000)
  expect digits(last.target, 3) == "2.000 2.000 2.000"
  expect digits(last.feedforward, 3) == "1.000 0.000"
  expect digits(lags.plant.state, 3) == "2.000 2.000 2.000"
}

test "three lags settle on their setpoints under a push, whatever trace joins the first two" {
  var problem = three_lags(each(0.0, 6.1e-17, 1e-14, 1e-13, 1e-12))
  problem.disturbances = [lqg.Disturbance { pushes: [1.0, 0.0, 0.0], drift: 0.01 }]
  var lags = ClosedLoop(problem).under([0.25]).holding([2.0, 2.0])
  last = lags.run(1_000)
  expect digits(last.target, 3) == "2.000 1.500 2.000"
  expect digits(last.feedforward, 3) == "0.750 0.050"
  expect digits(lags.plant.state, 3) == "2.000 1.500 2.000"
}

test "a lag that dies away within a period has its true rest" {
  period = each(1.0, 20.0, 30.0, 40.0, 60.0, 100.0)
  problem = lqg.Problem {
    model: lqg.Model.from_continuous([[-1.0, 1.0], [0.0, -2.0]], [[0.0], [2.0]], period),
    error_cost: lqg.diagonal([1.0, 0.0]),
    effort_cost: [[1.0]],
    process_noise: lqg.diagonal([1e-4, 1e-4]),
    sensors: [lqg.Sensor { name: "first", measures: [1.0, 0.0], noise: 0.01 }],
    command_limits: [lqg.Limits {}],
    held: [[1.0, 0.0]],
  }

  last = ClosedLoop(problem).holding([2.0]).run(1_000)
  expect digits(last.target, 3) == "2.000 2.000" and digits(last.feedforward, 3) == "2.000"
}

test "a trace that gives a state a tiny cost to go doesn't get its plant refused" {
  problem = lqg.Problem {
    ..three_lags(0.0),
    model: lqg.Model {
      a: [[0.0, each(0.0, 1e-17), 0.0], [0.0, 0.5, 0.1], [0.1, 0.1, 0.9]],
      b: [[0.5, 0.5], [0.0, 1.0], [0.0, 0.0]],
    },
    sensors: List.filled_by(3, i => {
      lqg.Sensor { name: "{i}", measures: Matrix.identity(3).row(i), noise: 0.01 }
    }),
  }

  last = ClosedLoop(problem).holding([2.0, 2.0]).run(1_000)
  expect digits(last.target, 3) == "2.000 0.000 2.000"
  expect digits(last.feedforward, 3) == "4.200 -0.200"
}

fn often_zero(edit rng: random.Rng) -> F64 {
  if rng.chance(0.6) { 0.0 } else { 0.2 + rng.float() }
}

// Lags that settle by themselves. Most aren't joined, and most have no cost.
fn sparse_problem(edit rng: random.Rng, states: Size, inputs: Size) -> lqg.Problem {
  var problem = random_problem(edit rng, states, inputs, states)
  for i in 0..states {
    lag = 0.9 * rng.float()
    problem.model.a[i] = List.filled_by(states, j => {
      if i == j { lag } else { often_zero(edit rng) * (1.0 - lag) / F64(states) }
    })

    problem.model.b[i] = List.filled_by(inputs, _ => often_zero(edit rng))
  }

  problem.error_cost = lqg.diagonal(List.filled_by(states, _ => often_zero(edit rng)))
  problem.held = rng.sample(Matrix.identity(states).rows(), rng.between(0, min(states, inputs)))
  problem.disturbances = [
    lqg.Disturbance { pushes: List.filled_by(states, _ => often_zero(edit rng)), drift: 0.1 },
  ]

  problem
}

fn add_traces(edit rows: [List<F64>], edit rng: random.Rng) {
  for edit row in rows {
    for edit cell in row {
      power = rng.between(12, if rng.chance(0.8) { 20 } else { 320 })
      if cell == 0.0 and rng.chance(0.5) { cell = rng.normal() * 10.0.pow(-F64(power)) }
    }
  }
}

test "traces never get a plant refused, or keep it from its cheapest rest" (
  seed: u32,
  states: Dimension,
  inputs: Dimension,
) {
  var rng = random.new(seed)
  for _ in 0..10 {
    var problem = sparse_problem(edit rng, states + 1, inputs)
    _ = lqg.Design(problem) catch lqg.Refusal(_) { continue }
    add_traces(edit problem.model.a, edit rng)
    if rng.chance(0.5) { add_traces(edit problem.model.b, edit rng) }

    // The setpoints are 1, and so is the estimated disturbance.
    ones = List.filled(states + 2, 1.0)
    var controller = lqg.Controller(lqg.Design(problem), ones, ones)
    controller.set_setpoints(ones[..problem.held.size])
    step = controller.step(List<F64?>.filled(problem.sensors.size, none))

    held = Matrix.of_width(states + 1, problem.held)
    pushes = Matrix.of(problem.disturbances.filter_map(listed => listed.pushes)).transposed()
    rest = rests_by_multipliers(problem, held, pushes).apply(ones[..held.height + 1])
    expect vectors_agree(step.target + step.feedforward, rest, 1e-6)
  }
}
