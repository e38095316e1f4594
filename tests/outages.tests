// Outages that last until an unstable plant's estimate is held at "unknown".
import lqg
import random
import /src/helpers { random_matrix, random_vector, two_tanks, vectors_agree }
import /src/matrix { Matrix, Rows }

// Only the first state is measured, and the commands are stuck at zero.
fn stalled(a: Rows) -> lqg.Problem {
  identity = Matrix.identity(a.size).rows()
  lqg.Problem {
    model: lqg.Model { a, b: identity },
    error_cost: identity,
    effort_cost: identity,
    process_noise: identity,
    sensors: [lqg.Sensor { name: "first", measures: identity[0], noise: 1.0 }],
    command_limits: List.filled(a.size, lqg.Limits.plus_or_minus(0.0)),
  }
}

// Whether a controller that was blind comes to agree with one that never was.
fn recovers(design: lqg.Design) -> Bool {
  var interrupted = lqg.Controller(design, [30.0, 30.0, 30.0], [1.0, 1.0, 1.0])
  var steady = copy interrupted
  for _ in 0..1_000 { _ = interrupted.step([none]) }
  for _ in 0..10_000 {
    (step, expected) = (interrupted.step([0.0]), steady.step([0.0]))
    if vectors_agree(
      step.estimate + step.uncertainty,
      expected.estimate + expected.uncertainty,
      1e-6,
    ) {
      return true
    }
  }

  false
}

test "plants with several growing motions recover from an estimate that's held at unknown" {
  plants: List<Rows> = [
    [[-2.0, -1.0, 0.0], [-1.0, -2.0, 2.0], [-2.0, 0.0, -2.0]],
    [[0.0, 1.0, 1.0], [2.0, 2.0, -1.0], [0.0, -1.0, 1.0]],
    [[0.0, 2.0, -2.0], [1.0, 2.0, 1.0], [0.0, 2.0, -1.0]],
  ]

  expect recovers(lqg.Design(stalled(plants[each(0..plants.size)])))
}

test "any plant that can be designed for recovers from a long outage" (seed: u32) {
  var rng = random.new(seed)
  a = Matrix.filled_by(3, 3, (_, _) => F64(rng.between(-2, 2)))
  design = lqg.Design(stalled(a.rows())) catch lqg.Refusal(_) { return }
  expect recovers(design)
}

test "a part that's still measured isn't disturbed by another that runs away" {
  var problem = two_tanks()
  problem.model.a[1][1] = 2.0
  var half_blind = lqg.Controller(lqg.Design(problem), [0.0, 30.0], [1.0, 1.0])
  var steady = copy half_blind

  // With its pump at -7, the second level is 7 + 23 * 2^t, and its variance nears (1 + 0.04 / 3)
  // 4^t.
  held_spread = 1e100 * (1.0 + 0.04 / 3.0).sqrt() / 23.0
  for tick in 0..1_500 {
    (step, expected) = (half_blind.step([5.0, none]), steady.step([5.0, 0.0]))
    expect step.estimate[0].is_near(expected.estimate[0], 1e-12)
    expect step.uncertainty[0].is_near(expected.uncertainty[0], 1e-12)
    expect tick < 400
      or vectors_agree([step.estimate[1], step.uncertainty[1]], [1e100, held_spread], 1e-12)
  }
}

// A plant that follows its model exactly, with a sensor for each state. A backup controller cancels
// its motion and reports doing so, which leaves it near zero however far the estimate runs away.
type BackedUp {
  a: Matrix,
  state: List<F64>,
  controller: lqg.Controller,
  pushes: Matrix,
  loads: List<F64>,
}

const disturbance = 0.01

// `pushes` has a row for each of the drifting loads that it's under.
fn BackedUp.new(a: Rows, pushes: Rows = []) -> BackedUp {
  identity = Matrix.identity(a.size)
  design = lqg.Design(lqg.Problem {
    ..stalled(a),
    process_noise: identity.scaled(disturbance * disturbance).rows(),
    sensors: List.filled_by(a.size, i => {
      lqg.Sensor { name: "{i}", measures: identity.row(i), noise: disturbance }
    }),
    disturbances: pushes.map(row => lqg.Disturbance { pushes: row, drift: disturbance }),
  })

  zeros = List.filled(a.size + pushes.size, 0.0)
  BackedUp {
    a: Matrix.of(a),
    state: zeros[..a.size],
    controller: lqg.Controller(design, zeros, zeros),
    pushes: Matrix.of_width(a.size, pushes).transposed(),
    loads: zeros[a.size..],
  }
}

// Returns the estimate's worst error, in its own standard deviations. Chance won't take that to 8.
fn BackedUp.run(edit self, steps: Int, is_working: [Bool], edit rng: random.Rng) -> F64 {
  var worst = 0.0
  for _ in 0..steps {
    readings = List<F64?>.filled_by(@state.size, i => {
      if is_working[i] { @state[i] + disturbance * rng.normal() } else { none }
    })

    step = @controller.step(readings)
    for i, truth in @state + @loads {
      error = (step.estimate[i] - truth).abs()
      if error > 0.0 { worst = max(worst, error / step.uncertainty[i]) }
    }

    @controller.report_applied(@a.apply(@state).map(motion => -motion))
    @state = random_vector(edit rng, @state.size).map(push => disturbance * push)
    for i, push in @pushes.apply(@loads) { @state[i] += push }
    for edit load in @loads { load += disturbance * rng.normal() }
  }

  worst
}

test "an estimate isn't sure and wrong when some sensors come back from a long outage" {
  var rng = random.new(each(0..20))
  var plant = BackedUp.new([[0.25, 0.25, -0.5], [0.0, 1.5, 0.5], [1.0, 1.5, -0.5]])
  _ = plant.run(200, [false, false, false], edit rng)
  expect plant.run(25, [false, true, true], edit rng) < 8.0
}

// The worst error of a random plant's estimate, over a series of outages and partial returns.
fn worst_error_in_outages(seed: u32, loads: Size = 0) -> F64 {
  var rng = random.new(seed)

  // Round numbers and zeros give sensors that miss a motion, and sums that cancel. Like a cart's
  // position, the first state often just adds up the others.
  cells = [0.0, 0.0, 0.25, 0.5, -0.5, 1.0, 1.5, 2.0]
  size = rng.between(2, 5)
  var a = if rng.chance(0.7) {
    Matrix.filled_by(size, size, (_, _) => cells[rng.below(cells.size)])
  } else {
    random_matrix(edit rng, size, size)
  }

  if rng.chance(0.5) {
    for i in 0..size {
      a.row(i)[0] = if i == 0 { 1.0 } else { 0.0 }
    }
  }

  var plant = BackedUp.new(a.rows(), random_matrix(edit rng, loads, size).rows()), worst = 0.0
  for _ in 0..5 {
    blind = plant.run(rng.below(300), List.filled(size, false), edit rng)
    back = plant.run(rng.below(30), List.filled_by(size, _ => rng.chance(0.6)), edit rng)
    worst = max(worst, max(blind, back))
  }

  worst
}

test "the uncertainty covers the error through any series of outages" (seed: u32) {
  expect worst_error_in_outages(seed) < 8.0
}

test "each disturbance's uncertainty covers its error through any series of outages" (
  seed: u32,
  has_two: Bool,
) {
  expect worst_error_in_outages(seed, if has_two { 2 } else { 1 }) < 8.0
}

test "the uncertainty covers the error when only some parts are held at unknown" {
  expect worst_error_in_outages(each(2706308899, 1416071324)) < 8.0
}
