import math
import random
import ./helpers {
  Dimension, cart, leaky_tank, sloped_cart, matrices_agree, random_matrix, random_problem,
  random_vector, two_tanks,
}
import ./problem { Model }

fn random_walk() -> Problem {
  Problem {
    model: Model { a: [[1.0]], b: [[1.0]] },
    error_cost: [[1.0]],
    effort_cost: [[1.0]],
    process_noise: [[1.0]],
    sensors: [Sensor { name: "level", measures: [1.0], noise: 1.0 }],
    command_limits: [Limits {}],
  }
}

// Runs the loop and adds up what it costs, with no use of the Riccati equation.
fn cost_of_running(problem: Problem, gain: Matrix, start: [F64]) -> F64 {
  motion = Matrix.of(problem.model.a).minus(Matrix.of(problem.model.b).times(gain))
  price = Matrix.of(problem.error_cost).plus(Matrix.of(problem.effort_cost).seen_through(gain))
  var state = copy start, total = 0.0
  loop {
    cost = math.dot(state, price.apply(state))
    total += cost
    if cost < 1e-18 or total > 1e100 { return total }
    state = motion.apply(state)
  }
}

test "a random walk's gains are the known ones" {
  design = Design.new(Problem { ..random_walk(), process_noise: [[0.5]] })
  expect design.feedback_gain()[0][0].is_near(((5.0).sqrt() - 1.0) / 2.0, 1e-14)
  expect design.estimator_gain()[0][0].is_near(0.5, 1e-14)
}

test "no nearby gain costs less" (seed: u32, states: Dimension, inputs: Dimension) {
  var rng = random.new(seed)
  problem = random_problem(edit rng, states, inputs, 2)
  gain = Matrix.of(Design.new(problem).feedback_gain())
  start = random_vector(edit rng, states)
  nudge = random_matrix(edit rng, inputs, states).scaled(1e-3)
  best = cost_of_running(problem, gain, start) * (1.0 - 1e-12)
  expect best <= cost_of_running(problem, gain.plus(nudge), start)
  expect best <= cost_of_running(problem, gain.minus(nudge), start)
}

test "a drift that takes millions of steps to learn still converges" {
  design = Design.new(Problem { ..random_walk(), process_noise: [[1e-14]] })
  expect design.estimator_gain()[0][0].is_near(1e-7, 1e-13)
}

test "changing a state's unit only rescales its gain" {
  unit = each(1e-9, 1e-3, 1e3, 1e9)
  var problem = cart()
  problem.model.a[0][1] /= unit
  problem.model.b[0][0] /= unit
  problem.error_cost[0][0] *= unit * unit
  problem.process_noise[0][0] /= unit * unit
  problem.sensors[0].measures[0] *= unit
  gain = Design.new(problem).feedback.gain.times(Matrix.diagonal([1.0 / unit, 1.0]))
  expect matrices_agree(gain, Design.new(cart()).feedback.gain, 1e-10)
}

test "a cart with no motor is refused" {
  var problem = cart()
  problem.model.b = [[0.0], [0.0]]
  expect Design.new(problem) fails Refusal.not_converged(:feedback)
}

test "two identical poles can't be balanced by one push" {
  growth = each(1.0, 1.001, 1.1, 3.0)
  model = Model { a: [[growth, 0.0], [0.0, growth]], b: [[0.1], [0.3]] }
  expect Design.new(Problem { ..cart(), model }) fails Refusal.not_converged(:feedback)
}

test "a cart whose position no sensor reveals is refused" {
  sensors = cart().sensors[each(1, 2)..]
  expect Design.new(Problem { ..cart(), sensors }) fails Refusal.not_converged(:estimator)
}

test "a design that converges but lets the cart drift is refused" {
  speed_only: Rows = [[0.0, 0.0], [0.0, 1.0]]
  position_only: Rows = [[1.0, 0.0], [0.0, 0.0]]
  expect Design.new(Problem { ..cart(), error_cost: speed_only }) fails Refusal.unstable(:feedback)
  expect Design.new(Problem { ..cart(), process_noise: position_only }) fails Refusal.unstable(
    :estimator
  )
}

test "a plant that settles by itself needs no sensors" {
  problem = Problem { ..random_walk(), model: Model { a: [[0.5]], b: [[1.0]] }, sensors: [] }
  expect Design.new(problem).estimator_gain() == [[]]
}

test "a malformed problem is refused before any design work" {
  expect Design.new(Problem { ..cart(), effort_cost: [[-1.0]] }) fails InvalidInput {
    what: "effort_cost",
    flaw: :not_definite,
  }
}

test "rounding in huge gains doesn't hide a motion that no command can stop" {
  // Neither the plant nor the commands ever change 2 x + 3 y. The two commands are nearly the same,
  // so their gains are near ±500,000, and A - B K is off by enough to look as if that shrinks.
  problem = Problem {
    ..two_tanks(),
    model: Model {
      a: [[0.25, -0.75], [0.5, 1.5]],
      b: [[-2.25, -2.2499996423721313], [1.5, 1.499999761581421]],
    },
    error_cost: [[5.0, 7.0], [7.0, 10.0]],
    effort_cost: [[1e-10, 0.0], [0.0, 1e-10]],
  }

  expect Design.new(problem) fails Refusal.unstable(:feedback)
}

test "two levels are refused if only their difference has a cost, or noise" {
  var problem = two_tanks()
  problem.model.b = [[each(0.1, 0.3, 1.0), 0.0], [0.0, each(0.2, 0.7)]]
  difference: Rows = [[1.0, -1.0], [-1.0, 1.0]]
  expect Design.new(Problem { ..problem, error_cost: difference }) fails Refusal.unstable(:feedback)
  expect Design.new(Problem { ..problem, process_noise: difference }) fails Refusal.unstable(
    :estimator
  )
}

test "a refusal's sentence names its part and its cause" {
  part = each(Part.all)
  expect "{Refusal.not_converged(part)}".starts_with("the {part} didn't converge")
  expect "{Refusal.unstable(part)}".starts_with("the {part} failed the stability check")
}

test "quantities that have no rest for some setpoints are refused" {
  problems = [
    Problem { ..sloped_cart(), held: [[0.0, 1.0]] },
    Problem { ..sloped_cart(), held: [[0.0, 1.0], [1.0, 0.0]] },
    Problem { ..sloped_cart(), held: [[0.0, 0.0]] },
    Problem { ..leaky_tank(), held: [[1.0], [2.0]] },
    Problem { ..two_tanks(), held: [[0.1, 0.3], [0.3, 0.9]] },
  ]

  expect Design.new(problems[each(0..problems.size)]) fails Refusal.cannot_hold
  expect "{Refusal.cannot_hold}".starts_with("these quantities can't be held")
}

test "a refusal for the feedback comes first, then one for the estimator, then :cannot_hold" {
  var problem = Problem { ..sloped_cart(), held: [[0.0, 1.0]], sensors: [] }
  expect Design.new(problem) fails Refusal.not_converged(:estimator)
  problem.model.b = [[0.0], [0.0]]
  expect Design.new(problem) fails Refusal.not_converged(:feedback)
}
