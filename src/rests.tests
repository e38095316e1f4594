import random
import ./helpers {
  Dimension, leaky_tank, matrices_agree, random_matrix, random_problem, rests_by_multipliers,
}
import ./problem { Model, Problem }

fn feedback_of(problem: Problem) -> Equation {
  Equation {
    a: Matrix.of(problem.model.a),
    b: Matrix.of(problem.model.b),
    q: Matrix.of(problem.error_cost),
    r: Matrix.of(problem.effort_cost),
  }
}

// The rests for the setpoints, beside those for the pushes.
fn all_rests(feedback: Equation, held: Matrix, pushes: Matrix) -> Matrix? {
  found = try cheapest(feedback, feedback.solve() else panic("no gain"), held, pushes)
  found.per_setpoint.beside(found.per_disturbance)
}

fn random_units(edit rng: random.Rng, size: Size) -> List<F64> {
  List.filled_by(size, _ => 10.0.powi(rng.between(-9, 9)))
}

fn converted(matrix: Matrix, to: [F64], from: [F64]) -> Matrix {
  Matrix.filled_by(to.size, from.size, (i, j) => matrix.at(i, j) * to[i] / from[j])
}

test "the rests are the cheapest, in any units" (seed: u32, states: Dimension, inputs: Dimension) {
  var rng = random.new(seed)
  var problem = random_problem(edit rng, states, inputs, 0)
  if rng.chance(0.5) {
    problem.error_cost = Matrix.identity(1).seen_through(random_matrix(edit rng, 1, states)).rows()
  }

  plain = feedback_of(problem)
  held = random_matrix(edit rng, rng.between(0, min(states, inputs)), states)
  pushes = random_matrix(edit rng, states, rng.below(3))
  (x, u) = (random_units(edit rng, states), random_units(edit rng, inputs))
  (h, d) = (random_units(edit rng, held.height), random_units(edit rng, pushes.width))
  (per_x, per_u) = (x.map(unit => 1.0 / unit), u.map(unit => 1.0 / unit))
  feedback = Equation {
    a: converted(plain.a, x, x),
    b: converted(plain.b, x, u),
    q: converted(plain.q, per_x, x),
    r: converted(plain.r, per_u, u),
  }

  found = all_rests(feedback, converted(held, h, x), converted(pushes, x, d)) else panic("refused")
  restored = converted(found, per_x + per_u, (h + d).map(unit => 1.0 / unit))
  expect matrices_agree(restored, rests_by_multipliers(problem, held, pushes), 1e-6)
}

test "a quantity that's a rounded mix of the others can't be held" (seed: u32, size: Dimension) {
  var rng = random.new(seed)
  feedback = feedback_of(random_problem(edit rng, size + 1, size + 1, 0))
  held = random_matrix(edit rng, size, size + 1)
  mix = random_matrix(edit rng, 1, size).times(held)
  expect all_rests(feedback, held, Matrix.zeros(size + 1, 0)) is not none
  expect all_rests(feedback, held.above(mix), Matrix.zeros(size + 1, 0)) is none
}

test "a sampled spring can be held at any place, and at no speed" {
  period = each(1e-6, 1e-3, 0.1, 1.0)
  model = Model.from_continuous([[0.0, 1.0], [-3.0, -0.7]], [[0.0], [0.5]], period)
  (a, b) = (Matrix.of(model.a), Matrix.of(model.b))
  feedback = Equation { a, b, q: Matrix.identity(2), r: Matrix.identity(1) }
  expect all_rests(feedback, Matrix.of([[0.0, 1.0]]), b) is none
  expect all_rests(feedback, Matrix.of([[1.0, 0.0]]), b) is some(found)
    and matrices_agree(found, Matrix.of([[1.0, 0.0], [0.0, 0.0], [6.0, -1.0]]), 1e-9)
}

test "pumps share a load by their costs, however cheap or dear they both are" {
  var feedback = feedback_of(leaky_tank())
  feedback.r = feedback.r.scaled(each(1e-12, 1.0, 1e12))
  expect all_rests(feedback, Matrix.identity(1), Matrix.identity(1)) is some(found)
    and matrices_agree(found, Matrix.of([[1.0, 0.0], [0.075, -0.75], [0.025, -0.25]]), 1e-14)
}

test "a rest that's slightly off isn't a true one, in any units" {
  unit = each(1e-100, 1.0, 1e100)
  (held, pushes) = (Matrix.diagonal([1.0 / unit]), Matrix.diagonal([unit]))
  var rests = Matrix.of([[1.0, 0.0], [0.075, -0.75], [0.025, -0.25]]).scaled(unit)
  factor = each(1.0, 1.0 + 1e-7, F64.infinity(), F64.nan())
  (i, j) = each((0, 0), (1, 0), (2, 1))
  rests.row(i)[j] *= factor
  found = Rests {
    per_setpoint: rests.top_block(3, 0, 1),
    per_disturbance: rests.top_block(3, 1, 2),
  }

  expect found.are_true(feedback_of(leaky_tank()), held, pushes) == (factor == 1.0)
}
