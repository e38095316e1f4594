import random
import ./helpers { Dimension, matrices_agree, random_matrix }

fn scalar(a: F64, b: F64, q: F64, r: F64) -> Equation {
  Equation {
    a: Matrix.diagonal([a]),
    b: Matrix.diagonal([b]),
    q: Matrix.diagonal([q]),
    r: Matrix.diagonal([r]),
  }
}

fn solved(equation: Equation) -> Matrix { equation.solve() else panic("didn't converge") }

// P' = Q + Aᵀ P A - Aᵀ P B (R + Bᵀ P B)⁻¹ Bᵀ P A, a step at a time, as the textbooks give it.
fn by_the_book(equation: Equation, steps: Int) -> Matrix {
  Equation { a, b, q, r } = equation
  var p = copy q
  for _ in 0..steps {
    cross = b.transposed().times(p).times(a)
    gain = r.plus(b.transposed().times(p).times(b)).solve(cross) else panic("singular")
    p = q.plus(a.transposed().times(p).times(a)).minus(cross.transposed().times(gain)).symmetrized()
  }

  p
}

test "a scalar equation has the root of its quadratic" {
  a = each(0.0, 0.5, 1.0, -2.0, 30.0)
  q = each(1e-14, 1.0, 1e14)
  linear = q + (a * a - 1.0)
  radical = (linear * linear + 4.0 * q).sqrt()
  root = if linear > 0.0 { (linear + radical) / 2.0 } else { 2.0 * q / (radical - linear) }
  expect solved(scalar(a, 1.0, q, 1.0)).at(0, 0).is_near(root, 1e-8 * root)
}

test "doubling ends where the recurrence does" (seed: u32, states: Dimension, inputs: Dimension) {
  var rng = random.new(seed)
  equation = Equation {
    a: random_matrix(edit rng, states, states).scaled(0.5),
    b: random_matrix(edit rng, states, inputs),
    q: Matrix.identity(states),
    r: Matrix.identity(inputs),
  }

  doubled = equation.iterate_by_doubling() else panic("didn't converge")
  expect matrices_agree(doubled, by_the_book(equation, 1_000), 1e-6)
  expect matrices_agree(solved(equation), doubled, 1e-6)
}

test "a growing or lasting motion that no input reaches never converges" {
  expect scalar(each(1.0, -1.0, 1.000001, 2.0, 1e200), 0.0, 1.0, 1.0).solve() is none
}

test "a slow state that costs nothing doesn't hold up convergence" (seed: u32) {
  var rng = random.new(seed)
  equation = Equation {
    a: Matrix.of([[0.9999, rng.normal(), rng.normal()], [0.0, 1.0, 0.1], [0.0, 0.0, 1.0]]),
    b: Matrix.of([[100.0 * rng.normal()], [0.005], [0.1]]),
    q: Matrix.diagonal([0.0, 1.0, 1.0]),
    r: Matrix.identity(1),
  }

  expect matrices_agree(solved(equation), by_the_book(equation, 300), 1e-9)
}

test "nearly free effort converges" {
  equation = Equation {
    a: Matrix.of([[1.0, 0.1], [0.0, 1.0]]),
    b: Matrix.of([[0.005], [0.1]]),
    q: Matrix.identity(2),
    r: Matrix.diagonal([(10.0).powi(-each(0..40))]),
  }

  expect matrices_agree(solved(equation), by_the_book(equation, 1_000), 1e-7)
}

test "cheap effort converges when the model is sampled very fast" {
  var rng = random.new(each(0..20))
  equation = Equation {
    a: Matrix.identity(4).plus(random_matrix(edit rng, 4, 4).scaled(1e-4)),
    b: random_matrix(edit rng, 4, 1),
    q: Matrix.identity(4),
    r: Matrix.diagonal([each(1e-6, 1e-12, 1e-18)]),
  }

  cost = solved(equation)
  expect equation.gain(cost) is some(gain) and equation.is_stabilized_by(gain)
}

test "nearly free effort converges when it only acts on the cost after a delay" {
  equation = Equation {
    a: Matrix.of([[1.0, 0.1, 0.0], [0.0, 1.0, 0.1], [0.0, 0.0, 0.5]]),
    b: Matrix.of([[0.0], [0.3], [1.0]]),
    q: Matrix.diagonal([1.0, 0.0, 0.0]),
    r: Matrix.diagonal([(10.0).powi(-each(0..40))]),
  }

  expect matrices_agree(solved(equation), by_the_book(equation, 1_000), 1e-7)
}

test "a cost that's slightly off doesn't count as converged" {
  equation = scalar(1.0, 1.0, 1.0, 2.0)
  expect equation.is_solved_by(Matrix.diagonal([each(2.0, 2.0 + 1e-10)]))
  wrong = each(2.0 + 1e-8, 2.0 - 1e-8, 0.0, F64.infinity(), F64.nan())
  expect not equation.is_solved_by(Matrix.diagonal([wrong]))
}

test "a large cost doesn't hide a small one that's still moving" {
  cost = Matrix.diagonal([1e8, 1.0])
  expect has_settled(cost, Matrix.of([[1e8 + 0.05, 5e-6], [5e-6, 1.0 + 5e-10]]), 1e-9)
  expect not has_settled(cost, Matrix.diagonal([1e8, 1.0 + 2e-9]), 1e-9)
  expect not has_settled(cost, Matrix.of([[1e8, 2e-5], [2e-5, 1.0]]), 1e-9)
  expect not has_settled(cost, Matrix.diagonal([F64.infinity(), 1.0]), 1e-9)
}

test "a state that costs nothing is allowed only the rounding of the others" {
  cost = Matrix.diagonal([1e8, 0.0])
  expect has_settled(cost, Matrix.of([[1e8, 1e-7], [1e-7, -1e-22]]), 1e-9)
  expect not has_settled(cost, Matrix.diagonal([1e8, 1e-16]), 1e-9)
}

test "a gain that cancels a huge motion has to leave room for rounding" {
  growth = each(1e12, -1e12)
  equation = scalar(growth, 1.0, 1.0, 1.0)
  expect equation.is_stabilized_by(Matrix.diagonal([growth - 0.99]))
  expect not equation.is_stabilized_by(Matrix.diagonal([growth - 0.9999]))
}
