import random
import ./helpers { Dimension, random_matrix }

test "a cost on position notices speed, in any units, but not the other way around" {
  cart = Matrix.of([[1.0, each(1e-30, 0.1, 1e30)], [0.0, 1.0]])
  expect not ignores_lasting_motion(cart, Matrix.diagonal([1.0, 0.0]))
  expect ignores_lasting_motion(cart, Matrix.diagonal([0.0, each(0.0, 1.0)]))
}

test "one view reveals every coupled state, however fast it's sampled" (
  seed: u32,
  size: Dimension,
) {
  var rng = random.new(seed)
  a = Matrix.identity(size).plus(random_matrix(edit rng, size, size).scaled(each(1.0, 1e-6)))
  view = random_matrix(edit rng, 1, size)
  q = view.transposed().times(view)
  expect not ignores_lasting_motion(a, q)
  expect charges_steady_motions(a, q, Matrix.identity(size))
}

test "a bias that decays very slowly needs no cost" {
  biased = Matrix.of([[1.0, 0.0], [0.0, 1.0 - 1e-9]])
  q = Matrix.diagonal([1.0, 0.0])
  expect not ignores_lasting_motion(biased, q)
  expect charges_steady_motions(biased, q, q)
}

test "nothing counts as evidence for a swing that has no cost" (seed: u32) {
  var rng = random.new(seed)
  angle = 3.0 * rng.float()
  swing = Matrix.of([[angle.cos(), -angle.sin()], [angle.sin(), angle.cos()]])
  (cost, reserve) = (Matrix.identity(2).scaled(rng.float()), Matrix.identity(2).scaled(rng.float()))
  expect not is_evidence(swing, Matrix.diagonal([0.0, 0.0]), cost, reserve)
  expect is_evidence(swing, Matrix.diagonal([1e-12, 1e-12]), cost, reserve)
}

fn passes_with_its_cost_to_go(a: Matrix, costs: [F64], effort: F64 = 1.0) -> Bool {
  (q, identity) = (Matrix.diagonal(costs), Matrix.identity(a.height))
  Equation { a, b: identity, q, r: identity.scaled(effort) }.solve() is some(cost)
    and charges_steady_motions(a, q, cost)
}

test "a state that only a trace joins to the cost doesn't get a plant refused" {
  lags = Matrix.of([[0.9, 0.4, 0.03], [-1e-36, 0.35, 1e-20], [1e-33, 0.9, -7e-17]])
  expect passes_with_its_cost_to_go(lags.with_diagonal([1.0]), [0.0, 0.0, 3.0, 1.0])

  fainter = Matrix.of([[0.5, 0.0, 3e-97], [0.0, 0.0, 0.0], [4e-18, -5e-65, 0.0]])
  expect passes_with_its_cost_to_go(fainter, [2.0, 0.0, 0.0])
}

test "a growing chain's evidence is only found at the price of its cost to go" {
  chain = Matrix.of([[1.5, 1e-4, 0.0], [0.0, 1.5, 1e-4], [0.0, 0.0, 1.0]])
  expect passes_with_its_cost_to_go(chain, [1e-6, 0.0, 0.0], 1e-6)
}

test "a plant with cheap effort has its evidence found at the second price" {
  a = Matrix.of([[2.0, 1e-6, 2.0], [0.0, 1.0, 0.0], [1000.0, 0.0, 0.5]])
  expect passes_with_its_cost_to_go(a, [1e12, 0.0, 0.0])
}

test "a plant with nearly free effort has its evidence found at the third price" {
  a = Matrix.of([[0.0, 0.0, 1000.0], [0.5, 0.0, 1000.0], [0.0, 1000.0, 0.0]])
  expect passes_with_its_cost_to_go(a, [1e12, 0.0, 0.0], 1e-12)
}

test "a faint cost that the large reserve would swamp is shown by the small one" {
  a = Matrix.of([[0.5, 1.0, 1.0], [-1.0, 1e-6, 1.0], [2.0, 0.0, -1.0]])
  expect passes_with_its_cost_to_go(a, [1.0, 0.0, 0.0])
}

test "a cost to go with no room to spare is evidence with the large reserve" {
  expect passes_with_its_cost_to_go(Matrix.of([[1.0, 1.0], [1.0, 1.0]]), [1.0, 0.0])
}
