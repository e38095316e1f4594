import math
import random
import ./helpers { Dimension, random_matrix }

test "a sum keeps what's too small for an F64 to add" {
  (one, trace) = (Precise.of(Matrix.identity(1)), Precise.of(Matrix.diagonal([1e-25])))
  expect one.plus(trace).high == one.high
  expect one.plus(trace).scaled(4.0).plus(one.scaled(-4.0)).high == Matrix.diagonal([4e-25])
}

test "a product of products has about 30 digits" (seed: u32, size: Dimension, inner: Dimension) {
  var rng = random.new(seed)
  left = Precise.of(random_matrix(edit rng, size, inner)).scaled(rng.normal())
  right = Precise.of(random_matrix(edit rng, inner, size + 1)).scaled(rng.normal())
  product = left.times(right)
  for i in 0..size {
    for j in 0..=size {
      var miss = math.ExactSum.new()
      miss.add_all([-product.high.at(i, j), -product.low.at(i, j)])
      for a in [left.high, left.low] {
        for b in [right.high, right.low] { miss.add_dot(a.row(i), b.transposed().row(j)) }
      }

      expect miss.value().abs() < 1e-28
    }
  }
}
