import random
import ./helpers { Dimension, matrices_agree, random_matrix }

// The same motion in other coordinates, where its poles can't be read from the diagonal.
fn disguised(motion: Matrix, edit rng: random.Rng) -> Matrix {
  size = motion.height
  basis = random_matrix(edit rng, size, size).scaled(0.15).plus(Matrix.identity(size))
  basis.solve(motion.times(basis)) else panic("the basis is near the identity")
}

test "a loop passes exactly when its poles are inside the unit circle" (
  seed: u32,
  size: Dimension,
) {
  var rng = random.new(seed)
  poles = List.filled_by(size, _ => F64(rng.between(-12, 12)) / 10.0)
  triangle = Matrix.filled_by(size, size, (i, j) => {
    if i == j { poles[i] } else if i < j { rng.normal() } else { 0.0 }
  })

  expect is_stable(disguised(triangle, edit rng)) == poles.all(pole => pole.abs() < 1.0)
}

test "every small loop gets the verdict of Jury's test" {
  cells = List.filled_by(9, i => F64(i - 4) / 2.0)
  for a in cells {
    for b in cells {
      for c in cells {
        for d in cells {
          determinant = a * d - b * c
          passes = determinant.abs() < 1.0 and (a + d).abs() < 1.0 + determinant
          expect is_stable(Matrix.of([[a, b], [c, d]])) == passes
        }
      }
    }
  }
}

test "rounding never passes a coasting or endlessly swinging loop" (seed: u32) {
  var rng = random.new(seed)
  angle = rng.float() * 3.0
  swing = Matrix.of([[angle.cos(), -angle.sin()], [angle.sin(), angle.cos()]])
  expect not is_stable(disguised(swing, edit rng))
  expect not is_stable(disguised(Matrix.of([[1.0, 1.0], [0.0, 1.0]]), edit rng))
  expect is_stable(disguised(swing.scaled(1.0 - 1e-9), edit rng))
}

test "a stable loop passes whatever its units" {
  expect is_stable(Matrix.of([[0.999, each(1e-20, 1.0, 1e20)], [0.0, 0.999]]))
}

test "the Lyapunov test refuses a wrong energy" {
  exact = Matrix.diagonal([0.0])
  expect always_falls(Matrix.diagonal([1.0]), Matrix.diagonal([0.5]), exact)
  expect not always_falls(Matrix.diagonal([-1.0]), Matrix.diagonal([2.0]), exact)
  expect not always_falls(Matrix.diagonal([1.0]), Matrix.diagonal([1.0 - F64.epsilon()]), exact)
  expect not is_stable(Matrix.diagonal([F64.nan()]))
}

test "a loop fails if its error could hide a pole on the unit circle" {
  slow = Matrix.diagonal([each(0.9, -0.9)])
  expect is_stable_within(slow, Matrix.diagonal([0.01]))
  expect not is_stable_within(slow, Matrix.diagonal([0.1]))

  // 0.0025 in the lower left corner would make a pole of 1. In the upper right it's harmless.
  lopsided = Matrix.of([[0.5, 100.0], [0.0, 0.5]])
  error = Matrix.of([[0.0, 0.0], [0.0025, 0.0]])
  expect not is_stable_within(lopsided, error)
  expect is_stable_within(lopsided, error.transposed())
}

test "a motion has to shrink by about a part in 10^11 to count as stable" {
  side = each(1.0, -1.0)
  expect is_stable(Matrix.diagonal([side * (1.0 - 1e-10)]))
  expect not is_stable(Matrix.diagonal([side * (1.0 - 1e-11)]))
}

test "the rounding bound is the one worked out by hand" {
  // s is (2, 3), so g is (2 + 2 + 9, 3 + 4 + 12).
  energy = Matrix.diagonal([4.0, 9.0])
  closed_loop = Matrix.of([[1.0, -2.0], [-3.0, 4.0]])
  squares = Matrix.diagonal([13.0 * 13.0, 19.0 * 19.0])
  exact = Matrix.diagonal([0.0, 0.0])
  expect rounding_bound(energy, closed_loop, exact) == squares.scaled(2.0 * 4.0 * F64.epsilon())

  // Eᵀ s is (6.5, 3), so d is a half.
  bound = rounding_bound(energy, closed_loop, Matrix.of([[1.0, 0.0], [1.5, 1.0]]))
  expect matrices_agree(bound, squares.scaled(2.0 * 1.25), 1e-14)
}
