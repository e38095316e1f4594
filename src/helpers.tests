import random
import ./matrix { Matrix }

pub type Dimension = Int where 1 <= it <= 5

pub fn random_vector(edit rng: random.Rng, size: Size) -> List<F64> {
  List.filled_by(size, _ => rng.normal())
}

pub fn random_matrix(edit rng: random.Rng, height: Size, width: Size) -> Matrix {
  Matrix.filled_by(height, width, (_, _) => rng.normal())
}

pub fn vectors_agree(a: [F64], b: [F64], tolerance: F64) -> Bool {
  if a.size != b.size { return false }
  for i, value in a {
    if not value.is_near(b[i], tolerance * (1.0 + b[i].abs())) { return false }
  }

  true
}

pub fn matrices_agree(a: Matrix, b: Matrix, tolerance: F64) -> Bool {
  a.height == b.height and vectors_agree(a.rows().join([]), b.rows().join([]), tolerance)
}
