// Matrices with about twice an F64's digits. Each cell is the sum of a high part, which is the
// nearest F64, and a low part, which is what that misses.
import ./matrix { Matrix }

pub type Precise { pub readonly high: Matrix, low: Matrix }
  where low.has_shape(high.height, high.width)

pub fn Precise.of(matrix: Matrix) -> Precise {
  claim result.high.has_shape(matrix.height, matrix.width)

  Precise { high: matrix, low: Matrix.zeros(matrix.height, matrix.width) }
}

pub fn Precise.scaled(self, factor: F64) -> Precise {
  claim result.high.has_shape(@high.height, @high.width)

  filled_by(@high.height, @high.width, (i, j) => @at(i, j).times(Number { high: factor }))
}

pub fn Precise.plus(self, other: Precise) -> Precise {
  require other.high.has_shape(@high.height, @high.width)

  claim result.high.has_shape(@high.height, @high.width)

  filled_by(@high.height, @high.width, (i, j) => @at(i, j).plus(other.at(i, j)))
}

pub fn Precise.times(self, other: Precise) -> Precise {
  require @high.width == other.high.height

  claim result.high.has_shape(@high.height, other.high.width)

  (highs, lows) = (other.high.transposed(), other.low.transposed())
  filled_by(@high.height, highs.height, (i, j) => {
    dot(@high.row(i), @low.row(i), highs.row(j), lows.row(j))
  })
}

fn Precise.at(self, i: Int, j: Int) -> Number {
  require 0 <= i < @high.height, 0 <= j < @high.width

  Number { high: @high.at(i, j), low: @low.at(i, j) }
}

inline fn filled_by(height: Size, width: Size, cell: fn(Int, Int) -> Number) -> Precise {
  claim result.high.has_shape(height, width)

  var high = Matrix.zeros(height, width), low = Matrix.zeros(height, width)
  for i in 0..height {
    for j in 0..width {
      parts = cell(i, j)
      number = exact_sum(parts.high, parts.low)
      high.row(i)[j] = number.high
      low.row(i)[j] = number.low
    }
  }

  Precise { high, low }
}

// The sum of its parts. Arithmetic gathers the high part's rounding in the low one.
data Number { high: F64, low: F64 = 0.0 }

fn Number.plus(self, other: Number) -> Number {
  sum = exact_sum(@high, other.high)
  Number { high: sum.high, low: @low + (other.low + sum.low) }
}

fn Number.times(self, other: Number) -> Number {
  high = @high * other.high
  Number { high, low: @high.mul_add(other.high, -high) + (@high * other.low + @low * other.high) }
}

// Knuth's two-sum, whose low part is exactly what rounding took from the high one.
fn exact_sum(a: F64, b: F64) -> Number {
  high = a + b
  from_b = high - a
  Number { high, low: (a - (high - from_b)) + (b - from_b) }
}

fn dot(a_highs: [F64], a_lows: [F64], b_highs: [F64], b_lows: [F64]) -> Number {
  require a_lows.size == a_highs.size, b_highs.size == a_highs.size, b_lows.size == a_highs.size

  var sum = Number { high: 0.0 }
  for k in 0..a_highs.size {
    a = Number { high: a_highs[k], low: a_lows[k] }
    sum = sum.plus(a.times(Number { high: b_highs[k], low: b_lows[k] }))
  }

  sum
}
