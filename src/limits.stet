// A range that includes both ends. An end that's left out is unlimited.
pub data Limits { low: F64 = -F64.infinity(), high: F64 = F64.infinity() }

// A reading, a starting estimate or a setpoint has to be within this. One near the end of an F64's
// range would overflow a step, and since a step that fails changes nothing, the next one too.
pub const believable = Limits { low: -1e100, high: 1e100 }

pub fn Limits.plus_or_minus(most: F64) -> Limits { Limits { low: -most, high: most } }
pub fn Limits.has(self, value: F64) -> Bool { @low <= value <= @high }

// Whether there's any finite number in the range.
internal fn Limits.is_usable(self) -> Bool {
  @low <= @high and @low < F64.infinity() and @high > -F64.infinity()
}

pub spec fn are_within(values: [F64], limits: [Limits]) -> Bool {
  values.size == limits.size and every i, value in values {
    value.is_finite() and limits[i].low <= value <= limits[i].high
  }
}

// Each value is the one that was wanted, or else the limit that the wanted one passed.
pub spec fn are_nearest(values: [F64], wanted: [F64], limits: [Limits]) -> Bool {
  values.size == limits.size and wanted.size == limits.size and every i, value in values {
    value == wanted[i]
      or (wanted[i] < value and value == limits[i].low)
      or (wanted[i] > value and value == limits[i].high)
  }
}

pub fn limit_each(values: [F64], limits: [Limits]) -> List<F64> {
  require values.size == limits.size
  proved require values.all(value => value.is_finite()), limits.all(range => range.is_usable())

  claim are_within(result, limits)
  claim are_nearest(result, values, limits)

  List.filled_by(values.size, i => values[i].clamp(limits[i].low, limits[i].high))
}

// Moves each of the last values toward the wanted one, by no more than its slew limit.
pub fn slow_each(wanted: [F64], last: [F64], slews: [F64]) -> List<F64> {
  require wanted.size == slews.size, last.size == slews.size

  List.filled_by(wanted.size, i => wanted[i].clamp(last[i] - slews[i], last[i] + slews[i]))
}

// The positions are in order with no repeats, and are just those of the values outside their
// limits.
pub spec fn lists_outsiders(positions: [Size], values: [F64], limits: [Limits]) -> Bool {
  values.size == limits.size
    and (every k in 1..positions.size { positions[k - 1] < positions[k] })
    and (every position in positions { position < values.size })
    and (every i, value in values {
      (any position in positions { position == i })
        == not (limits[i].low <= value <= limits[i].high)
    })
}

pub fn find_outsiders(values: [F64], limits: [Limits]) -> List<Size> {
  require values.size == limits.size

  claim lists_outsiders(result, values, limits)

  var positions = List<Size>()
  for i, value in values {
    if not limits[i].has(value) { positions.push(i) }
  }

  positions
}
