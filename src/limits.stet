// A range that includes both ends. An end that's left out is unlimited.
pub data Limits { low: F64 = -F64.infinity(), high: F64 = F64.infinity() }

// A reading, a starting estimate or a setpoint has to be within this. One near the end of an F64's
// range would overflow a step, and since a step that fails changes nothing, the next one too.
pub const believable = Limits { low: -1e100, high: 1e100 }

pub fn Limits.plus_or_minus(most: F64) -> Limits { Limits { low: -most, high: most } }
pub fn Limits.has(self, value: F64) -> Bool { @low <= value <= @high }

// Whether there's any finite number in the range.
internal fn Limits.is_usable(self) -> Bool {
  @low <= @high and @low < F64.infinity() and @high > -F64.infinity()
}

pub spec fn are_within(values: [F64], limits: [Limits]) -> Bool {
  values.size == limits.size and every i, value in values {
    value.is_finite() and limits[i].low <= value <= limits[i].high
  }
}

// The value that was wanted is first held to its limits. If that's beyond the slew limit, the last
// value moves toward it by the slew limit, or as much further as it takes to be within the limits.
spec fn is_slewed(value: F64, wanted: F64, last: F64, limits: Limits, slew: F64) -> Bool {
  goal = if wanted < limits.low {
    limits.low
  } else if wanted > limits.high {
    limits.high
  } else {
    wanted
  }

  if goal > last + slew {
    return value == if last + slew < limits.low { limits.low } else { last + slew }
  }

  if goal < last - slew {
    return value == if last - slew > limits.high { limits.high } else { last - slew }
  }

  value == goal
}

pub spec fn are_slewed(
  values: [F64],
  wanted: [F64],
  last: [F64],
  limits: [Limits],
  slews: [F64],
) -> Bool {
  wanted.size == values.size
    and last.size == values.size
    and limits.size == values.size
    and slews.size == values.size
    and every i, value in values { is_slewed(value, wanted[i], last[i], limits[i], slews[i]) }
}

// A value only jumps by more than its slew limit from outside its limits, and to their nearest end.
pub spec fn are_gradual(values: [F64], last: [F64], limits: [Limits], slews: [F64]) -> Bool {
  last.size == values.size
    and limits.size == values.size
    and slews.size == values.size
    and every i, value in values {
      last[i] - slews[i] <= value <= last[i] + slews[i]
        or (last[i] < limits[i].low and value == limits[i].low)
        or (last[i] > limits[i].high and value == limits[i].high)
    }
}

pub fn limit_each(wanted: [F64], last: [F64], limits: [Limits], slews: [F64]) -> List<F64> {
  require wanted.size == limits.size, last.size == limits.size, slews.size == limits.size
  proved require wanted.all(value => value.is_finite()), last.all(value => value.is_finite())
  proved require limits.all(range => range.is_usable()), slews.all(slew => slew > 0.0)

  claim are_within(result, limits)
  claim are_slewed(result, wanted, last, limits, slews)
  claim are_gradual(result, last, limits, slews)

  List.filled_by(wanted.size, i => limit(wanted[i], last[i], limits[i], slews[i]))
}

fn limit(wanted: F64, last: F64, limits: Limits, slew: F64) -> F64 {
  // The range is applied last, so that it holds even if the last value was far outside it.
  wanted.clamp(last - slew, last + slew).clamp(limits.low, limits.high)
}

// The positions are in order with no repeats, and are just those of the values outside their
// limits.
pub spec fn lists_outsiders(positions: [Size], values: [F64], limits: [Limits]) -> Bool {
  values.size == limits.size
    and (every k in 1..positions.size { positions[k - 1] < positions[k] })
    and (every position in positions { position < values.size })
    and (every i, value in values {
      (any position in positions { position == i })
        == not (limits[i].low <= value <= limits[i].high)
    })
}

pub fn find_outsiders(values: [F64], limits: [Limits]) -> List<Size> {
  require values.size == limits.size

  claim lists_outsiders(result, values, limits)

  var positions = List<Size>()
  for i, value in values {
    if not limits[i].has(value) { positions.push(i) }
  }

  positions
}
