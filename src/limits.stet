// A range that includes both ends. An end that's left out is unlimited.
pub data Limits { low: F64 = -F64.infinity(), high: F64 = F64.infinity() }

pub fn Limits.plus_or_minus(most: F64) -> Limits { Limits { low: -most, high: most } }
pub fn Limits.has(self, value: F64) -> Bool { @low <= value <= @high }

// Whether there's any finite number in the range.
internal fn Limits.is_usable(self) -> Bool {
  @low <= @high and @low < F64.infinity() and @high > -F64.infinity()
}
