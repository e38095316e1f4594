// Sensors, and the rule that decides which of their readings correct the estimate.
import ./limits { Limits }

pub data Sensor {
  name: Text,

  // The sensor's row of C. A reading is expected to be the sum of each state times its number here.
  measures: List<F64>,

  // The standard deviation of a reading's error, which is independent of the other sensors'.
  noise: F64,

  // A reading outside this range is rejected.
  range: Limits = Limits {},
  gate: Gate? = none,
}

// Rejects an outlier, which is a reading more than `deviations` standard deviations from what was
// predicted, but only the first `patience` of them in a row. After a hard shove it's the estimate
// that's wrong, and a gate that never gave way could shut a good sensor out for ever.
pub data Gate { deviations: F64, patience: Size }

pub type Reason = missing | not_finite | out_of_range | outlier

// A reading that wasn't used. `sensor` is the position in the problem's list.
pub data Skipped { sensor: Size, name: Text, reason: Reason }

// A reading that was used although it was outside its gate.
pub data Forced { sensor: Size, name: Text }

internal type Verdict = use(F64) | force(F64) | skip(Reason)

// `surprise` is the reading's distance from the prediction in standard deviations, and `streak` is
// how many outliers the gate has rejected since a reading last fell inside it.
internal fn Sensor.judge(self, reading: F64, surprise: F64, streak: Size) -> (Verdict, Size) {
  spec is_plausible = reading.is_finite() and @range.low <= reading <= @range.high
  spec is_outside = @gate is some(gate) and not (surprise <= gate.deviations)
  spec gives_way = @gate is some(gate) and streak >= gate.patience

  claim (result.0 is :use(_)) == (is_plausible and not is_outside)
  claim (result.0 is :force(_)) == (is_plausible and is_outside and gives_way)
  claim if result.0 is :use(used) | :force(used) { identical(used, reading) }

  if not reading.is_finite() { return (:skip(:not_finite), streak) }
  if not @range.has(reading) { return (:skip(:out_of_range), streak) }
  gate = @gate else return (:use(reading), 0)
  if surprise <= gate.deviations { return (:use(reading), 0) }
  if streak < gate.patience { (:skip(:outlier), streak + 1) } else { (:force(reading), streak) }
}
