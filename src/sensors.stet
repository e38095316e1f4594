// Sensors, and the rule that decides which of their readings correct the estimate.
import ./limits { Limits, believable }

pub data Sensor {
  name: Text,

  // The sensor's row of C. A reading is expected to be the sum of each state times its number here.
  measures: List<F64>,

  // The standard deviation of a reading's error, which is independent of the other sensors'.
  noise: F64,

  // A reading outside this range is rejected, and so is any beyond ±1e100.
  range: Limits = Limits {},
  gate: Gate? = none,
}

// Rejects an outlier, which is a reading more than `deviations` standard deviations from what was
// predicted, but only the first `patience` of them in a row. After a hard shove it's the estimate
// that's wrong, and a gate that never gave way could shut a good sensor out for ever. It doesn't
// give way to a reading that's outvoted by its twins, which are the sensors that have equal
// `measures` and that every disturbance biases equally.
pub data Gate { deviations: F64, patience: Size }

pub type Reason = missing | not_finite | out_of_range | outlier

// A reading that wasn't used. `sensor` is the position in the problem's list.
pub data Skipped { sensor: Size, name: Text, reason: Reason }

// A reading that was used although it was outside its gate.
pub data Forced { sensor: Size, name: Text }

internal type Verdict = use(F64) | force(F64) | skip(Reason)

// What a sensor's twins made of a reading that was outside its gate.
pub type Vote = upheld | outvoted

// What a gate remembers since a reading last fell inside it. `run_length` counts the outliers, and
// stops at the gate's patience, since a longer run is judged the same.
pub data GateMemory { run_length: Size = 0, last_vote: Vote? = none }

// `surprise` is the reading's distance from the prediction in standard deviations. `poll` gives the
// twins' vote, or none if none of them can vote. It looks at every sensor, so it's only called for
// a reading that's outside the gate.
internal fn Sensor.judge(
  self,
  reading: F64,
  surprise: F64,
  memory: GateMemory,
  poll: pure fn(Gate) -> Vote?,
) -> (Verdict, GateMemory) {
  spec is_plausible = -1e100 <= reading <= 1e100 and @range.low <= reading <= @range.high
  spec is_outside = @gate is some(gate) and not (surprise <= gate.deviations)
  spec gives_way = @gate is some(gate)
    and memory.run_length >= gate.patience
    and (poll(gate) else memory.last_vote) != :outvoted

  claim (result.0 is :use(_)) == (is_plausible and not is_outside)
  claim (result.0 is :force(_)) == (is_plausible and is_outside and gives_way)
  claim if result.0 is :use(used) | :force(used) { identical(used, reading) }

  if not reading.is_finite() { return (:skip(:not_finite), memory) }
  if not @is_in_range(reading) { return (:skip(:out_of_range), memory) }
  gate = @gate else return (:use(reading), GateMemory {})
  if surprise <= gate.deviations { return (:use(reading), GateMemory {}) }

  last_vote = poll(gate) else memory.last_vote
  if memory.run_length < gate.patience {
    return (:skip(:outlier), GateMemory { run_length: memory.run_length + 1, last_vote })
  }

  verdict: Verdict = if last_vote == :outvoted { :skip(:outlier) } else { :force(reading) }
  (verdict, GateMemory { ..memory, last_vote })
}

internal fn Sensor.is_in_range(self, reading: F64) -> Bool {
  believable.has(reading) and @range.has(reading)
}
