fn plain() -> Sensor { Sensor { name: "tilt", measures: [1.0], noise: 1.0 } }

fn guarded() -> Sensor {
  Sensor {
    ..plain(),
    range: Limits.plus_or_minus(2.0),
    gate: Gate { deviations: 4.0, patience: 3 },
  }
}

// The verdict and the run's new length, for a sensor that has no twins.
fn Sensor.judge_alone(self, reading: F64, surprise: F64, run_length: Size) -> (Verdict, Size) {
  (verdict, memory) = @judge(reading, surprise, GateMemory { run_length }, _ => none)
  (verdict, memory.run_length)
}

test "with no range or gate, only readings that are huge or aren't finite are rejected" {
  expect plain().judge_alone(1e9, 1e9, 0) == (:use(1e9), 0)
  expect plain().judge_alone(1e101, 1e101, 0) == (:skip(:out_of_range), 0)
  broken = each(F64.nan(), F64.infinity(), -F64.infinity())
  expect plain().judge_alone(broken, broken, 0) == (:skip(:not_finite), 0)
}

test "a range includes its ends, and never gives way" {
  side = each(1.0, -1.0)
  expect guarded().judge_alone(2.0 * side, 0.0, 0) == (:use(2.0 * side), 0)
  expect guarded().judge_alone(2.001 * side, 0.0, 3) == (:skip(:out_of_range), 3)
}

test "a gate rejects outliers until its patience runs out" {
  expect guarded().judge_alone(1.0, 4.001, 0) == (:skip(:outlier), 1)
  expect guarded().judge_alone(1.0, 4.001, 2) == (:skip(:outlier), 3)
  expect guarded().judge_alone(1.0, 4.001, 3) == (:force(1.0), 3)
}

test "a reading inside the gate restores its patience" {
  expect guarded().judge_alone(1.0, 4.0, each(0, 2, 3)) == (:use(1.0), 0)
}

test "an outvoted reading counts toward the run, and is rejected however long that is" {
  (before, after) = each((0, 1), (2, 3), (3, 3))
  memory = GateMemory { run_length: before, last_vote: each(none, :upheld, :outvoted) }
  expect guarded().judge(1.0, 9.0, memory, _ => :outvoted)
    == (:skip(:outlier), GateMemory { run_length: after, last_vote: :outvoted })
}

test "the last vote stands until there's another, or a reading falls inside the gate" {
  lost = GateMemory { run_length: 3, last_vote: :outvoted }
  won = GateMemory { run_length: 3, last_vote: :upheld }
  expect guarded().judge(1.0, 9.0, lost, _ => none) == (:skip(:outlier), lost)
  expect guarded().judge(1.0, 9.0, won, _ => none) == (:force(1.0), won)
  expect guarded().judge(3.0, 9.0, lost, _ => :upheld) == (:skip(:out_of_range), lost)
  expect guarded().judge(1.0, 9.0, lost, _ => :upheld) == (:force(1.0), won)
  expect guarded().judge(1.0, 4.0, lost, _ => :outvoted) == (:use(1.0), GateMemory {})
}
