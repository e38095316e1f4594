fn plain() -> Sensor { Sensor { name: "tilt", measures: [1.0], noise: 1.0 } }

fn guarded() -> Sensor {
  Sensor {
    ..plain(),
    range: Limits.plus_or_minus(2.0),
    gate: Gate { deviations: 4.0, patience: 3 },
  }
}

test "with no range or gate, only readings that aren't finite are rejected" {
  expect plain().judge(1e9, 1e9, 0) == (:use(1e9), 0)
  broken = each(F64.nan(), F64.infinity(), -F64.infinity())
  expect plain().judge(broken, broken, 0) == (:skip(:not_finite), 0)
}

test "a range includes its ends, and never gives way" {
  side = each(1.0, -1.0)
  expect guarded().judge(2.0 * side, 0.0, 0) == (:use(2.0 * side), 0)
  expect guarded().judge(2.001 * side, 0.0, 3) == (:skip(:out_of_range), 3)
}

test "a gate rejects outliers until its patience runs out" {
  expect guarded().judge(1.0, 4.001, 0) == (:skip(:outlier), 1)
  expect guarded().judge(1.0, 4.001, 2) == (:skip(:outlier), 3)
  expect guarded().judge(1.0, 4.001, 3) == (:force(1.0), 3)
}

test "a reading inside the gate restores its patience" {
  expect guarded().judge(1.0, 4.0, each(0, 2, 3)) == (:use(1.0), 0)
}
