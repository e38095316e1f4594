// The first state is 10 ± 3 and the second is 20 ± 5. So the fine sensor should read 10 ± 5 and the
// coarse one 20 ± 13, and their gates end 10 and 39 from there.
fn screened(readings: [F64?], runs: [Size]) -> Screening {
  sensors = [
    Sensor {
      name: "fine",
      measures: [1.0, 0.0],
      noise: 4.0,
      gate: Gate { deviations: 2.0, patience: 2 },
    },
    Sensor {
      name: "coarse",
      measures: [0.0, 1.0],
      noise: 12.0,
      gate: Gate { deviations: 3.0, patience: 5 },
    },
  ]

  streaks = runs.map(length => Streak { length })
  screen(sensors, readings, Belief.new([10.0, 20.0], [3.0, 5.0]), streaks)
}

test "each gate's width comes from its own sensor" {
  side = each(1.0, -1.0)
  (fine_edge, coarse_edge) = (10.0 + 10.0 * side, 20.0 + 39.0 * side)
  beyond = 0.001 * side
  expect screened([fine_edge, coarse_edge + beyond], [0, 0]).accepted == [fine_edge, none]
  expect screened([fine_edge + beyond, coarse_edge], [0, 0]).accepted == [none, coarse_edge]
}

test "each gate counts its own run of outliers" {
  expect screened([99.0, 99.0], [2, 2]).accepted == [99.0, none]
  expect screened([99.0, 99.0], [1, 5]).accepted == [none, 99.0]
  expect screened([10.0, 99.0], [1, 3]).streaks.map(run => run.length) == [0, 4]
  expect screened([99.0, each(none, F64.nan())], [0, 3]).streaks.map(run => run.length) == [1, 3]
}
