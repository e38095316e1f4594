import random

// The first state is 10 ± 3 and the second is 20 ± 5. So the fine sensor should read 10 ± 5 and the
// coarse one 20 ± 13, and their gates end 10 and 39 from there.
fn screened(readings: [F64?], runs: [Size]) -> Screening {
  sensors = [
    Sensor {
      name: "fine",
      measures: [1.0, 0.0],
      noise: 4.0,
      gate: Gate { deviations: 2.0, patience: 2 },
    },
    Sensor {
      name: "coarse",
      measures: [0.0, 1.0],
      noise: 12.0,
      gate: Gate { deviations: 3.0, patience: 5 },
    },
  ]

  memories = runs.map(run_length => GateMemory { run_length })
  screen(sensors, readings, Belief.new([10.0, 20.0], [3.0, 5.0]), memories)
}

test "each gate's width comes from its own sensor" {
  side = each(1.0, -1.0)
  (fine_edge, coarse_edge) = (10.0 + 10.0 * side, 20.0 + 39.0 * side)
  beyond = 0.001 * side
  expect screened([fine_edge, coarse_edge + beyond], [0, 0]).accepted == [fine_edge, none]
  expect screened([fine_edge + beyond, coarse_edge], [0, 0]).accepted == [none, coarse_edge]
}

test "each gate counts its own run of outliers" {
  expect screened([99.0, 99.0], [2, 2]).accepted == [99.0, none]
  expect screened([99.0, 99.0], [1, 5]).accepted == [none, 99.0]
  expect screened([10.0, 99.0], [1, 3]).memories.map(memory => memory.run_length) == [0, 4]
  expect screened([99.0, each(none, F64.nan())], [0, 3]).memories.map(memory => memory.run_length)
    == [1, 3]
}

test "the sensors' order changes no verdict, run or vote" (seed: u32) {
  var rng = random.new(seed)
  sensors = List.filled_by(rng.between(2, 8), i => Sensor {
    name: "{i}",
    measures: [if rng.chance(0.7) { 1.0 } else { 2.0 }],
    noise: 0.1 + rng.float(),
    gate: Gate { deviations: 0.5 + 2.0 * rng.float(), patience: rng.below(2) },
  })

  readings = List<F64?>.filled_by(sensors.size, _ => {
    if rng.chance(0.2) { none } else { 3.0 * rng.float() }
  })

  var order = List.filled_by(sensors.size, i => i)
  rng.shuffle(edit order)
  (prediction, memories) = (Belief.new([0.0], [0.1]), List.filled(sensors.size, GateMemory {}))
  plain = screen(sensors, readings, prediction, memories)
  mixed = screen(order.map(i => sensors[i]), order.map(i => readings[i]), prediction, memories)
  expect mixed.accepted == order.map(i => plain.accepted[i])
  expect mixed.memories == order.map(i => plain.memories[i])
}
