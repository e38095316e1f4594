// Sorts one step's readings into those that correct the estimate and those that are listed.
import ./kalman { Belief }
import ./sensors { Forced, Gate, GateMemory, Sensor, Skipped, Vote }

// `accepted` and `memories` have an item for each sensor.
pub data Screening {
  accepted: List<F64?>,
  skipped: List<Skipped>,
  forced: List<Forced>,
  memories: List<GateMemory>,
}

// Every reading is judged against the same prediction, so the sensors' order doesn't matter.
pub fn screen(
  sensors: [Sensor],
  readings: [F64?],
  prediction: Belief,
  memories: [GateMemory],
) -> Screening {
  require readings.size == sensors.size, memories.size == sensors.size
  proved require every sensor in sensors { sensor.measures.size == prediction.state.size }

  claim is_honest_list(result.skipped, sensors, readings)
  claim identical(result.accepted, unlisted(readings, result.skipped))
  claim follows_gates(result.skipped, sensors, readings, prediction, memories, result.memories)
  claim is_forced_list(result.forced, result.skipped, sensors, readings, prediction)

  // A sensor that all its working twins contradict can't get in from outside its gate.
  claim every i, sensor in sensors {
    if is_outside_gate(sensor, readings[i], prediction) and stands_alone(sensors, readings, i) {
      result.accepted[i] is none
    }
  }

  var accepted = List<F64?>(), next_memories = List<GateMemory>()
  var skipped = List<Skipped>(), forced = List<Forced>()
  for i, sensor in sensors {
    invariant accepted.size == i and next_memories.size == i
    invariant every entry in skipped {
      entry.sensor < i and is_true_of(entry, sensors[entry.sensor], readings[entry.sensor])
    }

    invariant every k in 0..i { is_listed(skipped, k) == (accepted[k] is none) }
    invariant every k in 0..i {
      accepted[k] is none
        or (identical(accepted[k], readings[k]) and is_plausible(sensors[k], readings[k]))
    }

    invariant every k in 0..i {
      (accepted[k] is none, Int(next_memories[k].run_length), next_memories[k].last_vote)
        == ruling(sensors[k], readings[k], prediction, memories[k], vote_on(sensors, readings, k))
    }

    (verdict, memory) = if readings[i] is some(reading) {
      surprise = prediction.surprise(sensor.measures, sensor.noise, reading)
      sensor.judge(
        reading,
        surprise,
        memories[i],
        gate => poll(sensors, readings, i, reading, gate),
      )
    } else {
      (:skip(:missing), memories[i])
    }

    next_memories.push(memory)
    match verdict {
      :use(reading) => accepted.push(reading)
      :force(reading) => {
        accepted.push(reading)
        forced.push(Forced { sensor: i, name: sensor.name })
      }
      :skip(reason) => {
        accepted.push(none)
        skipped.push(Skipped { sensor: i, name: sensor.name, reason })
      }
    }
  }

  Screening { accepted, skipped, forced, memories: next_memories }
}

// The twins' vote on the reading of the sensor at `judged`, or none if no twin can vote. A design's
// sensors have their biases in `measures`, so comparing those is enough to find twins.
fn poll(sensors: [Sensor], readings: [F64?], judged: Size, reading: F64, gate: Gate) -> Vote? {
  require readings.size == sensors.size, judged < sensors.size

  claim result == outcome(ballots(sensors, readings, judged, reading, gate))

  sensor = sensors[judged]
  var agreeing = 0, disagreeing = 0
  for i, other in sensors {
    invariant agreeing == ballots(sensors, readings, judged, reading, gate)[..i].count_of(true)
    invariant disagreeing == ballots(sensors, readings, judged, reading, gate)[..i].count_of(false)

    value = readings[i] else continue
    if i == judged or other.measures != sensor.measures or not other.is_in_range(value) { continue }
    if (reading - value).abs() <= gate.deviations * sensor.noise.hypot(other.noise) {
      agreeing += 1
    } else {
      disagreeing += 1
    }
  }

  if agreeing + disagreeing == 0 { return none }

  // The reading counts as one vote for itself, so a tie among its twins upholds it.
  if agreeing >= disagreeing { :upheld } else { :outvoted }
}

pub spec fn is_listed(skipped: [Skipped], sensor: Int) -> Bool {
  any entry in skipped { entry.sensor == sensor }
}

// The readings, with each one that's listed blanked out.
pub spec fn unlisted(readings: [F64?], skipped: [Skipped]) -> [F64?] {
  range_list(0, readings.size).map(i => if is_listed(skipped, i) { none } else { readings[i] })
}

// The list is in the sensors' order with no repeats, each entry is true, and no bad reading is left
// off it.
pub spec fn is_honest_list(skipped: [Skipped], sensors: [Sensor], readings: [F64?]) -> Bool {
  readings.size == sensors.size
    and (every k in 1..skipped.size { skipped[k - 1].sensor < skipped[k].sensor })
    and (every entry in skipped {
      entry.sensor < sensors.size
        and is_true_of(entry, sensors[entry.sensor], readings[entry.sensor])
    })
    and (every i, sensor in sensors { is_listed(skipped, i) or is_plausible(sensor, readings[i]) })
}

spec fn is_plausible(sensor: Sensor, reading: F64?) -> Bool {
  reading is some(value)
    and -1e100 <= value <= 1e100
    and sensor.range.low <= value <= sensor.range.high
}

spec fn is_true_of(entry: Skipped, sensor: Sensor, reading: F64?) -> Bool {
  entry.name == sensor.name and match entry.reason {
    :missing => reading is none
    :not_finite => reading is some(value) and not value.is_finite()
    :out_of_range =>
      reading is some(value) and value.is_finite() and not is_plausible(sensor, value)
    :outlier => is_plausible(sensor, reading) and sensor.gate is not none
  }
}

spec fn is_forced(forced: [Forced], sensor: Int) -> Bool {
  any entry in forced { entry.sensor == sensor }
}

// The list is in the sensors' order with no repeats, and has just the readings that were outside
// their gates and weren't skipped.
pub spec fn is_forced_list(
  forced: [Forced],
  skipped: [Skipped],
  sensors: [Sensor],
  readings: [F64?],
  prediction: Belief,
) -> Bool {
  readings.size == sensors.size
    and (every k in 1..forced.size { forced[k - 1].sensor < forced[k].sensor })
    and (every entry in forced {
      entry.sensor < sensors.size and entry.name == sensors[entry.sensor].name
    })
    and (every i, sensor in sensors {
      is_forced(forced, i)
        == (not is_listed(skipped, i) and is_outside_gate(sensor, readings[i], prediction))
    })
}

spec fn is_outside_gate(sensor: Sensor, reading: F64?, prediction: Belief) -> Bool {
  reading is some(value)
    and sensor.gate is some(gate)
    and not (prediction.surprise(sensor.measures, sensor.noise, value) <= gate.deviations)
}

// Each sensor's reading is judged by that sensor's own gate, run of outliers and twins.
pub spec fn follows_gates(
  skipped: [Skipped],
  sensors: [Sensor],
  readings: [F64?],
  prediction: Belief,
  memories: [GateMemory],
  next_memories: [GateMemory],
) -> Bool {
  readings.size == sensors.size
    and memories.size == sensors.size
    and next_memories.size == sensors.size
    and every i, sensor in sensors {
      (is_listed(skipped, i), Int(next_memories[i].run_length), next_memories[i].last_vote)
        == ruling(sensor, readings[i], prediction, memories[i], vote_on(sensors, readings, i))
    }
}

// Whether a reading should be listed, and the sensor's run of outliers and last vote after it.
spec fn ruling(
  sensor: Sensor,
  reading: F64?,
  prediction: Belief,
  memory: GateMemory,
  vote: Vote?,
) -> (Bool, Int, Vote?) {
  if not is_plausible(sensor, reading) { return (true, memory.run_length, memory.last_vote) }
  gate = sensor.gate else return (false, 0, none)
  if not is_outside_gate(sensor, reading, prediction) { return (false, 0, none) }

  standing = vote else memory.last_vote
  is_patient = memory.run_length < gate.patience
  (standing == :outvoted or is_patient, memory.run_length + Int(is_patient), standing)
}

// How this step's vote goes if the reading at `judged` is outside its gate.
spec fn vote_on(sensors: [Sensor], readings: [F64?], judged: Int) -> Vote? {
  require readings.size == sensors.size, 0 <= judged < sensors.size

  outcome(ballots(sensors, readings, judged, try readings[judged], try sensors[judged].gate))
}

// For each sensor, whether it votes for the judged reading, or none if it isn't a twin that can
// vote.
spec fn ballots(
  sensors: [Sensor],
  readings: [F64?],
  judged: Int,
  reading: F64,
  gate: Gate,
) -> [Bool?] {
  require readings.size == sensors.size, 0 <= judged < sensors.size

  range_list(0, sensors.size).map(i => {
    if i == judged {
      none
    } else {
      ballot(sensors[judged], reading, gate, sensors[i], readings[i])
    }
  })
}

spec fn ballot(sensor: Sensor, reading: F64, gate: Gate, voter: Sensor, seen: F64?) -> Bool? {
  if voter.measures != sensor.measures or not is_plausible(voter, seen) { return none }
  value = try seen
  (reading - value).abs() <= gate.deviations * sensor.noise.hypot(voter.noise)
}

// The reading also counts as one vote for itself, and needs more votes for than against.
spec fn outcome(cast: [Bool?]) -> Vote? {
  (votes_for, votes_against) = (1 + cast.count_of(true), cast.count_of(false))
  if votes_for + votes_against == 1 { return none }
  if votes_for > votes_against { :upheld } else { :outvoted }
}

// Some twin can vote on the reading at `judged`, and none agrees with it.
spec fn stands_alone(sensors: [Sensor], readings: [F64?], judged: Int) -> Bool {
  require readings.size == sensors.size, 0 <= judged < sensors.size

  reading = readings[judged] else return false
  gate = sensors[judged].gate else return false
  cast = ballots(sensors, readings, judged, reading, gate)
  cast.has(false) and not cast.has(true)
}

// Swapping two sensors, with their readings, changes no vote. Every order is a series of swaps.
pub proof fn order_changes_no_vote(
  sensors: [Sensor],
  readings: [F64?],
  a: Int,
  b: Int,
  judged: Int,
) {
  require readings.size == sensors.size
  require 0 <= a < sensors.size, 0 <= b < sensors.size, 0 <= judged < sensors.size

  spec moved_to = if judged == a { b } else if judged == b { a } else { judged }

  claim vote_on(swapped(sensors, a, b), swapped(readings, a, b), moved_to)
    == vote_on(sensors, readings, judged)

  if readings[judged] is some(reading) and sensors[judged].gate is some(gate) {
    prove identical(
      ballots(swapped(sensors, a, b), swapped(readings, a, b), moved_to, reading, gate),
      swapped(ballots(sensors, readings, judged, reading, gate), a, b),
    )
  }
}

spec fn swapped<T: Exact>(items: [T], a: Int, b: Int) -> [T] {
  require 0 <= a < items.size, 0 <= b < items.size

  items.with_item_at(a, items[b]).with_item_at(b, items[a])
}
