// Sorts one step's readings into those that correct the estimate and those that are listed.
import ./kalman { Belief }
import ./sensors { Forced, Sensor, Skipped }

// `accepted` and `streaks` have an item for each sensor.
pub data Screening {
  accepted: List<F64?>,
  skipped: List<Skipped>,
  forced: List<Forced>,
  streaks: List<Size>,
}

// Every reading is judged against the same prediction, so the sensors' order doesn't matter.
pub fn screen(
  sensors: [Sensor],
  readings: [F64?],
  prediction: Belief,
  streaks: [Size],
) -> Screening {
  require readings.size == sensors.size, streaks.size == sensors.size
  proved require every sensor in sensors { sensor.measures.size == prediction.state.size }

  claim is_honest_list(result.skipped, sensors, readings)
  claim identical(result.accepted, unlisted(readings, result.skipped))
  claim follows_gates(result.skipped, sensors, readings, prediction, streaks, result.streaks)
  claim is_forced_list(result.forced, result.skipped, sensors, readings, prediction)

  var accepted = List<F64?>(), next_streaks = List<Size>()
  var skipped = List<Skipped>(), forced = List<Forced>()
  for i, sensor in sensors {
    invariant accepted.size == i and next_streaks.size == i
    invariant every entry in skipped {
      entry.sensor < i and is_true_of(entry, sensors[entry.sensor], readings[entry.sensor])
    }

    invariant every k in 0..i { is_listed(skipped, k) == (accepted[k] is none) }
    invariant every k in 0..i {
      accepted[k] is none
        or (identical(accepted[k], readings[k]) and is_plausible(sensors[k], readings[k]))
    }

    invariant every k in 0..i {
      (accepted[k] is none, Int(next_streaks[k]))
        == ruling(sensors[k], readings[k], prediction, streaks[k])
    }

    invariant every entry in forced {
      entry.sensor < i and entry.name == sensors[entry.sensor].name
    }

    invariant every k in 0..i {
      is_forced(forced, k)
        == (accepted[k] is not none and is_outside_gate(sensors[k], readings[k], prediction))
    }

    (verdict, streak) = if readings[i] is some(reading) {
      sensor.judge(reading, prediction.surprise(sensor.measures, sensor.noise, reading), streaks[i])
    } else {
      (:skip(:missing), streaks[i])
    }

    next_streaks.push(streak)
    match verdict {
      :use(reading) => accepted.push(reading)
      :force(reading) => {
        accepted.push(reading)
        forced.push(Forced { sensor: i, name: sensor.name })
      }
      :skip(reason) => {
        accepted.push(none)
        skipped.push(Skipped { sensor: i, name: sensor.name, reason })
      }
    }
  }

  Screening { accepted, skipped, forced, streaks: next_streaks }
}

pub spec fn is_listed(skipped: [Skipped], sensor: Int) -> Bool {
  any entry in skipped { entry.sensor == sensor }
}

// The readings, with each one that's listed blanked out.
pub spec fn unlisted(readings: [F64?], skipped: [Skipped]) -> [F64?] {
  range_list(0, readings.size).map(i => if is_listed(skipped, i) { none } else { readings[i] })
}

// The list is in the sensors' order with no repeats, each entry is true, and no bad reading is left
// off it.
pub spec fn is_honest_list(skipped: [Skipped], sensors: [Sensor], readings: [F64?]) -> Bool {
  readings.size == sensors.size
    and (every k in 1..skipped.size { skipped[k - 1].sensor < skipped[k].sensor })
    and (every entry in skipped {
      entry.sensor < sensors.size
        and is_true_of(entry, sensors[entry.sensor], readings[entry.sensor])
    })
    and (every i, sensor in sensors { is_listed(skipped, i) or is_plausible(sensor, readings[i]) })
}

spec fn is_plausible(sensor: Sensor, reading: F64?) -> Bool {
  reading is some(value) and value.is_finite() and sensor.range.low <= value <= sensor.range.high
}

spec fn is_true_of(entry: Skipped, sensor: Sensor, reading: F64?) -> Bool {
  entry.name == sensor.name and match entry.reason {
    :missing => reading is none
    :not_finite => reading is some(value) and not value.is_finite()
    :out_of_range => reading is some(value) and not (sensor.range.low <= value <= sensor.range.high)
    :outlier => is_plausible(sensor, reading) and sensor.gate is not none
  }
}

spec fn is_forced(forced: [Forced], sensor: Int) -> Bool {
  any entry in forced { entry.sensor == sensor }
}

// The list is in the sensors' order with no repeats, and has just the readings that were outside
// their gates and weren't skipped.
pub spec fn is_forced_list(
  forced: [Forced],
  skipped: [Skipped],
  sensors: [Sensor],
  readings: [F64?],
  prediction: Belief,
) -> Bool {
  readings.size == sensors.size
    and (every k in 1..forced.size { forced[k - 1].sensor < forced[k].sensor })
    and (every entry in forced {
      entry.sensor < sensors.size and entry.name == sensors[entry.sensor].name
    })
    and (every i, sensor in sensors {
      is_forced(forced, i)
        == (not is_listed(skipped, i) and is_outside_gate(sensor, readings[i], prediction))
    })
}

spec fn is_outside_gate(sensor: Sensor, reading: F64?, prediction: Belief) -> Bool {
  reading is some(value)
    and sensor.gate is some(gate)
    and not (prediction.surprise(sensor.measures, sensor.noise, value) <= gate.deviations)
}

// Each sensor's reading is judged by that sensor's own gate and run of outliers.
pub spec fn follows_gates(
  skipped: [Skipped],
  sensors: [Sensor],
  readings: [F64?],
  prediction: Belief,
  streaks: [Size],
  next_streaks: [Size],
) -> Bool {
  readings.size == sensors.size
    and streaks.size == sensors.size
    and next_streaks.size == sensors.size
    and every i, sensor in sensors {
      (is_rejected, streak) = ruling(sensor, readings[i], prediction, streaks[i])
      is_listed(skipped, i) == is_rejected and next_streaks[i] == streak
    }
}

// Whether a reading should be listed, and the sensor's run of outliers after it.
spec fn ruling(sensor: Sensor, reading: F64?, prediction: Belief, streak: Int) -> (Bool, Int) {
  if not is_plausible(sensor, reading) { return (true, streak) }
  gate = sensor.gate else return (false, 0)
  if not is_outside_gate(sensor, reading, prediction) { return (false, 0) }
  if streak < gate.patience { (true, streak + 1) } else { (false, streak) }
}
