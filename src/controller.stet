// Runs a design, one step at a time.
import math
import ./designs { Design }
import ./kalman { Belief }
import ./limits { are_gradual, are_slewed, are_within, find_outsiders, limit_each, lists_outsiders }
import ./matrix { all_finite }
import ./problem {
  InvalidInput, is_finite_vector, validate_believable, validate_size, validate_vector,
}
import ./screening { follows_gates, is_forced_list, is_honest_list, screen, unlisted }
import ./sensors { Forced, GateMemory, Sensor, Skipped }

pub type Controller {
  pub readonly design: Design,
  belief: Belief,

  // What the plant has been getting since the last step. It's none before the first.
  applied: List<F64>?,
  gate_memories: List<GateMemory>,
  target: List<F64>,
  feedforward: List<F64>,
}
  claim @belief.state.size == @design.estimate_size() and @target.size == @design.state_count()
  claim @feedforward.size == @design.command_limits.size
  claim if @applied is some(commands) { commands.size == @design.command_limits.size }
  claim if @applied is some(commands) { commands.all(value => value.is_finite()) }
  claim @gate_memories.size == @design.sensors.size

pub data Step {
  // What to send to the actuators, and what the feedback asked for before it was limited.
  commands: List<F64>,
  requested: List<F64>,

  // The states and then the disturbances when the readings were taken, and the standard deviation
  // of each part's error.
  estimate: List<F64>,
  uncertainty: List<F64>,

  // Each reading that was missing or rejected, in the sensors' order.
  skipped: List<Skipped>,

  // Each reading that was used although it was outside its gate, in the sensors' order.
  forced: List<Forced>,

  // What this step steered by: the target and feedforward that were set, plus the rest that cancels
  // the estimated pushes.
  target: List<F64>,
  feedforward: List<F64>,

  // The position of each command whose feedforward here is outside its limits, in order.
  out_of_reach: List<Size>,
}

pub data Overflow {}

pub Overflow is Shown {
  fn text(self) -> Text { "the estimate or a command is too large for an F64" }
}

// Starts from a guess at the states and then the disturbances at the first step, with a standard
// deviation for each. The target starts as zero.
pub fn Controller.new(take design: Design, estimate: [F64], uncertainty: [F64]) -> Controller
    fails InvalidInput {
  spec size = (old design).estimate_size()

  claim succeeds
    == (is_finite_vector(estimate, size)
      and (every value in estimate { -1e100 <= value <= 1e100 })
      and is_finite_vector(uncertainty, size)
      and every spread in uncertainty { spread >= 0.0 })
  claim if succeeds { identical(result.design, old design) }
  claim if succeeds {
    identical(result.belief.state, estimate) and result.applied is none
  }

  claim if succeeds {
    every memory in result.gate_memories { memory.run_length == 0 and memory.last_vote is none }
  }

  claim if succeeds {
    every value in result.target + result.feedforward { value == 0.0 }
  }

  validate_believable("estimate", estimate, design.estimate_size())
  validate_vector("uncertainty", uncertainty, design.estimate_size())
  if uncertainty.any(spread => spread < 0.0) {
    fail InvalidInput { what: "uncertainty", flaw: :negative }
  }

  gate_memories = List.filled(design.sensors.size, GateMemory {})
  Controller {
    design,
    belief: Belief.new(estimate, uncertainty),
    applied: none,
    gate_memories,
    target: List.filled(design.state_count(), 0.0),
    feedforward: List.filled(design.command_limits.size, 0.0),
  }
}

// Steers toward `state` from the next step on. `feedforward` is the commands that hold the plant
// there, or keep it on a moving target's path, and feedback is added to them.
pub fn Controller.set_target(edit self, state: [F64], feedforward: [F64]) fails InvalidInput {
  claim succeeds
    == (is_finite_vector(state, @design.state_count())
      and is_finite_vector(feedforward, @design.command_limits.size))
  claim if fails { identical(self, old self) }
  claim if succeeds {
    identical(@target, state) and identical(@feedforward, feedforward)
  }

  claim identical(self, Controller { ..old self, target: @target, feedforward: @feedforward })

  validate_vector("state", state, @design.state_count())
  validate_vector("feedforward", feedforward, @design.command_limits.size)
  @target = state
  @feedforward = feedforward
}

// Holds each of the problem's held quantities at its setpoint from the next step on. This sets the
// target and feedforward to the cheapest rest for them, as it would be with no disturbance.
pub fn Controller.set_setpoints(edit self, setpoints: [F64]) fails InvalidInput | Overflow {
  spec is_sound = setpoints.size == (old @design).held_count()
    and every value in setpoints { -1e100 <= value <= 1e100 }

  claim (fails InvalidInput) == not is_sound
  claim if fails { identical(self, old self) }
  claim if succeeds {
    rest = @design.rests.per_setpoint.apply(setpoints)
    identical(@target, rest[..@target.size]) and identical(@feedforward, rest[@target.size..])
  }

  claim identical(self, Controller { ..old self, target: @target, feedforward: @feedforward })

  validate_believable("setpoints", setpoints, @design.held_count())
  rest = @design.rests.per_setpoint.apply(setpoints)
  if not all_finite(rest) { fail Overflow {} }
  @target = rest[..@design.state_count()]
  @feedforward = rest[@design.state_count()..]
}

// Says what the plant really got, if something else limited the last step's commands further, such
// as a current limit or an emergency stop. The next step predicts from these instead, and
// measures its slew limits from them.
pub fn Controller.report_applied(edit self, commands: [F64]) fails InvalidInput {
  claim succeeds == is_finite_vector(commands, @design.command_limits.size)
  claim if fails { identical(self, old self) }
  claim if succeeds { @applied is some(next) and identical(next, commands) }
  claim identical(self, Controller { ..old self, applied: @applied })

  validate_vector("commands", commands, @design.command_limits.size)
  @applied = commands
}

// Call this once in each of the model's periods, with a reading or none for each sensor.
pub fn Controller.step(edit self, readings: [F64?]) -> Step fails InvalidInput | Overflow {
  claim if fails { identical(self, old self) }
  claim (fails InvalidInput) == (readings.size != @design.sensors.size)
  claim identical(@design, old @design)
  claim identical(@target, old @target) and identical(@feedforward, old @feedforward)
  claim if succeeds {
    @allows_for(result.estimate, result.target, result.feedforward)
  }

  claim if succeeds {
    follows_gain(@design, result.requested, result.estimate, result.target, result.feedforward)
  }

  claim if succeeds {
    lists_outsiders(result.out_of_reach, result.feedforward, @design.command_limits)
  }

  claim if succeeds { is_finite_vector(result.estimate, @design.estimate_size()) }
  claim if succeeds { are_within(result.commands, @design.command_limits) }
  claim if succeeds {
    last = (old self).last_commands()
    are_slewed(result.commands, result.requested, last, @design.command_limits, @design.slew_limits)
  }

  claim if succeeds {
    last = (old self).last_commands()
    are_gradual(result.commands, last, @design.command_limits, @design.slew_limits)
  }

  claim if succeeds { is_honest_list(result.skipped, @design.sensors, readings) }

  // The estimate is predicted from the commands that were last applied, and corrected by just the
  // readings that aren't listed. The gates judge the readings against that same prediction.
  claim if succeeds {
    prior = if old @applied is some(last) {
      (old @belief).predicted(@design.plant, last)
    } else {
      old @belief
    }

    identical(@belief, corrected_by(prior, @design.sensors, unlisted(readings, result.skipped)))
      and follows_gates(
        result.skipped,
        @design.sensors,
        readings,
        prior,
        old @gate_memories,
        @gate_memories,
      )
      and is_forced_list(result.forced, result.skipped, @design.sensors, readings, prior)
  }

  claim if succeeds { identical(result.estimate, @belief.state) }
  claim if succeeds { identical(result.uncertainty, @belief.uncertainty()) }

  // The commands that are returned are the next to count as applied.
  claim if succeeds { @applied is some(next) and identical(next, result.commands) }

  validate_size("readings", readings.size, @design.sensors.size)
  prediction = @prediction()
  screened = screen(@design.sensors, readings, prediction, @gate_memories)
  belief = corrected_by(prediction, @design.sensors, screened.accepted)
  (target, feedforward) = @aim_at(belief.state)
  requested = request(@design, belief.state, target, feedforward)
  if not (belief.is_finite() and all_finite(requested)) { fail Overflow {} }

  commands = limit_each(requested, @last_commands(), @design.command_limits, @design.slew_limits)
  @belief = belief
  @applied = commands
  @gate_memories = screened.memories
  Step {
    commands,
    requested,
    estimate: @belief.state,
    uncertainty: @belief.uncertainty(),
    skipped: screened.skipped,
    forced: screened.forced,
    out_of_reach: find_outsiders(feedforward, @design.command_limits),
    target,
    feedforward,
  }
}

// What's believed about the coming step, before its readings.
fn Controller.prediction(self) -> Belief {
  if @applied is some(commands) { @belief.predicted(@design.plant, commands) } else { @belief }
}

// What slew limits are measured from.
fn Controller.last_commands(self) -> List<F64> {
  claim result.size == @design.command_limits.size
  claim if @applied is some(last) {
    identical(result, last)
  } else {
    result.all(value => value == 0.0)
  }

  @applied else List.filled(@design.command_limits.size, 0.0)
}

// The sums are what was set, plus the rest for each disturbance times its estimate. With no
// disturbances, they're just what was set.
spec fn Controller.allows_for(self, estimate: [F64], target: [F64], feedforward: [F64]) -> Bool {
  if estimate.size != @design.estimate_size() { return false }
  if estimate.size == @target.size {
    return identical(target, @target) and identical(feedforward, @feedforward)
  }

  rest = @design.rests.per_disturbance.apply(estimate[@target.size..])
  target.size == @target.size
    and feedforward.size == @feedforward.size
    and (every i, value in @target { identical(target[i], value + rest[i]) })
    and (every i, value in @feedforward {
      identical(feedforward[i], value + rest[@target.size + i])
    })
}

// The target and the feedforward for one step.
fn Controller.aim_at(self, estimate: [F64]) -> (List<F64>, List<F64>) {
  require estimate.size == @design.estimate_size()

  claim @allows_for(estimate, result.0, result.1)

  states = @target.size
  if estimate.size == states { return (@target, @feedforward) }

  rest = @design.rests.per_disturbance.apply(estimate[states..])
  (
    List.filled_by(states, i => @target[i] + rest[i]),
    List.filled_by(@feedforward.size, i => @feedforward[i] + rest[states + i]),
  )
}

// Each request is its own feedforward, less its row of K times the whole state's error.
spec fn follows_gain(
  design: Design,
  requested: [F64],
  estimate: [F64],
  target: [F64],
  feedforward: [F64],
) -> Bool {
  gain = design.feedback_gain()
  if estimate.size < target.size or requested.size != gain.size or feedforward.size != gain.size {
    return false
  }

  error = range_list(0, target.size).map(j => estimate[j] - target[j])
  every i, row in gain {
    row.size == target.size and identical(requested[i], feedforward[i] + -math.dot(row, error))
  }
}

fn request(design: Design, estimate: [F64], target: [F64], feedforward: [F64]) -> List<F64> {
  require estimate.size == design.estimate_size(), target.size == design.state_count()
  require feedforward.size == design.command_limits.size

  claim follows_gain(design, result, estimate, target, feedforward)

  error = List.filled_by(target.size, i => estimate[i] - target[i])
  prove identical(error, range_list(0, target.size).map(j => estimate[j] - target[j]))
  feedback = design.feedback_for(error)
  List.filled_by(feedback.size, i => feedforward[i] + feedback[i])
}

// The sensors' errors are independent, so taking readings in turn equals taking them all at once.
fn corrected_by(prediction: Belief, sensors: [Sensor], readings: [F64?]) -> Belief {
  require readings.size == sensors.size
  proved require every sensor in sensors { sensor.measures.size == prediction.state.size }

  claim identical(result, corrected_by_first(prediction, sensors, readings, sensors.size))
  claim if readings.all(reading => reading is none) { identical(result, prediction) }
  claim before Belief.corrected(_, measures, _, value) {
    any i in 0..sensors.size {
      readings[i] is some(given)
        and identical(value, given)
        and identical(measures, sensors[i].measures)
    }
  }

  var belief = copy prediction
  for i, sensor in sensors {
    if readings[i] is some(reading) {
      belief = belief.corrected(sensor.measures, sensor.noise, reading)
    }
  }

  belief
}

// Each reading that's given corrects the estimate once, with its own sensor's row and noise.
spec fn corrected_by_first(
  prediction: Belief,
  sensors: [Sensor],
  readings: [F64?],
  count: Int,
) -> Belief {
  require 0 <= count <= sensors.size, readings.size == sensors.size

  if count == 0 { return prediction }

  earlier = corrected_by_first(prediction, sensors, readings, count - 1)
  reading = readings[count - 1] else return earlier
  sensor = sensors[count - 1]

  // The sizes always match, but a spec function needs a value for every input.
  if sensor.measures.size != earlier.state.size { return earlier }
  earlier.corrected(sensor.measures, sensor.noise, reading)
}
