// Turns a problem into gains, or refuses it.
import math
import ./joint
import ./kalman { Plant }
import ./limits { Limits }
import ./matrix { Matrix, Rows }
import ./neglect
import ./problem { InvalidInput, Problem }
import ./rests { Rests }
import ./riccati { Equation }
import ./sensors { Sensor }

pub type Part = feedback | estimator
pub type Refusal = not_converged(Part) | unstable(Part) | cannot_hold

pub Refusal is Shown {
  fn text(self) -> Text {
    match self {
      :not_converged(:feedback) =>
        "the feedback didn't converge: can the commands steer every state?"
      :not_converged(:estimator) =>
        "the estimator didn't converge: do the sensors reveal every state?"
      :unstable(:feedback) =>
        "the feedback failed the stability check: does every state have a cost?"
      :unstable(:estimator) =>
        "the estimator failed the stability check: does every state have noise?"
      :cannot_hold => "these quantities can't be held: can the plant rest with each at any value?"
    }
  }
}

// A solved Riccati equation. Every design holds two, so none can skip these checks.
type Solution { equation: Equation, cost: Matrix, gain: Matrix }
  claim @cost.is_square(@equation.a.height)
  claim @equation.is_solved_by(@cost)
  claim @equation.gain(@cost) is some(best) and identical(@gain, best)
  claim @equation.is_stabilized_by(@gain)
  claim not neglect.ignores_lasting_motion(@equation.a, @equation.q)
  claim neglect.charges_steady_motions(@equation.a, @equation.q, @cost)

pub type Design {
  feedback: Solution,
  estimator: Solution,

  // These two cover the disturbances as well as the states.
  internal readonly plant: Plant,
  internal readonly sensors: List<Sensor>,
  internal readonly command_limits: List<Limits>,

  // These are all infinite if the problem left them out.
  internal readonly slew_limits: List<F64>,
  internal readonly rests: Rests,
}
  claim @command_limits.all(limits => limits.is_usable())
  claim @slew_limits.size == @command_limits.size
  claim @slew_limits.all(slew => slew > 0.0)
  claim @feedback.gain.height == @command_limits.size and @feedback.gain.width <= @plant.a.height
  claim @estimator.gain.height == @sensors.size
  claim @plant.b.width == @command_limits.size
  claim every sensor in @sensors { sensor.measures.size == @plant.a.height }
  claim @rests.per_setpoint.height == @feedback.gain.width + @command_limits.size
  claim @rests.per_disturbance.has_shape(
    @rests.per_setpoint.height,
    @plant.a.height - @feedback.gain.width,
  )

// Fails with InvalidInput if the problem is malformed, and with Refusal if it has no safe answer.
pub fn Design.new(problem: Problem) -> Design fails InvalidInput | Refusal {
  claim (fails InvalidInput) == not problem.is_well_formed()
  claim if fails Refusal.cannot_hold { problem.held.size + problem.disturbances.size > 0 }

  // The equations that were solved and checked, and the model that predicts, are the user's own.
  claim if succeeds { is_feedback_for(result.feedback.equation, problem) }
  claim if succeeds {
    is_estimator_for(result.estimator.equation, result.plant.a, result.sensors)
  }

  claim if succeeds { joint.is_noise_for(result.estimator.equation.q, problem) }
  claim if succeeds { joint.is_plant_for(result.plant, problem) }
  claim if succeeds { joint.are_sensors_for(result.sensors, problem) }
  claim if succeeds {
    are_rests_for(result.rests, result.feedback, problem.held, result.plant)
  }

  claim if succeeds { result.state_count() == problem.model.a.size }
  claim if succeeds { result.held_count() == problem.held.size }
  claim if succeeds { identical(result.command_limits, problem.command_limits) }
  claim if succeeds {
    if problem.slew_limits is some(given) {
      identical(result.slew_limits, given)
    } else {
      result.slew_limits.all(slew => slew == F64.infinity())
    }
  }

  problem.validate()
  (plant, sensors) = (joint.plant_of(problem), joint.sensors_of(problem))
  feedback = solve(feedback_equation(problem), :feedback)
  estimator = solve(estimator_equation(plant.a, sensors, joint.noise_of(problem)), :estimator)
  Design {
    rests: find_rests(feedback, problem.held, plant),
    feedback,
    estimator,
    plant,
    sensors,
    command_limits: problem.command_limits,
    slew_limits: problem.slew_limits else List.filled(problem.command_limits.size, F64.infinity()),
  }
}

// K, with a row for each command. Before it's limited, the feedback is -K times the error.
pub fn Design.feedback_gain(self) -> Rows {
  claim @feedback.gain.has_rows(result)

  @feedback.gain.rows()
}

// L, with a row for each state and then each disturbance, and a column for each sensor. While every
// reading is used, the estimator tends to the one that predicts A x + B u + L (y - C x) from the
// last prediction x and the readings y.
pub fn Design.estimator_gain(self) -> Rows {
  // It's the gain that was checked, put back into each sensor's own unit.
  claim result.size == @estimator.gain.width
  claim every i, row in result {
    row.size == @sensors.size and every k, sensor in @sensors {
      identical(row[k], @estimator.gain.cell(k, i) / design_unit(sensor))
    }
  }

  List.filled_by(@estimator.gain.width, i => {
    List.filled_by(@sensors.size, k => @estimator.gain.at(k, i) / design_unit(@sensors[k]))
  })
}

internal fn Design.state_count(self) -> Size { @feedback.gain.width }
internal fn Design.estimate_size(self) -> Size { @plant.a.height }
internal fn Design.held_count(self) -> Size { @rests.per_setpoint.width }

internal fn Design.feedback_for(self, error: [F64]) -> List<F64> {
  require error.size == @state_count()

  claim result.size == @command_limits.size
  claim every i, row in @feedback_gain() { identical(result[i], -math.dot(row, error)) }

  prove every i, row in @feedback_gain() { identical(row, @feedback.gain.row(i)) }
  @feedback.gain.apply(error).map(push => -push)
}

fn solve(take equation: Equation, part: Part) -> Solution {
  claim if succeeds { identical(result.equation, old equation) }

  cost = equation.solve() else fail Refusal.not_converged(part)
  gain = equation.gain(cost) else never
  if not equation.is_stabilized_by(gain) { fail Refusal.unstable(part) }
  if neglect.ignores_lasting_motion(equation.a, equation.q) { fail Refusal.unstable(part) }
  if not neglect.charges_steady_motions(equation.a, equation.q, cost) {
    fail Refusal.unstable(part)
  }

  Solution { equation, cost, gain }
}

fn find_rests(feedback: Solution, held: Rows, plant: Plant) -> Rests {
  proved require feedback.equation.a.height <= plant.a.height
  proved require every row in held { row.size == feedback.equation.a.height }

  spec size = feedback.equation.a.height + feedback.equation.b.width
  spec disturbances = plant.a.height - feedback.equation.a.height

  claim if succeeds { result.per_setpoint.has_shape(size, held.size) }
  claim if succeeds { result.per_disturbance.has_shape(size, disturbances) }
  claim if succeeds { are_rests_for(result, feedback, held, plant) }
  claim if held.is_empty() and disturbances == 0 { succeeds }

  states = feedback.equation.a.height
  pushes = plant.a.top_block(states, states, plant.a.width)
  rests.cheapest(feedback.equation, feedback.cost, Matrix.of_width(states, held), pushes)
    else fail Refusal.cannot_hold
}

fn feedback_equation(problem: Problem) -> Equation {
  proved require problem.is_well_formed()

  claim is_feedback_for(result, problem)

  Equation {
    a: Matrix.of(problem.model.a),
    b: Matrix.of(problem.model.b),
    q: Matrix.of(problem.error_cost),
    r: Matrix.of(problem.effort_cost),
  }
}

// Estimating is the dual of steering: sensors take the place of commands, and noise that of cost.
fn estimator_equation(motion: Matrix, sensors: [Sensor], noise: Matrix) -> Equation {
  proved require motion.is_square(motion.height), noise.is_square(motion.height)
  proved require every sensor in sensors { sensor.measures.size == motion.height }

  claim is_estimator_for(result, motion, sensors) and identical(result.q, noise)

  rows = Matrix.of_width(motion.height, sensors.map(sensor => sensor.measures))
  spreads = sensors.map(sensor => sensor.noise / design_unit(sensor))
  Equation {
    a: motion.transposed(),
    b: Matrix.filled_by(
      motion.height,
      sensors.size,
      (j, i) => rows.at(i, j) / design_unit(sensors[i]),
    ),
    q: noise,
    r: Matrix.diagonal(spreads.map(spread => spread * spread)),
  }
}

// The estimator's equation squares each noise, which overflows from about 1e154. A noise above this
// counts as vast, which leaves room to multiply that square. It doesn't limit what a user may give.
const vast_noise = 1e100

// The unit that a sensor's readings have in the estimator's equation. A sensor with a vast noise is
// measured in units of that noise.
fn design_unit(sensor: Sensor) -> F64 {
  claim result == 1.0 or result == sensor.noise

  if sensor.noise > vast_noise { sensor.noise } else { 1.0 }
}

spec fn is_feedback_for(equation: Equation, problem: Problem) -> Bool {
  equation.a.has_rows(problem.model.a)
    and equation.b.has_rows(problem.model.b)
    and equation.q.has_rows(problem.error_cost)
    and equation.r.has_rows(problem.effort_cost)
}

spec fn is_estimator_for(equation: Equation, motion: Matrix, sensors: [Sensor]) -> Bool {
  identical(equation.a, motion.transposed())
    and equation.b.has_shape(motion.height, sensors.size)
    and equation.r.has_shape(sensors.size, sensors.size)
    and every i, sensor in sensors {
      unit = design_unit(sensor)
      variance = (sensor.noise / unit) * (sensor.noise / unit)
      sensor.measures.size == motion.height
        and (every j, weight in sensor.measures { identical(equation.b.cell(j, i), weight / unit) })
        and every j in 0..sensors.size {
          identical(equation.r.cell(i, j), if i == j { variance } else { 0.0 })
        }
    }
}

// The search was given this feedback's model and costs, these held rows and this plant's pushes.
spec fn are_rests_for(found: Rests, feedback: Solution, held: Rows, plant: Plant) -> Bool {
  states = feedback.equation.a.height
  if states > plant.a.height or any row in held { row.size != states } { return false }

  pushes = plant.a.top_block(states, states, plant.a.width)
  identical(
    rests.cheapest(feedback.equation, feedback.cost, Matrix.of_width(states, held), pushes),
    some(found),
  )
}
