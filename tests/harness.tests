// What the tests in this folder share. The problems that they start from are in src/helpers.tests.
import lqg
import math
import random
import /src/helpers {
  Dimension, add_disturbances_and_held, example_cart, plain_encoder, random_problem, random_vector,
}

// A plant that follows its model exactly, with steady disturbances and exact readings.
pub data TruePlant { problem: lqg.Problem, state: List<F64>, disturbances: List<F64> }

// A random problem with disturbances and held quantities, in a random state.
pub fn random_plant(
  edit rng: random.Rng,
  states: Dimension,
  inputs: Dimension,
  sensors: Dimension,
) -> TruePlant {
  var problem = random_problem(edit rng, states, inputs, sensors)
  add_disturbances_and_held(edit problem, sensors, edit rng)
  TruePlant {
    state: random_vector(edit rng, states),
    disturbances: random_vector(edit rng, problem.disturbances.size),
    problem,
  }
}

pub fn TruePlant.readings(self) -> List<F64?> {
  List<F64?>.filled_by(@problem.sensors.size, i => {
    var reading = math.dot(@problem.sensors[i].measures, @state)
    for k, listed in @problem.disturbances {
      if listed.biases is some(biases) { reading += biases[i] * @disturbances[k] }
    }

    reading
  })
}

pub fn TruePlant.advance(edit self, commands: [F64]) {
  lqg.Model { a, b } = @problem.model
  var next = List.filled_by(a.size, i => math.dot(a[i], @state) + math.dot(b[i], commands))
  for k, listed in @problem.disturbances {
    for i, push in listed.pushes else [] { next[i] += push * @disturbances[k] }
  }

  @state = next
}

// A controller, and the plant that it steers.
pub data ClosedLoop { controller: lqg.Controller, plant: TruePlant }

// `start` lists the states and then the disturbances, and is zeros if it's left out. The plant and
// the estimate both begin there, and each part of the estimate has an uncertainty of `spread`.
pub fn ClosedLoop.new(
  problem: lqg.Problem,
  start: List<F64>? = none,
  spread: F64 = 1.0,
) -> ClosedLoop {
  states = problem.model.a.size
  truth = start else List.filled(states + problem.disturbances.size, 0.0)
  ClosedLoop {
    controller: lqg.Controller(lqg.Design(problem), truth, List.filled(truth.size, spread)),
    plant: TruePlant { problem, state: truth[..states], disturbances: truth[states..] },
  }
}

// Gives the plant these disturbances, which the controller isn't told.
pub fn ClosedLoop.under(take self, disturbances: [F64]) -> ClosedLoop {
  var changed = self
  changed.plant.disturbances = disturbances
  changed
}

pub fn ClosedLoop.holding(take self, setpoints: [F64]) -> ClosedLoop {
  var changed = self
  changed.controller.set_setpoints(setpoints)
  changed
}

// Gives a cart a target, with no feedforward.
pub fn ClosedLoop.aimed_at(take self, position: F64) -> ClosedLoop {
  var changed = self
  changed.controller.set_target([position, 0.0], [0.0])
  changed
}

// Where a cart really is.
pub fn ClosedLoop.position(self) -> F64 { @plant.state[0] }

// Takes a step with exact readings.
pub fn ClosedLoop.step(edit self) -> lqg.Step { @step_with(@plant.readings()) }

pub fn ClosedLoop.step_with(edit self, readings: [F64?]) -> lqg.Step {
  step = @controller.step(readings)
  @plant.advance(step.commands)
  step
}

// Takes this many steps with exact readings, and returns the last.
pub fn ClosedLoop.run(edit self, steps: Size) -> lqg.Step {
  require steps > 0

  for _ in 1..steps { _ = @step() }
  @step()
}

// Rounding decides whether a plant with no safe answer fails to converge, or converges and fails
// the check, so this only gives the part. It's none if the problem is accepted.
pub fn refused_part(problem: lqg.Problem) -> lqg.Part? {
  _ = lqg.Design(problem) catch lqg.Refusal(reason) {
    return match reason {
      :not_converged(part) | :unstable(part) => part
      :cannot_hold => panic("it was only refused for what's held")
    }
  }

  none
}

pub fn gated_encoder(name: Str) -> lqg.Sensor {
  lqg.Sensor { ..plain_encoder(name), gate: lqg.Gate { deviations: 5.0, patience: 5 } }
}

// README.md's cart with these sensors, at rest on its target of 2 m.
pub fn cart_at_two(sensors: List<lqg.Sensor>) -> ClosedLoop {
  ClosedLoop(lqg.Problem { ..example_cart(), sensors }, [2.0, 0.0]).aimed_at(2.0)
}

// All that a step lists, such as "a outlier, b forced".
pub fn listing(step: lqg.Step) -> Text {
  skipped = step.skipped.map(entry => "{entry.name} {entry.reason}")
  (skipped + step.forced.map(entry => "{entry.name} forced")).join(", ")
}
