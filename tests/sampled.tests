// Sampling mustn't turn a plant that can't be steered into one that can.
import lqg
import /src/helpers { digits }
import /src/matrix { Rows }

// Two free masses, joined by a stiff spring and a damper. The states are each one's position and
// speed.
const stiff_pair: Rows = [
  [0.0, 1.0, 0.0, 0.0],
  [-1e5, -100.0, 1e5, 100.0],
  [0.0, 0.0, 0.0, 1.0],
  [1e6, 1000.0, -1e6, -1000.0],
]

const periods: List<F64> = [0.001, 0.02, 0.05, 0.1, 0.2, 0.5, 1.0]

// The first mass's position is measured, and held.
fn masses(rates: Rows, motor: [F64], period: F64) -> lqg.Problem {
  identity = lqg.diagonal(List.filled(rates.size, 1.0))
  lqg.Problem {
    model: lqg.Model.from_continuous(rates, motor.map(push => List.filled(1, push)), period),
    error_cost: identity,
    effort_cost: [[1.0]],
    process_noise: lqg.diagonal(List.filled(rates.size, 1e-6)),
    sensors: [lqg.Sensor { name: "first", measures: identity[0], noise: 0.01 }],
    command_limits: [lqg.Limits.plus_or_minus(100.0)],
    held: [identity[0]],
  }
}

fn is_refused_for_feedback(problem: lqg.Problem) -> Bool {
  _ = lqg.Design(problem) catch lqg.Refusal(reason) {
    return reason is :not_converged(:feedback) | :unstable(:feedback)
  }

  false
}

test "two free masses can't be steered by a motor that's between them" {
  problem = masses(stiff_pair, [0.0, -1.0, 0.0, 10.0], periods[each(0..periods.size)])
  expect is_refused_for_feedback(problem)
  expect is_refused_for_feedback(lqg.Problem { ..problem, held: [] })
}

test "they can by one that pushes from outside" {
  period = periods[each(0..periods.size)]
  gain = lqg.Design(masses(stiff_pair, [0.0, 1.0, 0.0, 0.0], period)).feedback_gain()
  if period == 0.1 { expect digits(gain[0], 3) == "1.160 1.915 0.116 0.191" }
  if period == 1.0 { expect digits(gain[0], 3) == "0.487 1.100 0.049 0.110" }
}
