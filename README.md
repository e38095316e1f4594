# lqg
Designs and runs a linear-quadratic controller for several coupled variables, as in balancing a robot or holding a platform level. You give a linear model, costs for error and effort, and each sensor's noise. The package iterates the Riccati equation for the best gains, and a Kalman estimator works out the states that you don't measure, and carries on when sensors drop out. Say what to hold and what may disturb it, and it holds a setpoint against slopes, loads and biased sensors.

Add it to a Stet project with `stet add PATH/TO/THIS/FOLDER control/lqg`. That proves the package's indexes and shapes on your machine, which took about 80 s on four cores.

## Example
This moves a cart to the 2 m mark. Only its position is measured, and two readings go wrong.

```stet
import control/lqg

fn main() {
  design = lqg.Design(lqg.Problem {
    // The state is position and speed, the command is acceleration, and a step takes 0.1 s.
    model: lqg.Model { a: [[1.0, 0.1], [0.0, 1.0]], b: [[0.005], [0.1]] },
    error_cost: lqg.diagonal([10.0, 3.0]),
    effort_cost: [[1.0]],
    process_noise: lqg.diagonal([1e-6, 1e-4]),
    sensors: [
      lqg.Sensor {
        name: "encoder",
        measures: [1.0, 0.0],
        noise: 0.01,
        range: lqg.Limits.plus_or_minus(10.0),
        gate: lqg.Gate { deviations: 5.0, patience: 3 },
      },
    ],
    command_limits: [lqg.Limits.plus_or_minus(1.0)],
  })

  // A guess at the starting state, and the standard deviation of each part of it.
  var controller = lqg.Controller(design, [0.0, 0.0], [1.0, 1.0])
  controller.set_target([2.0, 0.0], [0.0])

  var position = 0.0, speed = 0.0
  for tick in 0..80 {
    reading: F64? = if tick == 10 { none } else if tick == 20 { 7.5 } else { position }
    step = controller.step([reading])
    for skipped in step.skipped { Console.print("step {tick}: {skipped.name} {skipped.reason}") }

    // A real program sends step.commands to its motors here.
    position += 0.1 * speed + 0.005 * step.commands[0]
    speed += 0.1 * step.commands[0]
  }

  Console.print("stopped at {position.to_fixed(2)}")
}
```
```
step 10: encoder missing
step 20: encoder outlier
stopped at 2.00
```

### On a slope
On a slope that takes 30% of its motor, that cart stops at 1.74. This one lists the slope as a disturbance, and says that its position is what's held.

```stet
import control/lqg

fn main() {
  // In continuous time, the command and the slope each add to the cart's acceleration.
  rates: List<List<F64>> = [[0.0, 1.0], [0.0, 0.0]]
  model = lqg.Model.from_continuous(rates, [[0.0], [1.0]], 0.1)

  // To get a disturbance's pushes, sample it as if it were the only command.
  pushes = lqg.Model.from_continuous(rates, [[0.0], [1.0]], 0.1).b.map(row => row[0])

  design = lqg.Design(lqg.Problem {
    model,
    error_cost: lqg.diagonal([10.0, 3.0]),
    effort_cost: [[1.0]],
    process_noise: lqg.diagonal([1e-6, 1e-4]),
    sensors: [lqg.Sensor { name: "encoder", measures: [1.0, 0.0], noise: 0.01 }],
    command_limits: [lqg.Limits.plus_or_minus(1.0)],
    disturbances: [lqg.Disturbance { pushes, drift: 0.01 }],
    held: [[1.0, 0.0]],
  })

  // An estimate lists the position, the speed and then the slope.
  var controller = lqg.Controller(design, [0.0, 0.0, 0.0], [1.0, 1.0, 1.0])
  controller.set_setpoints([2.0])

  var position = 0.0, speed = 0.0, slope = 0.0
  for tick in 0..400 {
    step = controller.step([position])
    if not step.out_of_reach.is_empty() { Console.print("step {tick}: too steep") }
    slope = step.estimate[2]

    acceleration = step.commands[0] - 0.3
    position += 0.1 * speed + 0.005 * acceleration
    speed += 0.1 * acceleration
  }

  Console.print("stopped at {position.to_fixed(3)}, on a slope of {slope.to_fixed(3)}")
}
```
```
stopped at 2.000, on a slope of -0.300
```

demo/ balances a pole on a cart while three sensors fail in turn. Build it with `stet build demo/main.stet -o tmp/demo`, and run `tmp/demo`.

## The problem
Matrices are lists of rows. Any number of states, commands and sensors will do.

| Field | What it is |
|-|-|
| `model` | One step takes the state x to `A x + B u`. If you have `dx/dt = A x + B u`, use `lqg.Model.from_continuous(a, b, period)`. |
| `error_cost`, `effort_cost` | Q and R. A good start is a diagonal of 1 / (the largest value that you'd accept)². |
| `process_noise` | The **covariance** of the random noise that's added to the state in one step. More makes the estimator trust the model less. |
| `sensors` | Each has a `name`, its row of C as `measures`, and the **standard deviation** of its error as `noise`. Sensors' errors are taken to be independent. A noise may be as large as an F64 allows, and one such as 1e200 switches a sensor off, though it still votes for its twins. |
| `command_limits` | A `Limits { low, high }` for each command. An end that's left out is unlimited. |
| `slew_limits` | Optional. For each command, the most that it may change in **one step**, up or down. Each must be above zero, and `F64.infinity()` means no limit. |
| `disturbances` | Optional. Unknown numbers that stay steady apart from random drift, such as a slope or a sensor's bias. |
| `held` | Optional. The quantities that you give setpoints for. Each is a row with a number for each state, as a sensor's `measures` is. |

A reading is skipped if it's `:missing`, `:not_finite`, `:out_of_range` or an `:outlier`, and nothing else rejects one. The last two come from the sensor's optional `range` and `gate`. Without them any number within ±1e100 is believed, and a finite one beyond that is always out of range. A gate rejects a reading that's more than `deviations` standard deviations from the prediction. After `patience` of those in a row it gives way until a reading fits again, since after a hard shove it's the estimate that's wrong.

### Slew limits
To turn a rate per second into a slew limit, multiply it by the seconds in a step. The example's cart takes a step every 0.1 s, so if its command may change by 2.5 per second, add `slew_limits: [2.5 * 0.1]` to its problem. Its commands then begin 0.25, 0.5, 0.75 and 1, and it still stops at 2.00.

**A slew limit that's too tight can make a stable design swing.** With a slew limit of 0.1, that cart hasn't settled after 100 s. Slew limits play no part in gains, refusals, rests or `out_of_reach`, so nothing warns you of that. Simulate your plant with its limits, and its largest moves.

The *last command* is the one that the last step returned, or the one that you've reported since. It's zero until there's either. A step holds each request to its `command_limits`, and returns that if it's within its slew limit of the last command, ends included. Otherwise it returns the last command, moved toward that by the slew limit. Each command is slowed by itself, and `requested` is still from before any limit.
- **`command_limits` win if a command can't keep both.** That happens when the last command is outside them by more than its slew limit, and the step then jumps to their nearest end. With a slew limit of 0.25, a valve that runs from 2 to 5 goes straight to 2, and ramps from there.
- A new `Controller` ramps from zero. If the actuators are already running, call `report_applied` before its first step. That step then predicts too, so give it a starting guess from one period earlier.

### Twins
A gate doesn't give way to a reading that its twins outvote, so a second or third sensor can keep a stuck one out.
- Sensors are twins if their `measures` are equal, number for number, and every disturbance biases them equally.
- When a reading is outside its gate, each twin whose reading in that step is finite and in range votes, gated or not, and listed as an outlier or not. It votes for the reading if the two differ by at most that gate's `deviations` times √(noise₁² + noise₂²), and otherwise against. The reading also counts as one vote for itself.
- The reading is outvoted unless it has more votes for than against. It's then listed as an `:outlier`, however long its run, and counts toward that run. Otherwise `patience` decides.
- In a step where no twin can vote, the sensor's last vote stands. A sensor that has had none isn't outvoted.
- A reading inside its gate is always used, and clears both the run and the last vote.

The vote has limits.
- A stuck sensor with no twin still gets in, and shows in `forced` only while it's outside its gate. One with no gate is never outvoted.
- Of just two twins that disagree, the one that fits the prediction is believed, even if it's the faulty one. If both are outside their gates, neither is used while that lasts, and it may last for ever. After a shove of 0.5 m, the example's cart grew uncertain enough to take one back in 26 steps.
- **A good sensor can be shut out for good.** That can happen when the plant settles by itself, since its uncertainty then stops growing. A tank with one stuck gauge and an unlisted leak stayed at a level of 5, with an estimate of 8 ± 0.02. It can also happen after a stuck twin got in during an outage. In either case the good sensor can stay out even when the twin that voted against it has since gone missing, because the last vote stands.
- Twins that are never read in the same step never vote.
- Twins need the same units. An encoder in millimeters isn't the twin of one in meters, so convert its readings first.
- An outage widens the gates, and a stuck sensor is believed once it's inside its own. With its only twin missing, an encoder that was 7 m off got back into the example's cart after 18 s.

**`uncertainty` may show none of this.** Your program should watch for a sensor that stays in `skipped` or `forced`, and raise an alarm or stop.

### Disturbances
| Field | What it is |
|-|-|
| `pushes` | What one unit of it adds to each state in a step. They're zeros if left out. |
| `biases` | What one unit adds to each sensor's reading. They're zeros if left out. |
| `drift` | The **standard deviation** of its change in a step, independent of all other noise. It must be above zero. More makes the estimate follow a change sooner, and jitter more. |

If your model is `dx/dt = A x + B u + E d`, call `lqg.Model.from_continuous(a, e, period)`, with E in place of B. Each column of the result's `b` is one disturbance's `pushes`. Biases need no sampling.

Disturbances are estimated along with the state. Every estimate and uncertainty, and the rows of `estimator_gain()`, list the states and then the disturbances. Targets and `feedback_gain()` cover just the states. Gates judge readings against a prediction that includes the biases. If the sensors can't tell a disturbance from the states or the other disturbances, as with a bias on a cart's only encoder, the design is refused for the estimator.

### Setpoints
A *rest* is a state and commands at which the model stays put, with each held quantity at a given value. If there are several, the package takes the cheapest, with the least xᵀQx + uᵀRu. If some values would have no rest, as with a cart's speed or with more quantities than commands, the design is refused as `:cannot_hold`.

`set_setpoints` sets the target and feedforward to the rest with no disturbance. Each step then finds the rest under the estimated pushes with every held quantity at zero, adds it to those two for that step alone, and steers by the sums. It does so after `set_target` too, and if nothing is held.
- Pushes that you didn't list can leave an offset, and so can an error in the model. There's no other integral action.
- Command limits play no part in the choice, so the cheapest rest may be out of reach when another isn't. Two pumps that are limited to 0.8 may be asked for 0.9 and 0.3, though 0.8 and 0.4 would do. To move the load, raise the first one's cost.
- `out_of_reach` follows the estimate, so it lags a change of load, and noise can make it flicker for a command that rests near its limit.
- With nothing held, the state gives way to a push as far as that's cheapest.
- Rounding may blur which rest is the cheapest when effort is nearly free. With an `error_cost` that was only semidefinite and effort about 10^12 times cheaper, rests were up to 0.1% from the cheapest, in a check against exact fractions.
- A tiny number in the model is taken at its word, since it may just be in small units. If a motion dies away almost wholly within one period, sampling can leave 1e-33 where there should be a zero. A spring that was sampled every 60 time constants was then allowed to hold its speed, with a feedforward of 1e33, which `out_of_reach` shows if the command has limits.

## The calls
| Call | What it does |
|-|-|
| `Design(problem)` | Finds the gains, which `feedback_gain()` and `estimator_gain()` show. It fails with a `Refusal` that's `:not_converged` or `:unstable`, for the `:feedback` or the `:estimator`, or failing those `:cannot_hold`. |
| `Controller(design, estimate, uncertainty)` | Starts a controller, with a target of zero. An estimate with a part beyond ±1e100 is malformed. |
| `step(readings)` | Takes a reading or `none` for each sensor, once in every period. Returns the `commands`, what was `requested` before limiting, the `estimate`, its `uncertainty`, the `skipped` readings by sensor and reason, and by sensor the `forced` ones, which were used although they were outside their gates. It also returns the sums that it steered by, as `target` and `feedforward`, and in `out_of_reach` the positions of the commands whose summed feedforward is outside their limits, which shows a load that's too heavy. It fails with `Overflow` if a number outgrows an F64. |
| `set_setpoints(setpoints)` | Takes a value within ±1e100 for each held quantity, and steers toward their rest. Of this and `set_target`, the later call wins. It fails with `Overflow` if that rest outgrows an F64. |
| `set_target(state, feedforward)` | Steers toward a state. `feedforward` is the commands that hold the plant there with no disturbance, which is often zeros. |
| `report_applied(commands)` | Says what the plant really got, if your hardware limited the last commands further. The next step's slew limits are measured from these. |

A malformed argument fails with an `InvalidInput` that names it. Every failure prints as a sentence.

## What to expect
- Stability is checked for the linear model, with every sensor working and no command at its limit or slowed by its slew limit. A real plant can still fall if its motors are too weak or it's blind for too long, so watch `uncertainty`. To see whether you can do without a sensor for good, try a design that leaves it out.
- The checks err toward refusal. They may refuse a plant that can only barely be steered or observed, or whose cost or noise barely reaches a slow motion, where rounding hides whether it's stable. They also refuse quantities that could no longer be held if your numbers changed by about one part in 10^12.
- **Rounding in your model can hide that a plant can't be steered,** since each number is taken at its word. Two free masses on a stiff spring, with a motor only between them, were accepted with a gain of 1.7e8 when they'd been sampled elsewhere in plain F64s, which left about 1e-16 in B. `from_continuous` works in about 32 digits, and stops rounding in the rates from leaking a quantity such as momentum, so it gets them refused. But it takes rates that are off by over one part in 10^12 at their word too, as when you type 0.3333 for a third, and it may miss a smaller leak. So give it the continuous model in full digits, and distrust a gain that's far larger than your units explain.
- A growing motion needs a cost and process noise. So `x' = 1.1 x` with no process noise is refused, though a stable gain exists for it.
- A stable design is accepted even if rounding blurs its gains, as it does when commands or sensors duplicate each other and are nearly free or perfect. Twin encoders with a noise of 1e-10 get an `estimator_gain()` that's 2% off, and at 1e-12 are refused as not converged.
- The package holds each command to its own range and slew limit. Any other limit, such as a current that several motors share, is yours to apply and to pass to `report_applied`.
- Prefer physical states, such as position and speed, with `from_continuous`, and units that aren't wildly mixed. With units from 1e-9 to 1e9 in one model, its last digit can decide whether the design converges. A model whose states are its last few samples may be refused as not converged if it's sampled fast, as a third-order motor at 1 kHz was.
- An outage that lets an unstable plant's uncertainty grow about 10^16 times wipes out what was known of the other states. For the demo's robot that takes about 9 seconds. A state that the returning sensors don't reveal then stays unknown, so start a new `Controller` with a fresh guess.
- A target isn't limited to ±1e100, so one near 1e308 can fail each step with `Overflow` until you set another.
- A step took about 5 µs for 4 states and 3 sensors, 30 µs for 12 and 6, 0.6 ms for 50 and 20, and 16 ms for 200 and 50. Steps allocate memory. A reading that's outside its gate is compared with every sensor, so a step with 1,000 twins that were all outside theirs took 18 ms.
- A design took 30 ms for 50 states and 0.6 s for 200. Sampling 200 states took 0.3 s. With a cost or noise that's only semidefinite a design took up to 5 times as long, and a refusal up to 20 times.
- A disturbance costs about as much time as a state. With 50 disturbances and 50 held quantities, those 200 states took twice as long to step, and 4 times as long to design.

## How sure it is
**Proved.** These rules say which checks a design has passed, and which readings and commands are used. They don't say that the gains and estimates are right, or that a design or a step succeeds. Those are only tested.

*Designs*
- Every design that you get has passed the checks under "Checked on every design".
- The gains that were checked are the ones that `feedback_gain()` and `estimator_gain()` show. They were checked against your own model, costs, process noise, sensors and disturbances. A sensor with a vast noise is checked in units of that noise, and its gain is converted back.
- The search for rests is given your own model, costs, pushes and held rows.
- A design with no disturbances and nothing held is never refused as `:cannot_hold`.

*Commands*
- Every command is finite and within its limits.
- A command never differs from the last command by more than its slew limit, apart from rounding. The one exception is a jump from outside its limits to their nearest end.
- Each command is its request, held to its limits and then slowed by the rule under Slew limits.
- The requests are `feedforward - K (estimated state - target)`, where K is `feedback_gain()`, and the other three come from the same step.
- A step's `target` and `feedforward` are the ones that were last set, plus the design's rest for the estimated disturbances. With no disturbances, they're exactly what was set. `set_setpoints` sets them to the design's rest for your setpoints.
- `out_of_reach` lists just the commands whose `feedforward` in that step is outside their limits, once each and in order.

*Readings*
- A reading that's missing, not finite, out of range or beyond ±1e100 is always skipped. Any other is skipped exactly when it's outside its gate, and either it's outvoted or the gate still has patience.
- `skipped` lists each of those once, with its sensor's name and a true reason.
- `forced` lists just the readings that were used although they were outside their gates, once each, by name and in the sensors' order.
- Votes follow the rules under Twins, and the sensors' order changes no vote. A reading outside its gate is never used if some twins vote and all are against it.

*Estimates*
- A skipped reading never corrects the estimate. Every other does so once, with its own sensor's row, biases and noise. If all are skipped, the estimate is just the prediction.
- Each prediction is given the commands that the last step returned, after every limit, or those that you've reported since.
- Each prediction is given your A, B, pushes and drifts, in a model where no command moves a disturbance.

*Failures*
- `Design` and the controller's calls fail with `InvalidInput` exactly when an argument is malformed. Telling whether a matrix is positive definite or semidefinite is only tested, and so is which flaw the failure names.
- A call that fails leaves the controller as it was, with its runs of outliers and its votes.
- No index or matrix shape in the package is ever wrong. Its one `panic` is for a matrix that's too large for memory.

**Checked on every design.** That these checks are themselves right is only tested.
- Both Riccati iterations converged.
- The feedback and the estimator each pass a Lyapunov stability test that allows for rounding. For the estimator, that's a test of `estimator_gain()`. A running controller works out a new gain at each step, which isn't checked.
- Every motion that doesn't die away by itself has a cost and process noise. Rounding can hide a *growing* motion that mixes many states from this check, but the design still has to pass the stability test.
- If anything is held or disturbed, every setpoint has a rest, by more than rounding could explain.
- The rest for one unit of each setpoint or disturbance really is one. Put back into your model and held rows, it meets each to a part in 10^9 of that row's terms.

**Only tested:**
- The arithmetic of gains, predictions, corrections, uncertainties and sampling, and so that the gains and estimates are the best ones.
- How far a reading is from its prediction, and two twins' joint noise, which gates and votes rely on.
- That a design's rests are the cheapest, and that held quantities settle on their setpoints.
- That the running estimator settles on the gain that was checked, and stays there.
- That a good design isn't refused, and that a step only overflows on extreme numbers.

The tests work like this.
- Gains are compared with closed forms, the plain recurrence and the cost of nearby gains.
- The whole controller is compared with a plain one on a textbook Kalman filter, under random dropouts, outliers, twins, targets, reports, disturbances, setpoints and slew limits.
- On random plants where some states have no noise, the gain that the steps really use has to stay at `estimator_gain()` for thousands of steps.
- Rests are compared with a textbook's, in units from 1e-9 to 1e9, and on sparse plants with costless states and traces of rounding.
- On random plants with steady disturbances and no limits, each held quantity has to settle on its setpoint. With limits, slew limits, reports and bad readings, a right estimate of the disturbances has to stay right.
- On the example's cart, an encoder that sticks far from its twins has to give the same estimates and commands as one that's unplugged.
- On random plants of ordinary size, no readings and no accepted starting estimate may fail a step.
- Plants that are built to have no safe answer have to be refused. They include stiff rows of masses that the package samples, with a motor that only pushes between them.
- Through random outages of unstable plants, each estimate has to stay within 8 times its uncertainty of the true state.
- A sensor with a vast noise has to leave the gains and the steps as they'd be without it.
- Other tests cover recovery from long outages, extreme numbers and the nonlinear robot.
- test/readme.sh adds the package to a new project with the command above, and runs each example there as it's shown, and again with a slew limit of 0.25. slow/shipping.sh, which is run by hand, releases such a project and upgrades one from an older version.
