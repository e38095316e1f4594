# lqg
This package steers a machine or a process that has several linked quantities, such as a balancing robot or a platform that has to stay level. You describe how it moves, what errors and effort cost, and how noisy its sensors are. The package designs the best linear feedback for that, or refuses if it finds no stable one. At each step it then turns your readings into commands. A Kalman estimator works out what you don't measure, and carries on when sensors drop out.

## Getting started
Add the package to a Stet project with `stet add PATH/TO/THIS/FOLDER control/lqg`. That checks its proofs on your machine, which takes about 80 s on four cores.

Describe your system as a `Problem`, turn that into a `Design`, and start a `Controller` from it. Then call `step` once in every period. This program moves a cart to the 2 m mark. Only its position is measured, and two readings go wrong.

```stet
import control/lqg

fn main() {
  design = lqg.Design(lqg.Problem {
    // The state is position and speed, the command is acceleration, and a step takes 0.1 s.
    model: lqg.Model { a: [[1.0, 0.1], [0.0, 1.0]], b: [[0.005], [0.1]] },
    error_cost: lqg.diagonal([10.0, 3.0]),
    effort_cost: [[1.0]],
    process_noise: lqg.diagonal([1e-6, 1e-4]),
    sensors: [
      lqg.Sensor {
        name: "encoder",
        measures: [1.0, 0.0],
        noise: 0.01,
        range: lqg.Limits.plus_or_minus(10.0),
        gate: lqg.Gate { deviations: 5.0, patience: 3 },
      },
    ],
    command_limits: [lqg.Limits.plus_or_minus(1.0)],
  })

  // A guess at the starting state, and the standard deviation of each part of it.
  var controller = lqg.Controller(design, [0.0, 0.0], [1.0, 1.0])
  controller.set_target([2.0, 0.0], [0.0])

  var position = 0.0, speed = 0.0
  for tick in 0..80 {
    reading: F64? = if tick == 10 { none } else if tick == 20 { 7.5 } else { position }
    step = controller.step([reading])
    for skipped in step.skipped { Console.print("step {tick}: {skipped.name} {skipped.reason}") }

    // A real program sends step.commands to its motors here.
    position += 0.1 * speed + 0.005 * step.commands[0]
    speed += 0.1 * step.commands[0]
  }

  Console.print("stopped at {position.to_fixed(2)}")
}
```
```
step 10: encoder missing
step 20: encoder outlier
stopped at 2.00
```

A larger example balances a pole while its sensors fail. Build it with `stet build demo/main.stet -o tmp/demo`, and run `tmp/demo`.

### Describing the problem
The system that you steer is the *plant*, and its *state* is the numbers that describe it, such as a position and a speed. There can be any number of states, commands and sensors. A matrix is a list of rows.

| Field | What it is |
|-|-|
| `model` | One step takes the state x and the commands u to `A x + B u`. If you have `dx/dt = A x + B u`, use `lqg.Model.from_continuous(a, b, period)`. |
| `error_cost`, `effort_cost` | These matrices price errors in the state, and commands. A good start is a diagonal of 1 / (the largest value that you'd accept)². |
| `process_noise` | This is the **covariance** of the random noise that's added to the state in a step. More makes the estimator trust the model less. |
| `sensors` | Each has a `name`, and reads the sum of each state times its number in `measures`. Its `noise` is the **standard deviation** of its error, which is taken to be independent of the others'. It may have a `range` of valid readings, and a `gate`, which rejects [readings that are far from the prediction](#bad-readings). |
| `command_limits` | Each command has a `Limits { low, high }`. An end that's left out is unlimited. |
| `slew_limits` | These optionally limit [how fast each command changes](#slew-limits). |
| `disturbances`, `held` | These optionally list unknown loads, and the quantities to [hold at setpoints](#setpoints-and-disturbances) against them. |

`Design(problem)` finds the gains, which `feedback_gain()` and `estimator_gain()` show. It fails with a `Refusal` that's `:not_converged` or `:unstable`, for the `:feedback` or the `:estimator`. Failing those, it may be `:cannot_hold`.

### Running the controller
| Call | What it does |
|-|-|
| `Controller(design, estimate, uncertainty)` | It starts from your guess at the state, which must be within ±1e100, with a target of zero. |
| `step(readings)` | It takes a reading or `none` for each sensor. |
| `set_target(state, feedforward)` | It steers toward a state. `feedforward` is the commands that hold the undisturbed plant there, which are often zeros. |
| `set_setpoints(setpoints)` | It takes a value within ±1e100 for each held quantity. It sets the target and feedforward to a *rest*, which is a state and commands at which the model stays put with those values. Of this and `set_target`, the later call wins. |
| `report_applied(commands)` | It says what the plant really got. Call it if anything else limited the commands, such as a current that several motors share. |

| A step returns | What it is |
|-|-|
| `commands`, `requested` | These are what to send, and what the feedback asked for before any limit. |
| `estimate`, `uncertainty` | These are the estimated state, and the standard deviation of each part. |
| `skipped` | It lists each reading that wasn't used, by sensor and reason. |
| `forced` | It lists, by sensor, each reading that was used although it was outside its gate. |
| `target`, `feedforward` | These are what the step steered by. |
| `out_of_reach` | It has the position of each command whose feedforward is outside its limits, which shows a load that's too heavy. |

A malformed argument fails with an `InvalidInput` that names it. `step` and `set_setpoints` fail with `Overflow` if a number outgrows an F64. Every failure prints as a sentence.

## How sure it is
### Proved
- Every design has passed the checks in the next list. They were made on your own problem, and on the gains that the design shows. A sensor with a vast noise is checked in units of that noise, and its gain is converted back.
- A design with no disturbances and nothing held is never refused as `:cannot_hold`.
- Every command is finite and within its limits, and follows from its request by the rule under [Slew limits](#slew-limits).
- The requests are `feedforward - K (estimated state - target)`, where K is `feedback_gain()`. A step's target and feedforward are the ones that were set, plus the design's rest for any estimated disturbances. `set_setpoints` sets them to the design's rest for your setpoints.
- Readings are skipped exactly as [Bad readings](#bad-readings) says, and the sensors' order changes none of the votes that it describes.
- A skipped reading never corrects the estimate. Every other does so once, with its own sensor's numbers.
- `skipped`, `forced` and `out_of_reach` list just what they should, once each and in order.
- Each prediction is given your model and disturbances, and the last commands as they were limited or reported.
- `Design` and the controller's calls fail with `InvalidInput` exactly when an argument is malformed. A call that fails leaves the controller as it was.
- No index or matrix shape is ever wrong. The only `panic` is for a matrix that's too large for memory.

### Checked on every design
- The Riccati iteration, which finds the gains, converged for both the feedback and the estimator.
- Both gains pass a Lyapunov stability test that allows for rounding. A running estimator works out a new gain at each step, which isn't checked.
- Every motion that doesn't die away by itself has a cost and process noise. So `x' = 1.1 x` with no process noise is refused, though a stable gain exists. Rounding can hide a growing motion that mixes many states from this check, but the design still has to pass the stability test.
- If anything is held or disturbed, every setpoint has a rest, by more than rounding could explain. The rest for one unit of each setpoint or disturbance meets your model and held quantities to a part in 10^9.

### Only tested
- The checks above are right, a good design isn't refused, and a step only overflows on extreme numbers.
- The arithmetic of gains, estimates, uncertainties and sampling is right, so the gains and estimates are the best ones. That includes the distances that gates and votes rely on.
- The running estimator settles on `estimator_gain()`, and stays there.
- Rests are the cheapest, and held quantities settle on their setpoints.
- A cost or a noise is rightly judged to be positive definite or semidefinite, and a failure names the right flaw.

The tests compare the package with closed forms and a textbook controller, on random plants with random faults. They also try long outages, extreme numbers, and plants that have no safe answer. test/readme.sh runs this page's examples in a new project. slow/shipping.sh, which is run by hand, releases and upgrades such a project.

## Bad readings
A reading is skipped if it's `:missing`, `:not_finite`, `:out_of_range` or an `:outlier`. It's out of range if it's beyond its sensor's `range`, or beyond ±1e100. **With no range or gate, any other reading is believed,** however wild.

An outlier is more than its gate's `deviations` standard deviations from the prediction. After `patience` of those in a row, the gate gives way until a reading fits again, since after a hard shove it's the estimate that's wrong.

### Twins
Sensors are *twins* if their `measures` are equal, number for number, and every disturbance biases them equally. Twins vote, so that they can keep a stuck sensor out.
- When a reading is outside its gate, each twin whose reading in that step is finite and in range votes, even if it has no gate or is an outlier itself. It votes for the reading if the two differ by at most that gate's `deviations` times √(noise₁² + noise₂²), and otherwise against.
- The reading counts as one vote for itself, and needs more votes for than against. Otherwise it's outvoted, so it's skipped as an outlier however long its run, and counts toward that run. If it isn't outvoted, `patience` decides.
- In a step where no twin can vote, the sensor's last vote stands. A sensor that has had none isn't outvoted.
- A reading inside its gate is always used, and clears both the run and the last vote.
- A noise may be as large as an F64 allows. One such as 1e200 switches a sensor off, but it still votes.

The vote has gaps, and `uncertainty` may show none of them. **Watch for a sensor that stays in `skipped` or `forced`,** and raise an alarm or stop.
- A stuck sensor still gets in if it has no gate or no twin, and it's only in `forced` while it's outside its gate.
- Twins only vote if they're read in the same step. They also need the same units, so convert readings first.
- Of just two twins that disagree, the one that fits the prediction is believed, even if it's the faulty one. If neither fits, neither is used, and that may last for ever.
- An outage widens the gates, and a stuck sensor is believed once it's inside its own.
- **A good sensor can be shut out for good,** even after the twin that outvoted it has gone missing. That can happen if a stuck twin got in during an outage, or if the plant settles by itself, since its gates then stop widening.

## Slew limits
A slew limit is the most that a command may change in **one step**, up or down. Each must be above zero, and `F64.infinity()` means no limit. The example's cart takes a step every 0.1 s, so if its command may change by 2.5 per second, add `slew_limits: [2.5 * 0.1]` to its problem.

Each command is limited by itself. A step holds its request to its `command_limits`, and then moves the last command, as it was returned or since reported, toward that by at most its slew limit, apart from rounding.
- **`command_limits` win if a command can't keep both.** A last command that's outside them by more than its slew limit jumps to their nearest end.
- A new controller ramps from zero. If the actuators are already running, call `report_applied` first. The first step then predicts before it corrects, which it otherwise doesn't, so give a starting guess from one period earlier.
- **A tight slew limit can make a stable design swing, or let an unstable plant fall.** With a limit of 0.1, the example's cart hasn't settled after 100 s. Slew limits play no part in gains, refusals, rests or `out_of_reach`, so simulate your plant with its limits and its largest moves.

## Setpoints and disturbances
On a slope that takes 30% of its motor, the first example's cart stops at 1.74. This one lists the slope as a disturbance, and holds its position at a setpoint.

```stet
import control/lqg

fn main() {
  // In continuous time, the command and the slope each add to the cart's acceleration.
  rates: List<List<F64>> = [[0.0, 1.0], [0.0, 0.0]]
  model = lqg.Model.from_continuous(rates, [[0.0], [1.0]], 0.1)

  // To get a disturbance's pushes, sample it as if it were the only command.
  pushes = lqg.Model.from_continuous(rates, [[0.0], [1.0]], 0.1).b.map(row => row[0])

  design = lqg.Design(lqg.Problem {
    model,
    error_cost: lqg.diagonal([10.0, 3.0]),
    effort_cost: [[1.0]],
    process_noise: lqg.diagonal([1e-6, 1e-4]),
    sensors: [lqg.Sensor { name: "encoder", measures: [1.0, 0.0], noise: 0.01 }],
    command_limits: [lqg.Limits.plus_or_minus(1.0)],
    disturbances: [lqg.Disturbance { pushes, drift: 0.01 }],
    held: [[1.0, 0.0]],
  })

  // An estimate lists the position, the speed and then the slope.
  var controller = lqg.Controller(design, [0.0, 0.0, 0.0], [1.0, 1.0, 1.0])
  controller.set_setpoints([2.0])

  var position = 0.0, speed = 0.0, slope = 0.0
  for tick in 0..400 {
    step = controller.step([position])
    if not step.out_of_reach.is_empty() { Console.print("step {tick}: too steep") }
    slope = step.estimate[2]

    acceleration = step.commands[0] - 0.3
    position += 0.1 * speed + 0.005 * acceleration
    speed += 0.1 * acceleration
  }

  Console.print("stopped at {position.to_fixed(3)}, on a slope of {slope.to_fixed(3)}")
}
```
```
stopped at 2.000, on a slope of -0.300
```

A *disturbance* is an unknown number that stays steady apart from random drift, such as a slope or a sensor's bias.

| Field | What it is |
|-|-|
| `pushes` | One unit of the disturbance adds these to the states in a step. They're zeros if left out. If your model is `dx/dt = A x + B u + E d`, they're a column of `from_continuous(a, e, period).b`. |
| `biases` | One unit adds these to the sensors' readings. They're zeros if left out, and need no sampling. |
| `drift` | This is the **standard deviation** of its change in a step, independent of all other noise. It must be above zero. More makes the estimate follow sooner, and jitter more. |

Every estimate and uncertainty, and the rows of `estimator_gain()`, list the states and then the disturbances. Targets and `feedback_gain()` cover just the states. Gates allow for the estimated biases. If the sensors can't tell a disturbance from the states or other disturbances, as with a bias on a cart's only encoder, the estimator is refused.

Each row of `held` is a quantity, written like a sensor's `measures`. If setpoints have several rests, the package takes the cheapest by your two costs. If some would have none, as with a cart's speed or more quantities than commands, the design is refused as `:cannot_hold`.

Each step finds the rest that cancels the estimated pushes with every held quantity at zero, and adds it to the target and feedforward for that step alone. It does so after `set_target` too. With nothing held, the state gives way to a push as far as that's cheapest.
- A push that you didn't list, or an error in the model, can leave an offset. There's no other integral action.
- The choice of a rest ignores command limits. Two pumps that are limited to 0.8 may be asked for 0.9 and 0.3, though 0.8 and 0.4 would do. To move the load, raise the first one's cost.
- `out_of_reach` follows the estimate, so it lags a change of load, and can flicker near a limit.

## Other limits
**The real plant**
- Stability is checked for the linear model, with every sensor working and no command limited. A real plant can still fall if its motors are too weak or it's blind for too long, so watch `uncertainty`. To see whether you can do without a sensor for good, try a design that leaves it out.
- An outage that lets an unstable plant's uncertainty grow about 10^16 times wipes out what was known of the other states. For the demo's robot that takes about 9 seconds. A state that the returning sensors don't reveal then stays unknown, so start a new `Controller`.

**Rounding**
- The checks err toward refusal. They may refuse a plant that can barely be steered or observed, a slow motion that a cost or noise barely reaches, or quantities that couldn't be held if your numbers changed by a part in 10^12.
- Prefer physical states, such as position and speed, in units that aren't wildly mixed. A model with units from 1e-9 to 1e9 may be refused as not converged. So may one whose states are its last few samples, if it's sampled fast.
- **Rounding in your model can hide that a plant can't be steered,** as with two free masses whose only motor is between them. `from_continuous` guards against that, but it may miss a case, and it believes rates that are off by over a part in 10^12, such as 0.3333 for a third. So give it the continuous model in full digits, and distrust a gain that's far larger than your units explain.
- A tiny number in the model is believed, since it may just be in small units. If a motion dies away almost wholly within a period, sampling can leave 1e-33 in place of zero. A quantity that can't be held may then be accepted with a vast feedforward, which `out_of_reach` shows if the command has limits.
- If commands or sensors duplicate each other and are nearly free or perfect, rounding blurs the gains, and a stable design is still accepted. Twin encoders with a noise of 1e-10 get an `estimator_gain()` that's 2% off, and at 1e-12 are refused. Likewise, effort that's 10^12 times cheaper than error can leave a rest 0.1% from the cheapest.
- A target near 1e308 can fail each step with `Overflow` until you set another.

**Speed**
- A step takes about 5 µs for 4 states and 3 sensors, 0.6 ms for 50 and 20, and 16 ms for 200 and 50. Steps allocate memory. Each outlier is compared with every sensor, so 1,000 twins that are all outliers take 18 ms.
- A design takes about 30 ms for 50 states and 0.6 s for 200, and sampling 200 takes 0.3 s. A design can take 5 times as long with a cost or noise that's only semidefinite, and a refusal 20 times.
- A disturbance costs about as much time as a state. With 50 disturbances and 50 held quantities, 200 states take twice as long to step, and 4 times as long to design.
