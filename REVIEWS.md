# Reviews

## 2027-01-08, at 0c4b0ef
This second review looked where the one below didn't, and found two more bugs. The code hasn't changed since then, so that review's bug is still open.

### Bug 1: a trace of rounding in A makes a held quantity settle far from its setpoint
**Input.** Three lags, where `tiny` is `(90.0).to_radians().cos()`, which is 6.1e-17:

```
model: a = [[0.5, tiny, 0], [0, 0.5, 0], [0, 0.1, 0.9]], b = [[1, 0], [1, 0], [0, 1]]
error_cost = diagonal([1, 0, 0]), effort_cost = diagonal([1, 1]), no command limits
process_noise = diagonal([1e-4, 1e-4, 1e-4])
two sensors: measures [1, 0, 0] and [0, 0, 1], each with a noise of 0.01
held = [[1, 0, 0], [0, 0, 1]]
```

Start at zero, call `set_setpoints([2, 2])`, and run 1,000 steps of that same model with exact readings.

**The right answer.** The only rest is the state (2, 2, 2) with the commands (1, 0), whether `tiny` is taken at its word or as zero. Each held quantity settles on its setpoint (rule 10 in NOTES.md). The program does that if `tiny` is 0, or 1e-12.

**What the program did.** Its `target` was (2, 0, 2) and its `feedforward` (1, 0.2), which isn't a rest. **The third state settled at 4, and not 2.** The design was accepted, and `out_of_reach` stayed empty. It's the same if `tiny` is 1e-14 or 1e-13.
- `from_continuous` makes such numbers by itself when a lag dies away within a period. Sample `a = [[-1, 1], [0, -2]]` and `b = [[0], [2]]` every 30 s, put a cost on just the first state, and hold it at 2. The `target` is (2, 0), though the plant rests at (2, 2).
- In each case that I looked into, the wrong part of `target` was a state with no cost. The commands were only wrong when a held quantity had no cost either. In the input above, a cost of 1e-6 on the third state gives the right answer.
- Such traces can also get a good design refused as `:cannot_hold`, but I saw that just twice in about 24,000.

### Bug 2: a sampled plant that no command can steer is accepted, with a gain of 10^8
**Input.** Two free masses, of 1 kg and 0.1 kg, are joined by a stiff spring and a damper. The only motor pushes them apart. The states are each one's position and speed.

```
model = from_continuous(a, b, 0.1), where
  a = [[0, 1, 0, 0], [-1e5, -100, 1e5, 100], [0, 0, 0, 1], [1e6, 1000, -1e6, -1000]]
  b = [[0], [-1], [0], [10]]
error_cost = diagonal([1, 1, 1, 1]), effort_cost = [[1]], command limits of ±100
process_noise = diagonal([1e-6, 1e-6, 1e-6, 1e-6])
one sensor: measures [1, 0, 0, 0], noise 0.01
```

**The right answer** is a refusal for the feedback. No command changes the total momentum, so no gain can make this plant stable, and its numbers are all exact in an F64. SPEC.md refuses an unstable design, and README.md says that the checks err toward refusal. The program does refuse it with a period of 0.001, 0.01 or 0.02. It also refuses it at 0.1 if the model is sampled in 60 digits and then rounded.

**What the program did.** It accepted the design, with a `feedback_gain()` of (1.29, 1.73e8, 0.129, 1.73e7). I ran the true plant toward a target of (2, 0, 2, 0), with readings that had their stated noise. The motor was at one limit or the other in 2,997 of 3,000 steps, and the masses went nowhere. With no limits, the commands reached 2.5e7 N.
- It's also accepted with a period of 0.05, 0.2, 0.5 or 1, and with the first position held.
- Of 1,500 such plants with other masses, springs and periods, 125 were accepted. In each, the spring's natural frequency was at least 10 times the sampling rate.

### For the owner to decide
README.md names these gaps under Twins, and the review below didn't list them. Each case is the example's cart, whose encoders have their stated noise and the example's gate, but no range.
1. **A stuck twin that gets in during an outage can then keep the good one out.** One of two encoders sticks at 9, and the good one is missing for 30 s. The stuck one gets in after 18 s, as README.md says. But the good one was then skipped for all of the 19,600 steps after it came back, and the cart ran 63 km. If the stuck one is unplugged instead, the cart stays at 2. So "until the growing uncertainty takes one in" can fail on a cart too, and not just on the tank below.
2. **Twins that are read on alternate steps never vote.** With one of two stuck at 0, the cart wandered as far as 12 m, while its uncertainty was about 0.006.
3. **A stuck encoder in other units beats two good ones.** With two in meters, and one in millimeters that's stuck at 0, the cart stopped at 3 with an estimate of 2 ± 0.004. All three were in `forced`. With all three in meters, it stopped at 2.

### What else I tried
I drove the built package from a caller that isn't committed, and found nothing else wrong.
- About 4,800 motors, piezo stages, power converters, orbits, furnaces, ships and the like, in SI units. Their sampled models, gains and rests matched 60-digit ones, apart from three rests with bug 1. The only ones refused had a disturbance that their sensors couldn't reveal.
- 945 closed loops of those, with biased sensors that were read at different rates. Estimates and uncertainties matched an 80-digit filter.
- About 27,000 sampled plants that have to be refused, for a hidden state or disturbance, a motion with no cost, a momentum that can't be steered or a quantity that can't be held. Only those of bug 2 got through.
- Rests of about 47,000 sampled heat networks and chains of lags. About 100 had a wrong `target`, as in bug 1.
- 600 designs of heated rods and chains of masses, with up to 50 states and a cost or noise in only one place. None was refused.
- Covariances of low rank, up to 60 by 60, were all accepted. Of 1,480 that I sampled by Van Loan's method in F64s, 72 were malformed, mostly for not being symmetric enough. The failure names `process_noise`, so I don't count that as a bug.

## 2027-01-08, at d38853c
I found one bug. "The cart" is that of README.md's first example, and steps count from 0.

### Bug: the estimator leaves its best gain after a noiseless state has been idle for minutes
**Input.** The cart on a slope, with its motor's lag as a third state that has no process noise:

```
model: a = [[1, 0.1, 0.005], [0, 1, 0.1], [0, 0, 0.8]], b = [[0], [0], [0.2]]
error_cost = diagonal([10, 3, 0]), effort_cost = [[1]], command limits of ±1
process_noise = diagonal([1e-6, 1e-4, 0])
one sensor: measures [1, 0, 0], noise 0.01
one disturbance: pushes [0.005, 0.1, 0], drift 0.001
```

Start with an estimate of zeros and an uncertainty of ones. Call `step([0.0])` 5,000 times, which is about 8 minutes parked, and then `step([0.01])`.

**The right answer** is the same after 5,000 steps as after 3,000. The estimate is the best one (rule 6 in NOTES.md), and with every reading used it settles on `estimator_gain()`, which is 0.0791 for the slope. A textbook Kalman filter in 80 digits agrees.

**What the program did.** It matched that filter until step 3,309, and then settled somewhere else. Nothing failed, and no reading was skipped or forced.

| | Right, and the program's after 3,000 steps | The program's after 5,000 |
|-|-|-|
| Uncertainty of position, speed and slope | 0.00612, 0.0219, 0.0102 | 0.00684, 0.0298, 0.0647 |
| Their estimates after the reading of 0.01 | 0.00375, 0.00827, 0.00079 | 0.00468, 0.0142, 0.0157 |

So the slope is corrected 20 times too hard, by a gain that the design never checked. It was still so at step 20,000.
- It doesn't take exact readings. With readings that have their stated noise, and `report_applied([0.0])` after each step, as in an emergency stop, the slope's estimate jitters by 0.021 in place of 0.0010. Once the motor runs again, the filter takes about 300 steps to recover.
- It can happen under way, and not end. Make the third state a push that fades by itself, with `b = [[0.005], [0.1], [0]]`, and hold the position at 2 on a slope of -0.3 with noisy readings. The command jitters by 0.046 up to step 3,000, and by 0.09 to 0.10 from step 4,000 to the end of the run, at 20,000.
- It depends on the numbers and on the order of the states. With 0.6 in place of 0.8 (and 0.4 in place of 0.2) it has begun by step 1,800. With the motor's state listed first I didn't see it. It can also happen with no disturbance, though more mildly.

### For the owner to decide
README.md or NOTES.md names each of these gaps. I tried them, and they could hurt a user.
1. **On a plant that settles by itself, a bad twin can shut a good sensor out for good.** README.md says that neither twin is used "until the growing uncertainty takes one in", but there the uncertainty stops growing. A tank has A = 0.9, B = Q = R = 1, a process noise of 1e-4, and two level sensors with a noise of 0.01 and gates of 5 deviations and a patience of 3. It's held at 8. One sensor sticks at 0, and later an unlisted leak of 0.3 starts. The good sensor was skipped for all of the remaining 19,799 steps, with the level at 5 and the estimate at 8 ± 0.02. It's the same if the twin gives one bad reading as the leak starts and is then missing for ever, since that vote stands. With no vote against it, the good sensor is back after 3 steps. With the leak listed as a disturbance, it's back after 48.
2. **A lone sensor that freezes is believed.** With the cart's encoder frozen at 0, the cart was 1,794 m away after 60 s, and the estimate was 0.08 ± 0.006. Only `forced` showed it. With one good twin or two, the cart stopped at 2.
3. **A tight slew limit can topple an unstable plant, and not just make it swing.** The linear model of the demo's robot, starting at its tilt of 0.15, stays up with a slew limit of 0.5. With 0.25 it has fallen after 0.7 s. The design is accepted, and `out_of_reach` stays empty.
4. **Command limits win over a slew limit** (the open question in NOTES.md). A valve that runs from 2 to 5, with a slew limit of 0.25, jumps from 0 to 2 at the start and after each report of 0. The ticket's "must hold" has no such exception.
5. **One wild reading from a sensor with no range or gate is believed.** The slope example has such a sensor, and users will copy it. One reading of 65535 sent its cart 35 m off, and it took 45 s to return.
6. **The cheapest rest ignores command limits.** The ticket's two-pump tank, with a leak of 0.4, settles at 7.59 and not 8, though its pumps could hold 8. `out_of_reach` shows it.
7. **A long outage wipes out what was known.** After 60 s blind, with its encoder still missing, the robot's position stays unknown. `uncertainty` shows it.

### What else I tried
I drove the built package from a caller that isn't committed, and found nothing else wrong.
- 8,000 generated designs of springs, heated rooms, pendulums, chains of lags, delays and sparse matrices, many with zero costs or noises. The gains matched an 80-digit solver, and no good design was refused.
- 1,750 sets of held quantities, whose rests and refusals matched exact fractions.
- About 1,500 closed loops with dropouts, outages, limits, slew limits and starting uncertainties from 0 to 1e100, against a 300-digit filter. Up to 1e9 the estimates matched. From 1e12 they can lose digits, as NOTES.md says, but none was sure and wrong. No command broke a limit, apart from item 4.
- Most of the ticket's cases for the cart, twins whose rows differ only by -0.0, a delay of 200 steps (2 s to design) and 2,000 sensors (13 s).
