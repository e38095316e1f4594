# Reviews

## 2027-01-08, at d38853c
I found one bug. "The cart" is that of README.md's first example, and steps count from 0.

### Bug: the estimator leaves its best gain after a noiseless state has been idle for minutes
**Input.** The cart on a slope, with its motor's lag as a third state that has no process noise:

```
model: a = [[1, 0.1, 0.005], [0, 1, 0.1], [0, 0, 0.8]], b = [[0], [0], [0.2]]
error_cost = diagonal([10, 3, 0]), effort_cost = [[1]], command limits of ±1
process_noise = diagonal([1e-6, 1e-4, 0])
one sensor: measures [1, 0, 0], noise 0.01
one disturbance: pushes [0.005, 0.1, 0], drift 0.001
```

Start with an estimate of zeros and an uncertainty of ones. Call `step([0.0])` 5,000 times, which is about 8 minutes parked, and then `step([0.01])`.

**The right answer** is the same after 5,000 steps as after 3,000. The estimate is the best one (rule 6 in NOTES.md), and with every reading used it settles on `estimator_gain()`, which is 0.0791 for the slope. A textbook Kalman filter in 80 digits agrees.

**What the program did.** It matched that filter until step 3,309, and then settled somewhere else. Nothing failed, and no reading was skipped or forced.

| | Right, and the program's after 3,000 steps | The program's after 5,000 |
|-|-|-|
| Uncertainty of position, speed and slope | 0.00612, 0.0219, 0.0102 | 0.00684, 0.0298, 0.0647 |
| Their estimates after the reading of 0.01 | 0.00375, 0.00827, 0.00079 | 0.00468, 0.0142, 0.0157 |

So the slope is corrected 20 times too hard, by a gain that the design never checked. It was still so at step 20,000.
- It doesn't take exact readings. With readings that have their stated noise, and `report_applied([0.0])` after each step, as in an emergency stop, the slope's estimate jitters by 0.021 in place of 0.0010. Once the motor runs again, the filter takes about 300 steps to recover.
- It can happen under way, and not end. Make the third state a push that fades by itself, with `b = [[0.005], [0.1], [0]]`, and hold the position at 2 on a slope of -0.3 with noisy readings. The command jitters by 0.046 up to step 3,000, and by 0.09 to 0.10 from step 4,000 to the end of the run, at 20,000.
- It depends on the numbers and on the order of the states. With 0.6 in place of 0.8 (and 0.4 in place of 0.2) it has begun by step 1,800. With the motor's state listed first I didn't see it. It can also happen with no disturbance, though more mildly.

### For the owner to decide
README.md or NOTES.md names each of these gaps. I tried them, and they could hurt a user.
1. **On a plant that settles by itself, a bad twin can shut a good sensor out for good.** README.md says that neither twin is used "until the growing uncertainty takes one in", but there the uncertainty stops growing. A tank has A = 0.9, B = Q = R = 1, a process noise of 1e-4, and two level sensors with a noise of 0.01 and gates of 5 deviations and a patience of 3. It's held at 8. One sensor sticks at 0, and later an unlisted leak of 0.3 starts. The good sensor was skipped for all of the remaining 19,799 steps, with the level at 5 and the estimate at 8 ± 0.02. It's the same if the twin gives one bad reading as the leak starts and is then missing for ever, since that vote stands. With no vote against it, the good sensor is back after 3 steps. With the leak listed as a disturbance, it's back after 48.
2. **A lone sensor that freezes is believed.** With the cart's encoder frozen at 0, the cart was 1,794 m away after 60 s, and the estimate was 0.08 ± 0.006. Only `forced` showed it. With one good twin or two, the cart stopped at 2.
3. **A tight slew limit can topple an unstable plant, and not just make it swing.** The linear model of the demo's robot, starting at its tilt of 0.15, stays up with a slew limit of 0.5. With 0.25 it has fallen after 0.7 s. The design is accepted, and `out_of_reach` stays empty.
4. **Command limits win over a slew limit** (the open question in NOTES.md). A valve that runs from 2 to 5, with a slew limit of 0.25, jumps from 0 to 2 at the start and after each report of 0. The ticket's "must hold" has no such exception.
5. **One wild reading from a sensor with no range or gate is believed.** The slope example has such a sensor, and users will copy it. One reading of 65535 sent its cart 35 m off, and it took 45 s to return.
6. **The cheapest rest ignores command limits.** The ticket's two-pump tank, with a leak of 0.4, settles at 7.59 and not 8, though its pumps could hold 8. `out_of_reach` shows it.
7. **A long outage wipes out what was known.** After 60 s blind, with its encoder still missing, the robot's position stays unknown. `uncertainty` shows it.

### What else I tried
I drove the built package from a caller that isn't committed, and found nothing else wrong.
- 8,000 generated designs of springs, heated rooms, pendulums, chains of lags, delays and sparse matrices, many with zero costs or noises. The gains matched an 80-digit solver, and no good design was refused.
- 1,750 sets of held quantities, whose rests and refusals matched exact fractions.
- About 1,500 closed loops with dropouts, outages, limits, slew limits and starting uncertainties from 0 to 1e100, against a 300-digit filter. Up to 1e9 the estimates matched. From 1e12 they can lose digits, as NOTES.md says, but none was sure and wrong. No command broke a limit, apart from item 4.
- Most of the ticket's cases for the cart, twins whose rows differ only by -0.0, a delay of 200 steps (2 s to design) and 2,000 sensors (13 s).
