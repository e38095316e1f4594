# Notes

## Open questions about the spec
None.

## Rules that must always hold
1. I never get a controller whose Riccati iteration didn't converge, or whose feedback or estimator failed the stability check.
2. A reading that's missing or rejected never corrects my estimate, and every other reading does. An outvoted reading is always rejected, and the order of my sensors never changes a vote.
3. Each reading that wasn't used is listed once in `skipped`, with its sensor and the reason. A reading is in `forced` exactly when it was outside its gate and was used, so none is in both.
4. No command is ever outside its actuator's limits, or NaN or infinite. Nor does it differ from the last command by more than its slew limit, apart from rounding. If it can't keep both, it's the end of its limits that's nearest to the last command.
5. The estimator predicts with the command as it was limited or reported, and never with the one that was wished for. Neither such a command nor a skipped reading is ever mistaken for a disturbance.
6. The gains and the estimates are the best ones for my model, costs and noise, whichever sensors drop out, as far as an F64's digits allow. When an estimate loses digits, its uncertainty says so. However long my controller runs with every reading used, its estimator settles on the gain that the design checked, and stays there.
7. A call that fails leaves my controller as it was, with its runs and votes.
8. The target and feedforward that setpoints and disturbances give are a rest of my model, apart from rounding, also for states that have no cost. Under steady disturbances that I listed, with a true model, exact readings and no command at its limit or slowed by its slew limit, each held quantity settles on its setpoint.
9. With only the package's folder, I can add it to a new project as README.md says, with no error, and run README.md's examples exactly as they're shown.

## Other rules
- A report of applied commands covers one step, and is believed even if it's outside the limits.
- Each of a step's readings is judged against the same prediction, before any of them corrects it.
- A reading that's missing, not finite or out of range neither adds to a gate's run of outliers nor ends it, and leaves its sensor's last vote as it was.
- Ranges, gates and all limits include their ends, also for `out_of_reach`, which is filled in even if there are no disturbances.
- A predicted state and its uncertainty are held within 1e100, which means "unknown", so that an outage of any length doesn't overflow them. The parts above 1e50 are scaled down together, each with its uncertainty, and the rest are left alone.
- Rounding counts as uncertainty. So if an estimate or its uncertainty is over about 10^14 times a sensor's noise, it takes a few more readings to settle.
- Sensors' names must differ, and their noise must be above zero. `effort_cost` must be positive definite, and `error_cost` and `process_noise` positive semidefinite. All three must be symmetric, apart from rounding.
- A lasting motion with no cost or no process noise is refused as unstable even if it's a mix of states, such as the sum of two levels when only their difference has a cost. A cost that cancels to about one part in 10^12 counts as none.
- A motion that shrinks by less than about one part in 10^11 in a step doesn't count as stable.
- If a continuous model keeps some mix of its states whatever the commands do, to about one part in 10^12, `from_continuous` moves its rates by at most that part so that it's kept exactly.
- A plant that settles by itself may have no sensors.
- Disturbances are estimated as further states, so each rule here about an estimate covers them too. A drift counts as process noise, also for the states that its disturbance pushes.
- Pushes or biases that are given need a number for each state or sensor. An empty list isn't the same as leaving them out.
- With nothing held, the only setpoints are the empty list, which sets the target and feedforward to zero.
- A slew limit that's zero, negative or NaN fails as `:not_positive`, with its position, as in `slew_limits[0]`.
- A slew limit under about one part in 10^16 of the last command is lost in rounding, so that command doesn't move.
