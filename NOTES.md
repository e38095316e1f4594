# Notes

## Rules that must always hold
1. I never get a controller whose Riccati iteration didn't converge, or whose feedback or estimator failed the stability check.
2. A reading that's missing or rejected never corrects my estimate, and every other reading does.
3. Each reading that wasn't used is listed once, with its sensor and the reason.
4. No command is ever outside its actuator's limits, or NaN or infinite.
5. The estimator predicts with the command as it was limited, and never with the one that was wished for.
6. The gains and the estimates are the best ones for my model, costs and noise, whichever sensors drop out.
7. A call that fails leaves my controller as it was.
