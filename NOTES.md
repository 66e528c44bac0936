# Notes

## Open questions
- The spec gives no units. The command is metric, and "weight" is in kilograms.
- The spec doesn't say what a pole is. Here it's what its label says: a length and a weight rating.
- The spec doesn't define its four outcomes. README.md gives the meanings that were chosen.

## Rules that must always hold
1. Energy never grows beyond the run-up plus the vaulter's stated muscle work, within a tolerance
   that the report gives.
2. A clearance counts only if the whole body passes over the bar.
3. Every tested combination is listed once, as cleared, missed, stalled or overbent.
4. No attempt on the rack's poles goes higher than the one that's called the best.
5. A pole is only called too soft or too stiff if it did worse than the best one.
