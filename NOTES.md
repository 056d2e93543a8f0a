# Notes

## Open questions
- The spec names no battery. The stages that it describes are those of lead-acid, so the defaults are for a 12 V lead-acid battery. Do they match the real one's data sheet?
- The spec names no converter. It's taken to be a step-down (buck) converter, so a higher switching ratio pulls the panel's voltage down.

## Rules that always hold
1. The battery's voltage and current limits always come before more power.
2. A passing cloud never counts as a finished charge.
3. The converter stays off in the dark.
4. The hourly energy totals add up exactly to the daily figure.
5. The pump is disconnected when the battery is low.
6. Shade doesn't leave the panel stuck on a false peak.
7. A control step is a few integer operations, and never crashes with the converter left running.
