# Notes

## Open questions
- The spec names no battery. The stages that it describes are those of lead-acid, so the defaults are for a 12 V lead-acid battery. Do they match the real one's data sheet?
- The spec names no converter. It's taken to be a step-down (buck) converter, so a higher switching ratio pulls the panel's voltage down.

## Rules that always hold
1. The battery's voltage and current limits always come before more power.
2. A passing cloud never counts as a finished charge.
3. The converter stays off in the dark.
4. The hourly energy totals add up exactly to the daily figure.
5. The pump is disconnected when the battery is low.
6. Shade doesn't leave the panel stuck on a false peak.
7. A control step is a few integer operations, and never crashes with the converter left running.

## Other rules
- Topping begins when the panel brings the battery to its topping voltage.
- A charge finishes after five unbroken minutes at that voltage with no more than the tail current, or after `max_topping_minutes` at that voltage in all. Time when the panel can't hold the voltage counts for neither.
- A minute below the recharge voltage begins a new fast charge, from any stage. A night alone doesn't.
- The charging voltages are corrected for temperature. The recharge voltage and the pump's aren't.
- The current limit is on what goes into the battery, so the panel can supply the pump as well.
- The converter sweeps each time it starts. Reaching a limit ends a sweep, and puts off the next for five minutes.
- After ten seconds with under 10 mA from the panel, the converter rests for a minute, which the report counts as too dark.
- A good battery reading takes back only one low one, so a battery that's mostly low loses the pump too.
- A new controller begins in fast charging with the pump connected. Nothing is saved across a restart.
- The harvest is measured at the panel, before the converter's losses, and only while the converter runs.
- Setting the clock changes only which hour gets the energy. A day ends when the clock's day number changes, or after 48 hours of steps if the clock has stopped.
