# Notes

## Rules that always hold
1. The battery's voltage and current limits always come before more power. Once the light and the watering have been steady for three seconds, nothing that the controller does takes the battery over its current limit. Its own stopping of the pump never does, and nor does its starting of one whose surge is over within two seconds.
2. A passing cloud never finishes a charge, and time that the battery spends more than 50 mV under its topping voltage never counts towards one.
3. The converter stays off in the dark, and never runs for more than five minutes without current. In an hour of steady twilight, with no reading of 10 mA and the idle panel steady to within 200 mV, it's on for at most 15 minutes, or 20 if a reading fails in that hour.
4. The hourly energy totals add up exactly to the daily figure.
5. The pump is disconnected when the battery is low, and no plan overrides that.
6. Shade doesn't leave the panel stuck on a false peak. In steady shade, a battery that the panel can hold at its stage's voltage is held there, apart from dips. Those are brief, unless the panel has under about a tenth to spare. Sweeps don't wait for such a battery, so its dip after each can last minutes.
7. A control step is a few integer operations, and never crashes with the converter left running.
8. With sensors within 8 mV and 8 mA, an evenly lit panel in steady or slowly changing light is never reported as shaded. A sweep counts only when its gain is more than those errors could explain.
9. Real shade that costs several watts is reported, on dull days too. But rule 8 wins over counting faint shade, and a gain under a sixteenth isn't counted. Nor is one that rule 1 leaves no safe way to measure. Shade that's there when the converter starts isn't reported, and nor is most shade under a small current limit.
10. With a plan, at every step, the day's owed from before plus planned is exactly its watered on time, made up, given up and still owed together. The switch has been on for exactly the time watered on time and made up, and each day begins owing what the last still owed.
11. No try at making up discharges the battery for over a minute.
12. The pump's switch is off at every step of a rain delay, and one that isn't replaced lasts exactly its hours, counted in steps, whatever the clock does.
13. No watering falls due twice within 12 hours, counted in steps, whatever the clock does.

## Charging
- Topping begins at a step that finds the battery within its temperatures and at its topping voltage, with the converter on and at least 10 mA from the panel. The five minutes at the tail current have to be such steps too.
- Once topping has begun, time at that voltage counts towards `max_topping_minutes` whatever the panel gives, and with the converter on or off. When it's up, the charge finishes at the first step at that voltage with the converter on and at least 10 mA from the panel or into the battery.
- An unbroken minute below the recharge voltage begins a new fast charge, from any stage. A night alone doesn't.
- The recharge voltage and the pump's aren't corrected for temperature.
- The current limit is on what goes into the battery, so the panel can supply the pump as well.
- The converter is switched off 16 mA or 0.4% short of the current limit, whichever is more, or sooner if easing off could take the battery over it.

## Sweeps and shade
- Once a limit has lowered the ratio, the converter uses any room that the battery has to go back up to where it was, before it follows the power again.
- A sweep that's due waits until the battery has been clear of its limits for ten seconds. It begins with a step with the converter off, and rises from the panel's idle voltage. The five minutes of running between sweeps begin again when it sets out, or when any sweep reaches the highest ratio.
- After a sweep, the converter goes back towards the peak in moves that the battery has room for, which takes under 16 minutes. If it takes over 2.5 seconds to get between the peak and where it was before, it sweeps again in place of comparing the two, and counts no false peak. So once it has run for three seconds, its ratio is never more than about 3% above its highest of the last three.
- A sweep is counted at most once, and only if it moves the ratio by over a fifth. One that a limit ends, or that sees the light fall, is never counted.
- Light changes slowly if it moves the panel's current by no more than 20 mA a minute. A sweep allows for that much, so one that a battery limit slows down needs deeper shade to count.

## Poor light
- A converter that stops for want of current rests for a minute of readings. A sweep that goes on past ten seconds without current is a long one. A failed reading gives it back the time that it has run, up to five minutes in all until there's current or a rest. A stop for any other reason doesn't restart the count, unless the light has grown.
- After a long sweep that found nothing, sweeps get only ten seconds for a while: 24 times as long as it ran beyond its own ten, counting any time given back, and at most an hour. That wait ends early at a reading of 10 mA, or when the light has grown.
- The light has grown when the idle panel is over 200 mV above its lowest since the last long sweep or the last such rise.

## The pump
- A healthy battery reading takes back only one low or failed one, so a battery that's mostly low loses the pump too, though never on a healthy reading. A low reading counts until healthy ones have taken back all the low and failed ones. If one still counts when the pump is forbidden, or comes afterwards, the battery needs `pump_on_voltage`.
- The allowance for a surge lasts 2.1 seconds, in which nudges and sweeps make only their smallest moves. Without a plan, a new controller's first step counts as switching the pump on.

## A plan
- Its waterings come in any order. Each lasts at least a minute, and they can't overlap or run past midnight.
- A watering falls due at the day's first step whose clock shows its starting minute, so setting the clock back doesn't repeat it. It lasts its whole length in steps, and follows any that's under way.
- Each watering has its own 12 hours, which begin when it falls due, even in a rain delay. One that comes too soon is skipped for that day, is neither planned nor owed, and doesn't restart them.
- Sun is spare when the battery is within its temperatures and no more than 50 mV under its stage's corrected voltage, and the panel is over 2 V above it. A failed reading breaks the five minutes of it. They count while the protection or a rain delay has the pump off too.
- Making up begins after those minutes, if time is owed and the protection allows it. It stops when nothing is owed, a planned watering begins, the protection forbids the pump, or 60 seconds in all of the try's readings have failed or shown the battery discharging. A try's readings are those taken with its pump on, and even 1 mA out is discharging.

## A rain delay
- Without a plan, the refusal names the plan, whatever length was asked for.
- Asking does nothing until the next step, when the last delay that was accepted takes effect. So one that's taken back with 0 before that step drops nothing.
- Its first step drops the rest of any watering that's under way or waiting, which isn't counted as planned. What it gives up counts on that step's day, and ending the delay early doesn't bring it back.
- A watering that it skips is neither planned nor owed. It's skipped for that whole day, even if the delay ends within its starting minute or the clock is set back.

## The day's record
- A day ends when the clock's day number changes, even wrongly, or after 48 hours of steps if the clock has stopped. A plan goes by the same days. Setting the clock otherwise changes only which hour gets the energy, and when waterings fall due.
- The harvest is measured at the panel, before the converter's losses, and only while the converter runs.
- The report counts a rest as too dark, unless the sun is spare.
- The report blames the current limit only if the battery is near it, and the converter has had to back off in the last ten seconds.
- The time that the pump was off to protect the battery is all the time that the protection forbade it, whether or not a watering was due, and in a rain delay too.
