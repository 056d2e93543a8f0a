# Notes

## Rules that always hold
1. The battery's voltage and current limits always come before more power. Once the light and the watering have been steady for three seconds, nothing that the controller does takes the battery over its current limit. Its own stopping of the pump never does, and nor does its starting of one whose surge is over within two seconds.
2. A passing cloud never finishes a charge, and time that the battery spends more than 50 mV under its topping voltage never counts towards one.
3. The converter stays off in the dark, and never runs for more than five minutes without current. In an hour of steady twilight, with no reading of 10 mA, it's on for at most 15 minutes, or 20 if a reading fails in that hour.
4. The hourly energy totals add up exactly to the daily figure.
5. The pump is disconnected when the battery is low, and no plan overrides that.
6. Shade doesn't leave the panel stuck on a false peak. In steady shade, a battery that the panel can hold at its stage's voltage is held there, apart from dips. Those are brief, unless the panel has under about a tenth to spare. Sweeps don't wait for such a battery, so its dip after each can last minutes.
7. A control step is a few integer operations, and never crashes with the converter left running.
8. With sensors within 8 mV and 8 mA, an evenly lit panel in steady or slowly changing light is never reported as shaded. A sweep counts only when its gain is more than those errors could explain.
9. Real shade that costs several watts is reported, on dull days too. But rule 8 wins over counting faint shade, and a gain under a sixteenth isn't counted. Nor is one that rule 1 leaves no safe way to measure. Shade that's there when the converter starts isn't reported, and nor is most shade under a small current limit.
10. With a plan, at every step, the day's owed from before plus planned is exactly its watered on time, made up, given up and still owed together. The switch has been on for exactly the time watered on time and made up, and each day begins owing what the last still owed.
11. No try at making up discharges the battery for over a minute.
12. The pump's switch is off at every step of a rain delay.
13. A rain delay that isn't replaced lasts exactly its hours, counted in steps, whatever the clock does.
14. No watering falls due twice within 12 hours, counted in steps, whatever the clock does.

## Other rules
- Light changes slowly if it moves the panel's current by no more than 20 mA a minute. A sweep allows for that much, so one that a battery limit slows down needs deeper shade to count.
- A sweep is counted only if it also moves the ratio by over a fifth, and gains over a sixteenth. One that starts the converter, that a limit ends, or that sees the light fall, is never counted.
- A battery no more than 50 mV under its topping voltage counts as at it.
- Topping begins at a step that finds the battery within its temperatures and at its topping voltage, with the converter on and at least 10 mA from the panel. Five unbroken minutes of such steps with no more than the tail current finish the charge.
- Once topping has begun, every step that finds the battery within its temperatures and at that voltage counts towards `max_topping_minutes`, whatever the panel gives, and with the converter on or off. When that time is up, the charge finishes at the first such step with the converter on and at least 10 mA from the panel or into the battery.
- A minute below the recharge voltage begins a new fast charge, from any stage. A night alone doesn't.
- The charging voltages are corrected for temperature. The recharge voltage and the pump's aren't.
- The current limit is on what goes into the battery, so the panel can supply the pump as well.
- The converter is switched off 16 mA or 0.4% short of the current limit, whichever is more, or sooner if easing off could take the battery over it.
- Once a limit has lowered the ratio, the converter uses any room that the battery has to go back up to where it was, before it follows the power again.
- After a sweep, the converter goes back towards the peak in moves that the battery has room for. If it takes over 2.5 seconds to get between the peak and where it was before, it sweeps again in place of comparing the two, and counts no false peak.
- The converter sweeps each time it starts. Reaching a limit ends a sweep.
- A sweep is due after five minutes of running between sweeps, and then waits until the battery has been clear of its limits for ten seconds. The five minutes begin again when it sets out, or when any sweep reaches the highest ratio.
- After ten seconds of running with under 10 mA from the panel, the converter rests for a minute of readings. A long sweep may go on for five minutes, or until it reaches the highest ratio. A failed reading gives it back the time that it has run, up to five minutes in all until there's current or a rest. A stop for any other reason doesn't restart the count, unless the light has grown.
- The report counts a rest as too dark, unless the panel is over 2 V above a battery that's at its stage's voltage.
- After a long sweep that found nothing, sweeps get only ten seconds for a while: 24 times as long as it ran beyond its own ten, counting any time given back, and at most an hour. That wait ends early at a reading of 10 mA, or when the light has grown.
- The light has grown when the idle panel is over 200 mV above its lowest since the last long sweep or the last such rise.
- Switching the pump off, to protect the battery or because watering is over, switches a running converter off for that step, so it sweeps again.
- For 2.1 seconds after the pump is switched on, nudges and sweeps make only their smallest moves. The converter is switched off for a step, and so sweeps again, whenever the panel's whole power is more than the battery's current limit has room for. Without a plan, a new controller's first step counts as switching it on.
- A good battery reading takes back only one low or failed one, so a battery that's mostly low loses the pump too. A low reading counts until good ones have taken back all the low and failed ones.
- A new controller begins in fast charging with the protection allowing the pump. Nothing is saved across a restart, not even the watering that's owed or a rain delay.
- The report blames the current limit only if the battery is near it, and the converter has had to back off in the last ten seconds.
- The harvest is measured at the panel, before the converter's losses, and only while the converter runs.
- Setting the clock changes only which hour gets the energy, and when waterings fall due. A day ends when the clock's day number changes, or after 48 hours of steps if the clock has stopped.

## Rules for a plan
- A plan has one to four daily waterings, each at least a minute long, that don't overlap or run past midnight. An empty one is refused, since taking it for no plan would leave the pump on.
- A watering falls due at the day's first step whose clock shows its starting minute, lasts its whole length in steps, and follows any that's under way. Its day is the record's, so once its 12 hours are up, it can fall due again after any change of the day number, or 48 hours of a stopped clock. Each of a plan's waterings has its own 12 hours.
- A step of it that the protection prevents is owed, up to the length of one day's plan, and beyond that is given up.
- Making up begins when time is owed, the protection allows it, and there have just been five unbroken minutes of spare sun with the pump off. A failed reading breaks those minutes. They count while the protection or a rain delay has the pump off too.
- It stops when nothing is owed, a planned watering begins, the protection disconnects the pump, or 60 seconds of the try's readings have failed or shown the battery discharging. A try's readings are those taken with its pump on, and even 1 mA out is discharging.
- The time that the pump was off to protect the battery is all the time that the protection wouldn't allow it, whether or not a watering was due, and in a rain delay too.

## Rules for a rain delay
- A delay is 0 to 72 whole hours, and needs a plan. Without a plan, even 0 is refused, and the refusal names the plan whatever the length. A refusal changes nothing, so it doesn't count as the last delay asked for.
- Asking does nothing until the next step, when the last delay asked for replaces what's left of any other. So one that's taken back with 0 before that step drops nothing.
- Its first step drops the rest of any watering that's under way or waiting, which isn't counted as planned. What was owed is counted as given up, on that step's day, so that rule 10 holds.
- A watering that falls due in a delay is neither planned nor owed. It's skipped for that day, even if the delay ends within its starting minute or the clock is set back.
