# Reviews
Each describes the code at its commit. Both bugs have since been fixed, as have gaps 1, 3 and 5, and README.md warns of 14.

## 2027-01-08, at 749283c
It found one bug. Unless a case says otherwise, the controller and the simulated shed are new, with a 10 A limit, a tail current of 1.5 A, 25 °C and no noise. Light is given for the panel's three sections, as a share of full sun.

### What was tried
All of it was through callers that aren't committed.
- 60,000 drawn runs of changing light and watering, with limits from 500 mA to 16 A, any charge, -10 to 45 °C, noise, plans and rain delays. No step was over the current limit from three seconds after a change.
- 24,000 drawn hours of steady light, each compared with the most that the panel and the battery allowed. This found the bug.
- Five June days with a plan, under 30 mixes of sun, shade and watering, with and without noise.
- Rain delays of 1 to 72 hours, asked for at the edges of a watering and of midnight. The switch and the recorded time were exact over five days.
- Restarts, clock changes, failed readings, and the gaps that README.md and NOTES.md name.

### The bug: a full battery leaves a shaded panel on its false peak, and its charge doesn't finish
**Input.** `Shed(battery_percent: 99)` with a steady light of 0.5, 0.5, 0.01 and no watering, for 12 hours.

**The right answer.** The charge finishes within minutes, and the battery is then kept at 13.6 V. The panel can give over 4 A, and the battery needs less than its tail current to stay at 14.4 V. With less light, 0.5, 0.5, 0, it does finish at 00:06. SPEC.md has the controller take the battery through its stages on a shaded panel, and rule 6 in NOTES.md says that shade doesn't leave the panel stuck on a false peak.

**What it did.** It reports "Topping began at 00:01, but the charge didn't finish." Within a minute of reaching 14.4 V, the controller has moved to the false peak, which gives 0.14 A. It stays there until the next sweep, while the battery sags to about 13.7 V, and then does the same again. The battery is over 50 mV under its topping voltage for 10 h 08 min, which the report calls "taking all the panel gave", and the report counts 134 false peaks in light that never changed. So a full battery is kept over 13.8 V for 11 h 53 min, though `max_topping_minutes` is 180.

**Other inputs that show it.**
- At 100%, with light of 0.5, 0.5, 0.02, the charge finishes at 11:31, and the report says "No sweep found the panel on a false peak."
- At 100%, with noise of 8 and light of 0.2, 0.2, 0.02, it finishes at 11:44. With the third section at 0, it finishes at 00:09.
- Start at 60%, with a plan of 06:00 for 10 minutes, and light of 0.5, 0.5, 0.01 from 07:00 to 19:00 each day. Days 2, 3 and 4 each begin topping at 07:01, and never finish. With the third section at 0, they finish at 07:06.

It was seen only with a nearly full battery and deep shade, and many patterns close to these don't show it. Nor did the June days, whose light rises slowly, have a late finish.

### For the owner to decide
README.md or NOTES.md allows each of these, but each could hurt. The plan is 06:00 for 30 minutes and 20:00 for 15.
1. **One failed reading can turn most of an hour's sun into "too dark".** With a 500 mA limit, a tail current of 200 mA, the battery at 40% and light of 1, 0.0005, 0.0005, an hour gives 4.471 Wh. If one reading fails at 2 min 30 s, it gives 0.010 Wh, and 47 minutes are called too dark. An earlier ticket called that outcome a fault.
2. **A restart forgets a rain delay, and what's owed.** After a restart an hour into a delay of 72, that day waters for all 45 minutes. A restart at 06:01 loses the rest of the morning's watering, and the report doesn't mention it.
3. **A wrong day number repeats a watering.** One step with another day's number, at 06:00:10, makes the morning's 30 minutes 90. Two seconds of a number that flickers at 06:00 make them ten hours.
4. **The spring clock change skips a watering** that's planned for 01:30. It's neither planned nor owed, so the report doesn't mention it.
5. **Five seconds of failed readings at night cost the morning's watering.** With the battery at a healthy 12.5 V, it's left owed, and the report says that the pump was off to protect the battery.
6. **Shade that's there from the start isn't reported,** though rule 9 says that shade costing several watts is. README.md's first example has a third of the panel in shade, and says "No sweep found the panel on a false peak."
7. **Two sections that are wholly dark can be called "too dark" in full sun.** At 95%, light of 1, 0, 0 gives nothing for an hour, since the idle panel isn't 2 V above the battery. With 0.0005 in place of each 0, it gives 4.3 Wh.
8. **A limit can be passed for one step.** With a 1 A limit and a tail current of 200 mA, light that leaps from 0.05 to 1 gives 14.3 A, and a separate timer that stops the pump gives 3.7 A. Steady light of 0.7 takes a battery at 98% and 5 °C to 1 mV over `max_voltage`.
9. **Weak sun starts the pump once for each minute owed.** In light of 0.1, making up 45 minutes took 45 starts.
10. **A full battery that takes under 10 mA is topped without end.** At 9 mA, it was still at 14.4 V after 12 hours.
11. **A lifting cloud can be called shade.** At 40% with noise of 8, even light that goes from 0.002 to 0.02 at 5 min 10 s counts a false peak. None of 40,000 clouds that only arrived did.
12. **Shade that keeps lifting can cost over half of the harvest.** Light of 0.6, 0.6, 0.05 gives 75 Wh in an hour, but 30 if the shade lifts for ten seconds in every two minutes.

## 2027-01-08, at eee75c9
A second review of the same code, which looked where the first didn't. It found one more bug, which is smaller. The first review's is still open. The defaults for a case are as above.

### What was tried
All of it was through a separate project that added this package, and isn't committed. README.md's examples run there as written.
- Other hardware, through a `Board` of its own: 24 V batteries, batteries of 7 to 200 Ah, pumps of up to 8 A, sensors that are biased or read in steps of 16, and up to twice full sun. 24,000 drawn runs had steady light, and 40,000 had ramps of light, jumps in temperature and failed readings. No step was over the current limit from three seconds after a change.
- 2,000 drawn June days in the simulated shed, with other charging voltages, a plan and creeping shade. None went over the current limit, or blamed shade on a clear roof.
- 15,000 drawn runs of dim, even light that changes at just under the rate that rule 8 allows. None counted a false peak. Another 15,000 had real shade arrive.
- A pump that surges as it starts, which found the bug. Also moonlight, a cover put on a charged battery's panel, small full batteries, and a clock that slips.

### The bug: starting a pump that surges takes the battery over its current limit
**Input.** The simulated shed with one change: its pump draws 12 A for its first second, and then the usual 4 A. Use a 3 A limit, a tail current of 400 mA, the battery at 50%, steady light of 1, 1, 1, and a plan of 00:02 for 1 minute.

**The right answer.** The battery never takes over 3 A. Rule 1 in NOTES.md says that the controller's own starting of the pump never takes it over its limit. With no surge, it takes at most 2.91 A. README.md says that the rule is tested only without a surge, but it also expects the pump to ride through its motor's start, and control/pump.tests gives that start two seconds.

**What it did.** The battery took 4.54 A for one step, at step 1,211, just as the surge ended.

**Other inputs that show it.** Each is over the limit for one step.

| Limit | Surge | The battery took |
|-|-|-|
| 1 A | 12 A for 1 s | 3.14 A |
| 1 A | 12 A for 2 s | 6.56 A |
| 1 A | 12 A, fading evenly to 4 A over 1 s | 1.45 A |
| 3 A | 8 A for 1 s | 4.43 A |
| 3 A | 12 A for 2 s | 7.66 A |
| 10 A | 20 A for 2 s | 10.02 A |

No surge of half a second or less showed it, up to 20 A.

### More on the first review's bug
A shaded panel also drops to its false peak in maintenance, and in milder shade than was seen before. Start at 100% on a June day whose light peaks at 0.15, with the third section at 8% of the other two. In light of over 0.05, the battery spends 20 minutes more than 50 mV under its 13.6 V, and the report counts 5 false peaks. A June day's light is its peak × sin²(π × (hour − 4.75) / 16.5), from hour 4.75 to 21.25.

### For the owner to decide
README.md, NOTES.md or a comment on the call allows each of these, but each could hurt. They're numbered on from the list above, and use its plan.

13. **A small limit can stop the watering for days of clear sun, and never make it up.** With a 500 mA limit, a tail current of 200 mA and the battery at 25%, June days that peak at 1 get no more than 7 seconds of watering until the evening of day 10. The battery is at 89% by the end of day 9. On day 20 it's at 99% and "still needs a fast charge", and 45 minutes are still owed, after nearly 14 hours held at the current limit. With a 1 A limit, three days go unwatered.
14. **One step with a wrong day number loses the day's record so far.** A caller that took the finished day every second, with one such step at 15:00, got a day of one step, and then a day of the last nine hours. The first 15 hours were never handed over. README.md doesn't say that a day that isn't taken at once can be replaced.
15. **Fast-moving cloud costs a clear roof nearly a third of its harvest.** At 30%, even light that slides from 0.1 to 0.5 and back every 20 seconds gives 38.8 Wh of the panel's 56.6 in an hour, all reported as "taking all the panel gave". Every 46 seconds, it gives 41.0, and counts 2 false peaks. README.md warns of such a cost only for shade and the pump.
16. **Under a small limit, most real shade isn't reported.** With a 1 A limit, a tail current of 400 mA and the battery at 45%, let light of 0.15 fall to 0.015 on one section after 90 seconds. A sweep takes the battery from 0.23 A to 0.87 A, and the report says "No sweep found the panel on a false peak." Of the drawn runs that regained over 2 W and a tenth, all said that at 500 mA, 68% at 1 A, 24% at 3 A and 1% at 10 A.
17. **Moonlight runs the converter.** In eight hours of 0.0000025 of full sun, which is about a full moon, it's on for 68 minutes, and the report calls that time "taking all the panel gave". It's within the rule for twilight, but SPEC.md says that the converter stays off in the dark.
