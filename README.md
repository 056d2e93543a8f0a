# solar
A charge controller for one solar panel, one lead-acid battery and a pump, as a Stet package.

It nudges a step-down converter's switching ratio toward more power, and sweeps the whole range every five minutes, because shade makes false peaks. It takes the battery through fast, topping and maintenance charging at temperature-corrected voltages, waters to a daily plan that can be put off after rain, disconnects the pump when the battery is low, and explains each day's harvest. A control step uses only integers and no heap, and took about 360 instructions, or 25 ns on a busy server (bench/main.stet). A plan adds about half as much again.

## Try it
    stet run demo/main.stet

That runs three June days in a simulated shed, with 90 minutes of watering planned at 05:00 and at 20:00, and prints a report for each. This is part of one:

    Day 2: 724.842 Wh from the panel

    Hour         Wh                        Mostly
    10:00    61.920  #########             taking all the panel gave
    11:00    85.628  #############         taking all the panel gave
    12:00   125.092  ####################  taking all the panel gave
    13:00    83.574  #############         held at the voltage limit
    14:00    77.090  ############          held at the voltage limit

    Watering:
       119 min 13.2 s  owed from before
        180 min 0.0 s  planned
         90 min 0.0 s  watered on time
        180 min 0.0 s  made up
        29 min 13.2 s  given up
          0 min 0.0 s  still owed

    Topping began at 12:29, and the charge finished at 17:00.
    9 sweeps moved the panel off a false peak made by shade.
    To protect the battery, the pump was off for 8 h 32 min, first at 00:00.

## Use it
In your own project, with DIR as the path to this folder:

    stet add DIR shed/solar

```stet
import shed/solar { Controller, Settings }
import shed/solar/simulation { Shed }

fn main() {
  var controller = Controller(Settings { max_current: 10_000, tail_current: 1_500 })
  var shed = Shed(battery_percent: 50)
  shed.light = [1.0, 1.0, 0.2]  // A third of the panel is in shade.

  for _ in 0..3_600 * solar.steps_per_second { shed.step(edit controller) }
  Console.print(solar.daily_report(controller.today()))
}
```

Numbers are in millivolts, milliamps, °C and milliwatt-hours. The other [settings](control/settings.stet) default to a 12 V battery's, so check them against its data sheet.

To drive your own hardware, provide the `Board` port, as [simulation.stet](simulation.stet) does. Take **ten steps a second**, since delays and energy are counted in steps. The battery's current and the idle panel's voltage have to settle within a step, and one unit of ratio has to change it by well under 128 mA, or it can overshoot a small limit and trip the converter. The simulated 200 W panel gives about 60.

**The pump's starting surge has to be over within two seconds.** The converter holds back for about that long whenever the controller switches the pump on, as it does at its first step if there's no plan. A longer surge, or one that a separate timer starts, can take the battery over its current limit for a step as it ends. The simulated pump has none unless you set one, as in `shed.pump_surge = simulation.Surge { amps: 12.0, steps: 20 }`.

To finish its charge, a full battery has to take at least 10 mA at its topping voltage. One that takes less, and draws under 10 mA from the panel, stays in topping past `max_topping_minutes` for as long as that lasts.

| Call | What it does |
|-|-|
| `Controller(settings)` | Makes a controller, or fails with `BadSettings`, which says what to change. It leaves the pump's switch on unless the battery is low. |
| `Controller.with_plan(settings, waterings)` | Makes one whose switch is on only to water. It can also fail with `BadPlan`. |
| `delay_for_rain(hours)` | Puts off watering for 0 to 72 whole hours. Any other length, or a controller without a plan, fails with `BadRainDelay` and changes nothing. |
| `tick()` | Reads the `Board`, takes a step, and sets the ratio and the pump's switch. |
| `step(time, reading)` | The same without a port. It returns the ratio, out of 10,000, and the switch. Set the ratio first. |
| `stage()` | Returns `:fast`, `:topping` or `:maintenance`. |
| `today()`, `take_finished_day()` | Return the record of the day so far, and of the day that has just ended. **A finished day is lost if another ends before it's taken,** which one wrong day number can do in two steps. |
| `solar.daily_report(day)` | Puts a record into words. |

## Water to a plan
```stet
import shed/solar { Controller, Settings, Watering }
import shed/solar/simulation { Shed }

fn main() {
  plan = [Watering { start: 6 * 60, minutes: 30 }, Watering { start: 20 * 60, minutes: 15 }]
  var controller = Controller.with_plan(Settings { max_current: 10_000, tail_current: 1_500 }, plan)
  var shed = Shed(battery_percent: 50)
  shed.is_watering = true  // The pump runs whenever its switch is on.

  for _ in 0..7 * 3_600 * solar.steps_per_second { shed.step(edit controller) }
  Console.print(solar.daily_report(controller.today()))
}
```

A plan has one to four daily waterings, in any order, and `start` is in minutes after midnight. Each lasts at least a minute, and they can't overlap or run past midnight. Take away any separate timer, since one that stops the pump in sunshine overloads the battery for a step.

A watering falls due at the day's first step whose clock shows its starting minute. So setting the clock back doesn't repeat it that day, and **it's skipped if the controller never sees that minute**. A skipped one is neither planned nor owed. Once it's due, a watering lasts its whole length whatever the clock does, after any that's under way.

Any change of the day's number begins a new day, even a wrong one. But **a watering never falls due within 12 hours of when it last did,** counted in steps, in a rain delay or not. One that would is skipped for that day, is neither planned nor owed, and doesn't restart the 12 hours. A restart forgets them.

The battery's protection always wins. What it prevents is owed, up to the length of one day's plan, and the rest is given up. A restart forgets what's owed.

Making up begins after five unbroken minutes of spare sun with the pump off. Sun is spare when the battery is within its temperatures and no more than 50 mV under its stage's corrected voltage, and the panel is over 2 V above it. A try stops when nothing is owed, a planned watering begins, the protection disconnects the pump, or 60 seconds in all of its readings have failed or shown the battery discharging. So sun that's too weak for the pump makes up a minute at a time.

The day's record has the report's six times in `watering_steps`, in tenths of a second.

## Put off watering after rain
Add this after the loop above, where the shed's clock shows 07:00:

```stet
controller.delay_for_rain(hours: 24)
for _ in 0..14 * 3_600 * solar.steps_per_second { shed.step(edit controller) }
```

The pump doesn't run at 20:00, and the report of the day so far ends:

    Rain put off watering for 14 h 00 min, first at 07:00.

A delay begins at the next step, and lasts its hours in steps, across midnight and whatever the clock does. A new one replaces what's left of the old, so 0 ends it. Of several asked for between two steps, only the last that's accepted counts. A restart forgets it.

When it begins, the pump stops, and the rest of any watering that's under way or waiting is dropped, without counting as planned. **What was owed is counted as given up,** and ending the delay early doesn't bring it back. A watering that falls due in a delay is skipped whole for that day, and is neither planned nor owed. Charging and the battery's protection carry on.

The day's record has its time under a delay in `rain_delay_steps`, in tenths of a second, and the first minute of that in `rain_delay_from`.

## What a current limit costs
The controller aims 3% or 128 mA under `max_current`, whichever is more, and sweeps more slowly the nearer it is to that. So a small limit costs more of the harvest. This is a first quarter of an hour in steady shade, with each section at 2% to 120% of full sun, as a share of the most that the panel and the limit allow:

| `max_current` | Worst of 6,000 drawn patterns | Tested to be at least |
|-|-|-|
| 10 A | 95% | 94% |
| 3 A | 88% | 86% |
| 1 A | 75% | 73% |
| 500 mA | 62% | 58% |

A section that's covered over gives under 10 mA, so a sweep may run for five minutes without current to get past it. With two sections covered, that takes about three minutes at 500 mA, and has to be done again whenever brightening light trips the converter or a reading fails. An hour of sun then gave 31 Wh at 10 A, 10.8 at 1 A and 4.5 at 500 mA. With thin cloud for three minutes in every six, it gave 23, 7.4 and 2.2. Between sweeps, a cloud can still leave such a panel ten seconds without current, which costs a minute's rest and another crossing.

A long sweep that finds nothing is taken for twilight. The next waits until the idle panel's voltage rises by over 200 mV, or for up to an hour, and the report counts most of that wait as too dark.

## What five minutes between sweeps cost
Shade or a pump that changes faster than that can cost much of the harvest, sometimes over half. It puts the panel back on a false peak sooner than the sweeps can leave it.

The sweeps themselves take the power away for a while, so a nearly full battery dips. If the panel's best is less than about a tenth over what holds the battery at its voltage, it can take minutes to recover from each, and the charge may have to finish by `max_topping_minutes`.

## How good the sensors have to be
Each reading has to be within **8 mV and 8 mA** of the truth.

The report counts a sweep as leaving a false peak only when its gain is more than those errors could explain. They can explain one in two ways:
- They can make one reading look better than another. So the gain has to remain with both readings out by the whole limit.
- They can lead the nudges off an evenly lit panel's only peak, so that the sweep really gains by going back. So the sweep also has to see the ledge that shade makes, where the current levels off as the voltage falls, and then rises again.

Shade that takes only a few tens of milliamps from a section makes too low a ledge to be sure of. The tracker still leaves its false peak, but the report may not count it. Nor does it count a gain under a sixteenth. A sweep that sees a cloud arrive isn't counted. A cloud that only lifts can still fake a ledge, mostly in the slow sweeps of a small limit.

With worse sensors, don't trust:
- **The count of false peaks.** It may blame shade on a clear roof, or miss real shade.
- **Telling dusk from daylight.** A reading of 10 mA is taken as current from the panel. With noise of 15, the simulated converter ran for a whole hour in 0.0001 of full sun, and the report counts such noise as harvest.
- **That the panel is giving current when a charge finishes,** which goes by the same 10 mA.

The battery's limits and the pump's voltages are only ever as exact as the readings.

## What's proved
These hold for all readings, clock changes and rain delays, and all settings and plans that are accepted. They share three limits:
- They go by what the sensors show. So the battery can be over a limit until the next step sees it, as when the light rises or a separate timer stops the pump.
- They count time in steps, and don't hold across a restart. A new controller has no rain delay, owes nothing, remembers no watering, begins a new charge, and allows the pump again.
- With a plan, they say when the pump has to be off, and that its record adds up. **That a plan waters at all is only tested,** whether on time, to make up, or after rain.

### Charging
- **The battery comes first.** The converter is switched off in any step that finds the battery unreadable, outside its temperatures, over `max_current` or `max_voltage`, or more than 200 mV over its stage's corrected voltage. Its ratio is already being lowered once the battery is over that voltage, or within 3% of `max_current`.
- **A cloud doesn't finish a charge.** A step counts towards one only if the battery is within its temperatures and no more than 50 mV under its topping voltage. One such step with the converter on and 10 mA from the panel begins topping. Only two things finish the charge, and either does, unless the battery has been under its recharge voltage on the way:
  - Five unbroken minutes of such steps, with the converter on, 10 mA from the panel, and no more than the tail current.
  - `max_topping_minutes` of such steps since topping began, once one finds the converter on and 10 mA from the panel or into the battery.
- **The converter stays off in the dark.** It's off whenever the panel's voltage isn't above the battery's. It also stops after ten seconds with under 10 mA from the panel, or five minutes in a sweep. In an hour with no reading of 10 mA, and the idle panel steady to within 200 mV, at most 15 minutes of readings find it on, or 20 if any of that hour's fail.
- **It starts in the light,** when the panel is over 2 V above a battery that's clear of its limits. A rest puts that off for at most a minute of readings.

### Sweeps
Which ratio a sweep goes back to is only tested, and so is staying on the highest peak.
- **Sweeps keep coming.** The way back from one takes under 16 minutes. Within five minutes and three steps of getting back, the converter is switched off for the next. A battery at a limit can put that off, but only until it has been clear for ten seconds.
- **Every start is a sweep of the whole range.** It begins with the panel no lower than its idle voltage, and its ratio rises by at most about 3% a step. Only a limit, a failed reading, want of light, switching the pump off or the allowance for its surge ends it early.
- **The ratio doesn't leap.** Once the converter has run for three seconds, its ratio is never more than about 3% above its highest of the last three.
- **A counted false peak had a ledge, and a real gain.** The day's count rises at most once for each sweep, and only if that sweep's readings show a ledge, and the panel's power has just risen. Errors of up to 8 mV and 8 mA can't fake that rise, or put a ledge in a curve that has none. Changing light can do both. That the count ever rises is only tested.

### The pump
- **The protection disconnects the pump** after five seconds of a low or unreadable battery, or once such readings are five seconds ahead of the others, and only ever on such a reading. It allows the pump again after an unbroken minute at `pump_on_voltage`. If no reading showed a low battery, among those that counted towards disconnecting it or any since, a minute at `pump_off_voltage` is enough. Nothing less is. No plan overrides that, and without a plan the switch is on whenever it's allowed.
- **The pump's current isn't left to the battery.** Any step that switches the pump off switches a running converter off too. `tick` sets the converter first, but that order is neither proved nor tested.
- **The converter holds back while the pump may surge.** For at least two seconds after the controller switches the pump on, and at most three, a running converter is switched off in any step that finds the panel giving more power than the battery alone has room for. That this keeps the battery under its limit is only tested.
- **The watering adds up.** At every step, the record's owed from before plus planned is exactly its watered on time, made up, given up and still owed together. The switch has been on for exactly the time watered on time and made up, and each day begins owing what the last still owed.
- **What a wrong clock can add is limited.** In any 12 hours of steps, no more is recorded as planned than what was already due, and one of each watering whose starting minute the clock showed.
- **Making up draws on the battery for at most a minute a try.** No more than 60 seconds of a try's readings fail or show it discharging, and every try follows five unbroken minutes of spare sun with the pump off.
- **The pump's switch is off at every step of a rain delay,** and no watering is left owed or waiting. A delay that isn't replaced is recorded for exactly its hours from the next step, whatever the clock does.
- **A rain delay is accepted just when there's a plan and it's 0 to 72 hours.** Until the next step, asking changes only how much delay is left. A refusal changes nothing.

### Every step
- **The hours add up exactly to the day.** Each step's energy goes to the hour that the clock shows, and a fraction of a milliwatt-hour is carried on and not lost.
- **A step always ends,** and never panics or allocates. The report and the simulated shed never panic either.
- **`tick` takes one step** on the board's time and reading, and gives the board exactly the outputs that the controller chose. Your own `Board` isn't covered: if it panics or hangs, the converter and the pump stay as they were.

The rules about runs of steps are in [proved.stet](proved.stet).

## What's only tested
- Finding the highest peak. In the simulated shed, with a 10 A limit and four patterns of steady light, the harvest is at least 97% of the panel's best, counting the sweeps. Drawn shade gives the shares above, and from 1 A up its best minute is within 5% of what the controller aims for. With one section in 40% of full sun or more, and the others down to 0.01%, it gets within 10% of that inside an hour.
- That a sweep does get past covered sections, in thin cloud, after twilight or thick cloud, and after failed readings in its first five minutes, and that the crossing isn't reported as too dark.
- That an evenly lit panel is never reported as shaded, with sensors inside their limit, in light that's steady or changes by up to 0.003 of full sun a minute, as on a clear June morning. The proof stops at the shape of the curve, and doesn't cover light that changes.
- That a cloud which arrives once a sweep is past the peak isn't reported as shade.
- That real shade is left and counted, on dull days too, and that sensors inside their limit tell dusk from daylight.
- That the simulated battery is held at its limits, is never over its current limit in steady light, and is never over a limit for two steps running.
- That in drawn steady shade, with a quarter more power than a full battery needs, its charge finishes. In the half hour from the start of topping, it's over 50 mV under its stage's voltage for at most a minute.
- That three seconds after the light or the watering changes, none of the controller's own moves takes the battery over its current limit, with covered sections and a nearly full battery too.
- That a false peak is still left when a pump or passing shade brings the battery to its limit every few minutes.
- That a simulated battery that's called charged is at least 97% full, in drawn cloud at 25 °C.
- That a minute under the recharge voltage begins a new fast charge, and nothing less does.
- When a watering falls due and how long it lasts, what's owed or given up, what a rain delay or the 12 hours skip, and when making up begins and ends. These are compared with a [plain model](watering_model.tests), on drawn plans, readings and clock changes, with and without delays.
- That the controller's own starting and stopping of the pump, for rain too, never takes the simulated battery over its current limit. The simulated pump draws 4 A, and its starts are tried with drawn surges of up to 60 A and two seconds.
- That the pump rides through its motor's start.
- The report's text, including that its printed figures add up, and which settings and plans are refused.

It has never driven real hardware. [NOTES.md](NOTES.md) has the finer rules.
