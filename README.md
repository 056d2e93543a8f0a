# solar
This Stet package is a charge controller for one solar panel, one lead-acid battery and a watering pump. Your program gives it the sensors' readings ten times a second, and it sets a step-down converter's switching ratio and the pump's switch.

It nudges the ratio toward more power, and sweeps the whole range every five minutes, because shade makes false peaks. It takes the battery through fast, topping and maintenance charging, waters to a daily plan, disconnects the pump when the battery is low, and explains each day's harvest. It comes with a simulated shed. Read its [limits](#limits) before you connect a real one.

## Charge a battery
Start a project in an empty folder and add the package, with DIR as the path to this one. In a project that you already have, leave out the first line.

    echo "stet 2" > package.stet
    stet add DIR shed/solar

Save this as main.stet, and run it with `stet run main.stet`. It charges the shed's battery for an hour.

```stet
import shed/solar { Controller, Settings }
import shed/solar/simulation { Shed }

fn main() {
  var controller = Controller(Settings { max_current: 10_000, tail_current: 1_500 })
  var shed = Shed(battery_percent: 50)
  shed.light = [1.0, 1.0, 0.2]  // Each of the panel's three sections gets this share of full sun.

  for _ in 0..3_600 * solar.steps_per_second { shed.step(edit controller) }
  Console.print(solar.daily_report(controller.today()))
}
```

Its report begins like this:

    Day 1: 124.829 Wh from the panel

    Hour         Wh                        Mostly
    00:00   124.826  ####################  taking all the panel gave
    01:00     0.003                        taking all the panel gave

Numbers are in millivolts, milliamps, °C and milliwatt-hours. `max_current` is the most that the battery may take, and a full one takes no more than `tail_current`. The other [settings](control/settings.stet) default to a 12 V battery's, so check them against its data sheet.

To see three June days with watering, run `stet run demo/main.stet` in this folder.

## Water to a plan
Without a plan, the pump's switch stays on unless the battery's protection forbids it. With one, it's on only to water. A plan has one to four daily waterings, and each `start` is in minutes after midnight.

```stet
import shed/solar { Controller, Settings, Watering }
import shed/solar/simulation { Shed }

fn main() {
  plan = [Watering { start: 6 * 60, minutes: 30 }, Watering { start: 20 * 60, minutes: 15 }]
  var controller = Controller.with_plan(Settings { max_current: 10_000, tail_current: 1_500 }, plan)
  var shed = Shed(battery_percent: 50)
  shed.is_watering = true  // The pump runs whenever its switch is on.

  for _ in 0..7 * 3_600 * solar.steps_per_second { shed.step(edit controller) }
  controller.delay_for_rain(hours: 24)
  for _ in 0..14 * 3_600 * solar.steps_per_second { shed.step(edit controller) }
  Console.print(solar.daily_report(controller.today()))
}
```

The pump runs at 06:00 but not at 20:00, and the report ends like this:

    Rain put off watering for 14 h 00 min, first at 07:00.

Watering that the protection prevents is owed, up to one day's plan, and the rest is given up. What's owed is made up when there's sun to spare. A rain delay stops the pump, skips the waterings that fall due in it, and gives up what was owed.

## Drive your own hardware
Provide the `Board` port, as [simulation.stet](simulation.stet) does, and call `tick` **ten times a second**, since delays and energy are counted in steps.

| Call | What it does |
|-|-|
| `Controller(settings)` | Makes a controller, or fails with `BadSettings`, which says what to change. |
| `Controller.with_plan(settings, waterings)` | Makes one with a plan. It can also fail with `BadPlan`. |
| `tick()` | Reads the `Board`, takes a step, and sets the ratio and then the pump's switch. |
| `step(time, reading)` | Takes a step without a port, and returns the ratio, out of 10,000, and the switch. Set the ratio first. |
| `delay_for_rain(hours)` | Replaces any earlier delay, so 0 ends one. It can fail with `BadRainDelay`. |
| `stage()` | Returns `:fast`, `:topping` or `:maintenance`. |
| `today()`, `take_finished_day()` | Return the [record](harvest/meter.stet) of the day so far, and of the day that has just ended. Its lengths of time are in steps. |
| `solar.daily_report(day)` | Puts a record into words. |

## What's proved
These rules hold for all readings, clock changes and rain delays, and all settings and plans that are accepted. They go by what the sensors show. Their claims are in [solar.stet](solar.stet) and [proved.stet](proved.stet), and [NOTES.md](NOTES.md) has the finer rules.

- **The battery comes first.** The converter is switched off in any step that finds the battery unreadable, outside its temperatures, over `max_current` or `max_voltage`, or more than 200 mV over its stage's temperature-corrected voltage. Its ratio is already falling once the battery is over that voltage, or within 3% of `max_current`.
- **A cloud doesn't finish a charge.** Time counts only while the battery is within its temperatures, and no more than 50 mV under its topping voltage. Finishing takes five unbroken minutes of that at no more than the tail current, or `max_topping_minutes` in all, and current has to be flowing.
- **The converter stays off in the dark.** It's off whenever the panel's voltage isn't above the battery's, and stops after ten seconds with under 10 mA from the panel, or five minutes in a sweep. In an hour of steady twilight, at most 15 minutes of readings find it on, or 20 if any fail.
- **It starts in the light,** when the panel is over 2 V above a battery that's clear of its limits. A rest puts that off for at most a minute of readings.
- **Sweeps keep coming.** Every start is a sweep up the whole range, in moves of at most about 3%. Only a limit, a failed reading, want of light, or the pump's start or stop ends one early. The next is due within about five minutes of getting back, though a battery at a limit can put it off.
- **A counted false peak had a ledge, and a real gain.** The ledge is where a sweep's current levels off and then rises again, as it does under shade. Sensor errors of up to 8 mV and 8 mA can fake neither.
- **The protection forbids the pump** after five seconds of low or failed readings, and no plan overrides that. It allows the pump again only after an unbroken minute at `pump_on_voltage`, or at `pump_off_voltage` if the readings only failed.
- **The converter gives way to the pump's switch.** Switching the pump off switches a running converter off too. For two to three seconds after the pump is switched on, so does any reading of more power than the battery alone has room for.
- **The watering adds up.** What was owed from before plus what's planned is exactly what's watered on time, made up, given up and still owed. The switch has been on for exactly the time watered on time and made up.
- **A wrong clock can't keep adding waterings.** In any 12 hours, no more is planned than what was already due, and one of each watering.
- **Making up draws on the battery for at most a minute a try,** and each try follows five unbroken minutes of spare sun with the pump off.
- **A rain delay lasts exactly its hours,** unless it's replaced, and the pump is off at every step of it. It's accepted just when there's a plan and it's 0 to 72 hours, and a refusal changes nothing.
- **The hours' energy adds up exactly to the day's,** and no fraction is lost.
- **A step always ends, and never panics or allocates.** `tick` gives the board exactly the outputs that the step chose. The report and the simulated shed never panic either.

## What's only tested
Most of these tests run in the simulated shed, and are in [tests/](tests).

- The controller finds the highest peak and stays there, in drawn shade and past covered sections. With a 10 A limit, it gets at least 97% of the panel's best in four patterns of steady light.
- Real shade is counted, on dull days too. Even light that's steady or changes slowly isn't, and nor is a cloud that arrives once a sweep is past the peak.
- The battery is never over a limit for two steps running. The controller's own moves never take it over its current limit once the light and the watering have been steady for three seconds. Nor does starting or stopping the pump, with surges of up to 60 A.
- A full battery is held at its voltage and finishes its charge, in shade that leaves a quarter more power than it needs. One that's called charged is at least 97% full, in drawn cloud at 25 °C. Running it down begins a new fast charge.
- **A plan does water,** on time, to make up and after rain. The proofs say only when the pump has to be off and that its record adds up, so the rest is compared with a [plain model](watering_model.tests).
- The pump rides through its motor's start, sensor noise isn't taken for daylight, and `tick` sets its two outputs in order.
- The report's text is right, its printed figures add up, and bad settings and plans are refused.

A step uses only integers. It was measured at about 360 instructions, or 540 with a plan, and [bench/main.stet](bench/main.stet) times it.

## Limits
### Hardware
- **The package has never driven real hardware.** If your `Board` panics or hangs, the converter and the pump stay as they were.
- Each reading has to be within **8 mV and 8 mA** of the truth. Worse sensors can miscount false peaks, pass dusk off as daylight and harvest, or finish a charge with no current flowing. The battery's limits and the pump's voltages are only as exact as the readings.
- The battery's current and the idle panel's voltage have to settle within a step. One unit of ratio has to change that current by well under 128 mA, or it can overshoot a small limit. The simulated 200 W panel gives about 60.
- The pump's starting surge has to be over within **two seconds**. The simulated pump has none unless you set `shed.pump_surge`.

### The battery
- It can be over its current limit for one step when the light leaps, a longer surge ends, or a separate timer starts or stops the pump. So use a plan in place of a timer.
- A cold, nearly full battery can pass `max_voltage` by a few millivolts for one step, even in steady light.
- Each sweep takes the power away for a while. If the panel has under about a tenth to spare, a nearly full battery can dip for minutes, and its charge may finish only by `max_topping_minutes`.
- A full battery that takes under 10 mA, and draws under 10 mA from the panel, stays in topping for as long as that lasts.

### The harvest
- Shade or a pump that changes faster than the sweeps come can cost over half of the harvest. Even light that slides up and down every 20 seconds can cost nearly a third.
- A sweep can take minutes to get past covered sections, and about three with two covered at 500 mA. A failed reading, brightening light or a cloud can make it start again.
- A long sweep that finds nothing is taken for twilight. The next may wait for up to an hour, and the report calls most of that too dark.
- With two sections wholly dark and a nearly full battery, sunshine can be called too dark, and give nothing.
- Moonlight runs the converter as twilight does.
- A small current limit costs more of the harvest, since the controller aims 3% or 128 mA under it, whichever is more, and sweeps slowly near that. This table gives a first quarter of an hour in steady shade, as a share of the most that the panel and the limit allow.

| `max_current` | Worst of 6,000 drawn patterns | Tested to be at least |
|-|-|-|
| 10 A | 95% | 94% |
| 3 A | 88% | 86% |
| 1 A | 75% | 73% |
| 500 mA | 62% | 58% |

### Reports of shade
- Shade that's there when the converter starts isn't reported, and nor is most shade under a small current limit.
- Shade that takes only a few tens of milliamps from a section may not be counted, and a gain under a sixteenth never is. The controller still leaves those false peaks.
- Light that changes quickly, such as a lifting cloud, can be reported as shade, mostly in the slow sweeps of a small limit.

### Watering, the clock and restarts
- With a 500 mA limit, a battery at 25% can go nine clear days without watering.
- Sun that's too weak for the pump makes up what's owed a minute at a time, with a start for each.
- **A watering is skipped if the controller never sees its starting minute,** and is neither planned nor owed. So the spring clock change skips one in the lost hour.
- **A finished day is lost if another ends before it's taken,** which one wrong day number can do in two steps.
- **A restart forgets everything,** and no proof holds across one. It loses the day's record, any rain delay, what's owed, the rest of a watering that's under way, and when each last fell due. It begins a new fast charge, and allows the pump again.
