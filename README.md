# solar
A charge controller for one solar panel, one lead-acid battery and a pump, as a Stet package.

It nudges a step-down converter's switching ratio toward more power, and sweeps the whole range every five minutes, because shade makes false peaks. It takes the battery through fast, topping and maintenance charging at temperature-corrected voltages, disconnects the pump when the battery is low, and explains each day's harvest. A control step uses only integers and no heap, and took about 15 ns on a server's processor (bench/main.stet).

## Try it
    stet run demo/main.stet

That runs three June days in a simulated shed, and prints a report for each. This is part of one:

    Day 2: 550.196 Wh from the panel

    Hour         Wh                        Mostly
    09:00    56.089  ##########            taking all the panel gave
    10:00    61.959  ###########           taking all the panel gave
    11:00    85.646  ################      taking all the panel gave
    12:00   104.617  ####################  held at the voltage limit
    13:00    66.495  ############          held at the voltage limit

    Topping began at 12:29, and the charge finished at 16:53.
    9 sweeps moved the panel off a false peak made by shade.
    To protect the battery, the pump was off for 8 h 32 min, first at 00:00.

## Use it
In your own project, with DIR as the path to this folder:

    stet add DIR shed/solar

```stet
import shed/solar { Controller, Settings }
import shed/solar/simulation { Shed }

fn main() {
  var controller = Controller(Settings { max_current: 10_000, tail_current: 1_500 })
  var shed = Shed(battery_percent: 50)
  shed.light = [1.0, 1.0, 0.2]  // A third of the panel is in shade.

  for _ in 0..3_600 * solar.steps_per_second { shed.step(edit controller) }
  Console.print(solar.daily_report(controller.today()))
}
```

Numbers are in millivolts, milliamps, °C and milliwatt-hours. The other [settings](control/settings.stet) default to a 12 V battery's, so check them against its data sheet.

To drive your own hardware, provide the `Board` port, as [simulation.stet](simulation.stet) does. Take **ten steps a second**, since delays and energy are counted in steps.

| Call | What it does |
|-|-|
| `Controller(settings)` | Makes a controller, or fails with `BadSettings`, which says what to change. |
| `tick()` | Reads the `Board`, takes a step, and sets the ratio and the pump's switch. |
| `step(time, reading)` | The same without a port. It returns the ratio, out of 10,000, and the switch. |
| `stage()` | Returns `:fast`, `:topping` or `:maintenance`. |
| `today()`, `take_finished_day()` | Return the record of the day so far, and of the day that has just ended. |
| `solar.daily_report(day)` | Puts a record into words. |

## How good the sensors have to be
Each reading has to be within **8 mV and 8 mA** of the truth.

The report counts a sweep as leaving a false peak only when its gain is more than those errors could explain. They can explain one in two ways:
- They can make one reading look better than another. So the gain has to remain with both readings out by the whole limit.
- They can lead the nudges off an evenly lit panel's only peak, so that the sweep really gains by going back. So the sweep also has to see the ledge that shade makes, where the current levels off as the voltage falls, and then rises again.

Shade that takes only a few tens of milliamps from a section makes too low a ledge to be sure of. The tracker still leaves its false peak, but the report may not count it. A cloud's edge that passes during a sweep can fake a ledge, or hide one.

With worse sensors, don't trust:
- **The count of false peaks.** It may blame shade on a clear roof, or miss real shade.
- **Telling dusk from daylight.** A reading of 10 mA is taken as current from the panel. With noise of 15, the simulated converter ran for a whole hour in 0.0001 of full sun, and the report counts such noise as harvest.
- **That the panel is giving current when a charge finishes,** which goes by the same 10 mA.

The battery's limits and the pump's voltages are only ever as exact as the readings.

## What's proved
These hold for all readings, and all settings that are accepted. They're about what the sensors show, so a burst of sun can take the battery over a limit until the next step sees it.
- **The battery comes first.** The converter is switched off in any step that finds the battery unreadable, outside its temperatures, over `max_current` or `max_voltage`, or more than 200 mV over its stage's corrected voltage. Its ratio is already being lowered once the battery is over that voltage, or within 3% of `max_current`.
- **A cloud doesn't finish a charge.** A charge finishes only from topping, in a step where the panel gives current and the battery is no more than 50 mV under its topping voltage.
- **The converter stays off in the dark.** It's off whenever the panel's voltage isn't above the battery's, and stops after ten seconds without current, whatever the voltage. Unless it's resting after that, it does start when the panel is over 2 V above a battery that has room.
- **A counted false peak had a real gain.** The day's count rises only in a step whose panel power is above the step before's, with any errors of up to 8 mV and 8 mA in both readings. Nor can such errors make three readings of a curve with no ledge pass for one.
- **The hours add up exactly to the day.** Each step's energy goes to the hour that the clock shows, and a fraction of a milliwatt-hour is carried on and not lost.
- **The pump is disconnected** after five seconds of a low or unreadable battery, and is connected after a minute at `pump_on_voltage`.
- **A step always ends,** and never panics or allocates. `tick` gives the board exactly the outputs that the controller chose.

## What's only tested
- Finding the highest peak. In the simulated shed, with a 10 A limit and four patterns of steady light, the harvest is at least 97% of the panel's best, counting the sweeps.
- That an evenly lit panel is never reported as shaded, with sensors inside their limit, in light that's steady or changes by up to 0.003 of full sun a minute, as on a clear June morning.
- That real shade is left and counted, on dull days too, and that sensors inside their limit tell dusk from daylight.
- That the simulated battery is held at its limits, and is never over one for two steps running.
- That the stages advance, and their delays, including the five unbroken minutes that end a charge.
- That the pump rides through its motor's start, and stays off until the battery has recovered.
- The report's text, including that its printed figures add up, and which settings are refused.

It has never driven real hardware. [NOTES.md](NOTES.md) has the finer rules.
