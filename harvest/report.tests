import ../control/stages { Stage }
import ../control/units { Microwatts }
import ./meter { Entry, Meter, Time }

test time_span {
  1      => "1 s"
  600    => "1 min"
  35_700 => "1 h 00 min"
  75_000 => "2 h 05 min"
}

test "a report explains the day" {
  var meter = Meter.new()
  spells = [
    (300, 1_200, Entry { power: 0, activity: :dark, is_pump_allowed: false }),
    (540, 18_000, Entry { power: 60_010_000, activity: :tracking }),
    (590, 1, Entry { power: 0, activity: :tracking, left_false_peak: true }),
    (595, 30, Entry { power: 0, activity: :no_reading }),
    (600, 36_000, Entry { power: 120_000_000, activity: :current_limit }),
  ]
  for (minute, steps, entry) in spells {
    for _ in 0..steps { meter.record(Time { day: 3, minute }, entry) }
  }

  text = of(meter.today)
  expect text.lines().filter(line => not line.ends_with("controller not running")).join("\n") == """
    Day 3: 150.005 Wh from the panel

    Hour         Wh                        Mostly
    05:00     0.000                        too dark
    09:00    30.005  #####                 taking all the panel gave
    10:00   120.000  ####################  held at the current limit

    Where the time went:
            2 min  too dark
           30 min  taking all the panel gave
       1 h 00 min  held at the current limit
              3 s  sensors not answering

    The battery still needs a fast charge.
    1 sweep moved the panel off a false peak made by shade.
    To protect the battery, the pump was off for 2 min, first at 05:00.
    """
}

test "a report names the limit that held the harvest back, and says if the pump stayed on" {
  (activity, words) = each(
    (Activity.voltage_limit, "held at the voltage limit"),
    (Activity.temperature_limit, "battery too hot or cold"),
  )
  var meter = Meter.new()
  meter.record(Time { day: 1, minute: 0 }, Entry { power: 0, activity })
  text = of(meter.today)
  expect text.lines()[3].ends_with(words) and text.ends_with("The pump stayed connected.")
}

// Yesterday ended in the stage `before`. Each of today's comes with the minute on the clock.
fn summary_after(before: Stage, stages: [(Stage, MinuteOfDay)]) -> Text {
  var meter = Meter.new()
  entry = Entry { power: 0, activity: :dark, stage: before }
  meter.record(Time { day: 0, minute: 0 }, entry)
  for (stage, minute) in stages {
    meter.record(Time { day: 1, minute }, Entry { ..entry, stage })
  }

  charge_summary(meter.today)
}

test "a report says how far the charge got, counting from where yesterday left it" {
  expect summary_after(:fast, [(:topping, 60), (:maintenance, 120)])
    == "Topping began at 01:00, and the charge finished at 02:00."
  expect summary_after(:fast, [(:topping, 60), (:fast, 120)])
    == "Topping began at 01:00, but the charge didn't finish."
  expect summary_after(:topping, [(:topping, 60), (:maintenance, 120)])
    == "The charge finished at 02:00."
  expect summary_after(:topping, [(:topping, 60)]) == "The battery is still being topped up."
  expect summary_after(:maintenance, [(:maintenance, 60)])
    == "The battery was already charged, and stayed on maintenance."
  expect summary_after(:topping, [(:maintenance, 60), (:fast, 120), (:topping, 180)])
    == "A charge finished at 01:00, and topping began again at 03:00."
}

test "putting the clock back an hour during topping doesn't invent a second charge" {
  expect summary_after(:fast, [(:topping, 750), (:maintenance, 695)])
    == "Topping began at 12:30, and the charge finished at 11:35."
}

test "a charge is told in the order that it happened, whatever the clock showed" (
  first: MinuteOfDay,
  second: MinuteOfDay,
  third: MinuteOfDay,
) {
  expect summary_after(:fast, [(:topping, first), (:maintenance, second), (:topping, third)])
    == "Topping began at {clock_time(first)}, and the charge finished at {clock_time(second)}."
  expect summary_after(:fast, [(:maintenance, first), (:topping, second), (:maintenance, third)])
    == "A charge finished at {clock_time(first)}, and topping began again at {clock_time(second)}."
}

fn printed_energy(line: Str, column: Int) -> Int {
  line.words().get(column)?.replace(".", "").to_int() else panic("no energy in {line}")
}

test "the printed hours add up to the printed day" (steps: List<(MinuteOfDay, Microwatts)>) {
  var meter = Meter.new()
  for (minute, power) in steps {
    meter.record(Time { day: 1, minute }, Entry { power, activity: :tracking })
  }

  text = of(meter.today)
  lines = text.lines()
  expect printed_energy(lines[0], 2) == meter.today.energy
  expect lines[3..27].sum(line => printed_energy(line, 1)) == meter.today.energy
}

test exact_time_span {
  0         => "0 min 0.0 s"
  599       => "0 min 59.9 s"
  600       => "1 min 0.0 s"
  1_727_999 => "2879 min 59.9 s"
}

test "with a plan, a report gives the six times, and doesn't say that the pump stayed connected" {
  (is_pump_allowed, protection) = each(
    (true, "The pump was never off to protect the battery."),
    (false, "To protect the battery, the pump was off for 1 s, first at 00:00."),
  )
  watering_steps = WateringSteps {
    owed_before: 27_000,
    planned: 108_000,
    on_time: 6_049,
    made_up: 11_951,
    given_up: 9_001,
    still_owed: 107_999,
  }

  var meter = Meter.new()
  entry = Entry { power: 0, activity: :dark, is_pump_allowed }
  meter.record(Time { day: 1, minute: 0 }, entry)
  meter.record_watering(watering_steps)
  expect of(meter.today).cut_text("1 s  too dark\n\n").1 == """
    Watering:
         45 min 0.0 s  owed from before
        180 min 0.0 s  planned
         10 min 4.9 s  watered on time
        19 min 55.1 s  made up
         15 min 0.1 s  given up
       179 min 59.9 s  still owed

    The battery still needs a fast charge.
    No sweep found the panel on a false peak.
    {protection}
    """
}
