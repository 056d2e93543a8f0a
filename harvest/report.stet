// Explains a day's harvest in words.

import ../control/scheduler { WateringSteps }
import ../control/units { MinuteOfDay, steps_per_minute, steps_per_second }
import ./meter { Activity, Day, MilliwattHours }

const bar_width = 20

table describe(activity: Activity) -> Str {
  :dark              => "too dark"
  :tracking          => "taking all the panel gave"
  :current_limit     => "held at the current limit"
  :voltage_limit     => "held at the voltage limit"
  :temperature_limit => "battery too hot or cold"
  :no_reading        => "sensors not answering"
}

pub fn of(day: Day) -> Text {
  var text = "Day {day.number}: {watt_hours(day.energy)} Wh from the panel\n"
  text.add("\nHour         Wh  {"".pad_end(bar_width)}  Mostly\n")
  for hour in 0..24 { text.add("{hour_row(day, hour)}\n") }

  text.add("\nWhere the time went:\n")
  for activity in Activity.all {
    var steps = 0
    for counts in day.hourly_steps { steps += counts[Int(activity)] }
    if steps > 0 {
      text.add("{time_span(steps).pad_start(13)}  {describe(activity)}\n")
    }
  }

  if day.watering_steps is some(steps) { text.add(watering_table(steps)) }
  text.add("\n{charge_summary(day)}\n{shade_summary(day)}\n{pump_summary(day)}")
  if rain_summary(day) is some(line) { text.add("\n{line}") }
  text
}

fn hour_row(day: Day, hour: Size) -> Text {
  require hour < 24

  energy = day.hourly_energy[hour]
  most_energy = day.hourly_energy.max() else 0
  bar = if most_energy == 0 { "" } else { "#".repeat(energy * bar_width / most_energy) }
  reason = main_activity(day, hour).map(describe) else "controller not running"
  "{clock_time(hour * 60)} {watt_hours(energy).pad_start(9)}  {bar.pad_end(bar_width)}  {reason}"
}

fn main_activity(day: Day, hour: Size) -> Activity? {
  require hour < 24

  counts = day.hourly_steps[hour]
  activity = try Activity.all.max_by(each => counts[Int(each)])
  if counts[Int(activity)] > 0 { activity } else { none }
}

fn watering_table(watering: WateringSteps) -> Text {
  rows = [
    (watering.owed_before, "owed from before"),
    (watering.planned, "planned"),
    (watering.on_time, "watered on time"),
    (watering.made_up, "made up"),
    (watering.given_up, "given up"),
    (watering.still_owed, "still owed"),
  ]

  var text = "\nWatering:\n"
  for (steps, label) in rows {
    text.add("{exact_time_span(steps).pad_start(17)}  {label}\n")
  }

  text
}

fn charge_summary(day: Day) -> Text {
  match (day.topping_began, day.charge_finished) {
    (some(began), some(finished)) if not day.finished_before_topping =>
      "Topping began at {clock_time(began)}, and the charge finished at {clock_time(finished)}."
    (some(began), some(finished)) =>
      "A charge finished at {clock_time(finished)}, and topping began again at {clock_time(began)}."
    (some(began), none) => "Topping began at {clock_time(began)}, but the charge didn't finish."
    (none, some(finished)) => "The charge finished at {clock_time(finished)}."
    (none, none) => match day.stage {
      :fast => "The battery still needs a fast charge."
      :topping => "The battery is still being topped up."
      :maintenance => "The battery was already charged, and stayed on maintenance."
    }
  }
}

fn shade_summary(day: Day) -> Text {
  if day.false_peaks == 0 { return "No sweep found the panel on a false peak." }
  "{day.false_peaks.with_noun("sweep", "sweeps")} moved the panel off a false peak made by shade."
}

fn pump_summary(day: Day) -> Text {
  from = day.pump_off_from else {
    if day.watering_steps is none { return "The pump stayed connected." }
    return "The pump was never off to protect the battery."
  }

  length = time_span(day.pump_off_steps)
  "To protect the battery, the pump was off for {length}, first at {clock_time(from)}."
}

fn rain_summary(day: Day) -> Text? {
  from = try day.rain_delay_from
  "Rain put off watering for {time_span(day.rain_delay_steps)}, first at {clock_time(from)}."
}

// Shows every digit that the meter keeps, since rounded hours wouldn't add up to the rounded day.
fn watt_hours(energy: MilliwattHours) -> Text { "{energy / 1_000}.{(energy % 1_000).zero_pad(3)}" }

fn clock_time(minute: MinuteOfDay) -> Text {
  "{(minute / 60).zero_pad(2)}:{(minute % 60).zero_pad(2)}"
}

fn time_span(steps: Size) -> Text {
  if steps < steps_per_minute { return "{steps.ceil_div(steps_per_second)} s" }
  minutes = (steps + steps_per_minute / 2) / steps_per_minute
  if minutes < 60 { "{minutes} min" } else { "{minutes / 60} h {(minutes % 60).zero_pad(2)} min" }
}

// Shows every step, since rounded times wouldn't add up.
fn exact_time_span(steps: Size) -> Text {
  tenths = steps % steps_per_minute * 10 / steps_per_second
  "{steps / steps_per_minute} min {tenths / 10}.{tenths % 10} s"
}
