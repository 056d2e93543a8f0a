test "a dull day loses the pump, and two brighter ones fill the battery and make up the watering" {
  set_time_limit(120s)
  var shed = Shed(battery_percent: 40), controller = Controller.with_plan(battery, plan)

  dull = run_day(edit shed, edit controller, :overcast)
  expect dull.pump_off_from is some(300..=390) and dull.topping_began is none
  expect dull.false_peaks == 0

  showery = run_day(edit shed, edit controller, :showery)
  expect showery.false_peaks > 0 and showery.charge_finished is not none

  clear = run_day(edit shed, edit controller, :clear)
  expect clear.pump_off_steps == 0 and clear.charge_finished is not none

  var planned = 0s, watered = 0s
  for day in [dull, showery, clear] {
    expect day.energy > 100_000 and day.hourly_energy[4..22].sum() == day.energy
    steps = day.watering_steps else panic("the day has no plan")
    planned += steps.planned * 100ms
    watered += (steps.on_time + steps.made_up) * 100ms
  }

  expect planned == 540m and watered >= 500m and clear.watering_steps?.still_owed == 0
}

const output: [u8] = embed "output.txt"

test "the demo prints the three reports in output.txt" {
  set_time_limit(120s)
  expect main() == 0
  expect Console.print.calls.map(call => "{call.args.t}\n").join("") == output.utf8_lossy()
}
