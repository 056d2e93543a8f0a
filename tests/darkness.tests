// The converter stays off at night, and for most of the twilight.

import ../control/samples { limited }
import ../simulation { Rig }

fn Rig.time_on(edit self, length: Duration) -> Duration {
  var on = 0s
  for _ in 0..length / 100ms {
    @run(100ms)
    if @ratio() > 0 { on += 100ms }
  }

  on
}

test "the converter stops at nightfall, and stays off" {
  var rig = Rig(50, [0.5; 3])
  rig.run(each(5s, 1m))
  rig.shed.light = [0.0; 3]
  for _ in 0..9_000 {
    rig.run(100ms)
    expect rig.ratio() == 0
  }
}

test "sensors inside their limit tell dusk from daylight" {
  var rig = Rig(50, [0.0001; 3]), steps_on = 0
  for _ in 0..36_000 {
    rig.run(100ms)
    steps_on = if rig.ratio() > 0 { steps_on + 1 } else { 0 }
    expect steps_on <= 100
  }
}

test "the converter is on for at most a quarter of an hour of twilight, and none of the night" {
  (brightness, longest) = each((0.0001, 15m), (0.0, 0m))
  var rig = Rig(40, [brightness; 3], limited(each(500, 10_000)))
  for _ in 0..2 { expect rig.time_on(1h) <= longest }
}
