// What the driver takes up after our laser has been blocked.

import random
import ./scene { Lamp, Scene, lost_at, other_laser, ours_back_at }

test "a laser that's 2.7% slower doesn't keep ours from being taken up" {
  var scene = Scene { lamps: [ours_back_at(2_600_000), other_laser(102_700)] }
  scene.expect_lost_until(2_600_000)
  scene.expect_ours_by(3_600_000)
}

// A light at any phase, height and brightness, which is first seen soon after the given time.
fn any_lamp(edit rng: random.Rng, period: Int, from: Int) -> Lamp {
  start = from + rng.below(period)
  Lamp { period, start, cells: [rng.below(32)], reading: u16(1_200 + rng.below(7_000)) }
}

// Until the beam is lost, a light in the window may steer, so such a scene says nothing of a block.
fn may_steer(lamp: Lamp) -> Bool { lamp.nears(Lamp {}, 1_500, 1_000_000, lost_at) }

test "lasers more than 1% off our speed never hold ours up, whenever they appear" {
  var rng = random.new(each(0..300))
  back = 2_300_000 + 100_000 * rng.below(25)
  var lamps = List<Lamp>()
  for _ in 0..=rng.below(2) {
    period = match rng.below(3) {
      0 => 101_001 + rng.below(4_000)
      1 => 98_999 - rng.below(4_000)
      else => 105_000 + rng.below(200_000)
    }

    lamps.push(any_lamp(edit rng, period, from: 1_700_000 + rng.below(back - 1_700_000)))
  }

  if lamps.any(may_steer) { return }
  is_clear = not lamps.any(lamp => lamp.nears(Lamp {}, 3_000, back, back + 1_000_000))
  var scene = Scene { lamps: [ours_back_at(back)] + lamps }
  scene.expect_lost_until(back)
  scene.expect_ours_by(back + if is_clear { 1_000_000 } else { 3_000_000 })
}
