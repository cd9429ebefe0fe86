// What the driver takes up after our laser has been blocked.

import random
import ./scene { Lamp, Scene, lost_at, never_again, other_laser, ours_back_at }

const reflection = Lamp { start: 23_000, cells: [9], reading: 2_400 }

test "a reflection isn't taken up during a block" {
  var scene = Scene { lamps: [ours_back_at(12_000_000), reflection] }
  scene.expect_lost_until(12_000_000)
  scene.expect_ours_by(13_000_000)
}

test "a laser that's 0.5% slower isn't taken up, even in dust or as it crosses our beat" {
  other = Lamp { ..other_laser(100_500), dust_every: each(none, some(10)) }
  var scene = Scene { lamps: [ours_back_at(32_000_000), other] }
  scene.expect_lost_until(32_000_000)
  scene.expect_ours_by(33_000_000)
}

test "our laser, alone, is taken up off its old beat after a long block" {
  moved = Lamp { start: 62_040_000, cells: [18], reading: 4_000 }
  var scene = Scene { lamps: [ours_back_at(never_again), moved] }
  scene.expect_lost_until(62_040_000)
  _ = scene.run_until(63_000_001)
  expect scene.driver.status() == :grading and scene.driver.beam_height() == 20_000
  expect scene.currents is some(currents) and currents.raise_ma > 0
}

test "searching again forgets the strangers" {
  var scene = Scene { lamps: [ours_back_at(never_again), other_laser(100_500)] }
  scene.expect_lost_until(6_000_000)
  scene.driver.search_again()
  _ = scene.run_until(7_000_001)
  expect scene.driver.status() == :grading and scene.driver.beam_height() == 68_000
  expect scene.currents is some(currents) and currents.raise_ma > 0
}

test "our laser is taken up on the timing of a stranger that has gone" {
  gone = Lamp { ..reflection, hidden: [(5_000_000, never_again)] }
  var scene = Scene { lamps: [ours_back_at(never_again), gone, Lamp { start: 8_023_000 }] }
  scene.expect_lost_until(8_023_000)
  scene.expect_ours_by(9_000_000)
}

test "a laser that's 2.7% slower doesn't keep ours from being taken up" {
  var scene = Scene { lamps: [ours_back_at(2_600_000), other_laser(102_700)] }
  scene.expect_lost_until(2_600_000)
  scene.expect_ours_by(3_600_000)
}

// A light at any phase, height and brightness, which is first seen soon after the given time.
fn any_lamp(edit rng: random.Rng, period: Int, from: Int) -> Lamp {
  start = from + rng.below(period)
  Lamp { period, start, cells: [rng.below(32)], reading: u16(1_200 + rng.below(7_000)) }
}

// Until the beam is lost, a light in the window may steer, so such a scene says nothing of a block.
fn may_steer(lamp: Lamp) -> Bool { lamp.nears(Lamp {}, 1_500, 1_000_000, lost_at) }

test "lasers more than 1% off our speed never hold ours up, whenever they appear" {
  var rng = random.new(each(0..300))
  back = 2_300_000 + 100_000 * rng.below(25)
  var lamps = List<Lamp>()
  for _ in 0..=rng.below(2) {
    period = match rng.below(3) {
      0 => 101_001 + rng.below(4_000)
      1 => 98_999 - rng.below(4_000)
      else => 105_000 + rng.below(200_000)
    }

    lamps.push(any_lamp(edit rng, period, from: 1_700_000 + rng.below(back - 1_700_000)))
  }

  if lamps.any(may_steer) { return }
  is_clear = not lamps.any(lamp => lamp.nears(Lamp {}, 3_000, back, back + 1_000_000))
  var scene = Scene { lamps: [ours_back_at(back)] + lamps }
  scene.expect_lost_until(back)
  scene.expect_ours_by(back + if is_clear { 1_000_000 } else { 3_000_000 })
}
