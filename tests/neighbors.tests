// What the driver does when a light that's been in plain sight enters its window during a block.

import laserblade { Config, Driver, Laser }
import ./rig { tuned }
import ./scene { Lamp, Scene }

const end = 20_000_000

// This is 68 mm above ours, and first in our window at 5 s.
const beacon = Lamp { period: 49_900, start: 2_007_400, end, cells: [24], reading: 4_000 }

// This is 28 mm above ours, and in our windows from the one at 6.3 s to the one at 7.7 s.
const theirs = Lamp { period: 100_200, start: 1_990_050, end, cells: [19], reading: 4_000 }

fn ours_hidden(from: Int, back: Int) -> Lamp { Lamp { end, hidden: [(from, back)] } }

// The driver grades until the loss, is lost until ours is back, and is on ours again from
// `resumed`.
fn Scene.expect_sits_out(edit self, lost: Int, back: Int, resumed: Int) {
  expect @run_until(lost) == [:searching, :grading]
  expect @run_until(back + 1) == [:lost(:vanished)]
  @expect_undisturbed(resumed, end)
  expect @strayed_at is none
}

test "a beacon at three times our 300 rpm doesn't take the blade in a block" {
  ours = Lamp { ..ours_hidden(5_000_000, 10_000_000), period: 200_000 }
  var scene = Scene([ours, Lamp { ..beacon, period: 66_500, start: 2_008_700 }])
  scene.driver = Driver(Config { ..tuned, laser: Laser { rpm: 300 } })
  scene.expect_sits_out(5_402_000, 10_000_000, 12_000_000)
}

test "nor does one at twice our speed" {
  var scene = Scene([ours_hidden(5_000_000, 10_000_000), beacon])
  scene.expect_sits_out(5_202_000, 10_000_000, 11_000_000)
}

test "nor does a laser at nearly our speed" {
  var scene = Scene([ours_hidden(6_300_000, 16_000_000), theirs])
  scene.expect_sits_out(6_502_000, 16_000_000, 17_000_000)
}

test "a jolt to a neighbor's height is followed at its second strike" {
  jolted = Lamp { start: 3_000_000, end, cells: [24], reading: 4_000 }
  var scene = Scene([Lamp { end: 3_000_000 }, jolted, beacon])
  scene.expect_undisturbed(400_000, 3_102_000)
  expect scene.run_until(3_102_001) == [:grading] and scene.driver.beam_height() == 68_000
  expect scene.currents is some(currents) and currents.raise_ma > 0
  expect scene.run_until(end) == [:grading] and scene.driver.beam_height() == 68_000
}
