// What the driver follows while another crew's laser drifts through its window.

import ./scene { Lamp, Scene }

const locked_at = 400_000
const end = 20_000_000

// This is 28 mm above ours, and in our windows from the one at 6.3 s to the one at 7.7 s.
const theirs = Lamp { period: 100_200, start: 1_990_050, cells: [19], reading: 4_000 }

// Our laser, with its strikes hidden from one time to another, inclusive.
fn ours_without(first: Int, last: Int) -> Lamp { Lamp { hidden: [(first, last + 1)] } }

test "one strike that's hidden during a crossing doesn't hand the blade over" {
  var scene = Scene([ours_without(6_600_000, 6_600_000), theirs])
  scene.expect_undisturbed(locked_at, end)
}

test "a rival that's on our beat twice isn't believed as a jump" {
  var scene = Scene([ours_without(7_000_000, 7_100_000), Lamp { ..theirs, cells: [24] }])
  scene.expect_undisturbed(locked_at, end)
}

test "a rival that's 2% slower doesn't drag the window off our laser" {
  slower = Lamp { ..theirs, period: 102_000, start: 1_981_400 }
  var scene = Scene([ours_without(3_000_000, 3_000_000), slower])
  scene.expect_undisturbed(locked_at, end)
}

test "a crossing with nothing hidden changes nothing" {
  var scene = Scene([Lamp {}, theirs])
  scene.expect_undisturbed(locked_at, end)
}

test "with no other light, a jolt is followed at its second strike" {
  jolted = Lamp { start: 3_000_000, cells: [24], reading: 4_000 }
  var scene = Scene([Lamp { end: 3_000_000 }, jolted])
  scene.expect_undisturbed(locked_at, 3_102_000)
  expect scene.run_until(3_102_001) == [:grading] and scene.driver.beam_height() == 68_000
  expect scene.currents is some(currents) and currents.raise_ma > 0
  expect scene.run_until(end) == [:grading]
}

test "with no other light, a change in our laser's speed is followed" {
  period = each(98_500, 100_600, 101_500)
  var scene = Scene([Lamp { end: 3_000_000 }, Lamp { start: 3_000_000, period }])
  scene.expect_undisturbed(locked_at, end)
}
