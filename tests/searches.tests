// Which light the search takes, when it hasn't been told which are strangers.

import random
import ./drawn { Check, expect_of_scenes }
import ./scene { Lamp, Scene }

const reflection = Lamp { start: 23_000, cells: [9], reading: 2_400 }

test "another light's strike doesn't complete our first train" {
  stray = Lamp { start: 400_000 - each(286, 1_400), end: 400_000, cells: [18], reading: 4_000 }
  var scene = Scene([Lamp {}, stray])
  scene.expect_ours_by(1_000_000)
}

test "one strike that's hidden doesn't let our reflection make the first lock" {
  var scene = Scene([Lamp { hidden: [(200_000, 200_001)] }, reflection])
  scene.expect_ours_by(2_000_000)
}

test "nor the lock after a block that hid them both" {
  block = (2_000_000, 4_000_000)
  ours = Lamp { hidden: [block, (4_200_000, 4_200_001)] }
  var scene = Scene([ours, Lamp { ..reflection, hidden: [block] }])
  scene.expect_lost_until(4_000_000)
  scene.expect_ours_by(5_000_000)
}

test "dust doesn't decide between two lasers that could each be ours" {
  ours = Lamp { hidden: [(3_000_000, 3_000_001), (3_300_000, 3_300_001), (3_600_000, 3_600_001)] }
  var scene = Scene([ours, Lamp { period: 100_500, start: 23_000, cells: [24], reading: 4_000 }])
  expect scene.run_until(6_000_000) == [:searching]
}

test "nor does their crossing" {
  theirs = Lamp { period: each(99_800, 100_200), start: 23_000, cells: [19], reading: 4_000 }
  var scene = Scene([Lamp {}, theirs])
  expect scene.run_until(60_000_000) == [:searching]
}

test "a beacon at twice our speed isn't taken, if dust hides three of the strikes in between" {
  hidden = List.filled_by(3, i => (2_050_000 + 100_000 * i, 2_050_001 + 100_000 * i))
  var scene = Scene([Lamp { period: 50_000, cells: [24], reading: 4_000, hidden }])
  expect scene.run_until(4_000_000) == [:searching]
}

// A cell that's more than 15 mm from ours, and off the ends of the mast.
fn other_cell(edit rng: random.Rng) -> Int {
  if rng.chance(0.5) { 18 + rng.below(13) } else { 13 - rng.below(13) }
}

fn draw_start_beside_beacon(edit rng: random.Rng) -> List<Check> {
  period = if rng.chance(0.5) { 30_000 + rng.below(64_000) } else { 106_000 + rng.below(200_000) }
  beacon = Lamp {
    period,
    start: rng.below(period),
    end: 3_000_000,
    cells: [other_cell(edit rng)],
    reading: u16(1_200 + rng.below(7_000)),
  }

  var scene = Scene([Lamp { end: 3_000_000 }, beacon])
  statuses = scene.run_until(3_000_000)

  // README.md's limit is a beacon that is back in step with ours every few rotations.
  is_in_step = [200_000, 300_000, 400_000].any(span => (span + 1_500) % period <= 3_000)

  [
    Check { is_kept: scene.strayed_at is none and not statuses.any(status => status is :lost(_)) },
    Check { is_kept: statuses.last() == :grading, is_promised: not is_in_step },
  ]
}

test "the first lock is on our laser and moves nothing, beside a beacon of any other speed" {
  set_time_limit(120s)
  expect_of_scenes(clear_percent: 85, broken_permille: 5, draw: draw_start_beside_beacon)
}
