// Which light the search takes, when it hasn't been told which are strangers.

import random
import ./drawn { Check, expect_of_scenes }
import ./scene { Lamp, Scene }

test "another light's strike doesn't complete our first train" {
  stray = Lamp { start: 400_000 - each(286, 1_400), end: 400_000, cells: [18], reading: 4_000 }
  var scene = Scene([Lamp {}, stray])
  scene.expect_ours_by(1_000_000)
}

// A cell that's more than 15 mm from ours, and off the ends of the mast.
fn other_cell(edit rng: random.Rng) -> Int {
  if rng.chance(0.5) { 18 + rng.below(13) } else { 13 - rng.below(13) }
}

fn draw_start_beside_beacon(edit rng: random.Rng) -> List<Check> {
  period = if rng.chance(0.5) { 30_000 + rng.below(64_000) } else { 106_000 + rng.below(200_000) }
  beacon = Lamp {
    period,
    start: rng.below(period),
    end: 3_000_000,
    cells: [other_cell(edit rng)],
    reading: u16(1_200 + rng.below(7_000)),
  }

  var scene = Scene([Lamp { end: 3_000_000 }, beacon])
  statuses = scene.run_until(3_000_000)

  // README.md's limit is a beacon that is back in step with ours every few rotations.
  is_in_step = [200_000, 300_000, 400_000].any(span => (span + 1_500) % period <= 3_000)

  [
    Check { is_kept: scene.strayed_at is none and not statuses.any(status => status is :lost(_)) },
    Check { is_kept: statuses.last() == :grading, is_promised: not is_in_step },
  ]
}

test "the first lock is on our laser and moves nothing, beside a beacon of any other speed" {
  set_time_limit(120s)
  expect_of_scenes(clear_percent: 85, broken_permille: 5, draw: draw_start_beside_beacon)
}
