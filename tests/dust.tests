// What the driver takes up after dust has dimmed our laser.

import laserblade { Driver }
import random
import ./drawn { Check, expect_of_scenes }
import ./rig { tuned }
import ./scene { Lamp, Scene, other_laser }

const end = 20_000_000

// Ours fades to a reading of 700 between 3 s and 5 s, and stays so until 6 s.
fn fading() -> List<Lamp> {
  fade = List.filled_by(20, i => {
    start = 3_100_000 + 100_000 * i
    Lamp { start, end: start + 1, reading: u16(1_935 - 65 * i) }
  })

  [Lamp { end: 3_000_001 }] + fade + [Lamp { start: 5_100_000, end: 6_000_000, reading: 700 }]
}

test "ours is taken up when dust that dimmed it blows away" {
  var scene = Scene(fading() + [Lamp { start: 6_000_000, end }])
  scene.expect_undisturbed(400_000, 6_202_000)
  scene.expect_undisturbed(7_200_000, end)
  expect not scene.has_moved
}

test "a light that's over twice as bright as ours ever was isn't taken up after dust" {
  var scene = Scene(fading() + [Lamp { start: 6_000_000, end, reading: 4_500 }])
  scene.expect_undisturbed(400_000, 6_202_000)
  expect scene.run_until(end) == [:lost(:vanished)]
}

test "a stranger or a rival that's as bright as ours was before the dust isn't taken up" {
  // The last two are in our window, and one of them is hidden for the three rotations after the
  // loss.
  other = each(
    other_laser(100_500),
    Lamp { ..other_laser(100_000), start: 1_000_700 },
    Lamp { ..other_laser(100_000), start: 1_000_700, hidden: [(6_150_000, 6_650_000)] },
  )

  var scene = Scene(fading() + [Lamp { ..other, end }])
  scene.expect_undisturbed(1_000_000, 6_202_000)
  expect scene.run_until(end) == [:lost(:vanished)]
}

test "while ours and a new light could each be ours, dim or bright, neither is taken up" {
  (ours, theirs) = each((u16(700), u16(4_000)), (2_000, 1_400))
  other = Lamp { ..other_laser(100_500), start: 7_023_000, end, reading: theirs }
  var scene = Scene(fading() + [Lamp { start: 7_000_000, end, reading: ours }, other])
  _ = scene.run_until(6_202_000)
  expect scene.run_until(end) == [:lost(:vanished)]
}

test "a bright stray that steers for one rotation isn't remembered as ours" {
  stray = Lamp { start: 3_000_700, end: 3_100_000, cells: [19], reading: 7_000 }
  ours = Lamp { end: 5_000_000, hidden: [(3_000_000, 3_000_001)] }
  var scene = Scene([ours, stray, Lamp { start: 6_000_000, end, reading: 4_500 }])
  _ = scene.run_until(3_050_000)
  expect scene.driver.beam_height() == 28_000
  scene.expect_undisturbed(3_302_000, 5_202_000)
  expect scene.run_until(end) == [:lost(:vanished)]
}

test "how long ago ours was bright is still known after the clock wraps" {
  (back, is_taken_up) = each((25_000_000, true), (70_000_000, false))
  dim = Lamp { start: 6_000_000, end: back, reading: 700 }
  var scene = Scene(fading() + [dim, Lamp { start: back, end: back + 2_000_000 }])
  _ = scene.run_until(20_037_000)
  scene.clock_behind = 20_037_000
  scene.expect_undisturbed(21_000_000, back)
  expect scene.is_grading_by(back + 1_200_000) == is_taken_up
}

// Our laser, alone, with one tick in each rotation. `seen` has its brightness in each, or 0.
data Watch { driver: Driver = Driver(tuned), seen: List<Int> = [] }

fn Watch.turn(edit self, brightness: Int, rotations: Int = 1) {
  var cells = [u16(0); 32]
  cells[15] = u16(brightness)
  for _ in 0..rotations {
    _ = @driver.flash(100_000 * @seen.size, cells)
    _ = @driver.tick(100_000 * @seen.size + 2_000)
    @seen.push(brightness)
  }
}

// For up to two minutes, dust thickens and thins, and trucks pass. The last one hides a steady
// beam.
fn draw_return_after_dust(edit rng: random.Rng) -> List<Check> {
  var watch = Watch {}, brightness = 1_300 + rng.below(20_000)
  watch.turn(brightness, 10)
  for _ in 0..=rng.below(6) {
    target = 1_300 + rng.below([2_000, 20_000][rng.below(2)])
    while brightness != target {
      brightness = target.clamp(brightness * 9 / 10, brightness * 11 / 10)
      watch.turn(brightness)
    }

    watch.turn(brightness, rng.below(150))
    if rng.chance(0.3) {
      watch.turn(0, 3 + rng.below(100))
      watch.turn(brightness, 10)
    }
  }

  watch.turn(brightness, 40)
  watch.turn(0, 3)
  is_lost = watch.driver.status() is :lost(_)
  recent = watch.seen.last_items(301).max() else 0
  older = watch.seen.last_items(601).max() else 0

  // The lock's own measure of its brightness is rounded.
  (dimmest, too_dim) = (brightness / 2 + 3, brightness / 2 - 3)
  back = [dimmest, 2 * recent, dimmest + rng.below(2 * recent - dimmest), too_dim, 2 * older + 7]
  watch.turn(0, rng.below(700))
  back.map(light => {
    var later = copy watch
    later.turn(light, 10)
    is_wanted = max(dimmest, 1_200) <= light <= 2 * recent
    Check { is_kept: is_lost and (later.driver.status() is :grading) == is_wanted }
  })
}

test "a light is taken up from half of ours at the loss, to twice its recent best, in any dust" {
  set_time_limit(120s)
  expect_of_scenes(clear_percent: 100, broken_permille: 0, draw: draw_return_after_dust)
}
