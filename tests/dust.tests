// What the driver takes up after dust has dimmed our laser.

import laserblade { Driver }
import random
import ./drawn { Check, expect_of_scenes }
import ./rig { tuned }
import ./scene { Lamp, Scene }

const end = 20_000_000

// Ours fades to a reading of 700 between 3 s and 5 s, and stays so until 6 s.
fn fading() -> List<Lamp> {
  fade = List.filled_by(20, i => {
    start = 3_100_000 + 100_000 * i
    Lamp { start, end: start + 1, reading: u16(1_935 - 65 * i) }
  })

  [Lamp { end: 3_000_001 }] + fade + [Lamp { start: 5_100_000, end: 6_000_000, reading: 700 }]
}

test "ours is taken up when dust that dimmed it blows away" {
  var scene = Scene(fading() + [Lamp { start: 6_000_000, end }])
  scene.expect_undisturbed(400_000, 6_202_000)
  scene.expect_undisturbed(7_200_000, end)
  expect not scene.has_moved
}

test "a light that's over twice as bright as ours ever was isn't" {
  var scene = Scene(fading() + [Lamp { start: 6_000_000, end, reading: 4_500 }])
  scene.expect_undisturbed(400_000, 6_202_000)
  expect scene.run_until(end) == [:lost(:vanished)]
}

// Our laser, alone, with one tick in each rotation. `seen` has its brightness in each, or 0.
data Watch { driver: Driver = Driver(tuned), seen: List<Int> = [] }

fn Watch.turn(edit self, brightness: Int, rotations: Int = 1) {
  var cells = [u16(0); 32]
  cells[15] = u16(brightness)
  for _ in 0..rotations {
    _ = @driver.flash(100_000 * @seen.size, cells)
    _ = @driver.tick(100_000 * @seen.size + 2_000)
    @seen.push(brightness)
  }
}

// For up to two minutes, dust thickens and thins, and trucks pass. The last one hides a steady
// beam.
fn draw_return_after_dust(edit rng: random.Rng) -> List<Check> {
  var watch = Watch {}, brightness = 1_300 + rng.below(20_000)
  watch.turn(brightness, 10)
  for _ in 0..=rng.below(6) {
    target = 1_300 + rng.below([2_000, 20_000][rng.below(2)])
    while brightness != target {
      brightness = target.clamp(brightness * 9 / 10, brightness * 11 / 10)
      watch.turn(brightness)
    }

    watch.turn(brightness, rng.below(150))
    if rng.chance(0.3) {
      watch.turn(0, 3 + rng.below(100))
      watch.turn(brightness, 10)
    }
  }

  watch.turn(brightness, 40)
  watch.turn(0, 3)
  is_lost = watch.driver.status() is :lost(_)
  recent = watch.seen.last_items(301).max() else 0
  older = watch.seen.last_items(601).max() else 0

  // The lock's own measure of its brightness is rounded.
  (dimmest, too_dim) = (brightness / 2 + 3, brightness / 2 - 3)
  back = [dimmest, 2 * recent, dimmest + rng.below(2 * recent - dimmest), too_dim, 2 * older + 7]
  watch.turn(0, rng.below(700))
  back.map(light => {
    var later = copy watch
    later.turn(light, 10)
    is_wanted = max(dimmest, 1_200) <= light <= 2 * recent
    Check { is_kept: is_lost and (later.driver.status() is :grading) == is_wanted }
  })
}

test "a light is taken up from half of ours at the loss, to twice its recent best, in any dust" {
  set_time_limit(120s)
  expect_of_scenes(clear_percent: 100, broken_permille: 0, draw: draw_return_after_dust)
}
