// What the driver makes of our laser, alone, on a mast that moves suddenly.

import laserblade { Exit, Valve }
import random
import ./drawn { Check, expect_of_scenes }
import ./scene { Jolt, Lamp, Scene }

// From 2 s on, the beam strikes so many cells from grade in each rotation, and then it's gone.
fn scene_of(path: [Int]) -> Scene {
  jolts = List.filled_by(path.size, i => {
    Jolt { at: 2_000_000 + 100_000 * i, cells: path[i] - if i == 0 { 0 } else { path[i - 1] } }
  })

  Scene([Lamp { end: 2_000_000 + 100_000 * path.size }], jolts)
}

fn exit_after(path: [Int]) -> Exit {
  var scene = scene_of(path)
  _ = scene.run_until(2_400_000 + 100_000 * path.size)
  :lost(exit) = scene.driver.status() else panic("still {scene.driver.status()}")
  exit
}

test "a beam that rises and then plunges off the mast has left under the bottom" {
  expect exit_after([4, 8, 1, -6, -13]) == :under_bottom
}

test "a jolt toward grade doesn't open the wrong valve" {
  var scene = scene_of([4, 8, 12, 12, 12, 2, 2])
  _ = scene.run_until(2_650_000)
  expect scene.driver.beam_height() == 16_000
  expect scene.currents is some(currents) and currents.raise_ma > 0
}

// The mast is shaken by up to two cells each way, at random in each rotation.
fn shaking(edit rng: random.Rng, until: Int) -> List<Jolt> {
  var jolts = List<Jolt>(), height = 0
  for at in 1_050_000..until by 100_000 {
    next = rng.below(5) - 2
    jolts.push(Jolt { at, cells: next - height })
    height = next
  }

  jolts
}

test "an unsteady laser isn't lost on rough ground" {
  var rng = random.new(4)
  var scene = Scene([Lamp { end: 10_000_000, jitter_us: 1_000 }], shaking(edit rng, 10_000_000), 4)
  expect scene.run_until(10_000_000) == [:searching, :grading]
}

// In cells for each rotation. The mast can move five, by the driver's settings.
type Sway = Int where -5 <= it <= 5

test "however it swayed before, a beam that's seen twice on its way to an end has left there" (
  sways: List<Sway>,
) {
  var path: List<Int> = [0]
  for sway in sways.first_items(8) { path.push((path[path.size - 1] + sway).clamp(-15, 15)) }

  for speed in 1..=15 {
    for (step, exit) in [(speed, Exit.over_top), (-speed, Exit.under_bottom)] {
      var run = copy path
      while (run[run.size - 1] + step).abs() <= 15 { run.push(run[run.size - 1] + step) }
      if run.size >= path.size + 2 { expect exit_after(run) == exit }
    }
  }
}

test "after any jolt, a beam that has struck twice at one height is treated as a steady one" {
  (from, to) = (each(-15, -9, 0, 3, 12), each(-15..=15))
  var jolted = scene_of([from, from, from, from, to, to])
  var steady = scene_of([to, to, to, to, to, to])
  for time in 2_520_000..3_000_000 by 20_000 {
    _ = jolted.run_until(time)
    _ = steady.run_until(time)
    expect jolted.driver.status() == steady.driver.status()
    expect open_valve(jolted) == open_valve(steady)
  }
}

fn open_valve(scene: Scene) -> Valve? {
  currents = try scene.currents
  Valve.all.first_where(valve => currents.of_valve(valve) > 0)
}

// It's steady until the lock is made, since a train has to be evenly spaced and on one course.
fn draw_rough_ground(edit rng: random.Rng) -> List<Check> {
  (period, end) = (96_000 + rng.below(8_000), 8_000_000)
  jitter_us = if rng.chance(0.5) { 1_000 } else { rng.below(1_000) }
  ours = [Lamp { period, end: 5 * period }, Lamp { period, start: 5 * period, end, jitter_us }]
  var scene = Scene(ours, shaking(edit rng, end), jitter_seed: rng.below(1 << 30))
  [Check { is_kept: scene.run_until(end) == [:searching, :grading] }]
}

test "our laser, alone, is kept on any rough ground, if it's steady to a millisecond" {
  set_time_limit(120s)
  expect_of_scenes(clear_percent: 100, broken_permille: 0, draw: draw_rough_ground)
}
