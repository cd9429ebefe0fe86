// What the driver follows while its own valves move the blade past another light's height.

import random
import laserblade/site { Light }
import ./drawn { Check, expect_of_scenes }
import ./rig { Rig }

// The simulated site's own laser takes this long over a minute's turns.
const minute_us = 600 * 101_200

test "a change of grade as a beacon crosses doesn't run the blade away, or stop the work" {
  (rpm, beacon, time, grade_mm) = each(
    (300, site.beacon, 4_700ms, -70),
    (600, Light { ..site.beacon, period_us: 68_000, offset_mm: 20.0 }, 8_200ms, 60),
  )

  var job = Rig.at_rpm(rpm, seed: 1, minute_us: minute_us)
  job.site.strays = [beacon]
  _ = job.run(time)
  job.driver.set_grade(1_000 * grade_mm)
  while job.site.now < 20_000_000 {
    _ = job.run(1ms)
    expect job.driver.status() == :grading
  }

  expect (job.site.blade_mm() + F64(grade_mm)).abs() <= 3.0
}

// Why the driver moves the blade.
type Cause = new_grade | first_lock | lock_after_block | lever

// Runs until our laser's strike in the given rotation is about to come.
fn Rig.run_to_turn(edit self, turn: Int, lever: Int? = none) {
  while @site.now + 1_000 <= @site.laser.delay_us + turn * @site.laser.period_us {
    if lever is some(position) { @driver.set_lever(@site.now, position) }
    _ = @run(1ms)
  }
}

// The driver moves the blade a long way, and a steady beacon strikes in a window on the way. It's
// often right on our beat, and just as bright as ours.
fn draw_move_past_beacon(edit rng: random.Rng) -> List<Check> {
  rpm = [300, 600, 600, 1_200][rng.below(4)]
  var job = Rig.at_rpm(rpm, seed: rng.below(1 << 30), minute_us: minute_us)
  ours = copy job.site.laser
  cause = Cause.all[rng.below(4)]
  rise_mm = (20 + rng.below(50)) * (2 * rng.below(2) - 1)
  first_turn = if cause is :first_lock { 9 } else { 30 }
  crossing_turn = first_turn + rng.below(4)
  spread = [100, 300, 1_500][rng.below(3)]
  beacon = Light {
    period_us: ours.period_us * (20 + rng.below(130)) / 100 + rng.below(500),
    delay_us: ours.delay_us + crossing_turn * ours.period_us - spread + rng.below(2 * spread),
    offset_mm: F64((18 + rng.below(53)) * (2 * rng.below(2) - 1)),
    peak: [ours.peak, site.beacon.peak][rng.below(2)],
  }

  // One that's back in our windows every few rotations may never be a neighbor.
  if [1, 2, 3, 4].any(n => (n * ours.period_us + 3_000) % beacon.period_us <= 6_000) { return [] }
  if (beacon.period_us - ours.period_us).abs() < ours.period_us / 14 { return [] }

  job.site.strays = [beacon]
  if cause is :first_lock { job.site.lift_mm = F64(-rise_mm) }
  if cause is :lock_after_block {
    job.run_to_turn(19)
    job.site.laser.dropout = 1.0
    job.run_to_turn(23)
    job.driver.set_grade(-1_000 * rise_mm)
    job.run_to_turn(25)
    job.site.laser.dropout = 0.0
  }

  job.run_to_turn(first_turn, lever: 0)
  if job.driver.status() != :grading { return [] }
  if cause is :new_grade { job.driver.set_grade(-1_000 * rise_mm) }

  // Each of our strikes has to be the one that's used.
  var is_followed = true
  is_dusty = rng.chance(0.2)
  for turn in first_turn..first_turn + 10 {
    (plane_mm, before) = (-job.site.blade_mm(), job.driver.beam_height())
    is_hidden = is_dusty and turn == crossing_turn
    if is_hidden { job.site.laser.dropout = 1.0 }
    is_pushed = cause is :lever and turn < first_turn + 2
    job.run_to_turn(turn + 1, lever: if is_pushed { 6 * rise_mm } else { 0 })

    // If dust hides ours, none is. The limit in docs/limits.md is a beacon that's right on our
    // beat.
    if is_hidden {
      lateness = beacon.delay_us - ours.delay_us - turn * ours.period_us
      return [
        Check { is_kept: is_followed },
        Check { is_kept: job.driver.beam_height() == before, is_promised: lateness.abs() > 300 },
      ]
    }

    is_followed = is_followed
      and job.driver.beam_height() is some(height)
      and (F64(height) / 1_000.0 - plane_mm).abs() < 1.5
  }

  [Check { is_kept: is_followed }]
}

test "the driver's own steering never hands the blade to a neighbor" {
  set_time_limit(120s)
  expect_of_scenes(clear_percent: 50, broken_permille: 30, draw: draw_move_past_beacon)
}

test "a beacon isn't taken for ours as the beam leaves the mast" {
  var job = Rig(140)
  _ = job.run(3_980ms)
  for ms in 0..1_500 {
    job.site.lift_mm = 0.17 * F64(ms)
    _ = job.run(1ms)
  }

  expect job.driver.status() == :lost(:under_bottom)
}
