import laserblade { Config, Exit, Laser }
import random
import laserblade/site { Light }
import ./drawn { Check, expect_of_scenes }
import ./rig { Rig, tuned }

test "while the laser is blocked, the blade follows no other light" {
  var job = Rig(each(0..3))
  _ = job.run(2s)
  job.site.laser.dropout = 1.0
  job.site.strays = [
    each(Light {}.reflection(), site.beacon, Light { period_us: 98_000, offset_mm: 70.0 }),
  ]
  expect job.run(30s).energized_ms == 0 and job.driver.status() is :lost(_)

  job.site.laser.dropout = 0.0
  job.site.strays = [Light {}.reflection()]
  _ = job.run(1s)
  expect job.driver.status() == :grading
}

test "a lookalike that's in sight at the loss is kept out, through pitching and dust" {
  var job = Rig.at_rpm(each(300, 600, 1_200), seed: each(0..3))
  _ = job.run(2s)
  ours = copy job.site.laser
  lookalike = each(ours.reflection(strength: 0.6), Light {
    ..ours,
    period_us: ours.period_us * 1_005 / 1_000,
    delay_us: 9_000,
    offset_mm: 70.0,
  })

  job.site.is_driving = true
  job.site.laser.dropout = 1.0
  job.site.strays = [Light { ..lookalike, dropout: 0.1 }, site.beacon, site.strobe]
  _ = job.run(700ms)
  expect job.run(30s).energized_ms == 0 and job.driver.status() == :lost(:vanished)

  job.site.laser.dropout = 0.0
  _ = job.run(4s)
  expect job.run(5s).worst_mm < 14.0 and job.driver.status() == :grading
}

test "a reflection isn't followed once the direct beam has left the mast" {
  var job = Rig(1)
  _ = job.run(2s)
  job.site.lift_mm = -160.0
  expect job.run(10s).energized_ms == 0 and job.driver.status() is :lost(_)
}

test "a second laser that creeps through the window doesn't steal the lock" {
  var job = Rig(1)
  _ = job.run(2s)
  job.site.strays.push(Light {
    period_us: 101_200 + each(-900, -200, 200, 900),
    delay_us: 0,
    offset_mm: each(-25.0, 60.0),
    peak: 3_200.0,
  })

  job.site.is_driving = true
  expect job.run(60s).worst_mm < 9.0
}

test "a laser that has changed is only taken up when the driver is told to search again" {
  var job = Rig(1)
  job.site.strays = []
  _ = job.run(2s)
  job.site.laser.peak = 1_000.0
  _ = job.run(2s)
  expect job.driver.status() == :lost(:vanished)

  job.driver.search_again()
  expect job.driver.status() == :searching
  _ = job.run(1s)
  expect job.driver.status() == :grading
}

test "a laser that fades slowly with distance is kept" {
  var job = Rig(1)
  job.site.strays = []
  _ = job.run(1s)
  while job.site.laser.peak > 400.0 {
    job.site.laser.peak *= 0.9
    _ = job.run(500ms)
    expect job.driver.status() == :grading
  }
}

test "a beacon in a missed window doesn't change which way the beam left" {
  (mm_per_ms, exit) = each((-0.3, Exit.over_top), (0.3, Exit.under_bottom), (0.0, Exit.vanished))
  var job = Rig(1)
  job.site.strays = []
  _ = job.run(1s)
  for ms in 0..400 {
    job.site.lift_mm = mm_per_ms * F64(ms)
    _ = job.run(1ms)
  }

  // This crosses just the next window, well away from where the beam was.
  window = job.driver.window() else panic("no lock")
  offset_mm = if exit is :over_top { -110.0 } else { 110.0 }
  job.site.strays = [Light { ..site.beacon, delay_us: window.opens + 700, offset_mm }]
  job.site.laser.dropout = 1.0
  _ = job.run(1s)
  expect job.driver.status() == :lost(exit)
}

test "a reflection that's seen before the laser is kept out by min_brightness" {
  var job = Rig(1, Config { ..tuned, laser: Laser { min_brightness: 2_000 } })
  job.site.lift_mm = -160.0
  expect job.run(10s).energized_ms == 0 and job.driver.status() == :searching
}

test "a beacon at our height doesn't keep ours from being taken up after a block" {
  var job = Rig(1)
  job.site.strays = [Light { ..site.beacon, offset_mm: each(0.0, 10.0) }]
  expect job.run(5_400ms).worst_mm <= 2.0
  job.site.laser.dropout = 1.0
  expect job.run(1s).worst_mm <= 2.0 and job.driver.status() == :lost(:vanished)
  job.site.laser.dropout = 0.0
  expect job.run(1s).worst_mm <= 2.0
  while job.site.now < 20_000_000 {
    expect job.run(1ms).worst_mm <= 2.0 and job.driver.status() == :grading
    expect job.driver.period_us() is some(period) and (period - 101_200).abs() <= 100
  }
}

test "a beacon that was a rival before it was known, and has kept crossing, doesn't hold ours up" {
  var job = Rig(1)
  job.site.strays = []
  _ = job.run(1s)
  job.site.strays = [
    Light { ..site.beacon, period_us: 70_780, delay_us: 1_042_502, offset_mm: -11.0 },
  ]
  _ = job.run(3_052ms)
  job.site.laser.dropout = 1.0
  _ = job.run(897ms)
  job.site.laser.dropout = 0.0
  _ = job.run(1s)
  expect job.driver.status() == :grading
}

// Whether the light strikes within a distance of our laser's beat, at some time in a span.
fn Light.nears_beat(self, distance: Int, from: Int, to: Int) -> Bool {
  Light { period_us, delay_us, .. } = Light {}
  for turn in (from - delay_us) / period_us..=(to - delay_us) / period_us {
    due = delay_us + turn * period_us
    if (due - @delay_us + distance).floor_mod(@period_us) <= 2 * distance { return true }
  }

  false
}

// A steady beacon that's too fast or slow to pass for ours has been in plain sight for three
// seconds.
fn draw_block_beside_beacon(edit rng: random.Rng) -> List<Check> {
  period_us = [66_900, 20_000 + rng.below(74_000), 107_000 + rng.below(200_000)][rng.below(3)]
  offset_mm = F64(if rng.chance(0.7) { rng.below(31) - 15 } else { rng.below(201) - 100 })
  beacon = Light { ..site.beacon, period_us, delay_us: rng.below(period_us), offset_mm }
  (from_ms, block_ms) = (4_000 + rng.below(102), 400 + rng.below(2_000))

  // One that's in step with ours, either way, is like a laser at our speed.
  (short, long) = (min(period_us, 101_200), max(period_us, 101_200))
  if (long + long / 45) % short <= 2 * long / 45 { return [] }

  var job = Rig(rng.below(1 << 30))
  job.site.strays = []
  _ = job.run(1s)
  job.site.strays = [beacon]
  _ = job.run(1ms * from_ms - 1s)
  job.site.laser.dropout = 1.0
  block = job.run(1ms * block_ms)
  is_lost = job.driver.status() is :lost(_) and block.worst_mm <= 2.0
  job.site.laser.dropout = 0.0
  _ = job.run(1s)
  is_back = job.driver.period_us() is some(period) and (period - 101_200).abs() <= 100

  // These limits are in docs/limits.md. A beacon that's often in our windows from the first is no
  // neighbor.
  (from, back) = (1_000 * from_ms, 1_000 * (from_ms + block_ms))
  keeps_returning = [1, 2, 3].any(turns => (turns * period_us + 3_000) % 101_200 <= 6_000)
  may_steer = beacon.nears_beat(400, from, from + 310_000)
    or (keeps_returning and beacon.nears_beat(1_600, 1_000_000, 1_000_000 + 4 * period_us))
  is_clear = not beacon.nears_beat(3_000, back, back + 1_000_000)
  [
    Check { is_kept: is_lost, is_promised: not may_steer },
    Check { is_kept: is_back or not is_clear, is_promised: not may_steer },
  ]
}

test "ours is taken up within a second beside a beacon of any height, and the beacon never is" {
  set_time_limit(120s)
  expect_of_scenes(clear_percent: 80, broken_permille: 10, draw: draw_block_beside_beacon)
}
