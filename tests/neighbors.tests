// What the driver does when a light that's been in plain sight enters its window during a block.

import laserblade { Config, Driver, Laser, Status, Verdict }
import random
import laserblade/site { Light }
import ./drawn { Check, expect_of_scenes }
import ./rig { Rig, tuned }
import ./scene { Jolt, Lamp, Scene, ours_hidden, theirs }

const end = 20_000_000

// This is 68 mm above ours, and first in our window at 5 s.
const beacon = Lamp { period: 49_900, start: 2_007_400, end, cells: [24], reading: 4_000 }

// The driver grades until the loss, is lost until ours is back, and is on ours again from
// `resumed`.
fn Scene.expect_sits_out(edit self, lost: Int, back: Int, resumed: Int) {
  expect @run_until(lost) == [:searching, :grading]
  expect @run_until(back + 1) == [:lost(:vanished)]
  @expect_undisturbed(resumed, end)
  expect @strayed_at is none
}

test "a beacon at three times our 300 rpm doesn't take the blade in a block" {
  ours = Lamp { ..ours_hidden(5_000_000, 10_000_000), period: 200_000 }
  var scene = Scene([ours, Lamp { ..beacon, period: 66_500, start: 2_008_700 }])
  scene.driver = Driver(Config { ..tuned, laser: Laser { rpm: 300 } })
  scene.expect_sits_out(5_402_000, 10_000_000, 12_000_000)
}

test "a beacon at twice our speed doesn't take the blade in a block" {
  var scene = Scene([ours_hidden(5_000_000, 10_000_000), beacon])
  scene.expect_sits_out(5_202_000, 10_000_000, 11_000_000)
}

test "a laser at nearly our speed doesn't take the blade in a block" {
  var scene = Scene([ours_hidden(6_300_000, 16_000_000), theirs])
  scene.expect_sits_out(6_502_000, 16_000_000, 17_000_000)
}

test "a jolt to a neighbor's height is followed at its second strike" {
  jolted = Lamp { start: 3_000_000, end, cells: [24], reading: 4_000 }
  var scene = Scene([Lamp { end: 3_000_000 }, jolted, beacon])
  scene.expect_undisturbed(400_000, 3_102_000)
  expect scene.run_until(3_102_001) == [:grading] and scene.driver.beam_height() == 68_000
  expect scene.currents is some(currents) and currents.raise_ma > 0
  expect scene.run_until(end) == [:grading] and scene.driver.beam_height() == 68_000
}

test "a neighbor that first strikes on our beat after the loss isn't taken up" {
  from = 100_000 * each(58..63)
  var scene = Scene([ours_hidden(from, 16_000_000), theirs])
  scene.expect_sits_out(from + 202_000, 16_000_000, 17_000_000)
}

test "none of a faster neighbor's strikes is taken up, if the truck hides it once it has entered" {
  hidden = [(5_050_000, 5_050_000 + each(500_000, 900_000))]
  var scene = Scene([ours_hidden(5_000_000, 10_000_000), Lamp { ..beacon, hidden }])
  scene.expect_sits_out(5_202_000, 10_000_000, 11_000_000)
}

// This is 68 mm above ours and never near our beat, and the truck hides it all through the watch
// for strangers.
const hidden_at_loss = Lamp {
  ..beacon,
  period: 100_200,
  start: 2_030_000,
  hidden: [(5_000_000, 5_700_001)],
}

test "a neighbor is a stranger from the loss, even if it's hidden then" {
  period = each(100_200, 100_000, 99_900, 50_020, 33_330, 25_005)
  var scene = Scene([ours_hidden(5_000_000, 10_000_000), Lamp { ..hidden_at_loss, period }])
  scene.expect_sits_out(5_202_000, 10_000_000, 11_000_000)
}

test "a neighbor is a stranger from the loss, whatever its height and brightness before and after" {
  looks = [(24, 4_000), (5, 4_000), (16, 4_000), (31, 600), (24, 600), (24, 12_000)]
  (cell, reading) = looks[each(0..looks.size)]
  other = Lamp { ..hidden_at_loss, period: each(100_200, 50_020) }
  before = Lamp { ..other, end: 5_000_000, cells: [cell], reading: u16(reading) }
  after = Lamp { ..other, hidden: [(0, 5_700_001)], cells: [each(16, 24)] }
  var scene = Scene([ours_hidden(5_000_000, 10_000_000), before, after])
  scene.expect_sits_out(5_202_000, 10_000_000, 11_000_000)
}

test "a neighbor's gap counts from its last strike, and not from the loss" {
  (back, status) = each((5_600_000, Status.lost(:vanished)), (5_900_000, Status.grading))
  other = Lamp { ..hidden_at_loss, hidden: [(4_600_001, back)] }
  var scene = Scene([Lamp { end: 5_000_000 }, other])
  expect scene.run_until(10_000_000).last() == status
}

test "ours can't be told from a hidden neighbor whose timing it takes over, unless that's our beat" {
  (start, back, status) =
    each((2_030_000, 5_631_000, Status.lost(:vanished)), (2_001_700, 5_600_000, Status.grading))
  gone = Lamp { ..beacon, period: 100_000, start, end: 5_000_000 }
  var scene = Scene([Lamp { end: 5_000_000 }, gone, Lamp { start: back, end }])
  expect scene.run_until(10_000_000).last() == status
}

test "the search doesn't see a neighbor that's 3% off our speed" {
  other = Lamp { ..hidden_at_loss, period: 103_000, start: 2_050_000 }
  var scene = Scene([Lamp { end: 5_000_000 }, other])
  _ = scene.run_until(5_202_000)
  scene.verdicts.clear()
  expect scene.run_until(10_000_000) == [:lost(:vanished)]
  expect scene.verdicts.all(verdict => verdict == :noted)
}

test "a crowd of neighbors doesn't hold ours up, in the first block or the next" {
  crowd = List.filled_by(20, i => {
    Lamp { ..beacon, period: 25_000, start: 2_006_000 + 700 * i, cells: [i * 11 % 32] }
  })

  ours = Lamp { end, hidden: [(5_000_000, 6_000_000), (10_000_000, 11_000_000)] }
  var scene = Scene([ours] + crowd)
  scene.expect_ours_by(7_000_000)
  scene.expect_ours_by(12_000_000)
}

// Whether the driver follows another light, if ours is gone from 6.3 s.
fn is_followed(lamps: [Lamp], jolts: [Jolt] = []) -> Bool {
  var scene = Scene([Lamp { end: 6_300_000 }] + lamps, jolts)
  _ = scene.run_until(6_250_000)
  height = scene.driver.beam_height()
  expect scene.driver.status() == :grading
  scene.run_until(8_000_000) != [:grading, :lost(:vanished)]
    or (scene.driver.beam_height() else height else 0) != (height else 0)
}

// That laser's strikes before it enters the window, with the latest as 1.
fn theirs_before(turns: [Int]) -> List<Lamp> {
  turns.map(turn => {
    start = entering.start - turn * theirs.period
    Lamp { ..theirs, start, end: start + 1 }
  })
}

const entering = Lamp { ..theirs, start: 6_298_650 }

test "it takes three strikes running, evenly spaced, to make a neighbor" {
  expect not is_followed(theirs_before([3, 2, 1]) + [entering])
  expect is_followed(theirs_before(each([2, 1], [4, 2, 1])) + [entering])
  early = Lamp { ..theirs, start: 5_997_050, end: 6_000_000 }
  expect is_followed([early] + theirs_before([2, 1]) + [entering])
}

test "flashes outside the window can get our own strike accepted, where it's otherwise refused" {
  (earlier, verdict, height) = each(
    (theirs_before([]), Verdict.unlike_laser, 20_000),
    (theirs_before([3, 2, 1]), Verdict.accepted, 0),
  )

  // Ours is so late at 6.3 s that the other light, which strikes first, is the better match.
  ours = [Lamp { end: 6_300_000 }, Lamp { start: 6_301_400 }]
  other = (earlier + [entering]).map(lamp => {
    Lamp { ..lamp, start: lamp.start + 1_350, end: lamp.end + 1_350, cells: [18] }
  })

  var scene = Scene(ours + other)
  _ = scene.run_until(6_302_001)
  expect scene.verdicts.last() == verdict and scene.driver.beam_height() == height
}

test "a neighbor outlasts a gap of under a second, and no longer one" {
  expect not is_followed(theirs_before([12, 11, 10]) + [entering])
  expect is_followed(theirs_before([14, 13, 12]) + [entering])
}

test "a light that isn't on a neighbor's timing, or at its height, may steer as any stray does" {
  other = each(Lamp { ..entering, start: 6_299_650 }, Lamp { ..entering, cells: [12] })
  expect is_followed(theirs_before([5, 4, 3, 2, 1]) + [other])
}

test "a neighbor that's under 15 mm from ours may steer as any stray does" {
  expect is_followed([Lamp { ..theirs, cells: [17] }])
  expect not is_followed([Lamp { ..theirs, cells: [17, 18], reading: 2_000 }])
}

test "a neighbor near our height doesn't steer, at a multiple of our speed and off our beat" {
  (period, start) = each((49_500, 2_042_000), (25_250, 2_008_200))
  expect not is_followed([Lamp { ..theirs, period, start, cells: [17] }])
}

test "a neighbor's height is known if the mast has moved while it was hidden" {
  jolt = Jolt { at: 5_850_000, cells: each(-4, 3) }
  expect not is_followed(theirs_before([9, 8, 7]) + [entering], [jolt])
}

test "a neighbor may be unsteady by a quarter of a millisecond" {
  start = theirs.start + each(0, 50, 100, 150)
  expect not is_followed([Lamp { ..theirs, start, jitter_us: 250 }])
}

test "32 neighbors are followed, and a later one doesn't push any of them out" {
  crowd = List.filled_by(each(31, 40), i => {
    Lamp { ..theirs, start: 2_100_000 + 2_000 * i + 17 * i * i + 5_000, cells: [i % 14] }
  })

  late = crowd.map(lamp => Lamp { ..lamp, start: lamp.start + 1_002_000, end: 6_300_000 })
  expect not is_followed([theirs] + late)
  if crowd.size == 31 {
    early = crowd.map(lamp => Lamp { ..lamp, end: 6_300_000 })
    expect not is_followed(theirs_before([3, 2, 1]) + [entering] + early)
  }
}

test "a burst of flashes isn't a neighbor that's always due" {
  burst = Lamp { period: 1_400, start: 2_940_000, end: 2_950_000, cells: [19], reading: 4_000 }
  var scene = Scene([Lamp { end }, burst], [Jolt { at: 2_960_000, cells: 3 }])
  _ = scene.run_until(3_002_001)
  expect scene.driver.beam_height() == 24_000
}

test "ours isn't lost if a jolt puts it where a passing neighbor is due, right on our beat" {
  other = Lamp { ..beacon, period: 73_000, start: 1_540_000, cells: [19] }
  var scene = Scene([Lamp { end }, other], [Jolt { at: 2_990_000, cells: 3 }])
  expect scene.run_until(end) == [:searching, :grading] and scene.driver.beam_height() == 24_000
}

test "two neighbors in one window don't pass for ours and a rival after a jolt" {
  first = Lamp { ..beacon, period: 101_138, start: 1_977_240, cells: [18] }
  second = Lamp { ..beacon, period: 33_361, start: 1_996_901, cells: [20] }
  var scene = Scene([ours_hidden(4_000_000, 10_000_000), first, second])
  expect scene.run_until(10_000_000) == [:searching, :grading, :lost(:vanished)]
  expect scene.strayed_at is none
}

// The drawn scenes' blocks begin at this time, which is a whole number of rotations at each speed.
const blocked_at = 4_000_000

// A light that's in sight from about 1.5 s, and strikes in one of the first windows of the block.
// It's often at a speed that keeps it coming back to them, and the truck may hide it for a while.
fn passing_lamp(edit rng: random.Rng, ours: Lamp, cell: Int) -> Lamp {
  (strikes, rotations) = [(1, 1), (1, 1), (2, 1), (3, 1), (4, 1), (3, 2), (1, 2)][rng.below(7)]
  drift = rng.below([100, 500, 2_000][rng.below(3)]) * (2 * rng.below(2) - 1)
  period = if rng.chance(0.8) {
    (rotations * ours.period + drift) / strikes
  } else {
    15_000 + rng.below(400_000)
  }

  // It enters the window from the side that it drifts in from.
  early = if rng.chance(0.7) { drift.sign() * (1_500 - rng.below(drift.abs() + 1)) } else { 0 }
  enters = blocked_at + ours.period * rng.below(7) - early
  hidden_at = blocked_at - 50_000 + rng.below(300_000)
  Lamp {
    ..ours,
    period,
    start: enters - (enters - 1_500_000) / period * period,
    cells: [cell],
    reading: u16(2_200 + rng.below(5_500)),
    hidden: if rng.chance(0.4) { [(hidden_at, hidden_at + rng.below(700_000))] } else { [] },
    dust_every: if rng.chance(0.3) { 5 + rng.below(20) } else { none },
  }
}

// Whether the lamp strikes three times running outside our windows, before the block.
fn is_neighbor(lamp: Lamp, ours: Lamp) -> Bool {
  outside = lamp.times().filter(at => at < blocked_at and (at + 1_600) % ours.period > 3_200)
  outside.any(at => outside.has(at + lamp.period) and outside.has(at + 2 * lamp.period))
}

fn draw_block_among_neighbors(edit rng: random.Rng) -> List<Check> {
  rpm = [300, 600, 600, 1_200][rng.below(4)]
  back = blocked_at + 200_000 * (1 + rng.below(20))
  ours = Lamp {
    period: 60_000_000 / rpm,
    end: back + 4_000_000,
    hidden: [(blocked_at, back)],
    jitter_us: 40 * rng.below(2),
  }

  // Each is over 15 mm from ours, and from the others.
  var cells: List<Int> = [1, 4, 7, 9, 11, 13, 18, 20, 22, 24, 27, 30]
  rng.shuffle(edit cells)
  lamps = cells[..1 + rng.below(3)]
    .map(cell => passing_lamp(edit rng, ours, cell))
    .filter(lamp => is_neighbor(lamp, ours))
  if lamps.is_empty() { return [] }

  var scene = Scene([ours] + lamps, jitter_seed: rng.below(1 << 30))
  scene.driver = Driver(Config { ..tuned, laser: Laser { rpm } })
  _ = scene.run_until(ours.end)
  [Check { is_kept: scene.strayed_at is none }]
}

test "no neighbor moves the blade, whatever its speed and however long ours is hidden" {
  set_time_limit(120s)
  expect_of_scenes(clear_percent: 90, broken_permille: 0, draw: draw_block_among_neighbors)
}

test "no neighbor moves a pitching blade, if a block begins just as it nears our window" {
  (rpm, period_us) = each((300, 66_900), (600, 50_300), (600, 100_300))
  var job = Rig.at_rpm(rpm, seed: each(0..2))
  other = Light { ..site.beacon, period_us, offset_mm: each(-30.0, 70.0) }
  _ = job.run(2s)
  job.site.strays = [other]
  job.site.is_driving = true
  for _ in 0..4 {
    _ = job.run(3s)
    while not job.is_nearing(other) { _ = job.run(1ms) }
    job.site.laser.dropout = 1.0
    _ = job.run(700ms)
    expect job.run(2s).energized_ms == 0 and job.driver.status() is :lost(_)
    job.site.laser.dropout = 0.0
    _ = job.run(4s)
    expect job.run(1s).worst_mm < 14.0 and job.driver.status() == :grading
  }
}

// Whether the light will strike in the window that's about to open.
fn Rig.is_nearing(self, light: Light) -> Bool {
  window = @driver.window() else panic("no lock")
  0 < window.opens - @site.now < 10_000
    and (light.delay_us - window.opens).floor_mod(light.period_us) <= window.closes - window.opens
}
