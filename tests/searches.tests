// Which light the search takes, when it hasn't been told which are strangers.

import random
import ./drawn { Check, expect_of_scenes, kept_until, off_beat, other_cell }
import ./scene { Lamp, Scene, high, ours_hidden, reflection }

test "another light's strike doesn't complete our first train" {
  stray = Lamp { start: 400_000 - each(286, 1_400), end: 400_000, cells: [18], reading: 4_000 }
  var scene = Scene([Lamp {}, stray])
  scene.expect_ours_by(1_000_000)
}

test "one strike that's hidden doesn't let our reflection make the first lock" {
  var scene = Scene([Lamp { hidden: [(200_000, 200_001)] }, reflection])
  scene.expect_ours_by(2_000_000)
}

test "one strike that's hidden doesn't let our reflection make the lock after a block of both" {
  block = (2_000_000, 4_000_000)
  ours = Lamp { hidden: [block, (4_200_000, 4_200_001)] }
  var scene = Scene([ours, Lamp { ..reflection, hidden: [block] }])
  scene.expect_lost_until(4_000_000)
  scene.expect_ours_by(5_000_000)
}

test "dust doesn't decide between two lasers that could each be ours" {
  ours = Lamp { hidden: [(3_000_000, 3_000_001), (3_300_000, 3_300_001), (3_600_000, 3_600_001)] }
  var scene = Scene([ours, Lamp { period: 100_500, start: 23_000, cells: [24], reading: 4_000 }])
  expect scene.run_until(6_000_000) == [:searching]
}

test "a crossing doesn't decide between two lasers that could each be ours" {
  theirs = Lamp { period: each(99_800, 100_200), start: 23_000, cells: [19], reading: 4_000 }
  var scene = Scene([Lamp {}, theirs])
  expect scene.run_until(60_000_000) == [:searching]
}

test "a beacon at twice our speed isn't taken, if dust hides three of the strikes in between" {
  hidden = List.filled_by(3, i => (2_050_000 + 100_000 * i, 2_050_001 + 100_000 * i))
  var scene = Scene([Lamp { period: 50_000, cells: [24], reading: 4_000, hidden }])
  expect scene.run_until(4_000_000) == [:searching]
}

test "a laser that's too dim or bright to be ours doesn't hold ours up after a block" {
  other = Lamp { period: 100_500, start: 4_023_000, cells: [24], reading: u16(each(1_500, 9_000)) }
  var scene = Scene([ours_hidden(until: 4_000_000), other])
  scene.expect_lost_until(4_000_000)
  scene.expect_ours_by(5_000_000)
}

test "two slow beacons that line up once don't hold ours up for over a second" {
  first = Lamp { period: 285_126, start: 3_524_642, cells: [9], reading: 5_197 }
  second = Lamp { period: 199_289, start: 3_595_878, cells: [10], reading: 4_793 }
  var scene = Scene([ours_hidden(until: 3_800_000), first, second])
  scene.expect_lost_until(3_800_000)
  scene.expect_ours_by(4_800_000)
}

test "two lasers that slip past each other are both left, whichever is brighter" {
  theirs = each(Lamp { cells: [25, 26], reading: 3_500 }, Lamp { cells: [26], reading: 2_000 })
  var scene = Scene([high, Lamp { ..theirs, period: each(100_300, 99_900), start: 40_150 }])
  expect scene.run_until(60_000_000) == [:searching] and not scene.has_moved
  expect scene.verdicts.last_items(2) == [:ambiguous, :ambiguous]
}

test "a direct beam wins over a steady reflection" {
  var scene = Scene([high, Lamp { start: 40_150, cells: [26], reading: 2_000 }])
  expect scene.is_grading_by(1_000_000) and scene.driver.beam_height() == 36_000
}

test "a direct beam wins over its reflection if they're unsteady, or the laser is slowing down" {
  (jitter_us, slowing_us) = each((40, 0), (200, 0), (0, 20))
  lamps = List.filled_by(15, turn => 100_000 * turn + slowing_us * turn * turn).flat_map(at => [
    Lamp { start: at, end: at + 1, jitter_us },
    Lamp { ..reflection, start: at + 23_000, end: at + 23_001, jitter_us },
  ])

  var scene = Scene(lamps, jitter_seed: each(0..20))
  scene.expect_ours_by(1_000_000)
}

test "a beam that strikes twice, almost as one, isn't two lasers" {
  var scene = Scene([Lamp {}, Lamp { start: each(0, 30, 600, 1_400), jitter_us: each(0, 40) }])
  scene.expect_ours_by(1_000_000)
}

test "a dim reflection on an end cell doesn't keep ours from being found" {
  var scene = Scene([high, Lamp { ..reflection, cells: [each(0, 31)], reading: 1_300 }])
  expect scene.is_grading_by(1_000_000) and scene.driver.beam_height() == 36_000
}

test "a bright light on an end cell holds the search up, and ours there still outshines a dim one" {
  (ours, cell, reading) = each((20, 0, 3_000), (31, 24, 1_300))
  var scene = Scene([
    Lamp { ..high, cells: [ours] },
    Lamp { ..reflection, cells: [cell], reading: u16(reading) },
  ])

  expect scene.run_until(20_000_000) == [:searching]
}

fn draw_start_beside_beacon(edit rng: random.Rng) -> List<Check> {
  period = if rng.chance(0.5) { 30_000 + rng.below(64_000) } else { 106_000 + rng.below(200_000) }
  beacon = Lamp {
    period,
    start: rng.below(period),
    end: 3_000_000,
    cells: [other_cell(edit rng)],
    reading: u16(1_200 + rng.below(7_000)),
  }

  var scene = Scene([Lamp { end: 3_000_000 }, beacon])
  statuses = scene.run_until(3_000_000)

  // The limit in docs/limits.md is a beacon that is back in step with ours every few rotations.
  is_in_step = [200_000, 300_000, 400_000].any(span => (span + 1_500) % period <= 3_000)

  [
    Check { is_kept: scene.strayed_at is none and not statuses.any(status => status is :lost(_)) },
    Check { is_kept: statuses.last() == :grading, is_promised: not is_in_step },
  ]
}

test "the first lock is on our laser and moves nothing, beside a beacon of any other speed" {
  set_time_limit(120s)
  expect_of_scenes(clear_percent: 85, broken_permille: 5, draw: draw_start_beside_beacon)
}

// The two may have any brightness and height. They often slip only just enough, and start near a
// crossing or half a rotation from one.
fn draw_two_lasers(edit rng: random.Rng) -> List<Check> {
  (end, jitter_us) = (5_000_000, 40 * rng.below(2))
  period = 95_100 + rng.below(7_700)
  slip = 100 + rng.below([1, 400, 2_000][rng.below(3)])
  phase = [rng.below(period), period / 2, period][rng.below(3)] - slip * rng.below(40)
  lamps = [(period, 0), (period + slip, phase.floor_mod(period))].map(((turn, start)) => Lamp {
    period: turn,
    start,
    end,
    cells: [rng.below(32)],
    reading: u16(1_200 + rng.below(7_000)),
    jitter_us,
  })

  var scene = Scene(lamps, jitter_seed: rng.below(1 << 30))
  [Check { is_kept: scene.run_until(end) == [:searching] }]
}

test "while two lasers could each be ours, the search takes neither" {
  set_time_limit(120s)
  expect_of_scenes(clear_percent: 100, broken_permille: 0, draw: draw_two_lasers)
}

// Ours is beside one other light, at the start or after a block that hid them both. That light is
// either on an end cell, or a hair further in and just as bright. The search has to do the same.
fn draw_light_on_end_cell(edit rng: random.Rng) -> List<Check> {
  from = if rng.chance(0.5) { 3_000_000 + rng.below(100_000) } else { 0 }
  end = from + 2_000_000
  before = Lamp { end: min(from, 2_000_000) }

  // Ours is between cells, so that the hair never decides whether the mast could reach that light.
  cell = 3 + rng.below(26)
  ours = Lamp { ..high, start: from, end, cells: [cell], spill: (cell - 1, 1_000) }
  other = Lamp {
    period: [100_000, 99_000 + rng.below(2_000), 30_000 + rng.below(200_000)][rng.below(3)],
    start: from + [rng.below(100_000), rng.below(1_500), 50_000][rng.below(3)],
    end,
  }

  (outer, inner) = [(0, 1), (31, 30)][rng.below(2)]
  half = u16(600 + rng.below(5_000))
  outcomes = [(outer, inner), (inner, outer)].map(((peak, side)) => {
    var scene =
      Scene([before, ours, Lamp { ..other, cells: [peak], reading: half + 1, spill: (side, half) }])
    _ = scene.run_until(from + 1)
    (scene.first_tick_not(scene.driver.status(), until: end), scene.driver.beam_height())
  })

  // The one difference is that no lock is made on an end cell.
  is_other_taken = (outcomes[1].1 else 0).abs() > 116_000
  [Check { is_kept: outcomes[0] == if is_other_taken { (none, none) } else { outcomes[1] } }]
}

test "in the search, a light on an end cell counts as it would just inside it" {
  set_time_limit(120s)
  expect_of_scenes(clear_percent: 100, broken_permille: 0, draw: draw_light_on_end_cell)
}

// The lamp, with about one in ten of its strikes hidden from the given time on.
fn in_dust(edit rng: random.Rng, lamp: Lamp, from: Int) -> Lamp {
  var dusty = copy lamp
  for at in lamp.times() {
    if at >= from and rng.chance(0.1) { dusty.hidden.push((at, at + 1)) }
  }

  dusty
}

// When dust first hides more than so many of a run of the lamp's strikes.
fn first_thick_dust(lamp: Lamp, most: Size, run: Size) -> Int? {
  times = lamp.hidden.map(gap => gap.0)
  for i in most..max(times.size, most) {
    if times[i] - times[i - most] < run * lamp.period { return times[i] }
  }

  none
}

// Our laser is in dust, beside its reflection or a laser that could as well be ours. They either
// start together, or come back together from a block that hid them both.
fn draw_search_in_dust(edit rng: random.Rng) -> List<Check> {
  (is_after_block, is_reflection) = (rng.chance(0.5), rng.chance(0.5))
  from = if is_after_block { 3_000_000 + rng.below(100_000) } else { 0 }
  start = if rng.chance(0.5) { from.round_up(100_000) } else { from + rng.below(100_000) }
  (end, jitter_us) = (from + 4_000_000, 40 * rng.below(2))
  spread = if is_reflection { 0 } else if is_after_block { 900 } else { 4_500 }
  period = 100_000 - spread + rng.below(2 * spread + 1)
  other = Lamp {
    period,
    start: from + rng.below(period),
    end,
    cells: [other_cell(edit rng)],
    reading: u16(if is_reflection { 1_200 + rng.below(1_400) } else { 2_700 + rng.below(3_000) }),
    jitter_us,
  }

  ours = in_dust(edit rng, Lamp { start, end, jitter_us }, from)
  before = Lamp { end: if is_after_block { 2_000_000 } else { 0 } }
  dusty_other = in_dust(edit rng, other, from)
  var scene = Scene([before, ours, dusty_other], jitter_seed: rng.below(1 << 30))
  _ = scene.run_until(from + 1)
  locked_at = scene.first_tick_not(scene.driver.status(), until: end)
  wrong_at = if scene.driver.beam_height() == 0 { none } else { locked_at }

  // These limits are in docs/limits.md. Where the other is hidden in a crossing, ours passes for
  // it.
  is_on_old_beat = is_after_block and other.nears(Lamp {}, 450, from, end)
  var coincidences = dusty_other.hidden.map(gap => gap.0).filter(at => off_beat(at - start) < 1_700)
  if first_thick_dust(ours, most: 1, run: 3) is some(at) { coincidences.push(at) }
  [
    kept_until(wrong_at, if is_on_old_beat { from } else { coincidences.min() }),
    // A reflection doesn't keep ours from being taken, though dust may.
    Check {
      is_kept: locked_at is not none or not is_reflection,
      is_promised: ours.hidden.size < 4,
    },
  ]
}

test "dust doesn't make the search take a reflection or another crew's laser" {
  set_time_limit(120s)
  expect_of_scenes(clear_percent: 20, broken_permille: 10, draw: draw_search_in_dust)
}

fn draw_faster_beacon_in_dust(edit rng: random.Rng) -> List<Check> {
  period = (96_000 + rng.below(8_000)) / (2 + rng.below(3))
  lamp = Lamp { period, end: 4_000_000, cells: [other_cell(edit rng)], jitter_us: rng.below(40) }
  beacon = in_dust(edit rng, lamp, from: 0)
  var scene = Scene([beacon], jitter_seed: rng.below(1 << 30))
  locked_at = scene.first_tick_not(:searching, until: beacon.end)
  [kept_until(locked_at, first_thick_dust(beacon, most: 2, run: 16))]
}

test "dust doesn't make a beacon at a multiple of our speed pass for our laser" {
  set_time_limit(120s)
  expect_of_scenes(clear_percent: 5, broken_permille: 10, draw: draw_faster_beacon_in_dust)
}

// Ours is back from a block, on or off its beat, with a light that the block hid too.
fn draw_return_beside_unlike_light(edit rng: random.Rng) -> List<Check> {
  back = 3_000_000 + if rng.chance(0.5) { 0 } else { rng.below(100_000) }
  period = 99_000 + rng.below(2_000)
  is_brighter = rng.chance(0.5)
  other = Lamp {
    period,
    start: 2_600_000 + rng.below(800_000),
    end: 4_200_000,
    cells: [other_cell(edit rng)],
    reading: u16(if is_brighter { 8_001 + rng.below(20_000) } else { 200 + rng.below(1_800) }),
  }

  var scene = Scene([Lamp { end: 2_000_000 }, Lamp { start: back, end: 4_200_000 }, other])
  is_back = scene.is_grading_by(back + 1_000_000)

  // The limit in docs/limits.md is a brighter light at just our speed, whose reflection ours could
  // be.
  may_be_its_source = is_brighter and (period - 100_000).abs() <= 375
  if may_be_its_source { return [Check { is_kept: scene.strayed_at is none }] }
  [Check { is_kept: is_back and scene.strayed_at is none }]
}

test "a light that's too dim or bright to be taken up doesn't keep ours from it" {
  set_time_limit(120s)
  expect_of_scenes(clear_percent: 100, broken_permille: 0, draw: draw_return_beside_unlike_light)
}
