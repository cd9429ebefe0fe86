// What the driver takes up after our laser has been blocked.

import laserblade { Config, Driver, Laser, Status }
import random
import ./drawn { Check, Sighting, expect_of_scenes, kept_until, sightings }
import ./rig { tuned }
import ./scene { Jolt, Lamp, Scene, lost_at, never_again, other_laser, ours_hidden, reflection }

test "a reflection isn't taken up during a block" {
  var scene = Scene([ours_hidden(until: 12_000_000), reflection])
  scene.expect_lost_until(12_000_000)
  scene.expect_ours_by(13_000_000)
}

test "a laser that's 0.5% slower isn't taken up, even in dust or as it crosses our beat" {
  other = Lamp { ..other_laser(100_500), dust_every: each(none, some(10)) }
  var scene = Scene([ours_hidden(until: 32_000_000), other])
  scene.expect_lost_until(32_000_000)
  scene.expect_ours_by(33_000_000)
}

test "our laser, alone, is taken up off its old beat after a long block" {
  moved = Lamp { start: 62_040_000, cells: [18], reading: 4_000 }
  var scene = Scene([ours_hidden(until: never_again), moved])
  scene.expect_lost_until(62_040_000)
  _ = scene.run_until(63_000_001)
  expect scene.driver.status() == :grading and scene.driver.beam_height() == 20_000
  expect scene.currents is some(currents) and currents.raise_ma > 0
}

test "searching again forgets the strangers" {
  var scene = Scene([ours_hidden(until: never_again), other_laser(100_500)])
  scene.expect_lost_until(6_000_000)
  scene.driver.search_again()
  _ = scene.run_until(7_000_001)
  expect scene.driver.status() == :grading and scene.driver.beam_height() == 68_000
  expect scene.currents is some(currents) and currents.raise_ma > 0
}

test "our laser is taken up on the timing of a stranger that has gone" {
  gone = Lamp { ..reflection, end: 5_000_000 }
  var scene = Scene([ours_hidden(until: never_again), gone, Lamp { start: 8_023_000 }])
  scene.expect_lost_until(8_023_000)
  scene.expect_ours_by(9_000_000)
}

test "a laser that's 2.7% slower doesn't keep ours from being taken up" {
  var scene = Scene([ours_hidden(until: 2_600_000), other_laser(102_700)])
  scene.expect_lost_until(2_600_000)
  scene.expect_ours_by(3_600_000)
}

test "a gap of under a second doesn't end a stranger, even one that was only seen once" {
  from = each(2_230_000, 2_330_000, 2_430_000, 5_000_000)
  period = each(99_050, 100_000, 100_950)
  other = Lamp { ..other_laser(period), start: 2_223_000, hidden: [(from, from + 999_999)] }
  var scene = Scene([ours_hidden(until: never_again), other])
  scene.expect_lost_until(10_000_000)
}

test "a stranger that was dim, or on an end cell, is still one when it looks like ours" {
  (cell, reading) = each((24, 200), (31, 4_000), (0, 300))
  first = Lamp { start: 1_023_000, end: 5_000_000, cells: [cell], reading: u16(reading) }
  var scene = Scene([ours_hidden(until: never_again), first, Lamp { start: 5_023_000 }])
  scene.expect_lost_until(10_000_000)
}

test "a light that first appears after the three rotations passes for ours" {
  (start, status) = each((2_502_000, Status.lost(:vanished)), (2_502_001, Status.grading))
  var scene = Scene([ours_hidden(until: never_again), Lamp { ..reflection, start }])
  expect scene.run_until(4_000_000).last() == status
}

test "ours can't be told from a stranger whose timing it takes over within a second" {
  gone = Lamp { ..reflection, end: 5_000_000 }
  var scene = Scene([ours_hidden(until: never_again), gone, Lamp { start: 5_523_000 }])
  scene.expect_lost_until(10_000_000)
}

test "ours is taken up once they've parted, if it's back while a stranger crosses our beat" {
  back = 100_000 * each(158..170)
  other = Lamp { ..other_laser(100_500), dust_every: each(none, some(3), some(10)) }
  var scene = Scene([ours_hidden(until: back), other])
  scene.expect_lost_until(back)
  scene.expect_ours_by(18_000_000)
}

test "a stranger just like ours doesn't hold it up, wherever in the rotation it strikes" {
  start = 1_000_000 + each(1_600, 25_000, 33_333, 50_000, 75_000, 98_400)
  back = each(2_600_000, 5_000_000)
  var scene = Scene([ours_hidden(until: back), Lamp { start }])
  scene.expect_lost_until(back)
  scene.expect_ours_by(back + 1_000_000)
}

test "a stranger at a multiple of our speed isn't taken up by its strikes on our beat" {
  period = each(50_000, 50_050, 33_333, 25_000)
  other = Lamp { ..other_laser(period), start: each(2_300_000, 2_300_000 - period, 2_490_000) }
  var scene = Scene([ours_hidden(until: never_again), other])
  scene.expect_lost_until(10_000_000)
}

test "another light's strike doesn't complete our train" {
  stray = Lamp { start: 3_398_200, end: 3_400_000, cells: [18], reading: 4_000 }
  var scene = Scene([ours_hidden(until: 3_000_000), stray])
  scene.expect_lost_until(3_000_000)
  scene.expect_ours_by(4_000_000)
}

test "another light's strike doesn't complete our train, if it's on our beat at another height" {
  stray = Lamp { start: 3_400_000 - each(1, 286), end: 3_400_000, cells: [each(11, 18)] }
  var scene = Scene([ours_hidden(until: 3_000_000), Lamp { ..stray, reading: 4_000 }])
  scene.expect_lost_until(3_400_000)
  scene.expect_ours_by(4_000_000)
}

test "a stray doesn't begin the train of a laser that's 1.2% faster, and pass it off as ours" {
  faster = Lamp { ..other_laser(98_800), start: 3_050_000 }
  stray = Lamp { ..faster, start: 3_544_000 - each(850, 1_400), end: 3_600_000, cells: [14] }
  var scene = Scene([ours_hidden(until: never_again), faster, stray])
  scene.expect_lost_until(5_000_000)
}

test "ours is taken up at its fifth strike, even if the mast is moving fast" {
  cells = each(-4, 1, 4)
  jolts = List.filled_by(5, i => {
    Jolt { at: 2_950_000 + 100_000 * i, cells: if i == 0 { -2 * cells } else { cells } }
  })

  var scene = Scene([ours_hidden(until: 3_000_000)], jolts)
  scene.expect_lost_until(3_400_000)
  expect scene.run_until(3_400_001) == [:grading]
}

test "a stranger is remembered through a short lock" {
  ours = Lamp { hidden: [(2_000_000, 4_000_000), (4_600_000, never_again)] }
  var scene = Scene([ours, Lamp { ..reflection, hidden: [(4_700_000, 5_200_000)] }])
  scene.expect_lost_until(4_000_000)
  expect scene.run_until(10_000_000) == [:lost(:vanished), :grading, :lost(:vanished)]
  expect not scene.has_moved
}

test "ours is picked out of twenty strangers" {
  strangers = List.filled_by(20, i => Lamp { ..other_laser(100_000), start: 1_004_000 + 4_700 * i })
  var scene = Scene([ours_hidden(until: 5_000_000)] + strangers)
  scene.expect_lost_until(5_000_000)
  scene.expect_ours_by(6_000_000)
}

test "with too many strangers to follow, nothing is taken up until they've all gone" {
  crowd = List.filled_by(180, i => {
    Lamp { start: 2_402_100 + 530 * i, end: 2_500_000, cells: [i % 32], reading: 4_000 }
  })

  last = Lamp { ..reflection, start: 2_498_000, end: 6_000_000 }
  var scene = Scene([ours_hidden(until: 8_000_000), last] + crowd)
  scene.expect_lost_until(8_000_000)
  scene.expect_ours_by(9_000_000)
}

test "ours is taken up again after the clock wraps, and its reflection isn't" {
  is_blocked = each(false, true)
  ours = if is_blocked { ours_hidden(until: 6_000_000) } else { Lamp {} }
  var scene = Scene([ours, reflection])
  _ = scene.run_until(1_937_000)
  scene.clock_behind = 1_937_000
  _ = scene.run_until(6_000_000)
  expect (scene.driver.status() is :lost(_)) == is_blocked
  scene.expect_ours_by(7_000_000)
}

test "if the clock wraps during a block, nothing is taken up until the strangers have gone" {
  var scene = Scene([ours_hidden(until: 9_000_000), Lamp { ..reflection, end: 7_000_000 }])
  wraps_at = each(2_210_000, 4_037_000)
  scene.expect_lost_until(wraps_at)
  scene.clock_behind = wraps_at - 1_000
  expect scene.run_until(9_000_000) == [:lost(:vanished)]
  scene.expect_ours_by(10_000_000)
}

test "a beacon that's in every second window doesn't confirm its own jump" {
  beacon = Lamp { period: 66_667, start: 2_000_300, cells: [24], reading: 4_000 }
  var scene = Scene([ours_hidden(until: 4_000_000), beacon])
  scene.expect_lost_until(4_000_000)
}

test "two strangers that cross each other both stay strangers" {
  var scene = Scene([
    Lamp { end: 2_000_000 },
    Lamp { start: 9_699_521 },
    Lamp { start: 1_044_285, cells: [15], reading: 5_451 },
    Lamp { period: 99_619, start: 1_076_758, cells: [14], reading: 8_004 },
  ])

  scene.expect_lost_until(9_699_521)
  scene.expect_undisturbed(10_199_521, 40_000_000)
  expect not scene.has_moved
}

// A light at any phase, height and brightness, which is first seen soon after the given time.
fn any_lamp(edit rng: random.Rng, period: Int, from: Int) -> Lamp {
  start = from + rng.below(period)
  Lamp { period, start, cells: [rng.below(32)], reading: u16(1_200 + rng.below(7_000)) }
}

// Until the beam is lost, a light in the window may steer, so such a scene says nothing of a block.
fn may_steer(lamp: Lamp) -> Bool { lamp.nears(Lamp {}, 1_500, 1_000_000, lost_at) }

// Whether our laser is graded on, and then lost from its block at 2 s until it's back.
fn is_lost_until(edit scene: Scene, back: Int) -> Bool {
  scene.run_until(lost_at) == [:searching, :grading]
    and scene.run_until(back) == [:lost(:vanished)]
    and not scene.has_moved
}

fn draw_other_speeds(edit rng: random.Rng) -> List<Check> {
  back = 2_300_000 + 100_000 * rng.below(25)
  var lamps = List<Lamp>()
  for _ in 0..=rng.below(2) {
    period = match rng.below(3) {
      0 => 101_001 + rng.below(4_000)
      1 => 98_999 - rng.below(4_000)
      else => 105_000 + rng.below(200_000)
    }

    lamps.push(any_lamp(edit rng, period, from: 1_700_000 + rng.below(back - 1_700_000)))
  }

  if lamps.any(may_steer) { return [] }
  is_clear = not lamps.any(lamp => lamp.nears(Lamp {}, 3_000, back, back + 1_000_000))
  var scene = Scene([ours_hidden(until: back)] + lamps)
  is_lost = is_lost_until(edit scene, back)
  is_back = scene.is_grading_by(back + if is_clear { 1_000_000 } else { 3_000_000 })

  // These limits are in docs/limits.md. A twin is within 15 mm of ours.
  twins = lamps.filter(lamp => 14 <= lamp.cells[0] <= 17)
  (from, to) = (back, back + 3_000_000)
  is_beat_shared = twins.any(lamp => lamp.nears(Lamp {}, 1_500, from, to))
    or (lamps.size > 1 and lamps.any(lamp => lamp.nears(Lamp {}, 250, from, to)))
  may_mistime = lamps.size > 1 and lamps.any(lamp => (lamp.period - 100_000).abs() <= 1_100)
  may_hold_up = may_mistime
    or (back < 2_600_000 and not twins.is_empty())
    or may_confuse_search(lamps, back)
    or not is_well_clear(lamps, Lamp {}, back)
  [
    Check { is_kept: is_lost, is_promised: not may_mistime },
    Check { is_kept: scene.strayed_at is none, is_promised: not (may_mistime or is_beat_shared) },
    Check { is_kept: is_back, is_promised: not may_hold_up },
  ]
}

// Two lasers side by side can make a train at our speed. One at half our speed, midway between our
// strikes, makes ours look twice as fast.
fn may_confuse_search(lamps: [Lamp], back: Int) -> Bool {
  (from, to) = (back - 400_000, back + 1_000_000)
  is_midway = lamps.any(lamp => {
    (lamp.period - 200_000).abs() <= 3_000 and lamp.nears(Lamp { start: 50_000 }, 1_500, from, to)
  })

  is_midway or (lamps is [first, second] and first.nears(second, 3_000, from, to))
}

// The limit in docs/limits.md is ours coming back near where another light was due. A stranger
// that's too fast or slow for a trail may seem to be due anywhere, and lights near our speed can be
// taken for each other.
fn is_well_clear(lamps: [Lamp], ours: Lamp, back: Int) -> Bool {
  lamps.all(lamp => {
    drift = (lamp.period - 100_000).abs()
    distance = if drift < 7_000 and lamps.size > 1 { 12_000 } else { 3_000 }
    (drift <= 5_000 or not is_stranger(lamp))
      and not lamp.nears(ours, distance, back - 1_300_000, back + 1_000_000)
  })
}

test "lasers more than 1% off our speed never hold ours up, whenever they appear" {
  set_time_limit(120s)
  expect_of_scenes(clear_percent: 10, broken_permille: 10, draw: draw_other_speeds)
}

// Whether the lamp strikes off our beat in the three rotations after the loss.
fn is_stranger(lamp: Lamp) -> Bool {
  lamp.times().any(at => lost_at < at <= lost_at + 300_000 and 1_500 < at % 100_000 < 98_500)
}

// One light that could pass for ours, as a series of lamps. From each to the next it may change its
// speed a little, change its height and brightness altogether, and go unseen for up to nine
// strikes.
fn fickle_light(edit rng: random.Rng, until: Int) -> List<Lamp> {
  var lamps = List<Lamp>()
  var lamp = any_lamp(edit rng, 99_000 + rng.below(2_000), from: 2_100_000)
  while lamp.start < until {
    strikes = if rng.chance(0.4) { 1 } else { 1 + rng.below(30) }
    lamp.end = lamp.start + strikes * lamp.period
    lamps.push(lamp)
    lamp.start = lamp.end + if rng.chance(0.5) { rng.below(10) * lamp.period } else { 0 }
    if strikes > 5 { lamp.period += rng.below(400) - 200 }
    if rng.chance(0.3) { lamp.cells = [rng.below(32)] }
    if rng.chance(0.3) { lamp.reading = u16(200 + rng.below(8_000)) }
  }

  lamps
}

// When a stranger first has a chance to slip its trail, by docs/limits.md. That takes a crossing
// with a light at its own height, or with any light soon after it has changed, and a gap widens the
// crossing. Or it changes both its speed and its look, soon after another change.
fn first_slip(strangers: [List<Sighting>], ours: [Sighting]) -> Int? {
  var times = List<Int>()
  for i, strikes in strangers {
    others = strangers[..i] + strangers[i + 1..] + [copy ours]
    var unsteady_until = strikes[0].at + 1_300_000, hazy_until = 0
    for n in 1..strikes.size {
      (previous, strike) = (strikes[n - 1], strikes[n])
      was_hidden = strike.at > previous.at + previous.period
      looks_new = (strike.cell, strike.reading) != (previous.cell, previous.reading)
      has_new_speed = strike.period != previous.period
      is_transformed = looks_new and has_new_speed and strike.at < unsteady_until
      if was_hidden { hazy_until = strike.at + 1_300_000 }
      if was_hidden or looks_new or has_new_speed { unsteady_until = strike.at + 1_300_000 }

      distance = if strike.at < hazy_until { 25_000 } else { 3_000 }
      crossed = others.flat_map(other => {
        crossings(other, previous, distance) + crossings(other, strike, distance)
      })

      is_crossing =
        crossed.any(other => strike.at < unsteady_until or (other.cell - strike.cell).abs() <= 2)
      if is_transformed or is_crossing {
        times.push(strike.at)
        break
      }
    }
  }

  times.min()
}

// A light's strikes just before and after the given one, if its timing is within a distance of
// that.
fn crossings(light: [Sighting], strike: Sighting, distance: Int) -> List<Sighting> {
  next = light.partition_point(other => other.at < strike.at)
  light[max(next - 1, 0)..min(next + 1, light.size)].filter(other => {
    (strike.at - other.at).abs() < 1_300_000
      and (strike.at - other.at + distance).floor_mod(other.period) <= 2 * distance
  })
}

fn draw_fickle_strangers(edit rng: random.Rng) -> List<Check> {
  back = 2_600_000 + 100_000 * rng.below(120)
  var lights = List<List<Lamp>>()
  for _ in 0..=rng.below(3) {
    light = fickle_light(edit rng, until: back + 3_000_000)
    if light.any(is_stranger) and not light.any(may_steer) { lights.push(light) }
  }

  var scene = Scene([ours_hidden(until: back)] + lights.flat_map(lamps => lamps))
  has_locked = scene.run_until(lost_at) == [:searching, :grading]
  woke_at = scene.first_tick_not(:lost(:vanished), until: back)
  _ = scene.run_until(back + 3_000_000)

  ours = sightings([Lamp { start: back, end: back + 3_000_000 }])
  slip_at = first_slip(lights.map(sightings), ours)
  [
    Check { is_kept: has_locked },
    kept_until(woke_at, slip_at),
    kept_until(scene.strayed_at, slip_at),
  ]
}

test "no stranger moves the blade, however it changes and whenever ours is back" {
  set_time_limit(120s)
  expect_of_scenes(clear_percent: 10, broken_permille: 10, draw: draw_fickle_strangers)
}

fn draw_return_among_strangers(edit rng: random.Rng) -> List<Check> {
  back = 2_600_000 + if rng.chance(0.5) { 100_000 * rng.below(15) } else { rng.below(10_000_000) }
  ours = Lamp { start: back }
  var lamps = List<Lamp>()
  for _ in 0..=rng.below(5) {
    period = match rng.below(3) {
      0 => 100_000
      1 => 99_000 + rng.below(2_000)
      else => 50_000 + rng.below(100_000)
    }

    lamp = Lamp { ..any_lamp(edit rng, period, from: 1_000_000), dust_every: 5 + rng.below(20) }
    is_clear = not lamp.nears(ours, 3_000, back - 1_000_000, back + 1_000_000)
    if is_stranger(lamp) and not may_steer(lamp) and is_clear { lamps.push(lamp) }
  }

  var scene = Scene([ours_hidden(until: never_again), ours] + lamps)
  is_lost = is_lost_until(edit scene, back)
  is_back = scene.is_grading_by(back + 1_000_000)
  may_slip = lamps.any(lamp => is_hidden_in_early_crossing(lamp, lamps))
  [
    Check { is_kept: is_lost, is_promised: not may_slip },
    Check { is_kept: scene.strayed_at is none, is_promised: not may_slip },
    Check { is_kept: is_back, is_promised: is_well_clear(lamps, ours, back) },
  ]
}

// A stranger can slip its trail if dust hides it as it crosses another, before its period is known.
fn is_hidden_in_early_crossing(lamp: Lamp, lamps: [Lamp]) -> Bool {
  (from, to) = (lost_at, lost_at + 400_000)
  strikes = lamp.times().count(at => from <= at < to)
  strikes < Lamp { ..lamp, dust_every: none }.times().count(at => from <= at < to)
    and lamps.any(other => other != lamp and lamp.nears(other, 3_000, from, to))
}

test "ours is taken up within a second, on or off its beat, if it's clear of the strangers" {
  set_time_limit(120s)
  expect_of_scenes(clear_percent: 30, broken_permille: 3, draw: draw_return_among_strangers)
}

// Two steady strangers cross during the block, well clear of our beat. They're often at about one
// height, and either may be too dim or bright to be ours.
fn draw_crossing_strangers(edit rng: random.Rng) -> List<Check> {
  crossing = 3_040_000 + 100_000 * rng.below(10) + rng.below(20_000)
  back = 3_000_000 + 100_000 * rng.below(30) + rng.below(2) * rng.below(5_000)
  (end, jitter_us) = (back + 1_500_000, 40 * rng.below(2))
  (cell, spread) = (rng.below(22), [2, 2, 10][rng.below(3)])
  reading = [2_000, 4_000, 8_000][rng.below(3)]
  strangers = List.filled_by(2, _ => {
    period = 99_600 + rng.below(800)
    Lamp {
      period,
      start: crossing - (crossing - 1_000_000) / period * period + rng.below(400),
      end,
      cells: [cell + rng.below(spread)],
      reading: u16(reading * (80 + rng.below(40)) / 100),
      jitter_us,
    }
  })

  ours = [Lamp { end: 2_000_000 }, Lamp { start: back, end }]
  var scene = Scene(ours + strangers, jitter_seed: rng.below(1 << 30))
  is_lost = is_lost_until(edit scene, back)
  [Check { is_kept: is_lost and scene.first_disturbance(back + 500_000, end) is none }]
}

test "steady strangers that cross neither take the blade nor hold ours up" {
  set_time_limit(120s)
  expect_of_scenes(clear_percent: 100, broken_permille: 0, draw: draw_crossing_strangers)
}

test "a far light that's never in two windows running doesn't move the blade in a block" {
  // It strikes so many times in so many rotations.
  (strikes, rotations) = each((1, 2), (3, 2), (5, 2), (1, 3), (2, 3), (4, 3))
  period = 100_000 * rotations / strikes
  start = each(2_000_000, 2_100_000) + each(-1_200, 0, 300)
  beacon = Lamp { period, start, end: 4_000_000, cells: [each(0, 10, 21, 30)], reading: 4_000 }
  var scene = Scene([Lamp { end: 2_000_000 }, beacon])
  scene.driver = Driver(Config { ..tuned, laser: Laser { max_missed: each(3, 8) } })
  expect scene.run_until(4_000_000).last() is some(:lost(_)) and scene.strayed_at is none
}
