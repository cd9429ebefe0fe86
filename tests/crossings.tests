// What the driver follows while another crew's laser drifts through its window.

import laserblade { Config, Driver, Laser }
import random
import laserblade/site { Light }
import ./drawn { Check, Sighting, expect_of_scenes, kept_until, off_beat, other_cell, sightings }
import ./rig { Rig, tuned }
import ./scene { Jolt, Lamp, Scene, lost_at, never_again, ours_hidden, theirs }

const locked_at = 400_000
const end = 20_000_000

test "one strike that's hidden during a crossing doesn't hand the blade over" {
  var scene = Scene([ours_hidden(6_600_000, 6_700_000), theirs])
  scene.expect_undisturbed(locked_at, end)
}

test "a rival that's on our beat twice isn't believed as a jump" {
  var scene = Scene([ours_hidden(7_000_000, 7_200_000), Lamp { ..theirs, cells: [24] }])
  scene.expect_undisturbed(locked_at, end)
}

test "a rival that's 2% slower doesn't drag the window off our laser" {
  slower = Lamp { ..theirs, period: 102_000, start: 1_981_400 }
  var scene = Scene([ours_hidden(3_000_000, 3_100_000), slower])
  scene.expect_undisturbed(locked_at, end)
}

test "a light that first enters the window as ours is hidden doesn't keep the blade" {
  var scene = Scene([ours_hidden(6_300_000, 6_400_000), theirs])
  _ = scene.run_until(locked_at)
  expect scene.run_until(6_602_000) == [:grading]
  scene.expect_undisturbed(6_602_000, end)
}

test "a light that's 2% slower, and enters the window as ours is hidden, doesn't stop the work" {
  slower = Lamp { ..theirs, period: 102_000, start: 1_980_600 }
  var scene = Scene([ours_hidden(2_900_000, 3_000_000), slower])
  _ = scene.run_until(locked_at)
  expect scene.run_until(3_202_000) == [:grading]
  scene.expect_undisturbed(3_202_000, end)
}

test "a new light that steered once doesn't take the blade back, after it's hidden for a while" {
  back = 100_000 * each(32..42)
  other = Lamp { ..theirs, period: 100_034, start: 3_000_169, hidden: [(3_050_000, back)] }
  var scene = Scene([ours_hidden(3_000_000, 3_100_000), other])
  scene.expect_undisturbed(3_302_000, 6_000_000)
}

test "a rival that's on our beat when the beam is lost isn't taken up" {
  var scene = Scene([ours_hidden(6_600_000, 16_000_000), Lamp { ..theirs, cells: [24] }])
  scene.expect_undisturbed(locked_at, 6_802_000)
  expect scene.run_until(16_000_001) == [:lost(:vanished)]
  scene.expect_undisturbed(17_000_000, end)
  expect not scene.has_moved
}

test "the valves close after the set number of rotations, though a rival strikes in each" {
  (max_missed, cell) = (each(1, 3, 14), each(1, 12, 30))
  ours = Lamp { end: 6_450_000, cells: [17, 18] }
  var scene = Scene([ours, Lamp { ..theirs, period: 100_000, start: 6_000_050, cells: [cell] }])
  scene.driver = Driver(Config { ..tuned, laser: Laser { max_missed } })
  _ = scene.run_until(6_450_000)
  expect scene.currents is some(open) and open.raise_ma > 0
  expect scene.run_until(6_402_000 + 100_000 * max_missed) == [:grading]
  expect scene.driver.beam_height() == 16_000
  expect scene.run_until(10_000_000) == [:lost(:vanished)]
  expect scene.currents is some(closed) and closed.are_off()
}

test "a crossing with nothing hidden changes nothing" {
  var scene = Scene([Lamp {}, theirs])
  scene.expect_undisturbed(locked_at, end)
}

test "with no other light, a jolt is followed at its second strike" {
  jolted = Lamp { start: 3_000_000, cells: [24], reading: 4_000 }
  var scene = Scene([Lamp { end: 3_000_000 }, jolted])
  scene.expect_undisturbed(locked_at, 3_102_000)
  expect scene.run_until(3_102_001) == [:grading] and scene.driver.beam_height() == 68_000
  expect scene.currents is some(currents) and currents.raise_ma > 0
  expect scene.run_until(end) == [:grading]
}

test "with no other light, a change in our laser's speed is followed" {
  period = each(98_500, 100_600, 101_500)
  var scene = Scene([Lamp { end: 3_000_000 }, Lamp { start: 3_000_000, period }])
  scene.expect_undisturbed(locked_at, end)
}

test "a jolt to the height of a light that passed once is still followed at its second strike" {
  stray = Lamp { ..theirs, start: 2_900_700, end: 3_000_000, cells: [24] }
  jolted = Lamp { start: 3_000_000, cells: [24], reading: 4_000 }
  var scene = Scene([Lamp { end: 3_000_000 }, jolted, stray])
  scene.expect_undisturbed(locked_at, 3_102_000)
  expect scene.run_until(3_102_001) == [:grading] and scene.driver.beam_height() == 68_000
}

test "a rival that was seen once is still one after a gap of under a second" {
  back = 100_000 * each(64..74)
  var scene = Scene([
    ours_hidden(back, back + 200_000),
    Lamp { ..theirs, hidden: [(6_350_000, back - 50_000)] },
  ])

  scene.expect_undisturbed(locked_at, 9_000_000)
}

test "a light at our own height doesn't interrupt grading, seen or hidden" {
  twin = Lamp { start: 1_000_000 + each(0, 30, 600), period: each(99_800, 100_000), dust_every: 2 }
  var scene = Scene([Lamp {}, twin])
  scene.expect_undisturbed(locked_at, 5_000_000)
}

test "with too many rivals to follow, none of them steers" {
  crowd = List.filled_by(each(16, 40), i => {
    Lamp { ..theirs, period: 100_000, start: 998_600 + 70 * i, end: 5_000_000, cells: [18 + i % 3] }
  })

  var scene = Scene([ours_hidden(3_000_000, 3_200_000)] + crowd)
  scene.expect_undisturbed(locked_at, 5_000_000)
}

// The drawn scenes end at this time, well after their crossings.
const drawn_end = 6_000_000

// Their lights are on this many cells each side of ours, which leaves room for a jolt.
const drawn_cells = 9

// A light that could be ours, and first nears our beat at about 1 s. It may cross the window in one
// rotation or in sixty, or stay in it.
fn crossing_lamp(edit rng: random.Rng, jitter_us: Int) -> Lamp {
  drift = rng.below([1, 100, 300, 1_000, 3_000][rng.below(5)])
  early = if drift < 50 { 300 + rng.below(1_000) } else { 1_500 - rng.below(drift) }
  sign = if rng.chance(0.5) { 1 } else { -1 }
  Lamp {
    period: 100_000 + sign * drift,
    start: 1_000_000 - sign * early,
    end: drawn_end,
    cells: [other_cell(edit rng, drawn_cells)],
    reading: u16(2_200 + rng.below(5_500)),
    jitter_us,
  }
}

// The light as a series of lamps. From each to the next it may go unseen for up to nine strikes, or
// change its height or brightness.
fn fickle(edit rng: random.Rng, light: Lamp) -> List<Lamp> {
  var lamps = List<Lamp>(), lamp = copy light
  while lamp.start < drawn_end {
    lamp.end = lamp.start + (1 + rng.below(8)) * lamp.period
    lamps.push(lamp)
    lamp.start = lamp.end
    match rng.below(6) {
      0 | 1 => lamp.start += rng.below(10) * lamp.period
      2 if lamp.start > light.start + 2 * light.period =>
        lamp.cells = [other_cell(edit rng, drawn_cells)]
      3 => lamp.reading = u16(500 + rng.below(12_000))
      else => {}
    }
  }

  lamps
}

// Our laser in thick dust. It's never hidden three times running, nor while the window has a light
// that isn't a rival, since that one may steer.
fn ours_in_dust(edit rng: random.Rng, lights: [List<Lamp>], jitter_us: Int) -> Lamp {
  times = lights.map(lamps => lamps.flat_map(lamp => lamp.times()))
  var ours = Lamp { end: drawn_end, jitter_us }, in_a_row = 0
  var rival_until = List.filled(lights.size, 0)
  for due in 1_000_000..drawn_end by 100_000 {
    errors = times.map(all => all.map(at => (at - due).abs()).min() else due)
    var is_hidden = in_a_row < 2 and rng.chance(0.4)
    for i, error in errors {
      if error <= 1_700 and due > rival_until[i] { is_hidden = false }
    }

    for i, error in errors {
      if error <= 1_300 or (jitter_us == 0 and error <= 1_500) { rival_until[i] = due + 1_000_000 }
    }

    in_a_row = if is_hidden { in_a_row + 1 } else { 0 }
    if is_hidden { ours.hidden.push((due - 2_000, due + 2_000)) }
  }

  ours
}

// When one of the known coincidences first lets a rival be taken for our laser, or for another.
fn first_coincidence(lights: [List<Lamp>]) -> Int? {
  seen = lights.map(light => sightings(light).filter(strike => off_beat(strike.at) <= 1_540))
  var times = List<Int>()
  for i, strikes in seen {
    others = (seen[..i] + seen[i + 1..]).flat_map(all => all)
    for n in 1..strikes.size {
      if is_coincidence(strikes[..n], strikes[n..], others) { times.push(strikes[n].at) }
    }
  }

  times.min()
}

// This is about the first of a light's `later` strikes in our windows.
fn is_coincidence(earlier: [Sighting], later: [Sighting], others: [Sighting]) -> Bool {
  (previous, strike) = (earlier[earlier.size - 1], later[0])
  has_moved = strike.cell != previous.cell
  was_hidden = strike.at - previous.at > 150_000
  was_seen_once = earlier.count(other => {
    strike.at - other.at < 1_200_000 and off_beat(other.at) <= 1_400
  }) < 2

  nears_beat = later.any(next => next.at - strike.at < 350_000 and off_beat(next.at) <= 250)
  company = others.filter(other => -3_100 < strike.at - other.at < 1_300_000)
  (has_moved and was_seen_once)
    or ((has_moved or was_hidden) and (nears_beat or not company.is_empty()))
    or company.any(other => (other.cell - strike.cell).abs() < 2)
}

fn draw_rivals_in_dust(edit rng: random.Rng) -> List<Check> {
  jitter_us = 40 * rng.below(2)
  var lights = List<List<Lamp>>()
  for _ in 0..=rng.below(3) {
    lamp = crossing_lamp(edit rng, jitter_us)
    lights.push(if rng.chance(0.7) { fickle(edit rng, lamp) } else { [lamp] })
  }

  lamps = [ours_in_dust(edit rng, lights, jitter_us)] + lights.flat_map(light => light)
  var scene = Scene(lamps, jitter_seed: rng.below(1 << 30))
  coincidence_at = first_coincidence(lights)
  [kept_until(scene.first_disturbance(500_000, drawn_end), coincidence_at)]
}

test "no rival steers or stops the work, however it comes and goes, in any dust" {
  set_time_limit(120s)
  expect_of_scenes(clear_percent: 30, broken_permille: 10, draw: draw_rivals_in_dust)
}

// Ours lights two cells and the others one, so only ours is a whole number of cells from grade.
fn Scene.expect_on_ours(edit self, from: Int, to: Int) {
  _ = @run_until(from)
  for time in from + 50_000..to by 50_000 {
    expect @run_until(time) == [:grading]
    expect @driver.beam_height() is some(height) and height % 8_000 == 0
  }
}

test "a jolt during a crossing doesn't swap the lights, even while ours is hidden" {
  jolt = Jolt { at: 100_000 * each(65..80) - 50_000, cells: each(-8, -4, -3, 3, 4, 8) }
  is_hidden = each(false, true)
  ours = if is_hidden { ours_hidden(jolt.at, jolt.at + 100_000) } else { Lamp {} }
  var scene = Scene([Lamp { ..ours, end: 9_000_000 }, Lamp { ..theirs, end: 9_000_000 }], [jolt])
  scene.expect_on_ours(locked_at, 9_000_000)
  expect scene.driver.beam_height() == 8_000 * jolt.cells
}

test "a jolt or a change of speed is followed just after another light has left the window" {
  other = each(theirs, Lamp { ..theirs, start: 7_700_000 + each(-900, 600), end: 7_750_000 })
  at = each(7_800_000, 8_200_000, 8_700_000)
  (cells, period) = each((3, 100_000), (4, 100_000), (-8, 100_000), (0, 99_400), (0, 100_600))
  ours = [Lamp { end: at }, Lamp { start: at, period, end: 10_000_000 }]
  var scene = Scene(ours + [Lamp { ..other, end: 7_750_000 }], [Jolt { at, cells }])
  scene.expect_on_ours(locked_at, 10_000_000)
  expect scene.driver.beam_height() == 8_000 * cells
}

test "a reflection that stays in the window never steers, through pitching and dust" {
  var job = Rig(each(0..3), Config { ..tuned, laser: Laser { max_missed: 6 } })
  _ = job.run(2s)
  job.site.strays.push(Light {
    delay_us: 30_000 + each(-900, 0, 150),
    offset_mm: each(-20.0, 30.0),
  })

  _ = job.run(500ms)
  job.site.laser.dropout = 0.05
  job.site.is_driving = true
  expect job.run(30s).worst_mm < 14.0 and job.driver.status() == :grading
}

fn draw_block_in_crossing(edit rng: random.Rng) -> List<Check> {
  jitter_us = 40 * rng.below(2)
  lamp = crossing_lamp(edit rng, jitter_us)
  var from = 1_050_000
  for _ in 0..rng.below(20) {
    if lamp.nears(Lamp {}, 1_300, from, from + 100_000) { from += 100_000 }
  }

  if not lamp.nears(Lamp {}, 1_400, 0, from) { return [] }
  back = from + 300_000 + 100_000 * rng.below(30)
  is_steady = rng.chance(0.4)
  lamps: List<Lamp> = if is_steady { [lamp] } else { fickle(edit rng, lamp) }
  ours = Lamp { end: drawn_end, hidden: [(from, back)], jitter_us }
  var scene = Scene([ours] + lamps, jitter_seed: rng.below(1 << 30))
  _ = scene.run_until(from + 300_000)
  woke_at = scene.first_tick_not(:lost(:vanished), until: back + 1)
  is_back = scene.is_grading_by(drawn_end)

  // A light that's out of our windows for long enough is no longer a rival.
  is_rival = lamps.any(part => part.nears(Lamp {}, 1_400, from - 800_000, from))
  coincidence_at: Int? = if is_rival { first_coincidence([lamps]) } else { from }
  is_clear = not lamp.nears(ours, 3_000, drawn_end - 1_000_000, drawn_end)
  [
    kept_until(woke_at, coincidence_at),
    kept_until(scene.strayed_at, coincidence_at),
    Check { is_kept: is_back or not (is_steady and is_clear and back < drawn_end - 1_000_000) },
  ]
}

test "no rival is taken up during a block, wherever in its crossing that begins" {
  set_time_limit(120s)
  expect_of_scenes(clear_percent: 60, broken_permille: 3, draw: draw_block_in_crossing)
}

test "a rival's gap counts from the loss, since it may have struck outside our windows" {
  // It's last in a window at 1.2 s, strikes outside the next two, and is then hidden for 0.9 s.
  start = each(999_072, 1_200_740)
  other = Lamp { ..theirs, period: 100_834, start, hidden: [(1_450_000, 2_350_000)] }
  var scene = Scene([Lamp { end: 1_250_000 }, other])
  expect scene.run_until(6_000_000) == [:searching, :grading, :lost(:vanished)]
  expect not scene.has_moved
}

test "ours is taken up again if a block hides the rival too, or the rival has gone" {
  from = 100_000 * each(64..78) - 50_000
  back = from + each(400_000, 800_000)
  other = Lamp { ..theirs, end: 11_000_000, hidden: [(from, each(back, 11_000_000))] }
  var scene = Scene([Lamp { ..ours_hidden(from, back), end: 11_000_000 }, other])
  scene.expect_ours_by(10_000_000)
}

test "a light that passed through the window once doesn't hold ours up after a block" {
  stray = Lamp { ..theirs, start: 1_900_000 + each(-1_400, -300, 40, 100, 700), end: 1_950_000 }
  back = 100_000 * each(23..32)
  var scene =
    Scene([ours_hidden(until: back), stray], [Jolt { at: 2_100_000, cells: each(-3, 0, 1) }])
  _ = scene.run_until(back + 1_000_000)
  expect scene.driver.status() == :grading
}

test "a dim light in the window doesn't hold ours up, and isn't taken up if it brightens" {
  dim = Lamp { start: 1_000_000 + each(-700, 20, 700), cells: [9], reading: 1_500 }
  back = each(2_600_000, 6_000_000)
  var scene = Scene([ours_hidden(until: back), dim])
  scene.expect_lost_until(back)
  scene.expect_ours_by(back + 1_000_000)

  bright = Lamp { ..dim, start: dim.start + each(1_100_000, 3_000_000), reading: 4_000 }
  scene = Scene([ours_hidden(until: never_again), Lamp { ..dim, end: bright.start }, bright])
  scene.expect_lost_until(10_000_000)
}

test "a rival that was too bright to be ours isn't taken up if it moves across our height" {
  bright = Lamp { start: 1_000_050, end: 3_000_000, cells: [22], reading: 10_000 }
  moved = Lamp { start: 3_000_050, cells: [10], reading: 4_000 }
  var scene = Scene([ours_hidden(until: never_again), bright, moved])
  scene.expect_lost_until(10_000_000)
}

test "a rival isn't taken up after the clock wraps, nor one of too many to follow" {
  (count, behind) = each((1, 1_937_000), (40, 0))
  rivals = List.filled_by(count, i => {
    Lamp { ..theirs, period: 100_000, start: 998_600 + 70 * i, end: 5_000_000, cells: [18 + i % 9] }
  })

  var scene = Scene([ours_hidden(until: 7_000_000)] + rivals)
  _ = scene.run_until(1_937_000)
  scene.clock_behind = behind
  _ = scene.run_until(lost_at)
  expect scene.run_until(7_000_000) == [:lost(:vanished)]
  scene.expect_ours_by(8_000_000)
}

fn draw_entry_as_ours_is_missed(edit rng: random.Rng) -> List<Check> {
  jitter_us = 40 * rng.below(2)
  var lamps = List<Lamp>()
  for _ in 0..=rng.below(2) {
    var lamp = Lamp { ..crossing_lamp(edit rng, jitter_us), end: 3_000_000 }
    if rng.chance(0.3) { lamp.start = 998_500 + rng.below(3_000) }
    if rng.chance(0.2) {
      lamp.hidden = [(1_050_000, 1_050_000 + 100_000 * rng.below(10))]
    }

    lamps.push(lamp)
  }

  // The limit in docs/limits.md is a new light that's right on our beat in these three rotations.
  is_promised = not lamps.any(lamp => lamp.nears(Lamp {}, 250, 950_000, 1_250_000))

  // Dust either hides our strike, or leaves it too dim to use.
  lamps.push(Lamp { ..ours_hidden(1_000_000, 1_100_000), end: 3_000_000, jitter_us })
  if rng.chance(0.3) {
    lamps.push(Lamp { start: 1_000_000, end: 1_050_000, reading: 700 })
  }

  var scene = Scene(lamps, jitter_seed: rng.below(1 << 30))
  _ = scene.run_until(500_000)
  has_stopped = scene.run_until(1_302_000) != [:grading]
  is_kept = not has_stopped and scene.first_disturbance(1_302_000, 3_000_000) is none
  [Check { is_kept, is_promised }]
}

test "ours is back in use within three rotations, whatever enters the window as it's missed" {
  set_time_limit(120s)
  expect_of_scenes(clear_percent: 70, broken_permille: 3, draw: draw_entry_as_ours_is_missed)
}

test "ours isn't given up for a light that enters the window just as the mast is jolted" {
  other = each(theirs, Lamp { ..theirs, start: 6_300_000 + each(-700, 500), end: 6_350_000 })
  var scene = Scene([Lamp {}, other], [Jolt { at: 6_250_000, cells: each(-8, -5, -4, 4, 8) }])
  _ = scene.run_until(locked_at)
  expect scene.run_until(6_602_000) == [:grading]
  scene.expect_on_ours(6_602_000, 9_000_000)
}

test "ours is told from a new light in the window by their distance, once the blade has moved" {
  period = each(100_500, 101_000)
  other = Lamp { ..theirs, start: 2_999_030, period }
  moved = Jolt { at: 3_050_000, cells: -3 }
  var scene = Scene([ours_hidden(3_000_000, 3_100_000), other], [moved])
  scene.expect_on_ours(3_102_000, 5_000_000)
}

test "a jolt and a change of speed together are followed" {
  (cells, period) = (each(-4, 2), each(98_700, 99_400, 100_600, 101_300))
  ours = [Lamp { end: 3_000_000 }, Lamp { start: 3_000_000, period, end: 6_000_000 }]
  var scene = Scene(ours, [Jolt { at: 3_050_000, cells }])
  scene.expect_on_ours(locked_at, 5_000_000)
  expect scene.driver.beam_height() == 8_000 * cells
}

// The blade moves here, so ours isn't back at the height where it was last seen.
test "the blade keeps to our plane through ten crossings that hide ours, as the machine pitches" {
  var job = Rig(each(0..3), Config { ..tuned, laser: Laser { max_missed: 6 } })
  _ = job.run(2s)
  drift = each(-2_000, -800, 800, 2_000)
  job.site.strays.push(Light { period_us: 101_200 + drift, offset_mm: each(-20.0, 30.0) })
  job.site.is_driving = true
  for _ in 0..10 {
    // Ours is hidden in the rotation in which the other is first in the window.
    while not job.is_about_to_cross() { _ = job.run(1ms) }
    job.site.laser.dropout = 1.0
    _ = job.run(50ms)
    job.site.laser.dropout = 0.0
    _ = job.run(273ms)

    // Just after each strike, the driver's beam is where our plane meets the mast.
    for _ in 0..15 {
      height = job.driver.beam_height() else panic("no lock")
      expect (F64(height) / 1_000.0 + job.site.blade_mm()).abs() < 7.5
      _ = job.run(101ms)
    }
  }
}

fn Rig.is_about_to_cross(self) -> Bool {
  window = @driver.window() else panic("no lock")
  other = @site.strays.last() else panic("no other laser")
  next = @site.now + (other.delay_us - @site.now).floor_mod(other.period_us)
  next - @site.now < 10_000 and window.opens - 40 <= next <= window.closes
}
