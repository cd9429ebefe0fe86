// Exact answers, to the tick and the milliamp, that a change which only reshapes the code must
// keep.

import laserblade { Config, Currents, Driver, Laser, Mast, Valves }
import ./cab { Cab }
import ./rig { tuned }
import ./scene { Lamp, high }

test "each missed rotation halves the correction, and the third closes the valve" {
  var job = Cab([Lamp { ..high, end: 2_000_000 }])
  job.run_until(5_000)
  job.expect_current(0, 502, 0)
  job.expect_current(502, 2_002, 1_124)
  job.expect_current(2_002, 2_102, 872)
  job.expect_current(2_102, 2_202, 746)
  job.expect_current(2_202, 5_000, 0)
  job.expect_all(400, 2_202, tick => (tick.status, tick.guide) == (:grading, :raise))
  job.expect_all(2_202, 5_000, tick => (tick.status, tick.guide) == (:lost(:vanished), :unknown))
}

test "a lever that was centered long ago is still ready, and one push lasts for 100 ms" {
  var job = Cab([])
  job.move_lever([(1, none), (10_000, 525), (10_001, none)])
  job.run_until(11_000)
  job.expect_current(0, 10_000, 0)
  job.expect_current(10_000, 10_101, 1_040)
  job.expect_current(10_101, 11_000, 0)
}

// The raise current is the tremor around a mean, or both coils are off if that's 0.
fn expect_raising(currents: Currents, mean: Int) {
  expect currents.lower_ma == 0
  expect (currents.raise_ma - mean).abs() == if mean == 0 { 0 } else { 40 }
}

test "a late report carries a push on, unless a tick has let it lapse" {
  is_before_tick = each(true, false)
  var driver = Driver(tuned)
  driver.set_lever(0, 0)
  for ms in 0..2_000 {
    if 1_050 < ms < 1_500 { continue }
    if ms == 1_000 or (ms == 1_500 and is_before_tick) { driver.set_lever(1_000 * ms, 525) }
    is_open = 1_000 <= ms <= if is_before_tick { 1_600 } else { 1_050 }
    expect_raising(driver.tick(1_000 * ms), if is_open { 1_040 } else { 0 })
    if ms == 1_500 and not is_before_tick { driver.set_lever(1_000 * ms, 525) }
  }
}

test "a dead cell in another light's beam is named, except outside a lock's window" {
  var driver = Driver(tuned), ours = [u16(0); 32], other = [u16(200); 32]
  (ours[20], other[10], other[11]) = (4_000, 4_200, 0)
  for now in 0..=2_000_000 by 500 {
    if now % 100_000 == 0 { _ = driver.flash(now, ours) }
    if now is 50_000 | 1_100_500 { expect driver.flash(now, other) == :dead_cell(11) }
    if now == 1_050_000 { expect driver.flash(now, other) == :outside_window }
    if now % 1_000 != 0 { continue }
    expect driver.tick(now).lower_ma == 0
    if now >= 400_000 {
      expect driver.status() == :grading and driver.beam_height() == 36_000
    }
  }
}

test "half of the tremor's period is rounded up to whole ticks" {
  var job = Cab([high], Config { ..tuned, valves: Valves { tremor_hz: 200 } })
  job.run_until(1_001)
  for i, tick in job.ticks[502..] {
    expect tick.currents.raise_ma == if i / 3 % 2 == 0 { 1_164 } else { 1_084 }
  }
}

test "a laser that fades below min_brightness is graded on, but isn't taken up after a block" {
  fading = List.filled_by(210, i => {
    Lamp { start: 100_000 * i, end: 100_000 * i + 1, reading: u16(2_000 - 5 * i) }
  })

  faded = Lamp { start: 21_000_000, reading: 950, hidden: [(30_000_000, 30_500_000)] }
  (laser, lost_until) = each((Laser { min_brightness: 2_000 }, 40_001), (Laser {}, 30_900))
  var job = Cab(fading + [faded], Config { ..tuned, laser })
  job.run_until(40_001)
  job.expect_all(400, 30_202, tick => tick.status == :grading)
  job.expect_all(30_202, lost_until, tick => tick.status == :lost(:vanished))
  job.expect_all(lost_until, 40_001, tick => tick.status == :grading)
  job.expect_current(0, 40_001, 0)
}

test "a short mast is graded on, and its grade has to be a cell from each end" {
  var driver = Driver(Config { ..tuned, mast: Mast { cell_count: 12, cell_pitch_um: 10_000 } })
  var cells = [u16(0); 12]
  cells[8] = 4_000
  for ms in 0..=1_000 {
    if ms % 100 == 0 { _ = driver.flash(1_000 * ms, cells) }
    expect_raising(driver.tick(1_000 * ms), if ms >= 502 { 970 } else { 0 })
    if ms >= 400 {
      expect driver.status() == :grading and driver.beam_height() == 25_000
    }
  }

  sign = each(1, -1)
  expect driver.set_grade(sign * 45_000) succeeds
  expect driver.set_grade(sign * 45_001) fails :grade_off_mast
}
