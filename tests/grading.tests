import laserblade { Config, Driver, Exit, Laser, Thresholds, Valves }
import laserblade/site
import ./rig { Rig, tuned }

test "the blade comes to grade from either side, and then the valves rest" {
  var job = Rig(each(0..5))
  job.site.lift_mm = each(-110.0, -20.0, 20.0, 110.0)
  expect job.run(400ms).energized_ms == 0 and job.driver.status() == :searching
  _ = job.run(3s)
  expect job.driver.period_us() is some(period) and (period - 101_200).abs() < 30
  rest = job.run(5s)
  expect rest.worst_mm < 1.8 and rest.energized_ms < 500
}

test "the blade stays within 9 mm while the machine pitches it by 44" {
  var job = Rig(each(0..10))
  _ = job.run(1s)
  job.site.is_driving = true
  expect job.run(60s).worst_mm < 9.0
}

test "the driver grades at other laser speeds" {
  (rpm, limit_mm) = each((300, 14.0), (1_200, 9.0))
  var job = Rig.at_rpm(rpm, seed: 1)
  job.site.strays = [job.site.laser.reflection(), site.beacon, site.strobe]
  _ = job.run(2s)
  job.site.is_driving = true
  expect job.run(30s).worst_mm < limit_mm
}

test "the driver grades through dust that hides one strike in ten" {
  var job = Rig(each(0..10), Config { ..tuned, laser: Laser { max_missed: 6 } })
  _ = job.run(1s)
  job.site.laser.dropout = 0.1
  job.site.is_driving = true
  expect job.run(30s).worst_mm < 18.0
}

test "a higher grade mark makes a deeper cut" {
  var job = Rig(1)
  job.driver.set_grade(30_000)
  _ = job.run(3s)
  expect (job.site.blade_mm() + 30.0).abs() < 1.8
  expect job.driver.beam_height() is some(height) and (height - 30_000).abs() < 1_800
}

test "a blocked beam closes the valves after the set number of rotations" {
  max_missed = each(1, 3, 5)
  var job = Rig(1, Config { ..tuned, laser: Laser { max_missed } })
  job.site.lift_mm = -100.0
  job.site.strays = []

  // The sixth strike is the first to steer. It comes at 536 ms, and its window closes 1.5 ms later.
  expect job.run(538ms).energized_ms == 0
  job.site.laser.dropout = 1.0
  expect job.run(5s).energized_ms == (537_520 + max_missed * 101_200).ceil_div(1_000) - 538
  expect job.driver.status() == :lost(:vanished) and job.driver.guide() == :unknown
}

test "the driver says which way the beam left, and takes it up when it's back" {
  (direction, exit) = each((-1.0, Exit.over_top), (1.0, Exit.under_bottom))
  mm_per_second = each(30, 150, 350, 600)
  var job = Rig(1)
  job.site.strays = []
  _ = job.run(1s)
  for ms in 0..200_000 / mm_per_second {
    job.site.lift_mm = direction * F64(ms * mm_per_second) / 1_000.0
    _ = job.run(1ms)
  }

  job.site.lift_mm = direction * 400.0
  _ = job.run(400ms)
  expect job.run(2s).energized_ms == 0 and job.driver.status() == :lost(exit)
  expect job.driver.guide() == if exit is :over_top { :raise } else { :lower }

  job.site.lift_mm = direction * 100.0
  _ = job.run(3s)
  expect job.driver.status() == :grading and job.site.blade_mm().abs() < 1.8
}

test "a clock that wraps or leaps closes the valves" {
  var job = Rig(1)
  job.site.lift_mm = -100.0
  expect job.run(1s).energized_ms > 0 and not job.driver.tick(job.site.now).are_off()
  expect job.driver.tick(each(0, 1 << 60)).are_off() and job.driver.status() is :lost(_)
}

test "misuse is refused" {
  expect Driver(Config { ..tuned, laser: Laser { window_us: 9_500 } }) fails :window_too_wide
  expect Driver(Config { ..tuned, valves: Valves { tremor_ma: 750 } }) fails :tremor_too_strong
  thresholds = Thresholds { raise_ma: 600, lower_ma: 1_460 }
  expect Driver(Config { thresholds }) fails :threshold_too_high

  var driver = Driver(tuned)
  expect driver.flash(0, [1, 2, 3]) fails :wrong_cell_count
  expect driver.set_grade(each(116_001, -116_001, Int.min_value())) fails :grade_off_mast
}
