import laserblade { Config, Driver, Valve }
import random
import laserblade/site
import ./drawn { Check, expect_of_scenes }
import ./rig { Rig }

// Runs until the thresholds are known, and checks them against the simulated valves'.
fn expect_to_learn(edit job: Rig, within_ma: F64 = 10.0) {
  for _ in 0..120 {
    if job.driver.thresholds() is none { _ = job.run(1s) }
  }

  learned = job.driver.thresholds() else panic("still {job.driver.status()}")
  expect (F64(learned.raise_ma) - job.site.raise.threshold_ma).abs() <= within_ma
  expect (F64(learned.lower_ma) - job.site.lower.threshold_ma).abs() <= within_ma
}

test "a new driver learns both valves near grade, and then grades" {
  var job = Rig(each(0..5), Config {})
  _ = job.run(1s)
  expect job.driver.status() == :learning
  expect job.run(29s).worst_mm < 20.0 and job.driver.status() == :grading
  expect_to_learn(edit job)
  job.site.is_driving = true
  expect job.run(30s).worst_mm < 9.0
}

test "the driver learns stiff and easy valves, whether they're slow or fast" {
  var job = Rig(1, Config {})
  (raise_ma, lower_ma) = each((150.0, 1_100.0), (437.0, 451.0), (1_200.0, 303.0))
  speed = each(0.1, 0.4, 1.5)
  job.site.raise = site.Valve { threshold_ma: raise_ma, mm_per_second_per_ma: speed }
  job.site.lower = site.Valve { threshold_ma: lower_ma, mm_per_second_per_ma: 1.3 * speed }
  expect_to_learn(edit job)
}

test "the driver learns valves that open at once" {
  var job = Rig(1, Config {})
  (job.site.raise.threshold_ma, job.site.lower.threshold_ma) = each((0.0, 20.0), (50.0, 0.0))

  // With friction, such a valve would never close.
  (job.site.raise.stiction_ma, job.site.lower.stiction_ma) = (0.0, 0.0)
  expect_to_learn(edit job, within_ma: 30.0)
}

test "the driver learns from either end of the mast" {
  var job = Rig(1, Config {})
  job.site.lift_mm = each(-115.0, 115.0)
  expect_to_learn(edit job)
}

test "the driver learns through dust" {
  var job = Rig(each(0..10), Config {})
  _ = job.run(1s)
  job.site.laser.dropout = 0.1
  expect_to_learn(edit job, within_ma: 20.0)
}

// Whether any thresholds that have been learned are within 30 mA of the simulated valves'.
fn Rig.has_no_bad_threshold(self) -> Bool {
  learned = @driver.thresholds() else return true
  (F64(learned.raise_ma) - @site.raise.threshold_ma).abs() <= 30.0
    and (F64(learned.lower_ma) - @site.lower.threshold_ma).abs() <= 30.0
}

test "a blade that creeps by 0.2 mm a second is learned" {
  var job = Rig { ..Rig(1, Config {}), creep_mm_per_second: each(-0.2, 0.2) }
  _ = job.run(30s)
  expect job.driver.status() == :grading and job.has_no_bad_threshold()
}

test "a blade that creeps fast isn't learned wrongly, and is learned once it's mended" {
  var job = Rig { ..Rig(1, Config {}), creep_mm_per_second: each(-0.5, -0.6, -0.8, 0.6) }
  _ = job.run(120s)
  expect job.driver.status() is :learning | :grading and job.has_no_bad_threshold()
  job.creep_mm_per_second = 0.0
  expect_to_learn(edit job, within_ma: 30.0)
}

// The valves may be stiff or easy, and from very slow to fast. An idling engine may shake the mast.
fn draw_creeping_blade(edit rng: random.Rng) -> List<Check> {
  rpm = [300, 600, 600, 1_200][rng.below(4)]
  var job = Rig.at_rpm(rpm, seed: rng.below(1 << 30), config: Config {})
  job.site.lift_mm = 16.0 * rng.float() - 8.0
  speed = 0.03 * (50.0).pow(rng.float())
  job.site.raise = site.Valve {
    threshold_ma: F64(100 + rng.below(900)),
    mm_per_second_per_ma: speed,
  }

  job.site.lower = site.Valve {
    threshold_ma: F64(100 + rng.below(900)),
    mm_per_second_per_ma: 1.3 * speed,
  }

  job.site.bumps = [site.Bump { height_mm: 0.3, hertz: 8.0 + 30.0 * rng.float() }]
  job.site.is_driving = rng.chance(0.2)
  creep = if rng.chance(0.5) { 0.2 } else { 1.3 * rng.float() }
  job.creep_mm_per_second = if rng.chance(0.5) { creep } else { -creep }

  for _ in 0..90 {
    if job.driver.status() is :searching | :learning { _ = job.run(1s) }
  }

  // The known limits are for valves that are slower than this, or very nearly as slow.
  is_slow = speed < 0.1
  [
    Check {
      is_kept: job.has_no_bad_threshold(),
      is_promised: not (is_slow and (job.site.is_driving or rpm == 300)),
    },
    Check { is_kept: job.driver.status() is not :faulty(_) },
    Check {
      is_kept: job.driver.thresholds() is not none or creep > 0.2 or is_slow or job.site.is_driving,
      is_promised: is_slow or speed >= 0.13,
    },
  ]
}

test "a blade that creeps steadily never yields a threshold that's over 30 mA out" {
  set_time_limit(120s)
  expect_of_scenes(clear_percent: 75, broken_permille: 5, draw: draw_creeping_blade, one_in: 5)
}

test "a creep that outruns the trial of a very stiff valve isn't taken for swapped hoses" {
  var job = Rig { ..Rig(1, Config {}), creep_mm_per_second: each(-1.1, -1.15) }
  job.site.lift_mm = -F64(each(0..8))
  job.site.raise.threshold_ma = 1_400.0
  _ = job.run(40s)
  expect job.driver.status() == :learning
}

test "pitching isn't mistaken for oil, whenever the machine drives off" {
  var job = Rig(1, Config {})
  _ = job.run(1s * each(0..16))
  job.site.is_driving = true
  _ = job.run(40s)
  expect job.driver.thresholds() is none
  job.site.is_driving = false
  expect_to_learn(edit job)
}

test "losing the beam ends a trial, and learning goes on when it's back" {
  var job = Rig(1, Config {})
  _ = job.run(1s * each(2..16))
  job.site.laser.dropout = 1.0
  _ = job.run(310ms)
  job.site.lift_mm += 30.0
  expect job.run(2s).energized_ms == 0
  job.site.laser.dropout = 0.0
  expect_to_learn(edit job)
}

test "a spell in manual ends a trial, however the blade moves in it" {
  var job = Rig(1, Config {})
  _ = job.run(1s * each(2..16))
  job.driver.set_mode(:manual)
  job.site.lift_mm += 30.0
  expect job.run(30s).energized_ms == 0 and job.driver.thresholds() is none
  job.driver.set_mode(:auto)
  expect job.run(1s).energized_ms == 0
  expect_to_learn(edit job)
}

test "a valve that passes no oil is reported, and can be learned once it's mended" {
  var job = Rig(1, Config {})
  valve = each(Valve.all)
  (raise, lower) = (job.site.raise, job.site.lower)
  edit broken = if valve is :raise { job.site.raise } else { job.site.lower }
  broken.mm_per_second_per_ma = 0.0
  _ = job.run(30s)
  expect job.driver.status() == :faulty(:no_flow(valve)) and job.run(5s).energized_ms == 0

  (job.site.raise, job.site.lower) = (raise, lower)
  job.driver.learn_again()
  expect_to_learn(edit job)
}

test "swapped hoses are reported before the beam leaves the mast" {
  var job = Rig(1, Config {})
  job.creep_mm_per_second = each(0.0, -0.2, 0.2)
  job.site.raise.mm_per_second_per_ma = -0.4
  job.site.lower.mm_per_second_per_ma = -0.4
  expect job.run(30s).worst_mm < 40.0
  expect job.driver.status() is :faulty(:reversed(_)) and job.run(5s).energized_ms == 0
}

test "what's learned can be saved, even of a valve that only frees after a while at full current" {
  var driver = Driver(Config {}), beam_cell = 16, strained_ms = 0
  for ms in 0..60_000 {
    if ms % 100 == 0 {
      var cells = [u16(0); 32]
      cells[beam_cell] = 3_000
      _ = driver.flash(1_000 * ms, cells)
    }

    currents = driver.tick(1_000 * ms)
    strained_ms = if max(currents.raise_ma, currents.lower_ma) >= 1_420 {
      strained_ms + 1
    } else {
      0
    }

    if strained_ms == 50 {
      beam_cell += if currents.raise_ma > 0 { -1 } else { 1 }
    }
  }

  expect driver.status() == :grading
  expect Driver(Config { thresholds: driver.thresholds() }) succeeds
}
