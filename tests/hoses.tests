// Hoses that are hooked up the wrong way round, and the setting that tells the driver so.

import laserblade { Config, Thresholds, Valves }
import ./cab { Cab, high }
import ./rig { Rig, tuned }
import ./scene { Lamp }

const crossed = Config { ..tuned, valves: Valves { crossed: true } }
const crossed_and_new = Config { ..crossed, thresholds: none }

test "when crossed, a high beam opens the lower valve, from its own threshold" {
  var job = Cab([high], crossed)
  job.run_until(25_000)
  job.expect_current(502, 25_000, -1_044)
  job.expect_all(502, 25_000, tick => (tick.status, tick.guide) == (:grading, :raise))
  job.expect_all(0, 25_000, tick => tick.currents.raise_ma == 0)
}

test "and a low beam opens the raise valve" {
  var job = Cab([Lamp { ..high, cells: [13] }], crossed)
  job.run_until(25_000)
  job.expect_current(502, 25_000, 900)
  job.expect_all(502, 25_000, tick => tick.guide == :lower)
  job.expect_all(0, 25_000, tick => tick.currents.lower_ma == 0)
}

test "when crossed, the lever works the other coil, whether or not the valves are known" {
  (config, up, down) = each((crossed, -1_000, 872), (crossed_and_new, -730, 438))
  var job = Cab([], config)
  job.move_lever([(1_000, 525), (2_000, -335)])
  job.run_until(3_000)
  job.expect_current(1_000, 2_000, up)
  job.expect_current(2_000, 2_015, 0)
  job.expect_current(2_015, 3_000, down)
}

test "through crossed hoses, the blade does just what it does through straight ones" {
  // On this site it's the currents that are swapped, so the raise coil opens the easier valve.
  swapped = Config { ..crossed, thresholds: Thresholds { raise_ma: 540, lower_ma: 620 } }
  (plain, told) = each((tuned, swapped), (Config {}, crossed_and_new))
  seed = each(0..3)
  var straight = Rig(seed, plain), job = Rig { ..Rig(seed, told), are_hoses_crossed: true }
  for second in 0..50 {
    straight.site.is_driving = second >= 30
    job.site.is_driving = second >= 30
    expect job.run(1s) == straight.run(1s) and job.site.blade_mm() == straight.site.blade_mm()
  }

  expect job.driver.status() == :grading
  expect job.driver.thresholds()?.raise_ma == straight.driver.thresholds()?.lower_ma
  expect job.driver.thresholds()?.lower_ma == straight.driver.thresholds()?.raise_ma
}

test "learning reports a reversed valve if the setting is on and the hoses are straight" {
  var job = Rig(1, crossed_and_new)
  expect job.run(30s).worst_mm < 40.0
  expect job.driver.status() is :faulty(:reversed(_)) and job.run(5s).energized_ms == 0
}
