// Hoses that are hooked up the wrong way round, and the setting that tells the driver so.

import laserblade { Config, Driver, Laser, Mode, Thresholds, Valves }
import ./cab { Cab }
import ./rig { Rig, tuned }
import ./scene { Lamp, high }

const crossed = Config { ..tuned, valves: Valves { crossed: true } }
const crossed_and_new = Config { ..crossed, thresholds: none }

test "when crossed, a high beam opens the lower valve, from its own threshold" {
  var job = Cab([high], crossed)
  job.run_until(25_000)
  job.expect_current(502, 25_000, -1_044)
  job.expect_all(502, 25_000, tick => (tick.status, tick.guide) == (:grading, :raise))
  job.expect_all(0, 25_000, tick => tick.currents.raise_ma == 0)
}

test "when crossed, a low beam opens the raise valve" {
  var job = Cab([Lamp { ..high, cells: [13] }], crossed)
  job.run_until(25_000)
  job.expect_current(502, 25_000, 900)
  job.expect_all(502, 25_000, tick => tick.guide == :lower)
  job.expect_all(0, 25_000, tick => tick.currents.lower_ma == 0)
}

test "when crossed, the lever works the other coil, whether or not the valves are known" {
  (config, up, down) = each((crossed, -1_000, 872), (crossed_and_new, -730, 438))
  var job = Cab([], config)
  job.move_lever([(1_000, 525), (2_000, -335)])
  job.run_until(3_000)
  job.expect_current(1_000, 2_000, up)
  job.expect_current(2_000, 2_015, 0)
  job.expect_current(2_015, 3_000, down)
}

test "through crossed hoses, the blade does just what it does through straight ones" {
  // On this site it's the currents that are swapped, so the raise coil opens the easier valve.
  swapped = Config { ..crossed, thresholds: Thresholds { raise_ma: 540, lower_ma: 620 } }
  (plain, told) = each((tuned, swapped), (Config {}, crossed_and_new))
  seed = each(0..3)
  var straight = Rig(seed, plain), job = Rig { ..Rig(seed, told), are_hoses_crossed: true }
  for second in 0..50 {
    straight.site.is_driving = second >= 30
    job.site.is_driving = second >= 30
    expect job.run(1s) == straight.run(1s) and job.site.blade_mm() == straight.site.blade_mm()
  }

  expect job.driver.status() == :grading
  expect job.driver.thresholds()?.raise_ma == straight.driver.thresholds()?.lower_ma
  expect job.driver.thresholds()?.lower_ma == straight.driver.thresholds()?.raise_ma
}

test "learning reports a reversed valve if crossed is on and the hoses are straight" {
  var job = Rig(1, crossed_and_new)
  expect job.run(30s).worst_mm < 40.0
  expect job.driver.status() is :faulty(:reversed(_)) and job.run(5s).energized_ms == 0
}

test "crossed can be turned on and off in manual, and each threshold stays with its coil" {
  var job = Cab([])
  job.move_lever([(1_000, 525), (2_000, 0)])
  job.set_crossed_at(3_000, true)
  job.move_lever([(4_000, 525), (5_000, 0), (6_000, -335), (7_000, 0)])
  job.set_crossed_at(8_000, false)
  job.move_lever([(9_000, -335)])
  job.run_until(25_000)
  for second, mean in [0, 1_040, 0, 0, -1_000, 0, 872, 0, 0] {
    job.expect_current(1_000 * second, 1_000 * (second + 1), mean)
  }

  job.expect_current(9_000, 25_000, -816)
  job.expect_all(0, 25_000, tick => tick.thresholds == Thresholds { raise_ma: 620, lower_ma: 540 })
}

test "a change of crossed doesn't interrupt grading" {
  var job = Cab([Lamp {}])
  job.set_crossed_at(2_000, true)
  job.run_until(3_000)
  job.scene.driver.set_grade(-20_000)
  job.run_until(25_000)
  job.expect_all(0, 25_000, tick => tick.mode == :auto)
  job.expect_all(400, 25_000, tick => tick.status == :grading)
  job.expect_current(0, 3_000, 0)
  job.expect_current(3_000, 25_000, -820)
}

test "a change of crossed while a valve is open waits for the changeover, in either mode" {
  (lever, before, after) = each((0, 1_124, -1_044), (-335, -816, 872))
  var job = Cab([high])
  job.move_lever([(1_000, lever)])
  job.set_crossed_at(2_000, true)
  job.set_crossed_at(3_000, false)
  job.run_until(4_000)
  job.expect_current(1_015, 2_000, before)
  job.expect_current(2_000, 2_015, 0)
  job.expect_current(2_015, 3_000, after)
  job.expect_current(3_000, 3_015, 0)
  job.expect_current(3_015, 4_000, before)
}

test "a change of crossed clears a fault and restarts learning, and the next fault names its coil" {
  var job = Cab([high], Config {})
  job.set_crossed_at(11_000, false)
  job.set_crossed_at(12_000, true)
  expect job.scene.driver.status() == :learning
  job.run_until(25_000)
  job.expect_all(10_000, 12_000, tick => tick.status == :faulty(:no_flow(:raise)))
  job.expect_all(12_000, 13_301, tick => tick.status == :learning)
  job.expect_current(10_000, 13_001, 0)
  expect job.ticks[..=13_300].any(tick => tick.currents.lower_ma > 0)
  job.expect_all(22_000, 25_000, tick => tick.status == :faulty(:no_flow(:lower)))
}

test "at any point in learning, a change of crossed forgets all that learning again does" {
  var job = Rig(1, Config {})
  _ = job.run(1s * each(1..18))
  expect job.driver.thresholds() is none
  var told_to_learn = copy job
  told_to_learn.driver.learn_again()
  job.driver.set_crossed(true)
  job.driver.set_crossed(false)
  for _ in 0..30 { expect job.run(1s) == told_to_learn.run(1s) }
}

test "setting crossed to what it is changes nothing, even in a trial" {
  config = each(Config {}, crossed_and_new)
  var job = Cab([high], config), undisturbed = Cab([high], config)
  for ms in 0..12_000 by 250 { job.set_crossed_at(ms, config.valves.crossed) }
  job.run_until(12_000)
  undisturbed.run_until(12_000)
  expect job.ticks == undisturbed.ticks
}

test "crossed outlasts searching and learning again, and is in the settings to save" {
  var driver = Driver(Config { ..tuned, start_mode: each(Mode.all) })
  expect not driver.crossed()
  driver.set_crossed(true)
  driver.search_again()
  driver.learn_again()
  expect driver.crossed() and driver.mode == driver.config.start_mode
  expect Driver(driver.config).crossed()
}

test "turning crossed on cures a reversed valve, and the blade then holds grade" {
  config = Config { laser: Laser { rpm: 600, min_brightness: 2_000 } }
  var job = Rig { ..Rig(each(1..4), config), are_hoses_crossed: true }
  _ = job.run(20s)
  expect job.driver.status() is :faulty(:reversed(_))
  job.driver.set_crossed(true)
  _ = job.run(45s)
  expect job.driver.status() == :grading
  learned = job.driver.thresholds() else panic("it's grading")
  expect (learned.raise_ma - 540).abs() <= 10 and (learned.lower_ma - 620).abs() <= 10

  job.site.is_driving = true
  var squares = 0.0
  for _ in 0..60_000 { squares += job.run(1ms).worst_mm.powi(2) }
  expect (squares / 60_000.0).sqrt() < 5.0
}
