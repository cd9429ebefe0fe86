// Switching between auto and manual.

import laserblade { Config, Guide, Mode, Status }
import ./cab { Cab }
import ./rig { tuned }
import ./scene { Lamp, high }

test "in manual the driver follows the laser and opens nothing, and back in auto it grades at once" {
  var job = Cab([Lamp { ..high, hidden: [(3_000_000, 4_000_000)] }])
  job.switch_at(2_000, :manual)
  job.switch_at(6_000, :auto)
  job.run_until(7_000)
  job.expect_all(1_000, 2_000, tick => (tick.mode, tick.status) == (:auto, :grading))
  job.expect_all(2_000, 6_000, tick => tick.mode == :manual and tick.currents.are_off())
  job.expect_all(2_000, 3_202, tick => tick.status == :manual)
  job.expect_all(3_202, 4_400, tick => tick.status == :lost(:vanished))
  job.expect_all(4_400, 6_000, tick => tick.status == :manual)
  job.expect_all(6_000, 7_000, tick => (tick.mode, tick.status) == (:auto, :grading))
  job.expect_current(6_000, 7_000, 1_124)
}

test "the driver can be set to start in manual, whether or not it knows the valves" {
  var job = Cab([high], Config { ..each(tuned, Config {}), start_mode: :manual })
  job.run_until(20_000)
  job.expect_all(0, 20_000, tick => tick.mode == :manual and tick.currents.are_off())
  job.expect_all(0, 400, tick => tick.status == :searching)
  job.expect_all(400, 20_000, tick => tick.status == :manual)
}

test "manual abandons a trial, and auto takes it up after a fresh still second" {
  var job = Cab([high], Config {})
  job.switch_at(3_000, :manual)
  job.switch_at(15_000, :auto)
  job.move_lever([(26_000, 525)])
  job.run_until(30_000)
  job.expect_all(2_000, 3_000, tick => tick.currents.raise_ma > 0)
  job.expect_current(3_000, 16_001, 0)
  job.expect_all(3_000, 15_000, tick => tick.status == :manual)
  job.expect_all(15_000, 24_000, tick => tick.status == :learning)
  expect job.ticks[..=16_300].any(tick => tick.currents.raise_ma > 0)

  // The lever still works after a fault, from thresholds of 0.
  job.expect_all(25_000, 30_000, tick => tick.status == :faulty(:no_flow(:raise)))
  job.expect_current(25_000, 26_000, 0)
  job.expect_current(26_000, 30_000, 730)
}

test "switching to the present mode changes nothing, even in a trial" {
  config = Config { start_mode: each(Mode.all) }
  var job = Cab([high], config), undisturbed = Cab([high], config)
  for ms in 0..5_000 by 250 { job.switch_at(ms, config.start_mode) }
  job.run_until(5_000)
  undisturbed.run_until(5_000)
  expect job.ticks == undisturbed.ticks
}

test "searching again and learning again leave the mode alone" {
  (mode, status) = each((Mode.auto, Status.learning), (Mode.manual, Status.manual))
  var job = Cab([high], Config { ..tuned, start_mode: if mode is :auto { :manual } else { :auto } })
  job.switch_at(1_000, mode)
  job.scene.driver.search_again()
  job.scene.driver.learn_again()
  job.run_until(2_000)
  job.expect_all(1_000, 2_000, tick => tick.mode == mode)
  expect job.scene.driver.status() == status
}

test "in either mode, the guide points to grade from outside the deadband" {
  (grade, guide) = each(
    (34_499, Guide.raise),
    (34_500, Guide.on_grade),
    (37_500, Guide.on_grade),
    (37_501, Guide.lower),
  )
  var job = Cab([high], Config { ..tuned, start_mode: each(Mode.all) })
  job.scene.driver.set_grade(grade)
  job.run_until(20_000)
  job.expect_all(1_000, 20_000, tick => tick.guide == guide)
}
