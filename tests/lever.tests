// What the lever does to the valves and the mode.

import laserblade { Config, Driver }
import ./cab { Cab }
import ./rig { Rig, tuned }
import ./scene { Lamp, high }

test "a push takes over from auto, and its current goes by how far the lever is moved" {
  var job = Cab([Lamp {}])
  job.move_lever([(2_000, 525), (3_000, 1_000), (4_000, 51), (5_000, -335), (6_000, -50)])
  job.run_until(20_000)
  job.expect_current(0, 2_000, 0)
  job.expect_current(2_000, 3_000, 1_040)
  job.expect_current(3_000, 4_000, 1_460)
  job.expect_current(4_000, 5_000, 620)
  job.expect_current(5_000, 5_015, 0)
  job.expect_current(5_015, 6_000, -816)
  job.expect_current(6_000, 20_000, 0)
  job.expect_all(0, 2_000, tick => tick.mode == :auto)
  job.expect_all(2_000, 20_000, tick => (tick.mode, tick.status) == (:manual, :manual))
  job.expect_all(2_000, 20_000, tick => tick.guide == :on_grade)
}

test "the lever waits to reverse what auto was doing, and auto is refused until it's let go" {
  var job = Cab([Lamp { ..high, cells: [24] }])
  job.move_lever([(2_000, -1_000)])
  expect job.switch_at(2_500, :auto) fails :lever_pushed
  job.move_lever([(3_000, 0)])
  job.switch_at(4_000, :auto)
  job.run_until(20_000)
  job.expect_current(1_000, 2_000, 1_460)
  job.expect_current(2_000, 2_015, 0)
  job.expect_current(2_015, 3_000, -1_460)
  job.expect_current(3_000, 4_000, 0)
  job.expect_current(4_000, 20_000, 1_460)
  job.expect_all(2_000, 4_000, tick => tick.mode == :manual)
  job.expect_all(4_000, 20_000, tick => tick.status == :grading)
}

test "auto waits to reverse what the lever was doing" {
  var job = Cab([high])
  job.move_lever([(2_000, -1_000), (3_000, 0)])
  job.switch_at(3_001, :auto)
  job.run_until(4_000)
  job.expect_current(3_000, 3_015, 0)
  job.expect_current(3_015, 4_000, 1_124)
}

test "after the start, a lapse or a refusal, a push opens nothing until the lever is centered" {
  var job = Cab([])
  job.move_lever([(0, 1_000), (1_000, 0), (2_000, 1_000), (3_001, none), (4_000, 1_000)])
  job.move_lever([(5_000, 0), (6_000, 1_000), (7_000, none)])
  expect job.scene.driver.set_lever(7_000_000, 1_001) fails :lever_out_of_range
  job.move_lever([(7_001, 1_000)])
  job.run_until(20_000)
  job.expect_current(0, 2_000, 0)
  job.expect_current(2_000, 3_101, 1_460)
  job.expect_current(3_101, 6_000, 0)
  job.expect_current(6_000, 7_000, 1_460)
  job.expect_current(7_000, 20_000, 0)
  job.expect_all(0, 20_000, tick => (tick.mode, tick.status) == (:manual, :searching))
  job.expect_all(0, 20_000, tick => tick.guide == :unknown)
}

test "a push lapses for good when the clock goes back" {
  var job = Cab([high], Config { ..tuned, start_mode: :manual })
  job.move_lever([(5_000, 1_000), (5_001, none)])
  job.scene.clock_behind = 1_001_000
  job.run_until(21_001)
  job.expect_current(0, 5_000, 0)
  job.expect_current(5_000, 5_001, 1_460)
  job.expect_current(5_001, 21_001, 0)
}

test "a push that opens nothing still bars auto, until it lapses" {
  var driver = Driver(tuned)
  driver.set_lever(0, each(-51, 51))
  expect driver.tick(100_000).are_off() and driver.mode == :manual
  expect driver.set_mode(:auto) fails :lever_pushed
  _ = driver.tick(100_001)
  expect driver.set_mode(:auto) succeeds
}

test "a position out of range ends a push, and keeps the mode" {
  position = each(1_001, -1_001, Int.min_value(), Int.max_value())
  var driver = Driver(tuned)
  expect driver.set_lever(0, position) fails :lever_out_of_range
  expect driver.mode == :auto

  driver.set_lever(0, 0)
  driver.set_lever(0, 1_000)
  expect driver.tick(0).raise_ma > 0
  expect driver.set_lever(1_000, position) fails :lever_out_of_range
  expect driver.tick(1_000).are_off() and driver.mode == :manual
  expect driver.set_mode(:auto) succeeds
}

test "a push goes on through searching again, and through learning again from thresholds of 0" {
  var job = Cab([high])
  job.move_lever([(1_000, -525), (2_001, none)])
  job.scene.driver.search_again()
  job.run_until(2_050)
  job.scene.driver.learn_again()
  job.run_until(2_101)
  job.expect_current(2_000, 2_050, -1_000)
  job.expect_current(2_050, 2_101, -730)
}

// Our laser goes down the mast from 2 s and off the bottom, and is back above grade at 8 s.
fn lifted_out_of_the_beam() -> List<Lamp> {
  leaving = List.filled_by(7, i => {
    start = 2_000_000 + 100_000 * i
    Lamp { ..high, start, end: start + 1, cells: [13 - 2 * i] }
  })

  [Lamp { end: 2_000_000 }, Lamp { ..high, start: 8_000_000 }] + leaving
}

test "the lever lifts the blade out of the beam, and nothing moves when that's back" {
  var job = Cab(lifted_out_of_the_beam())
  job.move_lever([(2_000, 525), (4_000, 0)])
  job.run_until(20_000)
  job.expect_current(0, 2_000, 0)
  job.expect_current(2_000, 4_000, 1_040)
  job.expect_current(4_000, 20_000, 0)
  job.expect_all(2_902, 8_001, tick => tick.status == :lost(:under_bottom))
  job.expect_all(2_902, 8_000, tick => tick.guide == :lower)
  job.expect_all(8_000, 8_400, tick => tick.guide == :unknown)
  job.expect_all(9_000, 20_000, tick => tick.status == :manual and tick.guide == :raise)
}

// Holds the lever at a position, and reports it at each interval.
fn Rig.hold_lever(edit self, position: Int, time: Duration, interval: Duration = 20ms) {
  for _ in 0..time.ms() / interval.ms() {
    @driver.set_lever(@site.now, position)
    _ = @run(interval)
  }
}

// README.md's `end_pass`, once the lever has been seen centered.
fn Rig.end_pass(edit self, interval: Duration) {
  @hold_lever(600, 2s, interval)
  @hold_lever(0, 10s, interval)
  expect @site.blade_mm() > 200.0 and @driver.status() == :lost(:under_bottom)

  // The site's beacon is 70 mm above our laser, so it can blank the guide before there's a lock.
  for _ in 0..10_000 / interval.ms() {
    match @driver.guide() {
      :lower => @hold_lever(-300, interval, interval)
      :unknown => @hold_lever(0, interval, interval)
      :on_grade | :raise => break
    }
  }

  expect @driver.status() == :manual and @site.blade_mm().abs() < 30.0
  @hold_lever(0, interval, interval)
  @driver.set_mode(:auto)
}

test "at a pass's end the blade is lifted, lowered by the guide and handed back, as in README.md" {
  var job = Rig(each(0..4), each(tuned, Config {}))
  job.hold_lever(0, 30s)
  job.site.is_driving = true
  for _ in 0..3 {
    expect job.run(5s).worst_mm < 9.0 and job.driver.status() == :grading
    job.end_pass(interval: 20ms)
    _ = job.run(1s)
  }
}

test "a pass's end isn't stranded by the reflection on an end cell, or by the beacon in the lift" {
  var job = Rig(1)
  job.hold_lever(0, each(3_876ms, 7_887ms), interval: 1ms)
  job.end_pass(interval: 1ms)
  _ = job.run(5s)
  expect job.driver.status() == :grading and job.site.blade_mm().abs() < 3.0
}

test "lowered by the guide at full lever, the blade stops with the beam on the mast" {
  var job = Rig(1)
  if each(false, true) { job.site.strays = [] }
  job.hold_lever(0, 2s)
  job.hold_lever(600, 2s)
  job.hold_lever(0, 10s + 20ms * each(0..5))
  while job.driver.guide() is :lower and job.site.blade_mm() > -200.0 {
    job.hold_lever(-1_000, 20ms)
  }

  job.hold_lever(0, 1s)
  expect job.driver.status() == :manual and job.site.blade_mm().abs() < 80.0
}
