// How long auto waits without a lock.

import laserblade { Config, Driver }
import ./cab { Cab }
import ./rig { tuned }
import ./scene { Lamp, high }

const limited = Config { ..tuned, max_wait_s: 5 }

// Ours is lost at 2.202 s, and is back above grade at the given time.
fn block_until(back: Int) -> List<Lamp> { [Lamp { end: 2_000_000 }, Lamp { ..high, start: back }] }

fn Cab.expect_manual_from(edit self, from: Int) {
  @run_until(20_000)
  expect @ticks.find_last_where(tick => tick.mode == :auto) == from - 1
}

test "after a long wait the driver is in manual, and a beam that's back moves nothing" {
  var job = Cab(block_until(10_000_000), limited)
  job.expect_manual_from(7_202)
  job.expect_all(2_202, 10_001, tick => tick.status == :lost(:vanished))
  job.expect_all(11_000, 20_000, tick => tick.status == :manual)
  job.expect_current(0, 20_000, 0)
}

test "a beam that's back in time is graded on" {
  var job = Cab(block_until(6_000_000), limited)
  job.run_until(20_000)
  job.expect_all(0, 20_000, tick => tick.mode == :auto)
  job.expect_current(0, 6_502, 0)
  job.expect_current(6_502, 20_000, 1_124)
}

test "the wait runs in the first search, and goes on whatever else is asked in auto" {
  var job = Cab([], limited)
  job.switch_at(3_000, :auto)
  job.scene.driver.search_again()
  job.scene.driver.learn_again()
  job.expect_manual_from(5_000)
}

test "a change of mode forgets the wait, even between two ticks" {
  var job = Cab([], limited)
  job.switch_at(3_000, :manual)
  back = each(3_000, 9_000)
  job.switch_at(back, :auto)
  job.expect_manual_from(back + 5_000)
}

test "a lock forgets the wait, even one that no tick sees" {
  var job = Cab([Lamp { start: 3_000_000, end: 3_400_000 }], limited)
  job.run_until(3_400)
  var cells = [u16(0); 32]
  cells[15] = 4_000
  expect job.scene.driver.flash(3_400_000, cells) == :locked
  job.scene.driver.search_again()
  job.expect_manual_from(8_400)
}

test "a step back of the clock neither adds to the wait nor takes from it" {
  var job = Cab(block_until(30_000_000), limited)
  job.run_until(4_001)

  // This takes the place of one step forward, of a millisecond.
  job.scene.clock_behind = each(1_001, 500_000, 4_001_000)
  job.expect_manual_from(7_203)
}

test "the wait begins at the first tick, and may be an hour long or have no limit" {
  start = each(0, 1 << 59)
  var driver = Driver(Config { max_wait_s: 3_600 }), patient = Driver(Config {})
  for now in [start, start + 3_599_999_999] { _ = driver.tick(now) }
  expect driver.mode == :auto
  _ = driver.tick(each(start + 3_600_000_000, 1 << 60))
  expect driver.mode == :manual

  for now in [start, 1 << 60] { _ = patient.tick(now) }
  expect patient.mode == :auto
}
