// What the guide says once the beam has left the mast, and the blade may have passed through it.

import laserblade { Config, Exit, Guide }
import ./cab { Cab }
import ./rig { tuned }
import ./scene { Lamp, high }

fn flash_at(ms: Int, cells: [Int], reading: u16 = 4_000) -> Lamp {
  Lamp { start: 1_000 * ms, end: 1_000 * ms + 1, cells, reading }
}

// Our laser is on grade until 2 s, and then heads for one end. It's lost at 2.902 s.
fn after_leaving(exit: Exit, later: [Lamp]) -> Cab {
  leaving = List.filled_by(7, i => {
    flash_at(2_000 + 100 * i, [if exit is :over_top { 18 + 2 * i } else { 13 - 2 * i }])
  })

  Cab([Lamp { end: 2_000_000 }] + leaving + later, Config { ..tuned, start_mode: :manual })
}

test "once the blade has dropped through the beam, the guide is unknown until the next lock" {
  passing = List.filled_by(4, i => flash_at(8_000 + 100 * i, [3 + 8 * i]))
  var job = after_leaving(:under_bottom, passing + [Lamp { ..high, start: 12_000_000 }])
  job.run_until(25_000)
  job.expect_all(2_902, 12_001, tick => tick.status == :lost(:under_bottom))
  job.expect_all(2_902, 8_200, tick => tick.guide == :lower)
  job.expect_all(8_200, 12_001, tick => tick.guide == :unknown)
  job.expect_all(13_000, 25_000, tick => tick.guide == :raise)
}

test "after an exit over the top, only a beam-shaped flash at or below grade blanks the guide" {
  var job = after_leaving(:over_top, [
    flash_at(5_000, List.filled_by(12, cell => cell), reading: 2_000),
    flash_at(6_000, [16]),
    flash_at(7_000, [15, 16], reading: 2_000),
    flash_at(8_000, [30]),
  ])
  job.run_until(25_000)
  job.expect_all(2_902, 25_000, tick => tick.status == :lost(:over_top))
  job.expect_all(2_902, 7_000, tick => tick.guide == :raise)
  job.expect_all(7_000, 25_000, tick => tick.guide == :unknown)
}

test "a strike blanks the guide by the grade at its own time, to the micrometer" {
  (exit, grade, guide) = each(
    (Exit.under_bottom, 36_000, Guide.unknown),
    (Exit.under_bottom, 36_001, Guide.lower),
    (Exit.over_top, 36_000, Guide.unknown),
    (Exit.over_top, 35_999, Guide.raise),
  )
  var job = after_leaving(exit, [flash_at(5_000, [20])])
  job.run_until(4_000)
  job.scene.driver.set_grade(grade)
  job.run_until(6_000)
  job.scene.driver.set_grade(each(-100_000, 100_000))
  job.run_until(7_000)
  job.expect_all(5_000, 7_000, tick => tick.guide == guide)
}

test "a dim strike blanks the guide, but not a flash that's too faint or has a dead cell in it" {
  (reading, dead_cell, guide) =
    each((u16(101), 0, Guide.unknown), (u16(100), 0, Guide.lower), (u16(3_000), 21, Guide.lower))
  var job = after_leaving(:under_bottom, [flash_at(5_000, [20], reading)])
  job.run_until(4_000)
  job.scene.daylight = 800
  job.scene.dead_cells = [dead_cell]
  job.run_until(6_000)
  job.expect_all(5_000, 6_000, tick => tick.guide == guide)
}

test "a stranger blanks the guide, but only once the beam is lost" {
  var job = after_leaving(:under_bottom, [Lamp { ..high, start: 1_050_000 }])
  job.run_until(10_000)
  job.expect_all(2_902, 10_000, tick => tick.status == :lost(:under_bottom))
  job.expect_all(2_902, 2_950, tick => tick.guide == :lower)
  job.expect_all(2_950, 10_000, tick => tick.guide == :unknown)
}

test "after the next lock, the guide points to the next exit, with or without a new search" {
  back = Lamp { ..high, start: 6_000_000, end: 8_000_000, cells: [1] }
  var job = after_leaving(:under_bottom, [flash_at(4_000, [20]), back])
  job.run_until(5_000)
  if each(false, true) { job.scene.driver.search_again() }
  job.run_until(10_000)
  job.expect_all(4_000, 6_001, tick => tick.guide == :unknown)
  job.expect_all(9_000, 10_000, tick => (tick.status, tick.guide) == (:lost(:under_bottom), :lower))
}
