// What the driver follows while its own valves move the blade past another light's height.

import laserblade { Config, Laser }
import laserblade/site { Light }
import ./rig { Rig, tuned }

fn rig_at(rpm: Int, seed: Int = 1) -> Rig {
  var job = Rig(seed, Config { ..tuned, laser: Laser { rpm } })
  job.site.laser.period_us = 101_200 * 600 / rpm
  job.site.strays = []
  job
}

test "a change of grade as a beacon crosses doesn't run the blade away, or stop the work" {
  (rpm, beacon, time, grade_mm) = each(
    (300, site.beacon, 4_700ms, -70),
    (600, Light { ..site.beacon, period_us: 68_000, offset_mm: 20.0 }, 8_200ms, 60),
  )

  var job = rig_at(rpm)
  job.site.strays = [beacon]
  _ = job.run(time)
  job.driver.set_grade(1_000 * grade_mm)
  while job.site.now < 20_000_000 {
    _ = job.run(1ms)
    expect job.driver.status() == :grading
  }

  expect (job.site.blade_mm() + F64(grade_mm)).abs() <= 3.0
}
