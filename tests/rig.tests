// A driver that's wired to a simulated site.

import laserblade { Config, Driver, Laser, Thresholds }
import laserblade/site { Site }

// The simulated valves' true thresholds.
pub const tuned: Config = Config { thresholds: Thresholds { raise_ma: 620, lower_ma: 540 } }

pub data Rig {
  driver: Driver,
  site: Site,
  // Each current goes to the other's valve.
  are_hoses_crossed: Bool = false,
  // How fast the cylinder rises by itself, as from a leak.
  creep_mm_per_second: F64 = 0.0,
}

// What happened in a stretch of time. The heights are the blade's.
pub data Stretch { worst_mm: F64 = 0.0, energized_ms: Int = 0 }

pub fn Rig.new(seed: Int, config: Config = tuned) -> Rig {
  Rig { driver: Driver(config), site: Site(seed) }
}

// A site with no other light, whose laser is set to this speed. It runs a little slow, and takes
// `minute_us` over a minute's turns.
pub fn Rig.at_rpm(rpm: Int, seed: Int, config: Config = tuned, minute_us: Int = 60_500_000) -> Rig {
  var job = Rig(seed, Config { ..config, laser: Laser { ..config.laser, rpm } })
  job.site.laser.period_us = minute_us / rpm
  job.site.strays = []
  job
}

pub fn Rig.run(edit self, time: Duration) -> Stretch {
  var stretch = Stretch {}
  for _ in 0..time.ms() {
    @site.lift_mm += @creep_mm_per_second / 1_000.0
    currents = @driver.tick(@site.now)
    var up_ma = currents.raise_ma, down_ma = currents.lower_ma
    if @are_hoses_crossed { swap(edit up_ma, edit down_ma) }
    for flash in @site.step(up_ma, down_ma) { _ = @driver.flash(flash.at, flash.cells) }

    stretch.worst_mm = max(stretch.worst_mm, @site.blade_mm().abs())
    if not currents.are_off() { stretch.energized_ms += 1 }
  }

  stretch
}
