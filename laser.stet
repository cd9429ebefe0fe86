// What the driver is told about the site's laser.

must not panic

import ./units { Brightness, Micros }

pub type Rpm = Int where 10 <= it <= 30_000
pub type Tolerance = Int where 1 <= it <= 250
pub type Rotations = Int where 1 <= it <= 1_000
pub type MastSpeed = Int where 1 <= it <= 100_000

// The time that one rotation takes, in microseconds.
pub type Period = Int where 1_000 <= it <= 10_000_000

pub data Laser {
  // The speed that the laser is set to.
  rpm: Rpm = 600,
  // How far its real period may be from that, in thousandths.
  tolerance_permille: Tolerance = 50,
  // A strike may come this long before or after it's due.
  window_us: Micros = 1_500,
  // The valves close once this many rotations in a row have been missed.
  max_missed: Rotations = 3,
  // The driver doesn't lock onto anything dimmer. Set it between a reflection and a direct strike.
  min_brightness: Brightness = 1_200,
  // The fastest that the mast rises or falls, from the valves and pitching together.
  max_mast_speed_mm_s: MastSpeed = 400,
}

pub fn Laser.shortest_period(self) -> Period { 60_000 * (1_000 - @tolerance_permille) / @rpm }

pub fn Laser.longest_period(self) -> Period { 60_000 * (1_000 + @tolerance_permille) / @rpm }

// Whether a period could be that of the laser that we measured. Driving around a laser shifts its
// period by a few thousandths, so a hundredth is allowed.
pub fn is_our_speed(period: Period, ours: Period) -> Bool { 100 * (period - ours).abs() <= ours }

// How many micrometers the beam can move along the mast in the given time.
internal fn Laser.reach(self, elapsed_us: Int) -> Int {
  require 0 <= elapsed_us <= 1 << 40

  @max_mast_speed_mm_s * elapsed_us / 1_000
}

expect Laser {}.shortest_period() == 95_000 and Laser {}.longest_period() == 105_000
expect Laser {}.reach(100_000) == 40_000
