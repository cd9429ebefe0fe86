// What our laser's strike in one window should be like, and how well a real one matches that.

must not panic

import ./laser { Laser, Period, Rotations }
import ./margins
import ./mast { Strike }
import ./units { Brightness, Micros }

// Two lights can be told apart if they're this far apart on the mast.
pub const apart_um = 15_000

type Due = Int where -(1 << 61) <= it <= 1 << 61
pub type Level = Int where -(1 << 44) <= it <= 1 << 44

// How far one level is above another.
pub type Distance = Int where -(1 << 45) <= it <= 1 << 45

pub data Forecast {
  due: Due,
  // Where it will strike if the mast keeps its course.
  height: Level,
  // Where the rivals are measured from. This takes a jolt to have stopped, and they can correct it.
  placed_height: Level,
  brightness: Brightness,
  period: Period,
  // How many rotations this is after the strike that it's reckoned from.
  rotations: Rotations,
  // Two timings can't be told apart if they're closer than this.
  blur_us: Micros,
}

pub fn is_near(height: Level, other: Int) -> Bool {
  height - apart_um / 2 <= other <= height + apart_um / 2
}

pub fn Forecast.time_error(self, strike: Strike) -> Int { (strike.at - @due).abs() }

pub fn Forecast.is_on_beat(self, laser: Laser, strike: Strike) -> Bool {
  @time_error(strike) <= margins.on_time(laser)
}

// A punctual strike is as near the beat as our laser's usually are, and a mistimed one is well off.
pub fn Forecast.is_punctual(self, strike: Strike) -> Bool { @time_error(strike) <= 2 * @blur_us }

pub fn Forecast.is_mistimed(self, strike: Strike) -> Bool { @time_error(strike) > 4 * @blur_us }

pub fn Forecast.is_level(self, strike: Strike) -> Bool { is_near(strike.height, @height) }

pub fn Forecast.is_in_place(self, strike: Strike) -> Bool { is_near(strike.height, @placed_height) }

// The forecast, if the mast has moved so that ours made this strike.
pub fn Forecast.moved_to(self, strike: Strike) -> Forecast {
  Forecast { ..self, height: strike.height, placed_height: strike.height }
}

// How far a strike is from the expected time and height. It's scaled so that the edge of the window
// counts the same as the edge of the mast's reach.
pub fn Forecast.surprise(self, laser: Laser, strike: Strike) -> i128 {
  height_error = (strike.height - @height).abs()
  i128(@time_error(strike)) * laser.reach(@period) + i128(height_error) * laser.window_us
}

// For claims: the strike is right on our beat, and within 7.5 mm of where the lights put our laser.
pub spec fn Forecast.is_plainly_ours(self, strike: Strike) -> Bool {
  (strike.at - @due).abs() <= @blur_us and (strike.height - @placed_height).abs() <= 7_500
}

// For claims: another strike is 15 mm or more from our own, and clearly off our beat.
pub spec fn Forecast.is_clear_of(self, own: Strike, other: Strike) -> Bool {
  (other.height - own.height).abs() >= 15_000 and (other.at - @due).abs() > 3 * @blur_us
}
