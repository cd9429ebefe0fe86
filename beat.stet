// The times at which a steady light is due, and how far another time is from them.

must not panic

import ./laser { Laser, Period }
import ./units { Time }

// This is before 0 if the clock has gone back, and taken the beat with it.
type Origin = Int where -(1 << 60) <= it <= 1 << 60

// The light is due at `origin`, and at whole periods before and after it.
pub data Beat { origin: Origin, period: Period }

// How many periods after the origin the nearest due time is. Of two that are as near, it's the
// later.
pub fn Beat.turns_to(self, at: Time) -> Int { (at - @origin + @period / 2).floor_div(@period) }

// How long after that due time it is.
pub fn Beat.lateness(self, at: Time) -> Int { at - @origin - @turns_to(at) * @period }

pub fn Beat.error(self, at: Time) -> Int {
  // The claims about other lights rely on this being the distance to the nearest due time.
  spec phase = (at - @origin).floor_mod(@period)
  claim result == min(phase, @period - phase)

  @lateness(at).abs()
}

// Whether the time is in the window around a due time.
pub fn Beat.has(self, laser: Laser, at: Time) -> Bool { @error(at) <= laser.window_us }
