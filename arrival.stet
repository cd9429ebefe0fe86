// A strike in the window, with what the neighbors make of it. All the rules for when it counts as a
// neighbor's are here.
//
// There are two kinds of sign, and they may point to different neighbors. Any neighbor can fit the
// strike by both timing and height. A well-known one is a suspect by its timing alone, since the
// mast may have moved. Neither settles it as the strike comes, because a later one in the window
// can show that the mast was jolted. So they're kept, and weighed each time that ours is chosen:
// - `is_passed_over` says that the strike is a neighbor's, and can't be chosen.
// - `may_be_neighbors` says only that it may be, which is enough when timing alone picks ours.
// - `may_show_jolt` says whether it can be taken as a sign of where ours has gone.
// - `is_leaving` says that it needs no rival's trail.

must not panic

import ./forecast { Distance, Forecast, Level, apart_um }
import ./mast { Strike }

pub data Arrival {
  strike: Strike,
  // It came when and where a neighbor was due, 15 mm or more from where ours was expected.
  fits_neighbor: Bool = false,
  suspect: Suspect? = none,
}

// A well-known neighbor that was due just when a strike came, at whatever height.
pub data Suspect {
  // How far above our laser it strikes.
  offset: Distance,
  // It's a passer, or too fast to be our laser.
  is_other_speed: Bool,
  // It won't be in the next window, where a rival's trail through this strike would only catch
  // ours.
  is_leaving: Bool,
  // The strike is clearly nearer its timing than our beat.
  is_certain: Bool,
}

// Whether the strike is a neighbor's. It isn't if the other lights, or the course from before a
// jump, put our laser just there, unless its timing is enough to go by.
pub fn Arrival.is_passed_over(self, placed: Forecast, is_slewing: Bool) -> Bool {
  is_known_by_timing = @suspect is some(suspect)
    and suspect.is_certain
    and (suspect.is_other_speed or (is_slewing and suspect.offset.abs() >= apart_um))
  (@fits_neighbor and not placed.is_in_place(@strike))
    or (is_known_by_timing and not placed.is_punctual(@strike))
}

// Whether the strike may be a neighbor's. A suspect that isn't certain is cleared by another strike
// that accounts for it.
pub fn Arrival.may_be_neighbors(self, arrivals: [Arrival]) -> Bool {
  suspect = @suspect else return @fits_neighbor
  suspect.is_certain or not @has_light_at(arrivals, suspect.offset)
}

// Whether the strike may be ours after a jolt. One that put ours where a neighbor was would also
// have left a strike that's neither a neighbor's nor where ours should be.
pub fn Arrival.may_show_jolt(self, arrivals: [Arrival], ours: Forecast) -> Bool {
  not @fits_neighbor
    or arrivals.any(other => not other.fits_neighbor and not ours.is_in_place(other.strike))
}

// Whether the strike has the timing and height of a neighbor that's leaving.
pub fn Arrival.is_leaving(self, our_height: Level) -> Bool {
  @suspect is some(suspect)
    and suspect.is_leaving
    and (@strike.height - our_height - suspect.offset).abs() < apart_um
}

// Whether another strike is about that far above this one, and on that side of it.
pub fn Arrival.has_light_at(self, arrivals: [Arrival], offset: Distance) -> Bool {
  arrivals.any(other => {
    (other.strike.height - @strike.height - offset).abs() < min(offset.abs(), apart_um)
  })
}
