// The timing margins, in microseconds. The figures in brackets are for the default settings.
//
// Each is a fraction of `window_us`, so that one setting widens them all for an unsteady site. Uses
// of one function are the same margin, and change together. Two functions with the same fraction
// needn't, unless a comment ties them. The fractions are round numbers and aren't derived, so run
// slow/seeds.sh after changing one. A claim that relies on a margin spells its fraction out again.

must not panic

import ./laser { Laser }
import ./units { Micros }

// How far a steady light may strike from where its own timing puts it (375). It allows for strikes
// that are each a quarter of a millisecond unsteady, and leaves most of the window to other lights.
// The search, neighbors, rivals and trails share it, since a light passes from one to the next.
pub fn on_time(laser: Laser) -> Micros { laser.window_us / 4 }

// How far a light may drift from its timing in so many unseen rotations. Its period may be out by
// `on_time`, shared among the rotations that it was measured over, so the two change together.
pub fn unseen_drift(laser: Laser, rotations: Int, measured_over: Int) -> Int {
  require 0 <= rotations <= 1 << 32 and 1 <= measured_over <= 1 << 32

  rotations * laser.window_us / (4 * measured_over)
}

// Two periods may be one laser's if they're this close (375). A contender's may be measured from
// just two strikes, so this is as wide as `on_time`.
pub fn same_speed(laser: Laser) -> Micros { laser.window_us / 4 }

// The least blur in our laser's timing (46), which is about how unsteady the simulated site's
// strikes are. Without it, a perfectly steady laser would make any other timing seem clearly off.
pub fn least_blur(laser: Laser) -> Micros { laser.window_us / 32 }

// The most (375). A strike is mistimed at four blurs, which is then the edge of the window.
pub fn most_blur(laser: Laser) -> Micros { laser.window_us / 4 }

// A strike has to be this much nearer one timing than another to be clearly that light's (93). It's
// twice `least_blur`, since each timing is blurred, and is for where no forecast gives the blur.
pub fn clearly_nearer(laser: Laser) -> Micros { laser.window_us / 16 }

// The same, added up over so many rotations.
pub fn clearly_nearer_over(laser: Laser, rotations: Int) -> Int {
  require 0 <= rotations <= 1 << 32

  rotations * laser.window_us / 16
}

// How far inside the window's edge the old beat is kept after a jump (93). It's twice `least_blur`,
// so that a punctual strike on that beat is still in the window.
pub fn inside_edge(laser: Laser) -> Micros { laser.window_us / 16 }

// How near our beat a strike that's out of reach has to be, to give the exit (187). Nothing
// confirms it, so this is half of `on_time`, and lets in one in eight of the strays that cross a
// window.
pub fn sign_of_exit(laser: Laser) -> Micros { laser.window_us / 8 }

// How near a trail's timing a lone earlier strike has to be, to count as that light's own (187).
// Its trail is then dropped, which would free any other stranger, so this is half of `on_time`.
pub fn own_strike(laser: Laser) -> Micros { laser.window_us / 8 }

// What it costs a rival, in competing for a strike, to be at another height or to have no period
// (187). It's half of `on_time`, so height settles a near tie, and much better timing still wins.
pub fn mismatch_penalty(laser: Laser) -> Micros { laser.window_us / 8 }

// How far off its timing a stranger may be when it's back from a long gap (750). The error in its
// period has added up unseen, so this is twice `on_time`.
pub fn back_from_gap(laser: Laser) -> Micros { laser.window_us / 2 }

// The most that a neighbor's unsteadiness adds to `on_time` (750). Its jitter is twice its largest
// error, so this is twice `on_time`. With no limit, each stray that it took would widen it further.
pub fn most_neighbor_jitter(laser: Laser) -> Micros { laser.window_us / 2 }

// The clock may step back by this much without our losing track of the other lights (750). A light
// that was on time is then still well inside its trail's window.
pub fn clock_step(laser: Laser) -> Micros { laser.window_us / 2 }
