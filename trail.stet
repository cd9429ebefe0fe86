// One light's latest strike and its period, which say when it may strike next.

must not panic

import ./beat { Beat }
import ./former { Former }
import ./laser { Laser, Period, is_our_speed }
import ./likeness { looks_like }
import ./margins
import ./mast { Strike }
import ./units { Time }

// A trail outlasts any gap in its light that's shorter than this.
pub const gap_us = 1_000_000

// The period is averaged over about this many earlier rotations.
const memory = 3

// Two strikes are alike in height if the mast could move that far in this time, which is 15 mm by
// default. That's a few rotations' worth of ordinary pitching.
const alike_us = 37_500

// For this long, a light is known by its height. After that, the mast may have moved further.
const recent_us = 350_000

pub type Weight = Int where 0 <= it <= memory

// A gap that a trail outlasts, at the longest period there is.
type Gap = Int where 0 <= it <= gap_us + 2 * 10_000_000

// How a strike compares with a trail's light, from best to worst. An exact one is alike and on
// time.
pub type Fit = exact | alike | unlike

pub type Trail {
  pub readonly last: Strike,
  period: Period,
  // How many rotations the period was measured over. At 0, it's only assumed to be our laser's.
  pub readonly weight: Weight = 0,
  // The light has struck in two rotations running. Until then, the trail may only join up strikes
  // that fell in line by chance.
  pub readonly has_run: Bool = false,
  // It has, and it isn't known to be too dim or bright to pass for ours.
  pub readonly is_confirmed: Bool = false,
  // Trails of the same light share this, which is when the first of them began.
  pub readonly light: Time,
  // The trail began with a strike on that light's timing, which didn't fit it. Either that light
  // has changed, or this is another, perhaps ours.
  pub readonly offshoot_of: Time? = none,
  // If the light was a rival or a neighbor when our laser was lost, this is how ours looked then.
  pub readonly rival_of: Former? = none,
  // How long before that loss it last struck. It may have struck unseen outside our windows in that
  // time, so that's no part of a gap.
  unwatched_us: Gap = 0,
}

pub fn Trail.new(strike: Strike, ours: Period) -> Trail {
  Trail { last: strike, period: ours, light: strike.at }
}

// A rival's trail, as a stranger's. A confirmed trail keeps everything on its timing from the
// search, so one that's too dim or bright to pass for ours isn't confirmed until it could.
pub fn Trail.as_stranger(self, ours: Former, lost_at: Time) -> Trail {
  is_confirmed = @is_confirmed and ours.allows_brightness_of(@last)

  // After any longer, the trail had ended before the loss.
  unwatched_us = Gap.of(lost_at - @last.at) else 0
  Trail { ..self, is_confirmed, rival_of: ours, unwatched_us }
}

// A neighbor's trail, as a stranger's. It's like a rival's, but its light was watched right up to
// the loss, so a gap counts from its last strike.
pub fn Trail.of_neighbor(last: Strike, period: Period, weight: Weight, ours: Former) -> Trail {
  trail = Trail { last, period, weight, has_run: true, is_confirmed: true, light: last.at }
  trail.as_stranger(ours, last.at)
}

// The strikes that are seen on each side of a gap can each be a rotation away from it.
pub fn is_past_gap(last_seen: Time, period: Period, now: Time) -> Bool {
  now - last_seen >= gap_us + 2 * period
}

pub fn Trail.has_ended(self, now: Time) -> Bool {
  is_past_gap(@last.at, @period, max(now - @unwatched_us, 0))
}

// For claims: the time is in a window a whole number of rotations on, and under a second later.
pub spec fn Trail.is_due(self, laser: Laser, at: Time) -> Bool {
  phase = (at - @last.at) % @period
  0 <= at - @last.at < 1_000_000 and min(phase, @period - phase) <= laser.window_us
}

// Whether a strike is on this light's timing. The window widens with each rotation unseen, by as
// much as the period could be wrong.
pub fn Trail.expects(self, laser: Laser, ours: Period, strike: Strike) -> Bool {
  claim if @is_confirmed and @is_due(laser, strike.at) { result }

  rotations = @rotations_to(strike)
  if rotations < 0 or @has_ended(strike.at) { return false }
  error = @error(strike)

  // One strike gives no period. That may be anywhere in the tolerance, though through a long gap it
  // only matters if it's within 1% of ours.
  if @weight == 0 {
    tolerance = (laser.longest_period() - laser.shortest_period()) / 2
    return error <= laser.window_us + max(rotations * @period / 100, tolerance)
  }

  if error > laser.window_us + margins.unseen_drift(laser, max(rotations - 1, 0), @weight) {
    return false
  }

  // A line that was drawn by chance mustn't catch our laser, which keeps nearer to its own period.
  error_as_ours = (strike.at - @last.at - rotations * ours).abs()
  @is_confirmed
    or (@has_run and @is_alike(laser, strike))
    or error <= error_as_ours + margins.clearly_nearer_over(laser, rotations)
}

pub fn Trail.is_alike(self, laser: Laser, strike: Strike) -> Bool {
  looks_like(laser, @last, strike, alike_us)
}

pub fn Trail.fit(self, laser: Laser, strike: Strike) -> Fit {
  if not @is_alike(laser, strike) { return :unlike }
  if @weight > 0 and @error(strike) <= margins.on_time(laser) { return :exact }
  if @is_recent(strike) { :alike } else { :unlike }
}

// Of the trails that expect a strike, the one with the lowest rank takes it. That's the latest one
// that it's like, or failing that, the nearest in time.
pub fn Trail.rank(self, laser: Laser, strike: Strike) -> (Bool, Bool, Int, Int) {
  is_unlike = @fit(laser, strike) is :unlike
  (is_unlike, not @has_run, if is_unlike { 0 } else { @rotations_to(strike) }, @error(strike))
}

// The trail that goes on from this one through a strike that it expects. The strike is disputed if
// another light's trail expects it too.
pub fn Trail.then(self, laser: Laser, ours: Period, strike: Strike, is_disputed: Bool) -> Trail {
  rotations = max(@rotations_to(strike), 1)
  period = @period + @beat().lateness(strike.at) / (@weight + rotations)
  var next = Trail(strike, min(max(period, laser.shortest_period()), laser.longest_period()))
  next.weight = min(@weight + rotations, memory)
  next.rival_of = @rival_of
  if @weight == 0 { return next }

  is_harmless = @rival_of is some(lost) and not lost.allows_brightness_of(strike)
  is_running = rotations == 1 and looks_like(laser, @last, strike, @period)
  next.has_run = @has_run or is_running
  next.is_confirmed = @is_confirmed or (is_running and not is_harmless)

  // A light of another speed has to fit exactly, or ours could join it for good by looking like it.
  is_same_light = match @fit(laser, strike) {
    :exact => true
    :alike => is_our_speed(@period, ours) or @offshoot_of is not none
    :unlike => false
  }

  if is_same_light {
    next.light = @light
    next.offshoot_of = @offshoot_of
    return next
  }

  // An offshoot can be dropped, so a strike doesn't make one if it may well be a stranger's: that
  // of the other light, or of this one, back on time after a long gap.
  may_be_back =
    @is_confirmed and not @is_recent(strike) and @error(strike) <= margins.back_from_gap(laser)
  if not is_disputed and not may_be_back { next.offshoot_of = @light }
  next
}

// Whether an older trail is only one of this light's own strikes. If that were kept, its wide
// window could catch our laser.
pub fn Trail.covers(self, laser: Laser, older: Trail) -> Bool {
  @has_run
    and older.weight == 0
    and @error(older.last) <= margins.own_strike(laser)
    and @is_alike(laser, older.last)
}

pub fn Trail.rotations_to(self, strike: Strike) -> Int { @beat().turns_to(strike.at) }

pub fn Trail.error(self, strike: Strike) -> Int { @beat().error(strike.at) }

fn Trail.beat(self) -> Beat { Beat { origin: @last.at, period: @period } }

fn Trail.is_recent(self, strike: Strike) -> Bool { strike.at - @last.at <= recent_us }
