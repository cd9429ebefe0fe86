// Keeps track of the lights that have shared a window with our laser.
//
// Two strikes in one window show that there are two lights. The one that isn't ours is a rival, and
// is then known by its timing and by its height above ours, which stays the same as the mast moves.
// A rival strikes once in a window at most, so it can't pass for both itself and our laser.
//
// A neighbor (neighbors.stet) is known before it enters, so its strike is a rival's even alone.
//
// This is what lasts from one rotation to the next. open_window.stet says whose each strike is.

must not panic

import ./forecast { Forecast, is_near }
import ./former { Former }
import ./laser { Laser, Period }
import ./margins
import ./mast { Strike }
import ./slots { drop_where }
import ./strangers { Strangers }
import ./trail { Trail, is_past_gap }
import ./units { Height, Time }

// There's room for this many rivals.
pub const rival_capacity = 32

type Offset = Int where -200_000_000 <= it <= 200_000_000
pub type Index = Int where 0 <= it < rival_capacity

// `offset` is how far above our laser it struck, when both were last seen. `since` is when they
// first were.
pub data Rival { trail: Trail, offset: Offset, since: Time }

pub type Rivals {
  rivals: [Rival; rival_capacity],
  count: Size = 0,
  // Where a rival last showed our laser to be, if ours hasn't struck since.
  pub readonly shown_height: Height? = none,
  // Set while there's a rival with no trail. This is the latest strike that may have been its.
  untracked_at: Time? = none,
} where count <= rival_capacity

pub fn Rivals.new() -> Rivals {
  blank = Strike { at: 0, height: 0, brightness: 0 }
  Rivals { rivals: [Rival { trail: Trail(blank, 1_000), offset: 0, since: 0 }; rival_capacity] }
}

pub fn Rivals.all(self) -> [Rival] { @rivals[..@count] }

// Whether there's a rival with no trail.
pub fn Rivals.has_untracked(self) -> Bool { @untracked_at is not none }

// The forecast, placed where a rival last showed our laser to be, if one has.
pub fn Rivals.as_shown(self, ours: Forecast) -> Forecast {
  Forecast { ..ours, placed_height: @shown_height else ours.placed_height }
}

// For claims: the strike is just when a rival with a known period is due.
pub spec fn Rivals.is_due(self, laser: Laser, ours: Forecast, strike: Strike) -> Bool {
  any i in 0..@count {
    @rivals[i].is_due(laser, ours, @shown_height else ours.placed_height, strike)
  }
}

// For claims: the same, of a rival that had been found by the given time.
pub spec fn Rivals.was_due(self, laser: Laser, ours: Forecast, strike: Strike, time: Int) -> Bool {
  any i in 0..@count {
    @rivals[i].since <= time and @rivals[i].is_due(laser, ours, ours.placed_height, strike)
  }
}

// For claims: a rival has shown our laser to be within 7.5 mm of the strike, since it last struck.
pub spec fn Rivals.has_shown(self, strike: Strike) -> Bool {
  @shown_height is some(height) and (strike.height - height).abs() <= 7_500
}

// For claims: a strike is right on our beat, and within 7.5 mm of where ours should be.
pub spec fn Rivals.expects_ours(self, ours: Forecast, own: Strike) -> Bool {
  (own.at - ours.due).abs() <= ours.blur_us
    and own.is_half_to_twice(ours.brightness)
    and (own.height - ours.height).abs() <= 7_500
    and (own.height - (@shown_height else ours.placed_height)).abs() <= 7_500
}

pub spec fn Rivals.are_all_in(self, strangers: Strangers, ours: Former, lost_at: Time) -> Bool {
  every i in 0..@count { strangers.knows(@rivals[i].trail.as_stranger(ours, lost_at)) }
}

// The strike also has to be at the rival's height, 15 mm or more from ours, or clearly off our
// beat.
spec fn Rival.is_due(self, laser: Laser, ours: Forecast, our_height: Int, strike: Strike) -> Bool {
  error = @trail.error(strike)
  is_at_height = @offset.abs() >= 15_000 and (strike.height - our_height - @offset).abs() < 7_500
  is_off_beat = error <= laser.window_us / 4
    and (strike.at - ours.due).abs() > error + ours.rotations * ours.blur_us
  @trail.weight > 0
    and @trail.rotations_to(strike) >= 1
    and strike.at - @trail.last.at <= 1_000_000
    and error <= ours.blur_us
    and (is_at_height or is_off_beat)
}

// Makes a rival of a strike's light. `own` is our laser's strike, at about the same time.
pub fn Rivals.add_beside(edit self, strike: Strike, own: Strike, ours: Period) {
  @add(Rival { trail: Trail(strike, ours), offset: strike.height - own.height, since: strike.at })
}

// Takes a strike that may be that of a rival with no trail.
pub fn Rivals.add_untracked(edit self, strike: Strike) { @untracked_at = strike.at }

// Call this when our laser has struck, and so shown for itself where it is.
pub fn Rivals.forget_shown_height(edit self) { @shown_height = none }

pub fn Rivals.drop_ended(edit self, ours: Period, now: Time) {
  if @untracked_at is some(at) and is_past_gap(at, ours, now) { @untracked_at = none }
  @count = drop_where(edit @rivals[..@count], rival => rival.trail.has_ended(now))
}

// Forgets the rivals that were found after the given time, beside a light that wasn't ours.
pub fn Rivals.forget_after(edit self, time: Int) {
  @count = drop_where(edit @rivals[..@count], rival => rival.since > time)
  @shown_height = none
}

// Makes each rival a stranger, when our laser is lost. `ours` is how that last looked.
pub fn Rivals.hand_over(self, edit strangers: Strangers, ours: Former, now: Time) {
  claim strangers.beat == old strangers.beat and strangers.watch_ends == old strangers.watch_ends
  claim @are_all_in(strangers, ours, now)
  claim every trail: Trail {
    if (old strangers).knows(trail) { strangers.knows(trail) }
  }

  if @untracked_at is not none { strangers.add_untracked(now) }
  for rival in @rivals[..@count] {
    // If the clock has gone back, the trail no longer says when its light is due.
    if now < ours.last.at {
      strangers.add_untracked(now)
    } else {
      strangers.add(rival.trail.as_stranger(ours, now))
    }
  }
}

// Follows a strike that shared its window with our own.
pub fn Rivals.follow_beside(
  edit self,
  laser: Laser,
  ours: Forecast,
  owner: Index?,
  strike: Strike,
  own: Strike,
) {
  // Dust can leave our own strike too dim to be chosen.
  is_dimmed = not strike.is_half_to_twice(ours.brightness)
  if owner is none and is_dimmed and ours.is_level(strike) and ours.is_punctual(strike) { return }

  if owner is some(i) and @rivals[i].is_on_time(laser, strike) {
    is_in_place = @rivals[i].is_in_place(ours, strike)
    trail = @rivals[i].trail.then(laser, ours.period, strike, is_disputed: true)
    @rivals[i] = Rival { ..@rivals[i], trail, offset: strike.height - own.height }
    if is_in_place { return }
  }

  // Even if a rival owns it, a poor fit may be another light, seen while that one was hidden.
  @add_beside(strike, own, ours.period)
}

// Whether a strike that a rival owns is nearer our beat than that rival's timing.
pub fn Rivals.is_nearer_our_beat(self, ours: Forecast, owner: Index, strike: Strike) -> Bool {
  ours.time_error(strike) < @rivals[owner].trail.error(strike)
}

// Follows a rival's strike in a window that our laser missed.
pub fn Rivals.follow_alone(edit self, laser: Laser, ours: Forecast, owner: Index, strike: Strike) {
  rival = @rivals[owner]
  if rival.is_in_place(ours, strike) { @shown_height = Height.of(strike.height - rival.offset) }
  if not rival.is_on_time(laser, strike) {
    @add(Rival { ..rival, trail: Trail(strike, ours.period) })
    return
  }

  // One that's nearer our beat may be our laser after a jolt, which mustn't capture the trail.
  if rival.trail.weight > 0 and @is_nearer_our_beat(ours, owner, strike) { return }
  @rivals[owner].trail = rival.trail.then(laser, ours.period, strike, is_disputed: true)
}

// Makes a rival of a neighbor that has struck in a window that our laser missed. A strike that's
// right on our beat may be ours after a jolt, and a rival's trail would keep that out for good.
pub fn Rivals.add_neighbor(edit self, ours: Forecast, strike: Strike) {
  if ours.is_punctual(strike) { return }
  offset = Offset.of(strike.height - ours.placed_height) else return
  @add(Rival { trail: Trail(strike, ours.period), offset, since: strike.at })
}

fn Rivals.add(edit self, rival: Rival) {
  if @count == rival_capacity {
    @untracked_at = rival.trail.last.at
  } else {
    @rivals[@count] = rival
    @count += 1
  }
}

// Whether a strike could be this rival's. Either light can turn up at the other's height, after a
// jolt, so timing decides wherever it can.
pub fn Rival.may_own(self, laser: Laser, ours: Forecast, strike: Strike) -> Bool {
  claim if @is_due(laser, ours, ours.placed_height, strike) { result }
  claim if ours.is_plainly_ours(strike) { not result }

  rotations = @trail.rotations_to(strike)
  if rotations < 1 or @trail.has_ended(strike.at) { return false }
  (error, error_as_ours, blur) = (@trail.error(strike), ours.time_error(strike), ours.blur_us)

  // At our height, it has to be right on the rival's timing, and clearly off our beat.
  if ours.is_in_place(strike) {
    return @trail.weight > 0 and error <= 2 * blur and error + blur * ours.rotations < error_as_ours
  }

  // Elsewhere on our side, the nearer timing wins. A tie goes to a rival that's well known.
  above_ours = strike.height - ours.placed_height
  if above_ours.abs() <= (above_ours - @offset).abs() {
    doubt = if @trail.is_confirmed { blur } else { -blur }
    return error <= margins.on_time(laser) and error <= error_as_ours + doubt
  }

  // On the rival's side, it has to be clearly nearer our beat to be ours. But one strike gives no
  // period, so the next could come anywhere in the window.
  if @trail.weight == 0 {
    return ours.is_mistimed(strike) or (@is_in_place(ours, strike) and not ours.is_level(strike))
  }

  doubt = blur * (1 + Int(@trail.is_confirmed) + rotations / @trail.weight)
  error <= min(error_as_ours, laser.window_us) + doubt
}

// How poorly a strike matches this rival, in microseconds. Without a period, timing says little.
pub fn Rival.mismatch(self, laser: Laser, ours: Forecast, strike: Strike) -> Int {
  (error, penalty) = (@trail.error(strike), margins.mismatch_penalty(laser))
  timing = if @trail.weight > 0 { error } else { penalty + error / 16 }
  if @is_in_place(ours, strike) { timing } else { timing + penalty }
}

pub fn Rival.is_on_time(self, laser: Laser, strike: Strike) -> Bool {
  @trail.weight == 0 or @trail.error(strike) <= margins.on_time(laser)
}

pub fn Rival.is_in_place(self, ours: Forecast, strike: Strike) -> Bool {
  is_near(strike.height, ours.placed_height + @offset)
}
