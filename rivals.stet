// Keeps track of the lights that have shared a window with our laser.
//
// Two strikes in one window show that there are two lights. The one that isn't ours is a rival, and
// is then known by its timing and by its height above ours, which stays the same as the mast moves.
// A rival strikes once in a window at most, so it can't pass for both itself and our laser.
//
// A neighbor (neighbors.stet) is known before it enters, so its strike is a rival's even alone.
//
// While the valves slew the blade, either light can turn up where the other was expected. So ours
// is then known by its timing, and by its distance from any light that's due at the same time.

must not panic

import ./arrival { Arrival }
import ./forecast { Forecast, is_near }
import ./former { Former }
import ./laser { Laser, Period }
import ./mast { Strike }
import ./slots { drop_where }
import ./strangers { Strangers }
import ./trail { Trail, is_past_gap }
import ./units { Height, Time }

// There's room for this many strikes in a window, and this many rivals.
const strike_capacity = 16
const capacity = 32

type Offset = Int where -200_000_000 <= it <= 200_000_000
type Index = Int where 0 <= it < capacity

// `offset` is how far above our laser it struck, when both were last seen. `since` is when they
// first were.
data Rival { trail: Trail, offset: Offset, since: Time }

// The rival that made each of a window's strikes, if any did.
type Owners = [Index?; strike_capacity]

pub type Rivals {
  rivals: [Rival; capacity],
  count: Size = 0,
  // The strikes in the window that's open.
  arrivals: [Arrival; strike_capacity],
  strike_count: Size = 0,
  // The blade was slewing at the latest of them.
  is_slewing: Bool = false,
  // Where a rival last showed our laser to be, if ours hasn't struck since.
  shown_height: Height? = none,
  // Set while there's a rival with no trail. This is the latest strike that may have been its.
  untracked_at: Time? = none,
} where count <= capacity and strike_count <= strike_capacity

pub fn Rivals.new() -> Rivals {
  blank = Strike { at: 0, height: 0, brightness: 0 }
  Rivals {
    rivals: [Rival { trail: Trail(blank, 1_000), offset: 0, since: 0 }; capacity],
    arrivals: [Arrival { strike: blank }; strike_capacity],
  }
}

// For claims: the strikes in the window that's open.
pub spec fn Rivals.window(self) -> [Strike] {
  @arrivals[..@strike_count].map(arrival => arrival.strike)
}

// For claims: the strike is just when a rival with a known period is due.
pub spec fn Rivals.is_due(self, laser: Laser, ours: Forecast, strike: Strike) -> Bool {
  any i in 0..@count {
    @rivals[i].is_due(laser, ours, @shown_height else ours.placed_height, strike)
  }
}

// For claims: the same, of a rival that had been found by the given time.
pub spec fn Rivals.was_due(self, laser: Laser, ours: Forecast, strike: Strike, time: Int) -> Bool {
  any i in 0..@count {
    @rivals[i].since <= time and @rivals[i].is_due(laser, ours, ours.placed_height, strike)
  }
}

// For claims: a rival has shown our laser to be within 7.5 mm of the strike, since it last struck.
pub spec fn Rivals.has_shown(self, strike: Strike) -> Bool {
  @shown_height is some(height) and (strike.height - height).abs() <= 7_500
}

// For claims: the window's only strike came as a neighbor's, and isn't where ours should be.
pub spec fn Rivals.has_lone_neighbor(self, ours: Forecast) -> Bool {
  @strike_count == 1
    and @arrivals[0].fits_neighbor
    and (@arrivals[0].strike.height - (@shown_height else ours.placed_height)).abs() > 7_500
}

// For claims: a strike is right on our beat, and within 7.5 mm of where ours should be.
pub spec fn Rivals.expects_ours(self, ours: Forecast, own: Strike) -> Bool {
  (own.at - ours.due).abs() <= ours.blur_us
    and own.is_half_to_twice(ours.brightness)
    and (own.height - ours.height).abs() <= 7_500
    and (own.height - (@shown_height else ours.placed_height)).abs() <= 7_500
}

// For claims: so is one of the window's, and the rest are clear of it.
pub spec fn Rivals.singles_out(self, ours: Forecast, own: Strike) -> Bool {
  @expects_ours(ours, own)
    and @window().has(own)
    and every strike in @window() { strike == own or ours.is_clear_of(own, strike) }
}

pub spec fn Rivals.are_all_in(self, strangers: Strangers, ours: Former, lost_at: Time) -> Bool {
  every i in 0..@count { strangers.knows(@rivals[i].trail.as_stranger(ours, lost_at)) }
}

// The strike also has to be at the rival's height, 15 mm or more from ours, or clearly off our
// beat.
spec fn Rival.is_due(self, laser: Laser, ours: Forecast, our_height: Int, strike: Strike) -> Bool {
  error = @trail.error(strike)
  is_at_height = @offset.abs() >= 15_000 and (strike.height - our_height - @offset).abs() < 7_500
  is_off_beat = error <= laser.window_us / 4
    and (strike.at - ours.due).abs() > error + ours.rotations * ours.blur_us
  @trail.weight > 0
    and @trail.rotations_to(strike) >= 1
    and strike.at - @trail.last.at <= 1_000_000
    and error <= ours.blur_us
    and (is_at_height or is_off_beat)
}

// Takes each strike in the open window.
pub fn Rivals.record(edit self, ours: Forecast, arrival: Arrival, is_slewing: Bool) {
  claim every kept in @window() { kept == arrival.strike or (old self).window().has(kept) }
  claim if old @strike_count < strike_capacity {
    @window() == (old self).window() + [arrival.strike]
  }

  @is_slewing = is_slewing
  if @strike_count < strike_capacity {
    @arrivals[@strike_count] = arrival
    @strike_count += 1
  } else if @arrivals.find_max_by(other => (other.strike.height - ours.height).abs())
      is some(furthest) {
    @arrivals[furthest] = arrival
    @untracked_at = arrival.strike.at
  }
}

// The best match for our laser among the window's strikes that could be it, and are no rival's.
// With `slack_us`, it also has to be that near our beat.
pub fn Rivals.choose(self, laser: Laser, ours: Forecast, slack_us: Int? = none) -> Strike? {
  claim if @strike_count == 1 and @is_due(laser, ours, @arrivals[0].strike) { result is none }
  claim if @has_lone_neighbor(ours) { result is none }
  claim if result is some(strike) {
    @window().has(strike)
      and strike.is_half_to_twice(ours.brightness)
      and (slack_us is none or ours.time_error(strike) <= (slack_us else 0))
  }

  claim every own: Strike {
    if slack_us is none and @singles_out(ours, own) { result == own }
  }

  if @ours_by_timing(laser, ours) is some(own) {
    return if slack_us is some(slack) and ours.time_error(own) > slack { none } else { own }
  }

  placed = @place(laser, ours)
  owners = @owners(laser, placed)
  var best: Strike? = none
  for i, arrival in @arrivals[..@strike_count] {
    invariant if best is some(chosen) {
      @window().has(chosen)
        and chosen.is_half_to_twice(ours.brightness)
        and (slack_us is none or ours.time_error(chosen) <= (slack_us else 0))
    }

    invariant every own: Strike {
      if slack_us is none and @singles_out(ours, own) and @window()[..i].has(own) { best == own }
    }

    strike = arrival.strike
    if owners[i] is not none or not strike.is_half_to_twice(ours.brightness) { continue }
    if arrival.is_passed_over(placed, @is_slewing) { continue }
    if slack_us is some(slack) and ours.time_error(strike) > slack { continue }

    // A rival with no trail could be any strike that isn't at our height.
    if @untracked_at is not none and not ours.is_level(strike) { continue }
    if best is some(other) and ours.surprise(laser, other) <= ours.surprise(laser, strike) {
      continue
    }

    best = strike
  }

  best
}

// Closes the window. `chosen` is the strike that was taken for ours, and any light beside it is a
// rival from now on. With none chosen, this returns any strike that may yet turn out to be ours.
pub fn Rivals.settle(edit self, laser: Laser, ours: Forecast, chosen: Strike?) -> Strike? {
  claim @window().is_empty()

  placed = if @ours_by_timing(laser, ours) is some(own) {
    ours.moved_to(own)
  } else {
    @place(laser, ours)
  }

  owners = @owners(laser, placed)
  var doubtful: Strike? = none
  for i in 0..@strike_count {
    arrival = @arrivals[i]
    strike = arrival.strike
    if chosen is some(own) {
      @shown_height = none
      if strike != own and not arrival.is_leaving(own.height) {
        @follow_beside(laser, placed, owners[i], strike, own)
      }
    } else if owners[i] is some(owner) {
      if placed.time_error(strike) < @rivals[owner].trail.error(strike) { doubtful = strike }
      @follow_alone(laser, placed, owner, strike)
    } else {
      if arrival.is_passed_over(placed, @is_slewing)
          and not arrival.is_leaving(placed.placed_height) {
        @add_neighbor(placed, strike)
      }

      if @untracked_at is not none { @untracked_at = strike.at }
    }
  }

  @strike_count = 0
  doubtful
}

// Makes a rival of a strike's light. `own` is our laser's strike, at about the same time.
pub fn Rivals.add_beside(edit self, strike: Strike, own: Strike, ours: Period) {
  @add(Rival { trail: Trail(strike, ours), offset: strike.height - own.height, since: strike.at })
}

pub fn Rivals.drop_ended(edit self, ours: Period, now: Time) {
  if @untracked_at is some(at) and is_past_gap(at, ours, now) { @untracked_at = none }
  @count = drop_where(edit @rivals[..@count], rival => rival.trail.has_ended(now))
}

// Forgets the rivals that were found after the given time, beside a light that wasn't ours.
pub fn Rivals.forget_after(edit self, time: Int) {
  @count = drop_where(edit @rivals[..@count], rival => rival.since > time)
  @shown_height = none
}

// Whether any light has struck in the open window right on our beat.
pub fn Rivals.has_punctual_strike(self, ours: Forecast) -> Bool {
  @arrivals[..@strike_count].any(arrival => ours.is_punctual(arrival.strike))
}

// Makes each rival a stranger, when our laser is lost. `ours` is how that last looked.
pub fn Rivals.hand_over(self, edit strangers: Strangers, ours: Former, now: Time) {
  claim strangers.beat == old strangers.beat and strangers.watch_ends == old strangers.watch_ends
  claim @are_all_in(strangers, ours, now)
  claim every trail: Trail {
    if (old strangers).knows(trail) { strangers.knows(trail) }
  }

  if @untracked_at is not none { strangers.add_untracked(now) }
  for rival in @rivals[..@count] {
    // If the clock has gone back, the trail no longer says when its light is due.
    if now < ours.last.at {
      strangers.add_untracked(now)
    } else {
      strangers.add(rival.trail.as_stranger(ours, now))
    }
  }
}

// Follows a strike that shared its window with our own.
fn Rivals.follow_beside(
  edit self,
  laser: Laser,
  ours: Forecast,
  owner: Index?,
  strike: Strike,
  own: Strike,
) {
  // Dust can leave our own strike too dim to be chosen.
  is_dimmed = not strike.is_half_to_twice(ours.brightness)
  if owner is none and is_dimmed and ours.is_level(strike) and ours.is_punctual(strike) { return }

  if owner is some(i) and @rivals[i].is_on_time(laser, strike) {
    is_in_place = @rivals[i].is_in_place(ours, strike)
    trail = @rivals[i].trail.then(laser, ours.period, strike, is_disputed: true)
    @rivals[i] = Rival { ..@rivals[i], trail, offset: strike.height - own.height }
    if is_in_place { return }
  }

  // Even if a rival owns it, a poor fit may be another light, seen while that one was hidden.
  @add_beside(strike, own, ours.period)
}

// Follows a rival's strike in a window that our laser missed.
fn Rivals.follow_alone(edit self, laser: Laser, ours: Forecast, owner: Index, strike: Strike) {
  rival = @rivals[owner]
  if rival.is_in_place(ours, strike) { @shown_height = Height.of(strike.height - rival.offset) }
  if not rival.is_on_time(laser, strike) {
    @add(Rival { ..rival, trail: Trail(strike, ours.period) })
    return
  }

  // One that's nearer our beat may be our laser after a jolt, which mustn't capture the trail.
  if rival.trail.weight > 0 and ours.time_error(strike) < rival.trail.error(strike) { return }
  @rivals[owner].trail = rival.trail.then(laser, ours.period, strike, is_disputed: true)
}

// Makes a rival of a neighbor that has struck in a window that our laser missed. A strike that's
// right on our beat may be ours after a jolt, and a rival's trail would keep that out for good.
fn Rivals.add_neighbor(edit self, ours: Forecast, strike: Strike) {
  if ours.is_punctual(strike) { return }
  offset = Offset.of(strike.height - ours.placed_height) else return
  @add(Rival { trail: Trail(strike, ours.period), offset, since: strike.at })
}

fn Rivals.add(edit self, rival: Rival) {
  if @count == capacity {
    @untracked_at = rival.trail.last.at
  } else {
    @rivals[@count] = rival
    @count += 1
  }
}

// While the blade is slewing, the one strike among several that can be ours, if just one can.
fn Rivals.ours_by_timing(self, laser: Laser, ours: Forecast) -> Strike? {
  claim if result is some(strike) {
    @strike_count > 1
      and @window().has(strike)
      and strike.is_half_to_twice(ours.brightness)
      and not @is_outdone(ours, strike)
  }

  if not @is_slewing or @strike_count < 2 or @untracked_at is not none { return none }
  var only: Strike? = none
  for arrival in @arrivals[..@strike_count] {
    strike = arrival.strike
    if not strike.is_half_to_twice(ours.brightness) or not ours.is_on_beat(laser, strike) {
      continue
    }

    if @is_outdone(ours, strike) or @may_be_another(laser, ours, arrival) { continue }
    if only is not none { return none }
    only = strike
  }

  only
}

// Whether another strike is clearly nearer our beat.
fn Rivals.is_outdone(self, ours: Forecast, strike: Strike) -> Bool {
  error = ours.time_error(strike)
  @arrivals[..@strike_count].any(other => ours.time_error(other.strike) + 2 * ours.blur_us < error)
}

// Whether one of the window's strikes may be a known light's, since no other accounts for that
// light.
fn Rivals.may_be_another(self, laser: Laser, ours: Forecast, arrival: Arrival) -> Bool {
  arrivals = @arrivals[..@strike_count]
  arrival.may_be_neighbors(arrivals) or @rivals[..@count].any(rival => {
    rival.may_own(laser, ours, arrival.strike) and not arrival.has_light_at(arrivals, rival.offset)
  })
}

// The forecast, at the height where the lights as a whole put our laser. A jolt moves them all
// together, so it's believed if a strike on our beat has rivals at their usual distances from it.
fn Rivals.place(self, laser: Laser, ours: Forecast) -> Forecast {
  claim if @strike_count == 1 {
    result == Forecast { ..ours, placed_height: @shown_height else ours.placed_height }
  }

  claim (result.due, result.blur_us, result.rotations) == (ours.due, ours.blur_us, ours.rotations)
  claim every own: Strike {
    if @singles_out(ours, own) { result.is_in_place(own) }
  }

  var best = Forecast { ..ours, placed_height: @shown_height else ours.placed_height }
  var most = max(@lights_in_place(laser, best), 1)
  arrivals = @arrivals[..@strike_count]
  for arrival in arrivals {
    invariant (best.due, best.blur_us, best.rotations) == (ours.due, ours.blur_us, ours.rotations)

    strike = arrival.strike
    if @is_outdone(ours, strike) or not ours.is_on_beat(laser, strike) { continue }
    if not arrival.may_show_jolt(arrivals, ours) { continue }
    jolted = ours.moved_to(strike)
    in_place = @lights_in_place(laser, jolted)
    if in_place > most { (best, most) = (jolted, in_place) }
  }

  best
}

fn Rivals.lights_in_place(self, laser: Laser, ours: Forecast) -> Int {
  claim if @strike_count == 1 { result <= 1 }

  arrivals = @arrivals[..@strike_count]
  rivals_in_place = arrivals.count((Arrival { strike, .. }) => {
    not ours.is_in_place(strike) and @rivals[..@count].any(rival => {
      // A light that was seen only once, a while ago, could match by chance.
      rival.is_in_place(ours, strike)
        and (rival.trail.weight > 0 or rival.trail.rotations_to(strike) == 1)
        and rival.is_on_time(laser, strike)
        and rival.may_own(laser, ours, strike)
    })
  })

  rivals_in_place + Int(arrivals.any(arrival => ours.is_in_place(arrival.strike)))
}

// Pairs rivals with strikes, closest match first.
fn Rivals.owners(self, laser: Laser, ours: Forecast) -> Owners {
  spec is_lone_rival = @strike_count == 1
    and any j in 0..@count { @rivals[j].may_own(laser, ours, @arrivals[0].strike) }

  claim if is_lone_rival { result[0] is not none }

  claim every i in 0..@strike_count {
    if ours.is_plainly_ours(@arrivals[i].strike) { result[i] is none }
  }

  var owners: Owners = [none; strike_capacity], has_struck = [false; capacity]
  for round in 0..@strike_count {
    invariant if round == 0 {
      owners[0] is none and every j in 0..capacity { not has_struck[j] }
    }

    var best: (Int, Int, Index)? = none
    for i, Arrival { strike, .. } in @arrivals[..@strike_count] {
      invariant if best is some((_, k, _)) {
        0 <= k < @strike_count and not ours.is_plainly_ours(@arrivals[k].strike)
      }

      invariant if is_lone_rival and i > 0 { best is not none }

      for j, rival in @rivals[..@count] {
        invariant if is_lone_rival and best is none {
          every k in 0..j { not @rivals[k].may_own(laser, ours, strike) }
        }

        if owners[i] is not none or has_struck[j] { continue }
        if not rival.may_own(laser, ours, strike) { continue }
        mismatch = rival.mismatch(laser, ours, strike)
        if best is some((least, _, _)) and least <= mismatch { continue }
        best = (mismatch, i, j)
      }
    }

    (_, i, j) = best else break
    owners[i] = j
    has_struck[j] = true
  }

  owners
}

// Whether a strike could be this rival's. Either light can turn up at the other's height, after a
// jolt, so timing decides wherever it can.
fn Rival.may_own(self, laser: Laser, ours: Forecast, strike: Strike) -> Bool {
  claim if @is_due(laser, ours, ours.placed_height, strike) { result }
  claim if ours.is_plainly_ours(strike) { not result }

  rotations = @trail.rotations_to(strike)
  if rotations < 1 or @trail.has_ended(strike.at) { return false }
  (error, error_as_ours, blur) = (@trail.error(strike), ours.time_error(strike), ours.blur_us)

  // At our height, it has to be right on the rival's timing, and clearly off our beat.
  if ours.is_in_place(strike) {
    return @trail.weight > 0 and error <= 2 * blur and error + blur * ours.rotations < error_as_ours
  }

  // Elsewhere on our side, the nearer timing wins. A tie goes to a rival that's well known.
  above_ours = strike.height - ours.placed_height
  if above_ours.abs() <= (above_ours - @offset).abs() {
    doubt = if @trail.is_confirmed { blur } else { -blur }
    return error <= laser.window_us / 4 and error <= error_as_ours + doubt
  }

  // On the rival's side, it has to be clearly nearer our beat to be ours. But one strike gives no
  // period, so the next could come anywhere in the window.
  if @trail.weight == 0 {
    return ours.is_mistimed(strike) or (@is_in_place(ours, strike) and not ours.is_level(strike))
  }

  doubt = blur * (1 + Int(@trail.is_confirmed) + rotations / @trail.weight)
  error <= min(error_as_ours, laser.window_us) + doubt
}

// How poorly a strike matches this rival, in microseconds. Without a period, timing says little.
fn Rival.mismatch(self, laser: Laser, ours: Forecast, strike: Strike) -> Int {
  (error, penalty) = (@trail.error(strike), laser.window_us / 8)
  timing = if @trail.weight > 0 { error } else { penalty + error / 16 }
  if @is_in_place(ours, strike) { timing } else { timing + penalty }
}

fn Rival.is_on_time(self, laser: Laser, strike: Strike) -> Bool {
  @trail.weight == 0 or @trail.error(strike) <= laser.window_us / 4
}

fn Rival.is_in_place(self, ours: Forecast, strike: Strike) -> Bool {
  is_near(strike.height, ours.placed_height + @offset)
}
