// Holds the strikes in the window that's open, and chooses ours among them.
//
// A strike that's a rival's (rivals.stet) or a neighbor's (arrival.stet) is passed over, and the
// best match of the rest is ours. Each new strike can change whose the earlier ones seem to be, so
// nothing is settled until the window closes.
//
// While the valves slew the blade, either light can turn up where the other was expected. So ours
// is then known by its timing, and by its distance from any light that's due at the same time.

must not panic

import ./arrival { Arrival }
import ./forecast { Forecast }
import ./laser { Laser }
import ./mast { Strike }
import ./rivals { Index, Rivals, rival_capacity }

// There's room for this many strikes.
const capacity = 16

// The rival that made each of the strikes, if any did.
type Owners = [Index?; capacity]

pub type OpenWindow {
  arrivals: [Arrival; capacity],
  count: Size = 0,
  // The blade was slewing at the latest of them.
  is_slewing: Bool = false,
} where count <= capacity

pub fn OpenWindow.new() -> OpenWindow {
  blank = Strike { at: 0, height: 0, brightness: 0 }
  OpenWindow { arrivals: [Arrival { strike: blank }; capacity] }
}

// For claims: the strikes so far.
pub spec fn OpenWindow.strikes(self) -> [Strike] {
  @arrivals[..@count].map(arrival => arrival.strike)
}

// For claims: the window's only strike came as a neighbor's, and isn't where ours should be.
pub spec fn OpenWindow.has_lone_neighbor(self, rivals: Rivals, ours: Forecast) -> Bool {
  @count == 1
    and @arrivals[0].fits_neighbor
    and (@arrivals[0].strike.height - (rivals.shown_height else ours.placed_height)).abs() > 7_500
}

// For claims: one of the strikes is just what ours should be, and the rest are clear of it.
pub spec fn OpenWindow.singles_out(self, rivals: Rivals, ours: Forecast, own: Strike) -> Bool {
  rivals.expects_ours(ours, own)
    and @strikes().has(own)
    and every strike in @strikes() { strike == own or ours.is_clear_of(own, strike) }
}

// Takes each strike in the window. With no room, it replaces the one that's furthest from ours,
// whose light is then a rival with no trail.
pub fn OpenWindow.record(
  edit self,
  edit rivals: Rivals,
  ours: Forecast,
  arrival: Arrival,
  is_slewing: Bool,
) {
  claim every kept in @strikes() { kept == arrival.strike or (old self).strikes().has(kept) }
  claim if old @count < capacity { @strikes() == (old self).strikes() + [arrival.strike] }

  @is_slewing = is_slewing
  if @count < capacity {
    @arrivals[@count] = arrival
    @count += 1
  } else if @arrivals.find_max_by(other => (other.strike.height - ours.height).abs())
      is some(furthest) {
    @arrivals[furthest] = arrival
    rivals.add_untracked(arrival.strike)
  }
}

// The best match for our laser among the window's strikes that could be it, and are no rival's.
// With `slack_us`, it also has to be that near our beat.
pub fn OpenWindow.choose(
  self,
  laser: Laser,
  rivals: Rivals,
  ours: Forecast,
  slack_us: Int? = none,
) -> Strike? {
  claim if @count == 1 and rivals.is_due(laser, ours, @arrivals[0].strike) { result is none }
  claim if @has_lone_neighbor(rivals, ours) { result is none }
  claim if result is some(strike) {
    @strikes().has(strike)
      and strike.is_half_to_twice(ours.brightness)
      and (slack_us is none or ours.time_error(strike) <= (slack_us else 0))
  }

  claim every own: Strike {
    if slack_us is none and @singles_out(rivals, ours, own) { result == own }
  }

  if @ours_by_timing(laser, rivals, ours) is some(own) {
    return if slack_us is some(slack) and ours.time_error(own) > slack { none } else { own }
  }

  placed = @place(laser, rivals, ours)
  owners = @owners(laser, rivals, placed)
  var best: Strike? = none
  for i, arrival in @arrivals[..@count] {
    invariant if best is some(chosen) {
      @strikes().has(chosen)
        and chosen.is_half_to_twice(ours.brightness)
        and (slack_us is none or ours.time_error(chosen) <= (slack_us else 0))
    }

    invariant every own: Strike {
      if slack_us is none and @singles_out(rivals, ours, own) and @strikes()[..i].has(own) {
        best == own
      }
    }

    strike = arrival.strike
    if owners[i] is not none or not strike.is_half_to_twice(ours.brightness) { continue }
    if arrival.is_passed_over(placed, @is_slewing) { continue }
    if slack_us is some(slack) and ours.time_error(strike) > slack { continue }

    // A rival with no trail could be any strike that isn't at our height.
    if rivals.has_untracked() and not ours.is_level(strike) { continue }
    if best is some(other) and ours.surprise(laser, other) <= ours.surprise(laser, strike) {
      continue
    }

    best = strike
  }

  best
}

// Closes the window. `chosen` is the strike that was taken for ours, and any light beside it is a
// rival from now on. With none chosen, this returns any strike that may yet turn out to be ours.
pub fn OpenWindow.settle(
  edit self,
  laser: Laser,
  edit rivals: Rivals,
  ours: Forecast,
  chosen: Strike?,
) -> Strike? {
  claim @strikes().is_empty()

  placed = if @ours_by_timing(laser, rivals, ours) is some(own) {
    ours.moved_to(own)
  } else {
    @place(laser, rivals, ours)
  }

  owners = @owners(laser, rivals, placed)
  var doubtful: Strike? = none
  for i in 0..@count {
    arrival = @arrivals[i]
    strike = arrival.strike
    if chosen is some(own) {
      rivals.forget_shown_height()
      if strike != own and not arrival.is_leaving(own.height) {
        rivals.follow_beside(laser, placed, owners[i], strike, own)
      }
    } else if owners[i] is some(owner) {
      if rivals.is_nearer_our_beat(placed, owner, strike) { doubtful = strike }
      rivals.follow_alone(laser, placed, owner, strike)
    } else {
      if arrival.is_passed_over(placed, @is_slewing)
          and not arrival.is_leaving(placed.placed_height) {
        rivals.add_neighbor(placed, strike)
      }

      if rivals.has_untracked() { rivals.add_untracked(strike) }
    }
  }

  @count = 0
  doubtful
}

// Whether any light has struck right on our beat.
pub fn OpenWindow.has_punctual_strike(self, ours: Forecast) -> Bool {
  @arrivals[..@count].any(arrival => ours.is_punctual(arrival.strike))
}

// While the blade is slewing, the one strike among several that can be ours, if just one can.
fn OpenWindow.ours_by_timing(self, laser: Laser, rivals: Rivals, ours: Forecast) -> Strike? {
  claim if result is some(strike) {
    @count > 1
      and @strikes().has(strike)
      and strike.is_half_to_twice(ours.brightness)
      and not @is_outdone(ours, strike)
  }

  if not @is_slewing or @count < 2 or rivals.has_untracked() { return none }
  var only: Strike? = none
  for arrival in @arrivals[..@count] {
    strike = arrival.strike
    if not strike.is_half_to_twice(ours.brightness) or not ours.is_on_beat(laser, strike) {
      continue
    }

    if @is_outdone(ours, strike) or @may_be_another(laser, rivals, ours, arrival) { continue }
    if only is not none { return none }
    only = strike
  }

  only
}

// Whether another strike is clearly nearer our beat.
fn OpenWindow.is_outdone(self, ours: Forecast, strike: Strike) -> Bool {
  error = ours.time_error(strike)
  @arrivals[..@count].any(other => ours.time_error(other.strike) + 2 * ours.blur_us < error)
}

// Whether one of the window's strikes may be a known light's, since no other accounts for that
// light.
fn OpenWindow.may_be_another(
  self,
  laser: Laser,
  rivals: Rivals,
  ours: Forecast,
  arrival: Arrival,
) -> Bool {
  arrivals = @arrivals[..@count]
  arrival.may_be_neighbors(arrivals) or rivals.all().any(rival => {
    rival.may_own(laser, ours, arrival.strike) and not arrival.has_light_at(arrivals, rival.offset)
  })
}

// The forecast, at the height where the lights as a whole put our laser. A jolt moves them all
// together, so it's believed if a strike on our beat has rivals at their usual distances from it.
fn OpenWindow.place(self, laser: Laser, rivals: Rivals, ours: Forecast) -> Forecast {
  claim if @count == 1 {
    result == Forecast { ..ours, placed_height: rivals.shown_height else ours.placed_height }
  }

  claim (result.due, result.blur_us, result.rotations) == (ours.due, ours.blur_us, ours.rotations)
  claim every own: Strike {
    if @singles_out(rivals, ours, own) { result.is_in_place(own) }
  }

  var best = rivals.as_shown(ours)
  var most = max(@lights_in_place(laser, rivals, best), 1)
  arrivals = @arrivals[..@count]
  for arrival in arrivals {
    invariant (best.due, best.blur_us, best.rotations) == (ours.due, ours.blur_us, ours.rotations)

    strike = arrival.strike
    if @is_outdone(ours, strike) or not ours.is_on_beat(laser, strike) { continue }
    if not arrival.may_show_jolt(arrivals, ours) { continue }
    jolted = ours.moved_to(strike)
    in_place = @lights_in_place(laser, rivals, jolted)
    if in_place > most { (best, most) = (jolted, in_place) }
  }

  best
}

fn OpenWindow.lights_in_place(self, laser: Laser, rivals: Rivals, ours: Forecast) -> Int {
  claim if @count == 1 { result <= 1 }

  arrivals = @arrivals[..@count]
  rivals_in_place = arrivals.count((Arrival { strike, .. }) => {
    not ours.is_in_place(strike) and rivals.all().any(rival => {
      // A light that was seen only once, a while ago, could match by chance.
      rival.is_in_place(ours, strike)
        and (rival.trail.weight > 0 or rival.trail.rotations_to(strike) == 1)
        and rival.is_on_time(laser, strike)
        and rival.may_own(laser, ours, strike)
    })
  })

  rivals_in_place + Int(arrivals.any(arrival => ours.is_in_place(arrival.strike)))
}

// Pairs rivals with strikes, closest match first.
fn OpenWindow.owners(self, laser: Laser, rivals: Rivals, ours: Forecast) -> Owners {
  spec is_lone_rival = @count == 1
    and any rival in rivals.all() { rival.may_own(laser, ours, @arrivals[0].strike) }

  claim if is_lone_rival { result[0] is not none }

  claim every i in 0..@count {
    if ours.is_plainly_ours(@arrivals[i].strike) { result[i] is none }
  }

  var owners: Owners = [none; capacity], has_struck = [false; rival_capacity]
  for round in 0..@count {
    invariant if round == 0 {
      owners[0] is none and every j in 0..rival_capacity { not has_struck[j] }
    }

    var best: (Int, Int, Index)? = none
    for i, Arrival { strike, .. } in @arrivals[..@count] {
      invariant if best is some((_, k, _)) {
        0 <= k < @count and not ours.is_plainly_ours(@arrivals[k].strike)
      }

      invariant if is_lone_rival and i > 0 { best is not none }

      for j, rival in rivals.all() {
        invariant if is_lone_rival and best is none {
          every k in 0..j { not rivals.all()[k].may_own(laser, ours, strike) }
        }

        if owners[i] is not none or has_struck[j] { continue }
        if not rival.may_own(laser, ours, strike) { continue }
        mismatch = rival.mismatch(laser, ours, strike)
        if best is some((least, _, _)) and least <= mismatch { continue }
        best = (mismatch, i, j)
      }
    }

    (_, i, j) = best else break
    owners[i] = j
    has_struck[j] = true
  }

  owners
}
