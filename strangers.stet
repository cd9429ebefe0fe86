// Keeps track of the lights that were already there when our laser was lost.
//
// A reflection or another crew's laser can match ours in period and brightness. What gives it away
// is that it struck off our beat just after ours had stopped. Each such strike starts a trail,
// which follows that light by its timing for as long as it keeps coming. A rival (rivals.stet) or a
// neighbor (neighbors.stet) is known already, and brings its trail with it.
//
// Lights cross, and one may be hidden as they do. So a strike only replaces a trail that it fits
// exactly. Any other on its timing starts a second trail, and both count as strangers. If the first
// light then shows up as it was, the second was only passing through, and is let go.

must not panic

import ./beat { Beat }
import ./forecast { is_near }
import ./laser { Laser, Period }
import ./margins
import ./mast { Strike }
import ./slots { drop_where }
import ./trail { Trail, is_past_gap }
import ./units { Time }

// A light that strikes off our beat in this many rotations after the loss is a stranger.
const watched_rotations = 3

// A steady light needs a handful of trails at first, and then one, so this is room for dozens.
const capacity = 128

pub type Strangers {
  // Where our laser's windows would go on falling, which is none until it has been lost. This is
  // kept apart from `Former.beat` because it goes back with a clock whose step lost the beam, or
  // ours would be off its beat and a stranger. It also outlasts the lost lock, as the trails do.
  pub readonly beat: Beat? = none,
  pub readonly watch_ends: Int? = none,
  // Set while there's a stranger with no trail. Any strike could be that one, and this is the
  // latest.
  untracked_at: Time? = none,
  trails: [Trail; capacity],
  count: Size = 0,
} where count <= capacity

pub fn Strangers.new() -> Strangers {
  Strangers { trails: [Trail(Strike { at: 0, height: 0, brightness: 0 }, 1_000); capacity] }
}

// Call this when our laser is lost. Strangers from an earlier loss stay, until their gap runs out.
pub fn Strangers.watch(edit self, beat: Beat, now: Time) {
  @drop_ended(beat.period, now)
  @beat = beat
  @watch_ends = now + watched_rotations * beat.period
}

// Call this for a stranger that has no trail.
pub fn Strangers.add_untracked(edit self, now: Time) { @untracked_at = now }

// Takes each strike while there's no lock, and returns whether it may be a stranger's. A passer's
// (neighbors.stet) starts no trail, and only carries on one that's known to be real.
pub fn Strangers.offer(edit self, laser: Laser, strike: Strike, is_passer: Bool = false) -> Bool {
  claim if (old self).rules_out(laser, strike.at) { result }

  beat = @beat else return false
  var is_strange = @trails[..@count].any(trail => {
    trail.is_confirmed and trail.expects(laser, beat.period, strike)
  })

  @drop_ended(beat.period, strike.at)
  var is_followed = false
  if @best_trail(laser, beat, strike) is some(trail)
      and (not is_passer or (trail.has_run and trail.fit(laser, strike) is :exact)) {
    is_exact = trail.fit(laser, strike) is :exact
    next = @follow(laser, beat.period, trail, strike)
    if is_exact or next.is_confirmed { is_strange = true }
    is_followed = is_exact and trail.has_run
  }

  is_off_beat = @is_watching(strike.at) and not beat.has(laser, strike.at)
  if is_off_beat or @is_faster_stranger(laser, beat.period, strike) {
    is_strange = true
    if not is_followed and not is_passer { @add(Trail(strike, beat.period)) }
  }

  if @untracked_at is not none { @untracked_at = strike.at }
  is_strange or @untracked_at is not none
}

// For claims: a strike at this time is off our beat during the watch, or a stranger is due then.
pub spec fn Strangers.rules_out(self, laser: Laser, at: Time) -> Bool {
  beat = @beat else return false
  phase = (at - beat.origin).floor_mod(beat.period)
  is_off_beat = laser.window_us < phase < beat.period - laser.window_us
  (is_off_beat and @watch_ends is some(end) and at <= end)
    or any i in 0..@count { @trails[i].is_confirmed and @trails[i].is_due(laser, at) }
}

// For claims: the trail is a stranger's, or else every strike is kept from the search.
pub spec fn Strangers.knows(self, trail: Trail) -> Bool {
  @untracked_at is not none or any i in 0..@count { @trails[i] == trail }
}

// Call this when the clock has gone back, after which no trail says when its light is due.
pub fn Strangers.lose_track(edit self, before: Time, now: Time) {
  beat = @beat else return
  @drop_ended(beat.period, before)
  if @is_watching(before) or @count > 0 or @untracked_at is not none { @untracked_at = now }
  @watch_ends = none
  @count = 0
}

fn Strangers.is_watching(self, now: Time) -> Bool { @watch_ends is some(end) and now <= end }

// A stranger at a multiple of our speed needs a trail for each of its strikes in a rotation, or the
// one that's left would pass for a laser at our speed. That one may fall on our beat, or just after
// the watch. It's known by being evenly spaced from the others.
fn Strangers.is_faster_stranger(self, laser: Laser, ours: Period, strike: Strike) -> Bool {
  if not @is_watching(max(strike.at - ours / 2, 0)) { return false }
  trails = @trails[..@count]
  trails.any(trail => {
    step = strike.at - trail.last.at
    laser.window_us < step <= ours / 2 + laser.window_us
      and trail.is_alike(laser, strike)
      and (100 * (2 * step - ours).abs() <= ours or trails.any(earlier => {
        (trail.last.at - earlier.last.at - step).abs() <= margins.on_time(laser)
          and earlier.is_alike(laser, strike)
      }))
  })
}

// A light strikes once in a rotation, so a trail that has had its strike can't take another.
fn Strangers.best_trail(self, laser: Laser, beat: Beat, strike: Strike) -> Trail? {
  var best: Trail? = none
  for trail in @trails[..@count] {
    if trail.rotations_to(strike) < 1 or not trail.expects(laser, beat.period, strike) { continue }
    if is_ours_again(laser, beat, trail, strike) { continue }
    if best is some(other) and other.rank(laser, strike) <= trail.rank(laser, strike) { continue }
    best = trail
  }

  best
}

// Carries a trail on through a strike, and drops the trails that this has settled.
fn Strangers.follow(edit self, laser: Laser, ours: Period, trail: Trail, strike: Strike) -> Trail {
  is_disputed = @trails[..@count].any(other => {
    other.light != trail.light and other.is_confirmed and other.expects(laser, ours, strike)
  })

  next = trail.then(laser, ours, strike, is_disputed)
  fit = trail.fit(laser, strike)
  if fit is not :unlike {
    @count = drop_where(edit @trails[..@count], other => other.offshoot_of == trail.light)
  }

  if fit is :exact {
    @count =
      drop_where(edit @trails[..@count], other => other == trail or next.covers(laser, other))
  }

  @add(next)
  next
}

pub fn Strangers.add(edit self, trail: Trail) {
  if @count == capacity {
    @untracked_at = trail.last.at
  } else {
    @trails[@count] = trail
    @count += 1
  }
}

fn Strangers.drop_ended(edit self, ours: Period, now: Time) {
  if @untracked_at is some(at) and is_past_gap(at, ours, now) { @untracked_at = none }
  @count = drop_where(edit @trails[..@count], trail => trail.has_ended(now))
}

// A rival's trail runs close to our beat, and would go on through our own strikes if the rival were
// hidden as ours came back. So it's kept from those that are plainly ours, by height or by timing.
fn is_ours_again(laser: Laser, beat: Beat, trail: Trail, strike: Strike) -> Bool {
  ours = trail.rival_of?.last else return false
  if trail.is_alike(laser, strike) { return false }

  // A light that was seen only once has most often gone, so there the nearer height is enough.
  is_nearer = (strike.height - ours.height).abs() < (strike.height - trail.last.height).abs()
  is_our_height = is_near(strike.height, ours.height) or (is_nearer and trail.weight == 0)
  (error, doubt) = (beat.error(strike.at), margins.clearly_nearer(laser))
  (error <= margins.on_time(laser) and is_our_height)
    or (error <= doubt and error + doubt < trail.error(strike))
}
