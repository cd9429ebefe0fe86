// Picks the site's laser out of everything that strikes the mast.
//
// A train is a series of evenly spaced strikes that look alike. The site's laser makes one, but so
// do three impostors, and each is told apart in its own way:
// - Its reflection keeps the same distance from it in time, and is dimmer.
// - A beacon at a multiple of its speed has more strikes in between.
// - A beacon at nearly its speed can't be told apart, so while both are in sight neither is chosen.
//   Once our laser's period has been measured, "nearly" is within 1% of that, and the beacon has to
//   be about as bright as ours was.
//
// Another light that has a train at the laser's speed is a contender, and may hold the choice up.
//
// Dust can hide the very strikes that give an impostor away. So a train that isn't alone is watched
// for longer, and the other lights still count if theirs have gaps.

must not panic

import ./beat { Beat }
import ./forecast { apart_um }
import ./former { Former }
import ./laser { Laser, Period, is_our_speed }
import ./likeness { looks_like, neither_outshines, outshines }
import ./margins
import ./mast { Strike }
import ./units { Height }

// The number of rotations in a row that make a lock, and that make a contender. A contender needs
// fewer, so that a reflection can't win by starting first.
const rotations_to_lock = 4
const rotations_to_contend = 2

// A train that isn't alone has to have been in sight for this many.
pub const rotations_in_company = 8

// A contender whose train has gaps needs this many strikes within so many rotations.
const broken_strikes = 4
const broken_rotations = 6

// Such a contender counts for this many rotations after the end of its train.
const rotations_to_forget = 10
const remembered_rotations = rotations_to_forget + broken_rotations

// This holds all of those rotations with 7 strikes in each, or `rotations_in_company` with 15.
const capacity = 128

// Each multiple of the laser's speed, up to 16, is a multiple of one of these. A faster source is
// its own contender.
const speed_multiples = [2, 3, 5, 7, 11, 13]

// Two lights are two lasers if the gap between their strikes changes this much in each rotation.
const slip_us = 100

type TrainLength = Int where 1 <= it <= remembered_rotations

pub type Finding = nothing | ambiguous | found(Period)

// The latest strikes, oldest first.
pub type Search { strikes: [Strike; capacity], count: Size } where count <= capacity

pub fn Search.new() -> Search {
  Search { strikes: [Strike { at: 0, height: 0, brightness: 0 }; capacity], count: 0 }
}

// Records a strike, and says whether it completes the train of the site's laser.
pub fn Search.offer(edit self, laser: Laser, strike: Strike, ours: Former? = none) -> Finding {
  claim if result is :found(period) {
    laser.shortest_period() <= period <= laser.longest_period()
      and strike.brightness >= laser.min_brightness
  }

  if strike.brightness < laser.min_brightness { return :nothing }

  // A light on an end cell counts as being as bright as it reads. If it got the benefit of the
  // doubt, the dimmest reflection there would hold the search up for good.
  @record(Strike { ..strike, is_clipped: false })
  if strike.is_clipped { return :nothing }
  period = @train_period(laser, strike, rotations_to_lock) else return :nothing

  // Another light's strike can complete our train by landing just before ours. That lock would
  // steer by a false course, or be lost at once and leave our own laser as a stranger. One that
  // begins a train gives it a false period, so that another laser could pass for ours.
  if not @is_on_course(laser, strike, period) { return :nothing }

  others = @without_train(laser, strike, period)
  begins = strike.at - rotations_to_lock * period
  var is_contested = false
  for other in others.between(strike.at - rotations_to_forget * period, strike.at) {
    other_period =
      others.contender_period(laser, other, is_recent: other.at >= begins) else continue
    if ours is some(former) and not is_our_speed(other_period, former.period) { continue }
    is_same_speed = (other_period - period).abs() <= margins.same_speed(laser)
    is_unlike_ours = ours is some(former) and not former.allows_brightness_of(other)
    if is_unlike_ours or (is_same_speed and @is_same_laser(laser, strike, period, others, other)) {
      if is_same_speed and outshines(other, strike) { return :nothing }
    } else {
      is_contested = true
    }
  }

  if is_contested { return :ambiguous }

  // A train that's right on our old beat is very likely ours, and doesn't keep the work waiting.
  is_back = ours is some(former) and former.beat().error(strike.at) <= margins.on_time(laser)
  is_alone = others.between(begins, strike.at).is_empty()
  if is_alone or is_back or @has_lasted(laser, strike, period) { :found(period) } else { :nothing }
}

fn Search.record(edit self, strike: Strike) {
  // If the clock has gone back, the old times mean nothing.
  if @count > 0 and strike.at < @strikes[@count - 1].at { @count = 0 }

  if @count == capacity {
    @strikes.copy_items(1, 0, capacity - 1)
    @count -= 1
  }

  @strikes[@count] = strike
  @count += 1
}

// The strikes from one time to another, inclusive.
pub fn Search.between(self, from: Int, to: Int) -> [Strike] {
  later = @strikes[@strikes[..@count].partition_point(strike => strike.at < from)..@count]
  later[..later.partition_point(strike => strike.at <= to)]
}

// The period of a train that ends with the given strike, if there's one at the laser's speed.
fn Search.train_period(self, laser: Laser, last: Strike, rotations: TrainLength) -> Period? {
  (shortest, longest) = (laser.shortest_period(), laser.longest_period())
  for first in @between(last.at - rotations * longest, last.at - rotations * shortest) {
    period = (last.at - first.at) / rotations
    if shortest <= period <= longest
        and looks_like(laser, first, last, rotations * period)
        and @is_unbroken(laser, last, period, rotations)
        and not @is_faster_source(laser, last, period, rotations) {
      return period
    }
  }

  none
}

// The period of a train that ends with the given strike, and is enough to make a contender. Three
// strikes can fall in line by chance, so they only count while they're recent.
fn Search.contender_period(self, laser: Laser, last: Strike, is_recent: Bool) -> Period? {
  if @broken_train_period(laser, last) is some(period) { return period }
  if is_recent { @train_period(laser, last, rotations_to_contend) } else { none }
}

// The period of a train that may have gaps, and ends with the given strike and one a rotation
// before. Without those two in a row, a beacon at half or two thirds of the speed would make one.
fn Search.broken_train_period(self, laser: Laser, last: Strike) -> Period? {
  for previous in @between(last.at - laser.longest_period(), last.at - laser.shortest_period()) {
    period = Period.of(last.at - previous.at) else continue
    if not looks_like(laser, previous, last, period) { continue }
    var seen = 2
    for rotation in 2..=broken_rotations {
      age = rotation * period
      seen += Int(@near(laser, last.at - age).any(other => looks_like(laser, other, last, age)))
      if seen < broken_strikes { continue }
      if @is_faster_source(laser, last, period, rotation) { break }
      return period
    }
  }

  none
}

// Whether the train that ends with `last` is from the same laser as a strike among the `others`.
// They have to keep in step, and either be a beam and its reflection or strike almost as one. The
// gap is measured afresh in each rotation, so a change in that laser's own speed doesn't count.
fn Search.is_same_laser(
  self,
  laser: Laser,
  last: Strike,
  period: Period,
  others: Search,
  other: Strike,
) -> Bool {
  is_double = neither_outshines(last, other)
  lead = Beat { origin: other.at, period }.lateness(last.at)
  if is_double and lead.abs() > laser.window_us { return false }

  var gaps: (Int, Int)? = none, rotations = 0
  for rotation in 0..=remembered_rotations {
    own = @nearest_peer(laser, last, last.at - rotation * period) else continue
    theirs = others.nearest_peer(laser, other, own.at - lead) else continue
    if is_double and (own.height - theirs.height).abs() > apart_um { return false }
    gap = own.at - theirs.at
    if gaps is not none { rotations += 1 }
    (least, most) = gaps else (gap, gap)
    gaps = (min(least, gap), max(most, gap))
  }

  // Unsteady strikes can hide some of a slip. Two that look alike can hide nearly all of it, by
  // changing places as they cross.
  (least, most) = gaps else return false
  slip = rotations * slip_us
  most - least
    < if is_double { min(slip, slip_us) } else { max(slip / 2, slip - margins.on_time(laser)) }
}

// The strike nearest to a window's middle that neither outshines the given one nor is outshone.
fn Search.nearest_peer(self, laser: Laser, strike: Strike, due: Int) -> Strike? {
  require -(1 << 61) <= due <= 1 << 61

  var best: Strike? = none
  for other in @between(due - laser.window_us, due + laser.window_us) {
    if best is some(nearest) and (nearest.at - due).abs() <= (other.at - due).abs() { continue }
    if neither_outshines(other, strike) { best = other }
  }

  best
}

// Whether a train's light was already in sight long enough ago for the others to be known.
fn Search.has_lasted(self, laser: Laser, last: Strike, period: Period) -> Bool {
  for rotation in rotations_in_company..=remembered_rotations {
    if @has_twin(laser, last, rotation * period) { return true }
  }

  false
}

// Whether a train's last strike and its first are each close to where the next two put it.
fn Search.is_on_course(self, laser: Laser, last: Strike, period: Period) -> Bool {
  // The period was measured from the first strike, and rounded down.
  begins = last.at - rotations_to_lock * period
  firsts = @between(begins - (rotations_to_lock - 1), begins)
  @near(laser, last.at - 2 * period).any(middle => {
    @near(laser, last.at - period).any(fourth => is_straight(middle, fourth, last))
      and @near(laser, begins + period)
        .any(second => { firsts.any(first => is_straight(first, second, middle)) })
  })
}

fn Search.near(self, laser: Laser, due: Int) -> [Strike] {
  require -(1 << 61) <= due <= 1 << 61

  @between(due - margins.on_time(laser), due + margins.on_time(laser))
}

fn is_straight(a: Strike, b: Strike, c: Strike) -> Bool {
  (2 * b.height - a.height - c.height).abs() <= apart_um
}

fn Search.is_unbroken(
  self,
  laser: Laser,
  last: Strike,
  period: Period,
  rotations: TrainLength,
) -> Bool {
  for rotation in 1..rotations {
    if not @has_twin(laser, last, rotation * period) { return false }
  }

  true
}

// Whether a train is only every second, third or later strike of a faster one. Half of the strikes
// in between are enough to show that, since dust hides some.
fn Search.is_faster_source(
  self,
  laser: Laser,
  last: Strike,
  period: Period,
  rotations: TrainLength,
) -> Bool {
  for multiple in speed_multiples {
    var seen = 0
    for step in 1..rotations * multiple {
      if step % multiple != 0 and @has_twin(laser, last, step * period / multiple) { seen += 1 }
    }

    if 2 * seen >= rotations * (multiple - 1) { return true }
  }

  false
}

// Whether a strike like this one came the given number of microseconds before it.
fn Search.has_twin(self, laser: Laser, strike: Strike, age: Int) -> Bool {
  require 0 <= age <= 1 << 40

  due = strike.at - age
  @between(due - laser.window_us, due + laser.window_us)
    .any(other => looks_like(laser, other, strike, age))
}

// The remembered strikes of every light but the one whose train ends with the given strike.
fn Search.without_train(self, laser: Laser, last: Strike, period: Period) -> Search {
  var others = Search()
  for strike in @between(last.at - remembered_rotations * period, last.at) {
    if not @is_in_train(laser, strike, last, period) { others.record(strike) }
  }

  others
}

// Of two lights in one of the train's windows, it's the better match.
fn Search.is_in_train(self, laser: Laser, strike: Strike, last: Strike, period: Period) -> Bool {
  for rotation in 0..=remembered_rotations {
    (age, due) = (rotation * period, last.at - rotation * period)
    if (strike.at - due).abs() > laser.window_us { continue }
    is_outdone = @between(due - laser.window_us, due + laser.window_us).any(other => {
      looks_like(laser, other, last, age) and is_better_match(other, strike, last.height, due)
    })

    return looks_like(laser, strike, last, age) and not is_outdone
  }

  false
}

// Height decides if the two are far enough apart, and otherwise timing. Only a flash that's been
// reported twice ties.
fn is_better_match(a: Strike, b: Strike, height: Height, due: Int) -> Bool {
  require -(1 << 61) <= due <= 1 << 61

  if (a.height - b.height).abs() > apart_um {
    return (a.height - height).abs() < (b.height - height).abs()
  }

  ((a.at - due).abs(), a.at, a.height, a.brightness)
    < ((b.at - due).abs(), b.at, b.height, b.brightness)
}
