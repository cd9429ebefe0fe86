// Picks the site's laser out of everything that strikes the mast.
//
// A train is a series of evenly spaced strikes that look alike. The site's laser makes one, but so
// do three impostors, and each is told apart in its own way:
// - Its reflection has the same period, and is dimmer.
// - A beacon at a multiple of its speed has more strikes in between.
// - A beacon at nearly its speed can't be told apart, so while both are in sight neither is chosen.
//   Once our laser's period has been measured, "nearly" is within 1% of that.

must not panic

import ./forecast { apart_um }
import ./laser { Laser, Period, is_our_speed }
import ./mast { Strike }

// The number of rotations in a row that make a lock, and that make a rival. A rival needs fewer, so
// that a reflection can't win by starting first.
const rotations_to_lock = 4
const rotations_to_rival = 2

// This holds a whole train, among up to 15 strikes in each rotation.
const capacity = 64

// Every multiple of the laser's speed that fits in the history is a multiple of one of these.
const speed_multiples = [2, 3, 5, 7, 11, 13]

type TrainLength = Int where 1 <= it <= rotations_to_lock

pub type Finding = nothing | ambiguous | found(Period)

// The latest strikes, oldest first.
pub type Search { strikes: [Strike; capacity], count: Size } where count <= capacity

pub fn Search.new() -> Search {
  Search { strikes: [Strike { at: 0, height: 0, brightness: 0 }; capacity], count: 0 }
}

// Records a strike, and says whether it completes the train of the site's laser. `ours` is the
// period that it had before it was lost.
pub fn Search.offer(edit self, laser: Laser, strike: Strike, ours: Period? = none) -> Finding {
  claim if result is :found(period) {
    laser.shortest_period() <= period <= laser.longest_period()
      and strike.brightness >= laser.min_brightness
  }

  if strike.brightness < laser.min_brightness { return :nothing }
  @record(strike)
  if strike.is_clipped { return :nothing }
  period = @train_period(laser, strike, rotations_to_lock) else return :nothing

  // Another light's strike can complete our train by landing just before ours. That lock would
  // steer by a false course, or be lost at once and leave our own laser as a stranger. One that
  // begins a train gives it a false period, so that another laser could pass for ours.
  if not @is_on_course(laser, strike, period) { return :nothing }

  var is_contested = false
  for other in @between(strike.at - rotations_to_lock * period, strike.at) {
    if is_in_train(laser, other, strike, period) { continue }
    other_period = @train_period(laser, other, rotations_to_rival) else continue
    if ours is some(measured) and not is_our_speed(other_period, measured) { continue }
    is_same_laser = (other_period - period).abs() <= laser.window_us / 4
    if is_same_laser and outshines(other, strike) { return :nothing }
    if not (is_same_laser and outshines(strike, other)) { is_contested = true }
  }

  if is_contested { :ambiguous } else { :found(period) }
}

fn Search.record(edit self, strike: Strike) {
  // If the clock has gone back, the old times mean nothing.
  if @count > 0 and strike.at < @strikes[@count - 1].at { @count = 0 }

  if @count == capacity {
    @strikes.copy_items(1, 0, capacity - 1)
    @count -= 1
  }

  @strikes[@count] = strike
  @count += 1
}

// The strikes from one time to another, inclusive.
fn Search.between(self, from: Int, to: Int) -> [Strike] {
  later = @strikes[@strikes[..@count].partition_point(strike => strike.at < from)..@count]
  later[..later.partition_point(strike => strike.at <= to)]
}

// The period of a train that ends with the given strike, if there's one at the laser's speed.
fn Search.train_period(self, laser: Laser, last: Strike, rotations: TrainLength) -> Period? {
  (shortest, longest) = (laser.shortest_period(), laser.longest_period())
  for first in @between(last.at - rotations * longest, last.at - rotations * shortest) {
    period = (last.at - first.at) / rotations
    if shortest <= period <= longest
        and looks_like(laser, first, last, rotations * period)
        and @is_unbroken(laser, last, period, rotations)
        and not @is_faster_source(laser, last, period, rotations) {
      return period
    }
  }

  none
}

// Whether a train's last strike and its first are each close to where the next two put it.
fn Search.is_on_course(self, laser: Laser, last: Strike, period: Period) -> Bool {
  // The period was measured from the first strike, and rounded down.
  begins = last.at - rotations_to_lock * period
  firsts = @between(begins - (rotations_to_lock - 1), begins)
  @near(laser, last.at - 2 * period).any(middle => {
    @near(laser, last.at - period).any(fourth => is_straight(middle, fourth, last))
      and @near(laser, begins + period)
        .any(second => { firsts.any(first => is_straight(first, second, middle)) })
  })
}

fn Search.near(self, laser: Laser, due: Int) -> [Strike] {
  require -(1 << 61) <= due <= 1 << 61

  @between(due - laser.window_us / 4, due + laser.window_us / 4)
}

fn is_straight(a: Strike, b: Strike, c: Strike) -> Bool {
  (2 * b.height - a.height - c.height).abs() <= apart_um
}

fn Search.is_unbroken(
  self,
  laser: Laser,
  last: Strike,
  period: Period,
  rotations: TrainLength,
) -> Bool {
  for rotation in 1..rotations {
    if not @has_twin(laser, last, rotation * period) { return false }
  }

  true
}

// Whether a train is only every second, third or later strike of a faster one. Half of the strikes
// in between are enough to show that, since dust hides some.
fn Search.is_faster_source(
  self,
  laser: Laser,
  last: Strike,
  period: Period,
  rotations: TrainLength,
) -> Bool {
  for multiple in speed_multiples {
    var seen = 0
    for step in 1..rotations * multiple {
      if step % multiple != 0 and @has_twin(laser, last, step * period / multiple) { seen += 1 }
    }

    if 2 * seen >= rotations * (multiple - 1) { return true }
  }

  false
}

// Whether a strike like this one came the given number of microseconds before it.
fn Search.has_twin(self, laser: Laser, strike: Strike, age: Int) -> Bool {
  require 0 <= age <= 1 << 40

  due = strike.at - age
  @between(due - laser.window_us, due + laser.window_us)
    .any(other => looks_like(laser, other, strike, age))
}

fn is_in_train(laser: Laser, strike: Strike, last: Strike, period: Period) -> Bool {
  for rotation in 0..=rotations_to_lock {
    age = rotation * period
    if (last.at - age - strike.at).abs() <= laser.window_us {
      return looks_like(laser, strike, last, age)
    }
  }

  false
}

// Whether two strikes, the given time apart, could be from one light.
pub fn looks_like(laser: Laser, a: Strike, b: Strike, elapsed_us: Int) -> Bool {
  require 0 <= elapsed_us <= 1 << 40

  not outshines(a, b)
    and not outshines(b, a)
    and (a.height - b.height).abs() <= laser.reach(elapsed_us)
}

// Whether a is half as bright again as b. A clipped strike may be far brighter than it seems.
fn outshines(a: Strike, b: Strike) -> Bool {
  not b.is_clipped and 2 * a.brightness >= 3 * b.brightness
}
