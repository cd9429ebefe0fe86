// Keeps track of the lights that strike outside our windows, so that they're known when they enter.
//
// A light that has struck three times running outside our windows, evenly spaced, is a neighbor. It
// may have any speed. When our laser is lost, every neighbor becomes a stranger (strangers.stet).
//
// All that this module ever says is that a strike may be a neighbor's (arrival.stet). That changes
// which strike in a window is taken for ours, so it can get one accepted as well as refused. But
// only a strike inside a window ever steers.
//
// A neighbor that's out of step with our laser is a passer. A trail takes each light to have about
// our period, so one through a passer's strike would lead nowhere, except perhaps to our own laser.

must not panic

import ./arrival { Arrival, Suspect }
import ./beat { Beat }
import ./forecast { Distance, Forecast, Level, apart_um }
import ./former { Former }
import ./laser { Laser, Period }
import ./margins
import ./mast { Strike }
import ./search { Search, rotations_in_company }
import ./slots { drop_where }
import ./strangers { Strangers }
import ./trail { Trail, gap_us, is_past_gap }
import ./units { Micros, Time }

// There's room for this many neighbors, including any that were only three strikes in line by
// chance.
const capacity = 32

// A new neighbor is looked for among at least this many of the latest strikes.
const history = 128

// A period is averaged over about this many earlier turns.
const memory = 3

type Index = Int where 0 <= it < capacity
type Weight = Int where 1 <= it <= memory

// `offset` is how far above our laser it struck.
data Sighting { strike: Strike, offset: Distance }

data Neighbor {
  last: Sighting,
  period: Period,
  // How many turns the period was measured over.
  weight: Weight = 1,
  // Twice its largest error in timing, lately.
  jitter_us: Micros = 0,
  // How long it has gone without missing a turn. That's kept for good once it's a whole rotation.
  run_us: Micros = 0,
}

// How well a light matches a strike, with the best lowest. One that's level with it comes first,
// and then the one that was seen last, so a light isn't also followed by its every second strike.
type Rank = (Bool, Int)

// Whose a strike is, while our laser is lost. A lookalike is a neighbor that could pass for ours.
pub type Owner = unknown | lookalike | passer

pub type Neighbors {
  neighbors: [Neighbor; capacity],
  count: Size = 0,
  // The latest strikes outside our windows, oldest first.
  seen: [Sighting; 2 * history],
  seen_count: Size = 0,
} where count <= capacity and seen_count <= 2 * history

pub fn Neighbors.new() -> Neighbors {
  blank = Sighting(Strike { at: 0, height: 0, brightness: 0 }, 0)
  Neighbors {
    neighbors: [Neighbor { last: blank, period: 1_000 }; capacity],
    seen: [blank; 2 * history],
  }
}

// For claims: the strike is a whole number of a neighbor's periods after its last, within a second,
// and under 15 mm from that one's height. It may be a sixteenth of the window out, or a quarter if
// it's no nearer our beat. It's also 15 mm or more from where ours is expected.
pub spec fn Neighbors.is_due(self, laser: Laser, ours: Forecast, strike: Strike) -> Bool {
  (strike.height - ours.placed_height).abs() >= 15_000 and any i in 0..@count {
    Neighbor { last, period, .. } = @neighbors[i]
    phase = (strike.at - last.strike.at).floor_mod(period)
    error = min(phase, period - phase)
    period < 2 * (strike.at - last.strike.at) <= 2_000_000
      and (strike.height - last.strike.height).abs() < 15_000
      and error <= laser.window_us / 4
      and error <= max(laser.window_us / 16, (strike.at - ours.due).abs())
  }
}

// For claims: the strangers have every trail of each neighbor that's still coming, and has struck
// at every turn for a whole rotation.
pub spec fn Neighbors.are_all_in(
  self,
  strangers: Strangers,
  laser: Laser,
  ours: Former,
  now: Time,
) -> Bool {
  every i in 0..@count { @neighbors[i].is_in(strangers, laser, ours, now) }
}

spec fn Neighbor.is_in(self, strangers: Strangers, laser: Laser, ours: Former, now: Time) -> Bool {
  @has_ended(now) or not @has_run_a_rotation(laser) or every turn in 0..@strikes_in(ours.period) {
    if @trail(laser, ours, turn) is some(trail) { strangers.knows(trail) }
  }
}

// Takes a strike outside the window. Our laser would be at `our_height` then, which is only a guess
// if it has missed a rotation, or the blade is slewing.
pub fn Neighbors.watch(edit self, laser: Laser, strike: Strike, our_height: Level, is_guess: Bool) {
  @drop_ended(strike.at)
  sighting = Sighting(strike, our_height)
  known = @best(sighting, neighbor => neighbor.expects(laser, sighting))
  to_beat = known.map(i => @neighbors[i].rank(sighting))
  if @third_in_line(laser, sighting, to_beat) is some(found) {
    // It may be the known one over again, whose distance from ours is better than a guess.
    var neighbor = found.then(laser, sighting, is_guess)
    if is_guess and known is some(i) { neighbor.last.offset = @neighbors[i].last.offset }
    @add(neighbor)
  } else if known is some(i) {
    @neighbors[i] = @neighbors[i].then(laser, sighting, is_guess)
  }

  @record(sighting)
}

// Takes what the search saw off the beat of a new lock, which `own` has made. The first correction
// may be a large one, and the neighbors have to be known by then.
pub fn Neighbors.catch_up(edit self, laser: Laser, search: Search, own: Strike, ours: Period) {
  beat = Beat { origin: own.at, period: ours }
  unseen_from = @seen[..@seen_count].last().map(latest => latest.strike.at + 1) else 0
  for strike in search.between(max(own.at - rotations_in_company * ours, unseen_from), own.at) {
    if not beat.has(laser, strike.at) { @watch(laser, strike, own.height, is_guess: false) }
  }
}

// Takes a strike in the window, and says what the neighbors make of it. One that it fits is carried
// on through it.
pub fn Neighbors.track_in_window(
  edit self,
  laser: Laser,
  ours: Forecast,
  strike: Strike,
  is_slewing: Bool,
) -> Arrival {
  claim result.strike == strike
  claim if (old self).is_due(laser, ours, strike) { result.fits_neighbor }
  claim if result.fits_neighbor { (strike.height - ours.placed_height).abs() >= 15_000 }

  sighting = Sighting(strike, ours.placed_height)
  suspect = @suspect(laser, ours, sighting)
  owner = @best_fit(laser, ours, sighting) else return Arrival { strike, suspect }
  @neighbors[owner] =
    @neighbors[owner].then(laser, sighting, is_guess: ours.rotations > 1 or is_slewing)
  Arrival { strike, fits_neighbor: true, suspect }
}

// The neighbor, if any, that's due at the time and height of a strike in the window.
fn Neighbors.best_fit(self, laser: Laser, ours: Forecast, sighting: Sighting) -> Index? {
  if sighting.offset.abs() < apart_um { return none }
  strike = sighting.strike
  @best(sighting, neighbor => {
    neighbor.is_due(laser, strike.at)
      and neighbor.last.distance(sighting) < apart_um
      and not neighbor.yields_to_beat(laser, strike.at, ours.time_error(strike))
  })
}

// The well-known neighbor, if any, whose timing fits a strike in the window as well as ours does.
fn Neighbors.suspect(self, laser: Laser, ours: Forecast, sighting: Sighting) -> Suspect? {
  strike = sighting.strike
  owner = try @best(sighting, neighbor => {
    neighbor.is_well_known(laser)
      and neighbor.is_on_time(laser, strike.at)
      and not neighbor.yields_to_beat(laser, strike.at, ours.time_error(strike))
  })

  neighbor = @neighbors[owner]
  doubt = (1 + ours.rotations) * ours.blur_us
  is_passer = neighbor.is_passer(laser, ours.period)
  misses_next =
    Time.of(ours.due + ours.period) is some(next) and neighbor.beat().error(next) > laser.window_us
  Suspect {
    offset: neighbor.last.offset,
    is_other_speed: is_passer or neighbor.period < laser.shortest_period(),
    is_leaving: is_passer or (neighbor.is_in_step_with(ours.period) and misses_next),
    is_certain: neighbor.is_due(laser, strike.at)
      and neighbor.beat().error(strike.at) + doubt < ours.time_error(strike),
  }
}

// Makes each neighbor a stranger, when our laser is lost. `ours` is how that last looked.
pub fn Neighbors.hand_over(self, edit strangers: Strangers, laser: Laser, ours: Former, now: Time) {
  claim strangers.beat == old strangers.beat and strangers.watch_ends == old strangers.watch_ends
  claim @are_all_in(strangers, laser, ours, now)

  for neighbor in @neighbors[..@count] {
    if neighbor.has_ended(now) or not neighbor.has_run_a_rotation(laser) { continue }
    for turn in 0..neighbor.strikes_in(ours.period) {
      if neighbor.trail(laser, ours, turn) is some(trail) { strangers.add(trail) }
    }
  }
}

// Takes a strike while our laser is lost. The mast moves unseen, so ours is expected at its usual
// distance from each neighbor, if there's enough of one to tell them apart.
pub fn Neighbors.track_in_block(edit self, laser: Laser, ours: Former, strike: Strike) -> Owner {
  @drop_ended(strike.at)
  sighting = Sighting(strike, ours.last.height)
  owner = @best(sighting, neighbor => {
    rise = strike.height - neighbor.last.strike.height
    neighbor.expects(laser, sighting)
      and (neighbor.last.offset.abs() < apart_um
        or rise.abs() < (rise + neighbor.last.offset).abs())
      and not neighbor.yields_to_beat(laser, strike.at, ours.beat().error(strike.at))
  }) else return :unknown

  edit neighbor = @neighbors[owner]
  neighbor = neighbor.then(laser, sighting, is_guess: true)
  if neighbor.is_passer(laser, ours.period) { return :passer }
  is_lookalike = neighbor.last.offset.abs() >= apart_um and neighbor.is_in_step_with(ours.period)
  if is_lookalike { :lookalike } else { :unknown }
}

fn Neighbors.best(self, sighting: Sighting, may_own: fn(Neighbor) -> Bool) -> Index? {
  var best: Index? = none
  for i, neighbor in @neighbors[..@count] {
    if not may_own(neighbor) { continue }
    if best is some(j) and @neighbors[j].rank(sighting) <= neighbor.rank(sighting) { continue }
    best = i
  }

  best
}

// The best light that two earlier strikes make with this one, as it stood at the second of them.
fn Neighbors.third_in_line(self, laser: Laser, third: Sighting, to_beat: Rank?) -> Neighbor? {
  var best: Neighbor? = none, best_rank = to_beat else (true, gap_us)
  seen = @seen[..@seen_count]
  for i, second in reverse seen {
    step = third.strike.at - second.strike.at
    if step >= gap_us or (false, step) >= best_rank { break }
    due = second.strike.at - step
    earliest = seen[..i].partition_point(other => other.strike.at < due - margins.on_time(laser))
    for first in seen[earliest..i] {
      if first.strike.at > due + margins.on_time(laser) { break }
      period = Period.of(second.strike.at - first.strike.at) else continue

      // A light that's this fast is in every window, so it's a rival. A burst would always be due.
      if period <= 2 * laser.window_us { continue }
      if not first.can_reach(laser, second) or not second.can_reach(laser, third) { continue }
      rank = (not first.is_level(second) or not second.is_level(third), step)
      if rank < best_rank {
        (best, best_rank) = (Neighbor { last: second, period, run_us: period }, rank)
      }
    }
  }

  best
}

// With no room, it takes the place of one that has only struck three times.
fn Neighbors.add(edit self, neighbor: Neighbor) {
  if @count < capacity {
    @neighbors[@count] = neighbor
    @count += 1
  } else if @neighbors.find_min_by(other => (other.weight, other.last.strike.at)) is some(i)
      and @neighbors[i].weight < memory {
    @neighbors[i] = neighbor
  }
}

fn Neighbors.record(edit self, sighting: Sighting) {
  if @seen_count == 2 * history {
    @seen.copy_items(history, 0, history)
    @seen_count = history
  }

  @seen[@seen_count] = sighting
  @seen_count += 1
}

fn Neighbors.drop_ended(edit self, now: Time) {
  @count = drop_where(edit @neighbors[..@count], neighbor => neighbor.has_ended(now))
}

fn Neighbor.has_ended(self, now: Time) -> Bool { is_past_gap(@last.strike.at, @period, now) }

fn Neighbor.is_due(self, laser: Laser, at: Time) -> Bool {
  2 * (at - @last.strike.at) > @period and @is_on_time(laser, at)
}

fn Neighbor.is_on_time(self, laser: Laser, at: Time) -> Bool {
  not @has_ended(at) and @beat().error(at) <= margins.on_time(laser) + @spread(at)
}

fn Neighbor.expects(self, laser: Laser, sighting: Sighting) -> Bool {
  @is_due(laser, sighting.strike.at) and @last.can_reach(laser, sighting)
}

// A jolt can put our laser where a neighbor was, so a strike that's clearly nearer our beat is
// ours.
fn Neighbor.yields_to_beat(self, laser: Laser, at: Time, beat_error: Int) -> Bool {
  @beat().error(at) - @spread(at) - margins.clearly_nearer(laser) > beat_error
}

fn Neighbor.rank(self, sighting: Sighting) -> Rank {
  (not @last.is_level(sighting), sighting.strike.at - @last.strike.at)
}

fn Neighbor.beat(self) -> Beat { Beat { origin: @last.strike.at, period: @period } }

// How much further off its due time it may be, from being unsteady and from having been hidden.
fn Neighbor.spread(self, at: Time) -> Int {
  @jitter_us + max(at - @last.strike.at - @period, 0) / 2_000
}

// Whether it strikes a whole number of times in each of our rotations, to 2%. The search takes up
// nothing that's further off.
fn Neighbor.is_in_step_with(self, ours: Period) -> Bool {
  phase = ours % @period
  50 * min(phase, @period - phase) <= ours and 2 * ours > @period
}

// Until it has, it may only be a row of other lights that are evenly spaced for part of each one.
fn Neighbor.has_run_a_rotation(self, laser: Laser) -> Bool { @run_us >= laser.longest_period() }

// It's more than three flashes that fell in line by chance, or a row of other lights.
fn Neighbor.is_well_known(self, laser: Laser) -> Bool {
  @weight == memory and @has_run_a_rotation(laser)
}

// One that strikes every few of our rotations, to 2%, isn't a passer. It may be a lookalike in
// dust.
fn Neighbor.is_passer(self, laser: Laser, ours: Period) -> Bool {
  phase = @period % ours
  @is_well_known(laser) and not @is_in_step_with(ours) and 50 * min(phase, ours - phase) > @period
}

// The nearest whole number of its strikes in one of our rotations.
fn Neighbor.strikes_in(self, ours: Period) -> Int { (ours + @period / 2) / @period }

// A trail has one strike in each rotation, so a faster light needs several. This is the one through
// its strike of so many turns ago. A light that the search could never take for a laser needs none,
// and a trail that it didn't keep to would only catch ours.
fn Neighbor.trail(self, laser: Laser, ours: Former, turns_ago: Int) -> Trail? {
  proved require 0 <= turns_ago < @strikes_in(ours.period)

  // A light at the laser's speed has a trail that's due whenever it is, if it's as bright as ours.
  claim if laser.shortest_period() <= @period <= laser.longest_period()
      and turns_ago == 0
      and @strikes_in(ours.period) == 1 {
    result is some(trail)
      and trail.is_confirmed == ours.allows_brightness_of(trail.last)
      and trail.last.brightness == @last.strike.brightness
      and every at: Time {
        if 0 <= at - @last.strike.at < 1_000_000 and @beat().error(at) <= laser.window_us {
          trail.is_due(laser, at)
        }
      }
  }

  strikes = @strikes_in(ours.period)
  period = try Period.of(strikes * @period)
  is_in_tolerance = laser.shortest_period() <= period <= laser.longest_period()
  if not is_in_tolerance and not @is_in_step_with(ours.period) { return none }

  strike = Strike { ..@last.strike, at: try Time.of(@last.strike.at - turns_ago * @period) }
  Trail.of_neighbor(strike, period, max(@weight / strikes, 1), ours)
}

// A guess at our laser's height says nothing new of the neighbor's distance from it.
fn Neighbor.then(self, laser: Laser, sighting: Sighting, is_guess: Bool) -> Neighbor {
  // A strike that's just midway between two turns is the earlier one's.
  var lateness = @beat().lateness(sighting.strike.at)
  if 2 * lateness == -@period { lateness = -lateness }

  steps = max((sighting.strike.at - @last.strike.at - lateness) / @period, 1)
  turns = @weight + steps
  run_us = if @has_run_a_rotation(laser) {
    @run_us
  } else if steps == 1 {
    min(@run_us + @period, laser.longest_period())
  } else {
    0
  }

  Neighbor {
    ..self,
    last: if is_guess { Sighting { ..sighting, offset: @last.offset } } else { sighting },
    period: Period.of(@period + lateness / turns) else @period,
    weight: min(turns, memory),
    jitter_us: max(
      min(2 * lateness.abs(), margins.most_neighbor_jitter(laser)),
      @jitter_us - @jitter_us / 8,
    ),
    run_us,
  }
}

fn Sighting.new(strike: Strike, our_height: Level) -> Sighting {
  Sighting { strike, offset: strike.height - our_height }
}

// The mast carries all lights along together, but ours may not have shown its latest move yet. So a
// light has stayed in place if either its height or its distance from ours has.
fn Sighting.distance(self, other: Sighting) -> Int {
  min((other.strike.height - @strike.height).abs(), (other.offset - @offset).abs())
}

fn Sighting.is_level(self, other: Sighting) -> Bool { @distance(other) <= apart_um / 2 }

fn Sighting.can_reach(self, laser: Laser, later: Sighting) -> Bool {
  elapsed = Micros.of(later.strike.at - @strike.at) else return false
  @distance(later) <= max(laser.reach(elapsed), apart_um)
}
