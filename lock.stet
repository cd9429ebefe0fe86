// Follows the laser from one rotation to the next, once the search has found it.
//
// A strike isn't used when it arrives, since a better one may follow in the same window. The best
// that isn't a rival's is kept as a candidate, and used when the window closes.
//
// A light that has never shared a window with ours can't be told from a jolt, and may steer. So the
// course from before a jump is kept for a while, and taken up again if our laser is still on it.

must not panic

import ./arrival { Arrival }
import ./beat { Beat }
import ./forecast { Forecast, Level }
import ./former { Former }
import ./laser { Laser, Period, Rotations }
import ./margins
import ./mast { Mast, Strike }
import ./open_window { OpenWindow }
import ./peaks { Peaks }
import ./rivals { Rivals }
import ./trail { is_past_gap }
import ./units { Brightness, Micros, Time }

// The period and the brightness move by this fraction of each new difference.
const smoothing = 4

// A beam is leaving if its course takes it within two cells of an end in this many rotations.
const exit_lookahead = 3

// Where the beam went. A beam that leaves over the top means that the blade is too low. One that
// vanished wasn't heading off either end, so something has probably blocked it.
pub type Exit = over_top | under_bottom | vanished

// The times between which the next strike is expected, inclusive.
pub data Window { opens: Int, closes: Int }

pub type Progress = no_news | struck | lost

pub type Missed = Int where 0 <= it < 1_000

// Micrometers in one rotation, with up as positive.
pub type Drift = Int where -200_000_000 <= it <= 200_000_000

// What a lock knows of the light that it follows.
pub data Course {
  // The latest strike that was accepted.
  last: Strike,
  period: Period,
  brightness: Brightness,
  drift: Drift = 0,
  // As much of the drift as there was in the rotation before, too.
  steady_drift: Drift = 0,
  // Twice the usual error in a strike's timing.
  jitter_us: Micros = 0,
}

// The course from before a strike that may have been another light's. A later strike is on its beat
// if it's within `slack_us`.
data Fallback { course: Course, slack_us: Int }

pub type Lock {
  pub readonly course: Course,
  // Whether the last strike came in a window. The first came from the search, which has none.
  pub readonly is_confirmed: Bool = false,
  pub readonly missed: Missed = 0,
  pub readonly exit: Exit = :vanished,
  pub readonly candidate: Strike? = none,
  pub readonly open: OpenWindow = OpenWindow(),
  pub readonly rivals: Rivals = Rivals(),
  // The latest strike since the last accepted one that may have been ours, and wasn't used.
  doubted: Strike? = none,
  fallback: Fallback? = none,
}

pub fn Lock.new(mast: Mast, strike: Strike, period: Period) -> Lock {
  course = Course { last: strike, period, brightness: strike.brightness }
  Lock { course, exit: exit_of(mast, strike, 0) }
}

pub spec fn Lock.fits(self, laser: Laser) -> Bool {
  @missed < laser.max_missed
    and laser.shortest_period() <= @course.period <= laser.longest_period()
    and (every strike in @open.strikes() { (strike.at - @due()).abs() <= laser.window_us })
    and (@candidate is none or (@candidate is some(strike) and @may_be_ours(laser, strike)))
}

// The strike is in the window, and about as bright as our laser is, or was before a jump.
spec fn Lock.may_be_ours(self, laser: Laser, strike: Strike) -> Bool {
  is_as_before = @fallback is some(former) and strike.is_half_to_twice(former.course.brightness)
  (strike.at - @due()).abs() <= laser.window_us
    and (strike.is_half_to_twice(@course.brightness) or is_as_before)
}

// For claims: nothing has struck in the window yet, and the last strike that steered was no jump.
pub spec fn Lock.is_settled(self) -> Bool { @fallback is none and @open.strikes().is_empty() }

// For claims: `own` is just what our laser's strike should be, and the window's others are clear of
// it. If it has struck yet, it's the candidate.
pub spec fn Lock.awaits(self, laser: Laser, own: Strike) -> Bool {
  @fallback is none
    and @window(laser).has(own.at)
    and @rivals.expects_ours(@forecast(laser), own)
    and @can_reach(laser, own)
    and (every strike in @open.strikes() { @admits(laser, own, strike) })
    and (@candidate == own or not @open.strikes().has(own))
}

pub spec fn Lock.admits(self, laser: Laser, own: Strike, strike: Strike) -> Bool {
  strike == own or @forecast(laser).is_clear_of(own, strike)
}

// For claims: the strike is the first in its window, and just when a rival is due.
pub spec fn Lock.is_lone_rival(self, laser: Laser, strike: Strike) -> Bool {
  @candidate is none
    and @open.strikes().is_empty()
    and @rivals.is_due(laser, @forecast(laser), strike)
}

// For claims: the strike is the first in its window, and there's no course from before a jump, nor
// any rival, that puts our laser where it is.
pub spec fn Lock.is_lone_stray(self, laser: Laser, strike: Strike) -> Bool {
  @is_settled()
    and @candidate is none
    and (strike.height - @forecast(laser).placed_height).abs() >= 15_000
    and not @rivals.has_shown(strike)
}

// For claims: the lock has gone over to a light that's well off its old beat, and this strike is
// nearer that beat and within reach of its height. No rival from before the jump is due there.
pub spec fn Lock.is_back_on_course(self, laser: Laser, strike: Strike) -> Bool {
  Fallback { course, slack_us } = @fallback else return false
  former = course.forecast_near(laser, @due()) else return false
  departure = @departure(laser) else return false
  (strike.at - former.due).abs() <= min(slack_us, departure / 2)
    and (strike.height - former.height).abs() <= former.rotations * laser.reach(former.period)
    and not @rivals.was_due(laser, former, strike, course.last.at + course.period / 2)
}

// For claims: the two have the same height, beat, drift and brightness.
pub spec fn Lock.is_on_course_of(self, other: Lock) -> Bool {
  @course == other.course and @is_confirmed == other.is_confirmed
}

// For claims: the strike was used, and its height and course gave the exit. Unless the lock had an
// older course to go back to, it was within reach, and the drift is its change in height. After a
// jump, that's from the strike that jumped.
pub spec fn Lock.has_used(self, strike: Strike, before: Lock, laser: Laser, mast: Mast) -> Bool {
  drift: Int? = if before.can_reach_unjumped(laser, strike) {
    before.drift_to(strike)
  } else {
    before.drift_from_doubted(strike)
  }

  @course.last == strike
    and @is_confirmed
    and @exit == exit_toward(mast, strike.height + 3 * @course.drift)
    and (before.fallback is not none
      or (before.can_reach(laser, strike) and drift == @course.drift))
}

// For claims: the strike was out of reach, and moved nothing. It only gave the exit if it was right
// on time, and either came straight after another that was doubted, or the beam hadn't been seen
// leaving.
pub spec fn Lock.has_doubted(self, strike: Strike, before: Lock, laser: Laser, mast: Mast) -> Bool {
  is_best_sign = (before.exit is :vanished or before.drift_from_doubted(strike) is not none)
    and (strike.at - before.due()).abs() <= laser.window_us / 8
  heading = strike.height + 3 * (before.drift_from_doubted(strike) else before.drift_to(strike))
  not before.can_reach(laser, strike)
    and @is_on_course_of(before)
    and @exit == if is_best_sign { exit_toward(mast, heading) } else { before.exit }
}

spec fn Lock.drift_to(self, strike: Strike) -> Int {
  (strike.height - @course.last.height) / (@missed + 1)
}

// The change in height from a strike that was doubted a rotation before, if one was.
spec fn Lock.drift_from_doubted(self, strike: Strike) -> Int? {
  doubted = try @doubted
  if 2 * (strike.at - doubted.at) < 3 * @course.period {
    strike.height - doubted.height
  } else {
    none
  }
}

// The mast could move that far in a rotation: from the last strike, from its course, or from a
// strike that was doubted a rotation before.
spec fn Lock.can_reach(self, laser: Laser, strike: Strike) -> Bool {
  reach = laser.max_mast_speed_mm_s * @course.period / 1_000
  @can_reach_unjumped(laser, strike)
    or (@drift_from_doubted(strike) is some(rise) and rise.abs() <= reach)
}

spec fn Lock.can_reach_unjumped(self, laser: Laser, strike: Strike) -> Bool {
  (rise, reach) =
    (strike.height - @course.last.height, laser.max_mast_speed_mm_s * @course.period / 1_000)
  rise.abs() <= reach or (rise - (@missed + 1) * @course.drift).abs() <= reach
}

// For claims: the end that a height is beyond or within two cells of, and in the outer half toward.
internal spec fn exit_toward(mast: Mast, height: Int) -> Exit {
  if mast.top() - height.abs() >= 2 * mast.cell_pitch_um or height.abs() <= mast.top() / 2 {
    return :vanished
  }

  if height > 0 { :over_top } else { :under_bottom }
}

pub fn Lock.window(self, laser: Laser) -> Window {
  Window { opens: @due() - laser.window_us, closes: @due() + laser.window_us }
}

pub fn Window.has(self, at: Time) -> Bool { @opens <= at <= @closes }

// Enters a strike for the current window, and returns whether that gave it a new candidate. It
// doesn't if the strike is too bright or dim to be the laser, is a rival's or a neighbor's, or
// isn't the best so far.
pub fn Lock.offer(edit self, laser: Laser, arrival: Arrival, is_slewing: Bool = false) -> Bool {
  spec strike = arrival.strike
  proved require @window(laser).has(strike.at)

  claim identical(self, Lock { ..old self, open: @open, rivals: @rivals, candidate: @candidate })
  claim result or @candidate is none or @candidate == old @candidate
  claim if (old self).is_lone_rival(laser, strike)
      and not (old self).is_back_on_course(laser, strike) {
    not result and @candidate is none
  }

  claim if arrival.fits_neighbor and (old self).is_lone_stray(laser, strike) {
    not result and @candidate is none
  }

  claim if result { @candidate is some(best) and @open.strikes().has(best) }
  claim every kept in @open.strikes() { kept == strike or (old @open).strikes().has(kept) }
  claim if (old self).fits(laser) { @fits(laser) }
  claim if (old @open).strikes().size < 16 { @open.strikes() == (old @open).strikes() + [strike] }

  // Our own strike becomes the candidate and stays it, whatever rivals there are.
  claim every own: Strike {
    if (old self).awaits(laser, own)
        and (old self).admits(laser, own, strike)
        and (old @open).strikes().size < 16 {
      @awaits(laser, own)
    }
  }

  @open.record(edit @rivals, @forecast(laser), arrival, is_slewing)

  // A rival's strike can show that an earlier one, which was taken for it, is ours.
  best = @comeback(laser) else @open.choose(laser, @rivals, @forecast(laser))
  if best == @candidate or (best is some(other) and other.at > arrival.strike.at) { return false }
  @candidate = best
  best is not none
}

// Settles every window that has closed. After :lost, the lock is of no more use.
pub fn Lock.advance(edit self, laser: Laser, mast: Mast, now: Time) -> Progress {
  claim if result is not :lost and (old self).fits(laser) {
    @fits(laser) and now - @course.last.at <= laser.max_missed * @course.period + laser.window_us
  }

  // Just the windows that have closed since the last strike count as missed.
  claim if result is not :lost {
    now <= @window(laser).closes
      and (@missed == 0
        or now > @window(laser).closes - @course.period
        or identical(self, old self))
  }

  // A window with no candidate, whatever else struck in it, moves nothing and says nothing of the
  // exit.
  claim if old @candidate is none {
    result is not :struck and @is_on_course_of(old self) and @exit == old @exit
  }

  // A candidate waits for its window to close, and is then either used or doubted.
  claim if old @candidate is some(strike) {
    if now > (old self).window(laser).closes {
      @candidate is none
        and (@has_used(strike, old self, laser, mast)
          or @has_doubted(strike, old self, laser, mast))
    } else {
      identical(self, old self)
    }
  }

  // Our own strike is used, and is no jump.
  claim if old @candidate is some(own)
      and (old self).awaits(laser, own)
      and now > (old self).window(laser).closes {
    @course.last == own and @is_settled() and (result is :struck or now > own.at + @course.period)
  }

  // If the clock has wrapped or been reset, no window would close, and a valve would stay open.
  if now < @course.last.at - @course.period { return :lost }
  if now <= @window(laser).closes { return :no_news }

  progress = @close_window(laser, mast, now)
  missed = max(now - 1 - laser.window_us - @course.last.at, 0) / @course.period
  if missed >= laser.max_missed { return :lost }
  @missed = missed
  progress
}

fn Lock.close_window(edit self, laser: Laser, mast: Mast, now: Time) -> Progress {
  is_back = @candidate is not none and @comeback(laser) == @candidate
  if is_back { @fall_back(laser) }
  forecast = @forecast(laser)
  is_beat_struck = @open.has_punctual_strike(forecast)

  // If a jolt has put our laser where a rival was, its next strike will confirm that.
  if @open.settle(laser, edit @rivals, forecast, @candidate) is some(doubtful) {
    @doubted = doubtful
  }

  @rivals.drop_ended(@course.period, now)
  var progress = Progress.no_news
  if @candidate.take() is some(strike) {
    drift = (strike.height - @course.last.height) / (@missed + 1)
    believed: Drift? = if is_back or @is_in_reach(laser, strike) {
      drift
    } else {
      @drift_after_jump(laser, strike)
    }

    if believed is some(course) {
      @accept(laser, strike, course, is_beat_struck)
      @exit = exit_of(mast, strike, course)
      progress = :struck
    } else {
      @doubt(laser, mast, strike, drift)
    }
  }

  progress
}

// A strike that's out of reach may be the only sign of which way a jolt went. But it may be a
// beacon's, so it has to be right on time, and it takes two to overrule a beam that was seen
// leaving.
fn Lock.doubt(edit self, laser: Laser, mast: Mast, strike: Strike, drift: Drift) {
  if (strike.at - @due()).abs() <= margins.sign_of_exit(laser) {
    if @rise_from_jump(strike) is some(rise) {
      @exit = exit_of(mast, strike, rise)
    } else if @exit is :vanished {
      @exit = exit_of(mast, strike, drift)
    }
  }

  @doubted = strike
}

// How far a strike is above one that was doubted in the window before. An older one doesn't count,
// or a beacon that's in every second window would bear itself out.
fn Lock.rise_from_jump(self, strike: Strike) -> Drift? {
  jumped = try @doubted
  if 2 * (strike.at - jumped.at) >= 3 * @course.period { return none }
  strike.height - jumped.height
}

// The latest strike that the lock won't go back on, as another light's.
pub fn Lock.last_sure(self) -> Strike {
  if @fallback is some(Fallback { course, .. }) { course.last } else { @course.last }
}

// Our laser as it was, once this lock has been lost.
pub fn Lock.former(self, peaks: Peaks) -> Former {
  Former {
    last: Strike { ..@course.last, brightness: @course.brightness },
    period: @course.period,
    brightest: max(peaks.brightest(), @course.brightness),
  }
}

// The reach doesn't grow with missed rotations, or a beacon at any height could steer the blade by
// crossing a window while the laser is hidden.
fn Lock.is_in_reach(self, laser: Laser, strike: Strike) -> Bool {
  heights = [@expected_height(), @course.last.height]
  heights.any(height => (strike.height - height).abs() <= laser.reach(@course.period))
}

// The beam's drift, if the strike confirms a jump. The jump itself is over, and is no part of that.
fn Lock.drift_after_jump(self, laser: Laser, strike: Strike) -> Drift? {
  rise = try @rise_from_jump(strike)
  if rise.abs() <= laser.reach(@course.period) { rise } else { none }
}

fn Lock.accept(edit self, laser: Laser, strike: Strike, drift: Drift, is_beat_struck: Bool) {
  lateness = strike.at - @due()
  var correction = lateness / (@missed + 1) / smoothing
  if @departure(laser) is none {
    @fallback = @fallback_for(laser, strike, is_beat_struck)

    // Until the strike is borne out, the old beat has to stay inside the windows that follow. With
    // too little room the period is trimmed the other way, so a wider margin would let it run off.
    if @fallback is not none {
      room = laser.window_us - margins.inside_edge(laser) - lateness.abs()
      correction = lateness.sign() * min(correction.abs(), min(room / laser.max_missed, room))
    }
  }

  // The lock doesn't follow a source out of the laser's tolerance.
  edit course = @course
  course.period =
    min(max(course.period + correction, laser.shortest_period()), laser.longest_period())
  if not strike.is_clipped {
    course.brightness += (strike.brightness - course.brightness) / smoothing
  }

  spread = min(2 * lateness.abs(), margins.most_blur(laser))
  course.jitter_us += (spread - course.jitter_us) / (2 * smoothing)
  course.steady_drift = drift.clamp(min(course.drift, 0), max(course.drift, 0))
  course.drift = drift
  course.last = strike
  @is_confirmed = true
  @doubted = none
}

fn Lock.due(self) -> Int { @course.last.at + (@missed + 1) * @course.period }

fn Lock.expected_height(self) -> Int { @course.last.height + (@missed + 1) * @course.drift }

// Where our laser's plane meets the mast at a time before the next strike, on its steady course.
pub fn Lock.height_at(self, at: Time) -> Level {
  elapsed = (at - @course.last.at).clamp(0, (@missed + 1) * @course.period)
  @course.last.height + @course.steady_drift * elapsed / @course.period
}

pub fn Lock.forecast(self, laser: Laser) -> Forecast { @course.forecast(laser, @missed + 1) }

// The course to keep if a strike is accepted, in case that's another light's.
fn Lock.fallback_for(self, laser: Laser, strike: Strike, is_beat_struck: Bool) -> Fallback? {
  forecast = @forecast(laser)

  // After a jolt, another light can be the better match while ours is right on its beat. Ours is a
  // rival then, so it has to stay that punctual to be taken back.
  if is_beat_struck and forecast.is_mistimed(strike) {
    return Fallback { course: @course, slack_us: 2 * forecast.blur_us }
  }

  // A punctual strike that leads back to the fallback's course isn't another jump. The
  // jump may have moved the beat, so it can be punctual by either one.
  if @fallback is some(Fallback { course, .. }) {
    is_nearer =
      (strike.height - course.last.height).abs() <= (strike.height - @course.last.height).abs()
    is_on_old_beat =
      course.forecast_near(laser, strike.at) is some(former) and former.is_punctual(strike)
    if is_nearer and (is_on_old_beat or not forecast.is_mistimed(strike)) { return none }
  }

  if forecast.is_level(strike) { return none }
  Fallback { course: @course, slack_us: margins.on_time(laser) }
}

// How far the light that's being followed is off the fallback's beat, if it's further than a jolt
// would explain.
fn Lock.departure(self, laser: Laser) -> Int? {
  former = try (try @fallback).course.forecast_near(laser, @course.last.at)
  if former.is_mistimed(@course.last) { former.time_error(@course.last) } else { none }
}

// The strike in the open window, if any, which shows that ours is still on the fallback's course.
fn Lock.comeback(self, laser: Laser) -> Strike? {
  Fallback { course, slack_us } = try @fallback
  former = try course.forecast_near(laser, @due())
  strike = if @departure(laser) is some(departure) {
    // On that course, it's the light being followed that's a rival.
    var rivals = copy @rivals
    rivals.forget_after(course.last.at + course.period / 2)
    rivals.add_beside(@course.last, course.last, course.period)
    try @open.choose(laser, rivals, former, min(slack_us, departure / 2))
  } else {
    // A jump that kept to our beat was a jolt, unless there are now two lights to choose from.
    followed = try @open.choose(laser, @rivals, @forecast(laser))
    other = try @open.choose(
      laser,
      @rivals,
      former,
      min(slack_us, former.time_error(followed) + former.blur_us),
    )
    if other == followed { return none }
    other
  }

  reach = former.rotations * laser.reach(former.period)
  if (strike.height - former.height).abs() <= reach { strike } else { none }
}

// Goes back to the fallback's course, as if the rotations since then had been missed.
fn Lock.fall_back(edit self, laser: Laser) {
  Fallback { course, .. } = @fallback else return
  former = course.forecast_near(laser, @due()) else return
  @rivals.forget_after(course.last.at + course.period / 2)
  @course = course
  @missed = former.rotations - 1
}

fn Course.forecast(self, laser: Laser, rotations: Rotations) -> Forecast {
  Forecast {
    due: @last.at + rotations * @period,
    height: @last.height + rotations * @drift,
    placed_height: @last.height + rotations * @steady_drift,
    brightness: @brightness,
    period: @period,
    rotations,
    blur_us: max(@jitter_us, margins.least_blur(laser)),
  }
}

// The forecast for the rotation nearest to a time, unless the course is too old by then.
fn Course.forecast_near(self, laser: Laser, at: Int) -> Forecast? {
  time = try Time.of(at)
  if is_past_gap(@last.at, @period, time) { return none }
  beat = Beat { origin: @last.at, period: @period }
  @forecast(laser, try Rotations.of(beat.turns_to(time)))
}

fn exit_of(mast: Mast, strike: Strike, drift: Drift) -> Exit {
  claim result == exit_toward(mast, strike.height + 3 * drift)

  // A beam that was about to pass an end is reported there.
  claim if drift >= 0 and strike.height + drift >= mast.top() { result == :over_top }
  claim if drift <= 0 and strike.height + drift <= -mast.top() { result == :under_bottom }

  // The operator isn't sent the opposite way to where the beam both was and was going.
  claim if result == :over_top { strike.height > 0 or drift > 0 }
  claim if result == :under_bottom { strike.height < 0 or drift < 0 }

  heading = strike.height + exit_lookahead * drift
  edge = max(mast.top() - 2 * mast.cell_pitch_um, mast.top() / 2)
  if heading > edge { :over_top } else if heading < -edge { :under_bottom } else { :vanished }
}
