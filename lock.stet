// Follows the laser from one rotation to the next, once the search has found it.
//
// A strike isn't used when it arrives, since a better one may follow in the same window. The best
// that isn't a rival's is kept as a candidate, and used when the window closes.

must not panic

import ./forecast { Forecast }
import ./laser { Laser, Period, is_our_speed }
import ./mast { Mast, Strike }
import ./rivals { Rivals }
import ./units { Brightness, Height, Micros, Time }

// The period and the brightness move by this fraction of each new difference.
const smoothing = 4

// A beam is leaving if its course takes it within two cells of an end in this many rotations.
const exit_lookahead = 3

// Where the beam went. A beam that leaves over the top means that the blade is too low. One that
// vanished wasn't heading off either end, so something has probably blocked it.
pub type Exit = over_top | under_bottom | vanished

// The times between which the next strike is expected, inclusive.
pub data Window { opens: Int, closes: Int }

pub type Progress = no_news | struck | lost

pub type Missed = Int where 0 <= it < 1_000

// Micrometers in one rotation, with up as positive.
pub type Drift = Int where -200_000_000 <= it <= 200_000_000

pub type Lock {
  // The latest strike that was accepted.
  pub readonly last: Strike,
  // Whether that strike came in a window. The first came from the search, which has none.
  pub readonly is_confirmed: Bool = false,
  pub readonly period: Period,
  pub readonly brightness: Brightness,
  pub readonly drift: Drift = 0,
  pub readonly missed: Missed = 0,
  pub readonly exit: Exit = :vanished,
  pub readonly candidate: Strike? = none,
  pub readonly rivals: Rivals = Rivals(),
  doubted_height: Height? = none,
  // As much of the drift as there was in the rotation before, too.
  steady_drift: Drift = 0,
  // Twice the usual error in a strike's timing.
  jitter_us: Micros = 0,
}

pub fn Lock.new(mast: Mast, strike: Strike, period: Period) -> Lock {
  Lock { last: strike, period, brightness: strike.brightness, exit: exit_of(mast, strike, 0) }
}

pub spec fn Lock.fits(self, laser: Laser) -> Bool {
  @missed < laser.max_missed and laser.shortest_period() <= @period <= laser.longest_period()
}

pub fn Lock.window(self, laser: Laser) -> Window {
  Window { opens: @due() - laser.window_us, closes: @due() + laser.window_us }
}

pub fn Window.has(self, at: Time) -> Bool { @opens <= at <= @closes }

// Enters a strike for the current window, and returns whether that gave it a new candidate. It
// doesn't if the strike is too bright or dim to be the laser, is a rival's, or isn't the best so
// far.
pub fn Lock.offer(edit self, laser: Laser, strike: Strike) -> Bool {
  proved require @window(laser).has(strike.at)

  @rivals.record(@forecast(laser), strike)

  // A rival's strike can show that an earlier one, which was taken for it, is ours.
  best = @rivals.choose(laser, @forecast(laser))
  if best == @candidate or (best is some(other) and other.at > strike.at) { return false }
  @candidate = best
  best is not none
}

// Settles every window that has closed. After :lost, the lock is of no more use.
pub fn Lock.advance(edit self, laser: Laser, mast: Mast, now: Time) -> Progress {
  claim if result is not :lost and (old self).fits(laser) {
    @fits(laser) and now - @last.at <= laser.max_missed * @period + laser.window_us
  }

  // If the clock has wrapped or been reset, no window would close, and a valve would stay open.
  if now < @last.at - @period { return :lost }
  if now <= @window(laser).closes { return :no_news }

  // If a jolt has put our laser where a rival was, its next strike will confirm that.
  if @rivals.settle(laser, @forecast(laser), @candidate) is some(doubtful) {
    @doubted_height = doubtful.height
  }

  @rivals.drop_ended(@period, now)
  var progress = Progress.no_news
  if @candidate.take() is some(strike) {
    drift = (strike.height - @last.height) / (@missed + 1)
    if @is_believable(laser, strike) {
      @accept(laser, strike, drift)
      @exit = exit_of(mast, strike, drift)
      progress = :struck
    } else {
      @doubted_height = strike.height

      // This may be the only sign of which way a jolt went. But it may be a beacon, so it has to be
      // right on time, and doesn't overrule a beam that was already seen leaving.
      is_punctual = (strike.at - @due()).abs() <= laser.window_us / 8
      if is_punctual and @exit is :vanished { @exit = exit_of(mast, strike, drift) }
    }
  }

  missed = max(now - 1 - laser.window_us - @last.at, 0) / @period
  if missed >= laser.max_missed { return :lost }
  @missed = missed
  progress
}

// Whether a train that was found after this lock was lost is the same laser.
pub fn Lock.recognizes(self, strike: Strike, period: Period) -> Bool {
  strike.is_as_bright(@brightness) and is_our_speed(period, ours: @period)
}

// A jump needs a second strike to confirm it. The reach doesn't grow with missed rotations, or a
// beacon at any height could steer the blade by crossing a window while the laser is hidden.
fn Lock.is_believable(self, laser: Laser, strike: Strike) -> Bool {
  heights = [@expected_height(), @last.height, @doubted_height else @last.height]
  heights.any(height => (strike.height - height).abs() <= laser.reach(@period))
}

fn Lock.accept(edit self, laser: Laser, strike: Strike, drift: Drift) {
  lateness = strike.at - @due()

  // The lock doesn't follow a source out of the laser's tolerance.
  correction = lateness / (@missed + 1) / smoothing
  @period = min(max(@period + correction, laser.shortest_period()), laser.longest_period())
  if not strike.is_clipped { @brightness += (strike.brightness - @brightness) / smoothing }
  spread = min(2 * lateness.abs(), laser.window_us / 4)
  @jitter_us += (spread - @jitter_us) / (2 * smoothing)
  @steady_drift = drift.clamp(min(@drift, 0), max(@drift, 0))
  @drift = drift
  @last = strike
  @is_confirmed = true
  @doubted_height = none
}

fn Lock.due(self) -> Int { @last.at + (@missed + 1) * @period }

fn Lock.expected_height(self) -> Int { @last.height + (@missed + 1) * @drift }

fn Lock.forecast(self, laser: Laser) -> Forecast {
  rotations = @missed + 1
  Forecast {
    due: @due(),
    height: @expected_height(),
    settled_height: @last.height + rotations * @steady_drift,
    brightness: @brightness,
    period: @period,
    rotations,
    blur_us: max(@jitter_us, laser.window_us / 32),
  }
}

fn exit_of(mast: Mast, strike: Strike, drift: Drift) -> Exit {
  // A beam that was about to pass an end is reported there.
  claim if drift >= 0 and strike.height + drift >= mast.top() { result == :over_top }
  claim if drift <= 0 and strike.height + drift <= -mast.top() { result == :under_bottom }

  // The operator isn't sent the opposite way to where the beam both was and was going.
  claim if result == :over_top { strike.height > 0 or drift > 0 }
  claim if result == :under_bottom { strike.height < 0 or drift < 0 }

  heading = strike.height + exit_lookahead * drift
  edge = max(mast.top() - 2 * mast.cell_pitch_um, mast.top() / 2)
  if heading > edge { :over_top } else if heading < -edge { :under_bottom } else { :vanished }
}
