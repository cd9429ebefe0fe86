// Learns how much current each valve needs before oil flows, by watching the beam.
//
// A trial raises one valve's current steadily until the blade has moved. Past the threshold, the
// blade's speed grows in step with the current, so its travel grows with the square: going four
// times as far takes twice the excess current. The currents at 2 mm and 8 mm of travel therefore
// give the threshold, however fast the valve is.
//
// Pitching moves the beam just as oil does, so a trial only counts if the mast was still before it
// and is still again straight after. A valve is known once two of its trials in a row agree.
//
// A leaking cylinder can creep slowly enough to pass for still, and yet go millimeters in a trial.
// A trial that it may have spoiled only shows where to start the next.

must not panic

import ./coils { Demand, Valve, Valves }
import ./laser { Period }
import ./mast { Strike }
import ./steering { Thresholds }
import ./units { Height, Milliamps, Time }

const near_um = 2_000
const far_um = 4 * near_um

// The mast is still once it has stayed this close to one height for this long.
const still_um = 1_000
const still_us = 1_000_000

// The blade has this long to stop after its valve closes, and a rotation more to be seen stopped.
const stopping_us = 400_000

// The seconds that a ramp would take to cover a coil's whole range. A valve's first trial is quick
// and starts from nothing. Later ones are slow, and start a little below the last result.
const quick_ramp_seconds = 8
const slow_ramp_seconds = 50

// These are thousandths of the coil's range.
const run_up_permille = 50
const agreement_permille = 33

// Creep is measured for this long at the start of a ramp, when the blade has quite stopped from the
// last one. No oil flows that soon in a trial that's going to agree.
const creep_us = 800_000

// A trial is spoiled if creep may have put its result further out than these. The oil's lag already
// makes it a little high.
const creep_low_ua = 24_000
const creep_high_ua = 16_000

// A valve that needs this much excess current is so slow that the mast's own error takes up most of
// the room, so little more than a trace of creep spoils its trial.
const slow_excess_ua = 95_000
const slow_crept_um = 400

// A trial is also spoiled if the blade stirred this much sooner than its result can explain.
const stir_slack_ua = 12_000

// A valve didn't move the blade at full current, or moved it the wrong way twice in a row.
pub type Fault = no_flow(Valve) | reversed(Valve)

type Knowledge = unknown | went_backward | rough(Milliamps) | known(Milliamps)

type Microamps = Int where 0 <= it <= 100_000_000

// Micrometers in a second that the beam goes up the mast. It's no faster if the mast is still.
type Creep = Int where -still_um <= it <= still_um

data Ramp {
  valve: Valve,
  start: Height,
  started_at: Time,
  // This is none until it has been measured.
  creep: Creep? = none,
  current_ua: Microamps,
  // The currents at which the mast was first no longer still, and at which it had moved 2 mm.
  stirred_ua: Microamps? = none,
  near_ua: Microamps? = none,
}

data Trial {
  valve: Valve,
  threshold_ma: Milliamps,
  is_backward: Bool,
  is_spoiled: Bool,
  ended_at: Time,
}

// The mast has been still since one strike, and the trial counts if it stays so.
data Rest { since: Strike? = none, trial: Trial? = none }

type Phase = resting(Rest) | ramping(Ramp) | failed(Fault)

pub type Learner {
  phase: Phase = :resting(Rest {}),
  raise: Knowledge = :unknown,
  lower: Knowledge = :unknown,
}
  // There's no trial and no fault once both valves are known.
  claim @phase is :resting(_) or not (@raise is :known(_) and @lower is :known(_))

pub fn Learner.new(saved: Thresholds?) -> Learner {
  thresholds = saved else return Learner {}
  Learner { raise: :known(thresholds.raise_ma), lower: :known(thresholds.lower_ma) }
}

pub fn Learner.thresholds(self) -> Thresholds? {
  :known(raise_ma) = @raise else return none
  :known(lower_ma) = @lower else return none
  Thresholds { raise_ma, lower_ma }
}

// For claims: every estimate of a threshold leaves room for the tremor.
pub spec fn Learner.fits(self, valves: Valves) -> Bool {
  highest = max(@raise.estimate() else 0, @lower.estimate() else 0)
  pending = if @phase is :resting(Rest { trial: some(trial), .. }) { trial.threshold_ma } else { 0 }
  max(highest, pending) + valves.tremor_ma < valves.max_ma
}

// For claims: there's no trial, and no still second has begun.
pub spec fn Learner.is_idle(self) -> Bool { @fault() is not none or @phase == :resting(Rest {}) }

// For claims: the two know the same of each valve, and of any fault.
pub spec fn Learner.knows_as_much_as(self, other: Learner) -> Bool {
  (@raise, @lower, @fault()) == (other.raise, other.lower, other.fault())
}

pub fn Learner.fault(self) -> Fault? {
  if @phase is :failed(fault) { fault } else { none }
}

pub fn Learner.demand(self) -> Demand? {
  :ramping(ramp) = @phase else return none
  Demand { valve: ramp.valve, current_ma: ramp.current_ua / 1_000 }
}

// Abandons the trial in progress, and keeps what earlier ones have shown.
pub fn Learner.interrupt(edit self) {
  claim @knows_as_much_as(old self) and @is_idle()

  if @phase is not :failed(_) { @phase = :resting(Rest {}) }
}

// Takes each accepted strike, until both thresholds are known.
pub fn Learner.observe(edit self, valves: Valves, grade: Height, strike: Strike, period: Period) {
  claim if (old self).fits(valves) { @fits(valves) }
  claim if (old self).fault() is not none { identical(self, old self) }

  // A trial only starts after a still second. It heads for grade, from no more than the estimate.
  claim if old @phase is :resting(rest) and @phase is :ramping(ramp) {
    rest.has_lasted(strike)
      and ramp.start == strike.height
      and valves.lifts(ramp.valve) == (strike.height > grade)
      and ramp.current_ua <= 1_000 * (@known_of(ramp.valve).estimate() else 0)
  }

  // And it does start then, unless there's no more to learn.
  claim if old @phase is :resting(rest) and rest.has_lasted(strike) {
    @demand() is not none or @thresholds() is not none or @fault() is some(:reversed(_))
  }

  // Any movement starts the second again, and nothing else does.
  claim if old @phase is :resting(rest) {
    if rest.since is some(since) and (strike.height - since.height).abs() <= 1_000 {
      strike.at - since.at >= 1_000_000 or identical(self, old self)
    } else {
      @phase == :resting(Rest { ..rest, since: strike })
    }
  }

  // A trial ends at the first strike that has moved 8 mm, and is only dropped if it mostly crept
  // the wrong way. Until then the current rises, by at most an eighth of the coil's range in a
  // second, and the valve is faulty once there's no more to give.
  claim if old @phase is :ramping(ramp) {
    is_backward = (strike.height > ramp.start) == valves.lifts(ramp.valve)
    has_ended = (strike.height - ramp.start).abs() >= 8_000
    if has_ended and is_backward and ramp.crept_um(strike) > 4_000 {
      @phase == :resting(Rest {})
    } else if has_ended {
      @phase is :resting(Rest { since: none, trial: some(trial) })
        and trial.valve == ramp.valve
        and trial.ended_at == strike.at
        and trial.is_backward == is_backward
    } else if @phase is :ramping(next) {
      (next.valve, next.start, next.started_at) == (ramp.valve, ramp.start, ramp.started_at)
        and next.near_ua == ramp.current_at_2_mm(strike)
        and (next.current_ua > ramp.current_ua or valves.max_ma == 0)
        and 8_000 * (next.current_ua - ramp.current_ua - 1) < valves.max_ma * period
    } else {
      @fault() == :no_flow(ramp.valve)
        and 8_000 * (1_000 * valves.max_ma - ramp.current_ua) < valves.max_ma * period
    }
  }

  // If the excess current doubled from 2 mm of travel to 8, the trial's result is the threshold.
  claim if old @phase is :ramping(ramp) and @phase is :resting(Rest { trial: some(trial), .. }) {
    every threshold_ma in 0..valves.max_ma - valves.tremor_ma {
      if ramp.near_ua is some(near_ua)
          and near_ua >= 1_000 * threshold_ma
          and ramp.current_ua - 1_000 * threshold_ma == 2 * (near_ua - 1_000 * threshold_ma) {
        trial.threshold_ma == threshold_ma
      }
    }
  }

  // Only a valve's own trial changes what's known of it, once the mast has been still straight
  // after. It takes one that went the right way, isn't spoiled and agrees with the last to know it.
  claim every valve: Valve {
    if @known_of(valve) != (old self).known_of(valve) {
      (old self).sound_trial(strike, period) is some(trial)
        and trial.valve == valve
        and (@known_of(valve) is not :known(_)
          or trial.confirms(valves, (old self).known_of(valve)))
        and (trial.is_backward or @known_of(valve).estimate() == trial.threshold_ma)
    }
  }

  // And such a trial always counts.
  claim if (old self).sound_trial(strike, period) is some(trial) {
    match (trial.is_backward, (old self).known_of(trial.valve)) {
      (true, :went_backward) => @fault() == :reversed(trial.valve)
      (true, _) => @known_of(trial.valve) is :went_backward
      (false, :rough(earlier))
        if not trial.is_spoiled and 31 * (trial.threshold_ma - earlier).abs() <= valves.max_ma =>
          @known_of(trial.valve) == :known(trial.threshold_ma)
      (false, _) => @known_of(trial.valve).estimate() == trial.threshold_ma
    }
  }

  // It takes two trials in a row that went the wrong way to report that.
  claim if (old self).fault() is none and @fault() is some(:reversed(valve)) {
    (old self).known_of(valve) is :went_backward
      and old @phase is :resting(Rest { trial: some(trial), .. })
      and trial.valve == valve
      and trial.is_backward
  }

  @phase = match @phase {
    :resting(rest) => @after_rest(valves, grade, strike, period, rest)
    :ramping(ramp) => @after_ramp(valves, strike, period, ramp)
    :failed(_) => return
  }
}

// For claims: the learner, once it has been shown a strike.
internal fn Learner.after(
  self,
  valves: Valves,
  grade: Height,
  strike: Strike,
  period: Period,
) -> Learner {
  var next = copy self
  next.observe(valves, grade, strike, period)
  next
}

fn Learner.after_rest(
  edit self,
  valves: Valves,
  grade: Height,
  strike: Strike,
  period: Period,
  rest: Rest,
) -> Phase {
  proved require @phase is :resting(_)

  since = rest.since else return :resting(Rest { ..rest, since: strike })
  if (strike.height - since.height).abs() > still_um {
    return :resting(Rest { ..rest, since: strike })
  }

  if strike.at - since.at < still_us { return :resting(rest) }

  if rest.trial is some(trial) and since.at - trial.ended_at <= stopping_us + period {
    edit knowledge = @knowledge(trial.valve)
    if trial.is_backward and knowledge is :went_backward { return :failed(:reversed(trial.valve)) }
    knowledge = knowledge.after(valves, trial)
  }

  if @thresholds() is not none { return :resting(Rest {}) }

  // Every trial heads for grade. That keeps the beam on the mast, and gives each valve its turn.
  valve = valves.valve_to_go(is_up: strike.height > grade)
  estimate = @knowledge(valve).estimate() else 0
  current_ua = max(1_000 * estimate - run_up_permille * valves.max_ma, 0)
  :ramping(Ramp { valve, start: strike.height, started_at: strike.at, current_ua })
}

fn Learner.after_ramp(self, valves: Valves, strike: Strike, period: Period, ramp: Ramp) -> Phase {
  rise = ramp.start - strike.height
  near_ua = ramp.near_ua else ramp.current_ua
  is_first = @knowledge(ramp.valve).estimate() is none
  seconds = if is_first { quick_ramp_seconds } else { slow_ramp_seconds }
  step_ua = (valves.max_ma * period).ceil_div(1_000 * seconds)
  if rise.abs() >= far_um {
    // If that was mostly creep, it's no sign of crossed hoses.
    is_backward = ramp.valve != valves.valve_to_go(is_up: rise > 0)
    if is_backward and 2 * ramp.crept_um(strike) > far_um { return :resting(Rest {}) }

    // The ramp goes on past the coil's highest mean current, but oil that flowed needed less.
    highest_ma = max(valves.max_ma - valves.tremor_ma - 1, 0)
    threshold_ua = (2 * near_ua - ramp.current_ua).clamp(0, near_ua)
    trial = Trial {
      valve: ramp.valve,
      threshold_ma: min(threshold_ua / 1_000, highest_ma),
      is_backward,
      is_spoiled: ramp.is_spoiled(threshold_ua, step_ua, strike),
      ended_at: strike.at,
    }

    return :resting(Rest { trial })
  }

  current_ua = ramp.current_ua + step_ua
  if current_ua > 1_000 * valves.max_ma { return :failed(:no_flow(ramp.valve)) }
  :ramping(Ramp {
    ..ramp,
    creep: ramp.creep else ramp.creep_until(strike),
    current_ua,
    stirred_ua: if rise.abs() > still_um {
      ramp.stirred_ua else ramp.current_ua
    } else {
      ramp.stirred_ua
    },
    near_ua: if rise.abs() >= near_um { near_ua } else { none },
  })
}

// The creep, once the ramp has run for long enough to show it. The mast was still just before, so
// any faster movement is oil.
fn Ramp.creep_until(self, strike: Strike) -> Creep? {
  elapsed = strike.at - @started_at
  if elapsed < creep_us { return none }
  ((strike.height - @start) * 1_000_000 / elapsed).clamp(-still_um, still_um)
}

// How much of the travel up to a strike was creep, if that went on as it did at the start. It's
// negative if the blade was creeping the other way.
fn Ramp.crept_um(self, strike: Strike) -> Int {
  up_um = (strike.at - @started_at) / 1_000 * (@creep else 0) / 1_000
  if strike.height > @start { up_um } else { -up_um }
}

// Whether creep may have put the result of a finished ramp well out. The current rose by `step_ua`
// at each strike.
fn Ramp.is_spoiled(self, threshold_ua: Microamps, step_ua: Size, last: Strike) -> Bool {
  // Each millimeter of creep shifts the result by about a seventh of the excess current. The
  // mast is only right to half a millimeter, so the creep may have been that much more.
  (excess_ua, crept_um) = (@current_ua - threshold_ua, @crept_um(last))
  too_low_ua = i128(excess_ua) * (crept_um + crept_um.clamp(-500, 500)) / 7_000
  if not (-creep_high_ua <= too_low_ua <= creep_low_ua) { return true }
  if excess_ua > slow_excess_ua and crept_um.abs() > slow_crept_um { return true }

  // A shaking mast can hide a creep for one second, but not for a whole trial. Oil alone gives the
  // first millimeter at 0.354 of the excess, which is the square root of an eighth.
  due_ua = threshold_ua + excess_ua * 354 / 1_000
  (@stirred_ua else @current_ua) < due_ua - max(stir_slack_ua, 3 * step_ua / 2)
}

spec fn Rest.has_lasted(self, strike: Strike) -> Bool {
  @since is some(since)
    and strike.at - since.at >= 1_000_000
    and (strike.height - since.height).abs() <= 1_000
}

// The last trial, if the blade stopped straight after it and has now been still for a second.
spec fn Learner.sound_trial(self, strike: Strike, period: Period) -> Trial? {
  :resting(rest) = @phase else return none
  (since, trial) = (try rest.since, try rest.trial)
  if rest.has_lasted(strike) and since.at - trial.ended_at <= 400_000 + period {
    trial
  } else {
    none
  }
}

spec fn Ramp.current_at_2_mm(self, strike: Strike) -> Microamps? {
  if (strike.height - @start).abs() < 2_000 { none } else { @near_ua else @current_ua }
}

spec fn Learner.known_of(self, valve: Valve) -> Knowledge {
  if valve is :raise { @raise } else { @lower }
}

spec fn Trial.confirms(self, valves: Valves, earlier: Knowledge) -> Bool {
  not @is_backward
    and not @is_spoiled
    and earlier.estimate() is some(estimate)
    and 30 * (@threshold_ma - estimate).abs() <= valves.max_ma
}

fn Learner.knowledge(self, valve: Valve) -> edit Knowledge {
  match valve {
    :raise => @raise
    :lower => @lower
  }
}

fn Knowledge.estimate(self) -> Milliamps? {
  match self {
    :rough(current) | :known(current) => current
    :unknown | :went_backward => none
  }
}

fn Knowledge.after(self, valves: Valves, trial: Trial) -> Knowledge {
  if trial.is_backward { return :went_backward }
  earlier = @estimate() else return :rough(trial.threshold_ma)
  agrees = 1_000 * (trial.threshold_ma - earlier).abs() <= agreement_permille * valves.max_ma
  if agrees and not trial.is_spoiled {
    :known(trial.threshold_ma)
  } else {
    :rough(trial.threshold_ma)
  }
}
