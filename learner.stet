// Learns how much current each valve needs before oil flows, by watching the beam.
//
// A trial raises one valve's current steadily until the blade has moved. Past the threshold, the
// blade's speed grows in step with the current, so its travel grows with the square: going four
// times as far takes twice the excess current. The currents at 2 mm and 8 mm of travel therefore
// give the threshold, however fast the valve is.
//
// Pitching moves the beam just as oil does, so a trial only counts if the mast was still before it
// and is still again straight after. A valve is known once two of its trials in a row agree.

must not panic

import ./coils { Demand, Valve, Valves }
import ./laser { Period }
import ./mast { Strike }
import ./steering { Thresholds }
import ./units { Height, Milliamps, Time }

const near_um = 2_000
const far_um = 4 * near_um

// The mast is still once it has stayed this close to one height for this long.
const still_um = 1_000
const still_us = 1_000_000

// The blade has this long to stop after its valve closes, and a rotation more to be seen stopped.
const stopping_us = 400_000

// The seconds that a ramp would take to cover a coil's whole range. A valve's first trial is quick
// and starts from nothing. Later ones are slow, and start a little below the last result.
const quick_ramp_seconds = 8
const slow_ramp_seconds = 50

// These are thousandths of the coil's range.
const run_up_permille = 50
const agreement_permille = 33

// A valve didn't move the blade at full current, or moved it the wrong way twice in a row.
pub type Fault = no_flow(Valve) | reversed(Valve)

type Knowledge = unknown | went_backward | rough(Milliamps) | known(Milliamps)

type Microamps = Int where 0 <= it <= 100_000_000

data Ramp { valve: Valve, start: Height, current_ua: Microamps, near_ua: Microamps? = none }

data Trial { valve: Valve, threshold_ma: Milliamps, is_backward: Bool, ended_at: Time }

// The mast has been still since one strike, and the trial counts if it stays so.
data Rest { since: Strike? = none, trial: Trial? = none }

type Phase = resting(Rest) | ramping(Ramp) | failed(Fault)

pub type Learner {
  phase: Phase = :resting(Rest {}),
  raise: Knowledge = :unknown,
  lower: Knowledge = :unknown,
}

pub fn Learner.new(saved: Thresholds?) -> Learner {
  thresholds = saved else return Learner {}
  Learner { raise: :known(thresholds.raise_ma), lower: :known(thresholds.lower_ma) }
}

pub fn Learner.thresholds(self) -> Thresholds? {
  :known(raise_ma) = @raise else return none
  :known(lower_ma) = @lower else return none
  Thresholds { raise_ma, lower_ma }
}

// For claims: every estimate of a threshold leaves room for the tremor.
pub spec fn Learner.fits(self, valves: Valves) -> Bool {
  highest = max(@raise.estimate() else 0, @lower.estimate() else 0)
  pending = if @phase is :resting(Rest { trial: some(trial), .. }) { trial.threshold_ma } else { 0 }
  max(highest, pending) + valves.tremor_ma < valves.max_ma
}

pub fn Learner.fault(self) -> Fault? {
  if @phase is :failed(fault) { fault } else { none }
}

pub fn Learner.demand(self) -> Demand? {
  :ramping(ramp) = @phase else return none
  Demand { valve: ramp.valve, current_ma: ramp.current_ua / 1_000 }
}

// Abandons the trial in progress, and keeps what earlier ones have shown.
pub fn Learner.interrupt(edit self) {
  if @phase is not :failed(_) { @phase = :resting(Rest {}) }
}

// Takes each accepted strike, until both thresholds are known.
pub fn Learner.observe(edit self, valves: Valves, grade: Height, strike: Strike, period: Period) {
  claim if (old self).fits(valves) { @fits(valves) }

  @phase = match @phase {
    :resting(rest) => @after_rest(valves, grade, strike, period, rest)
    :ramping(ramp) => @after_ramp(valves, strike, period, ramp)
    :failed(_) => return
  }
}

fn Learner.after_rest(
  edit self,
  valves: Valves,
  grade: Height,
  strike: Strike,
  period: Period,
  rest: Rest,
) -> Phase {
  since = rest.since else return :resting(Rest { ..rest, since: strike })
  if (strike.height - since.height).abs() > still_um {
    return :resting(Rest { ..rest, since: strike })
  }

  if strike.at - since.at < still_us { return :resting(rest) }

  if rest.trial is some(trial) and since.at - trial.ended_at <= stopping_us + period {
    edit knowledge = @knowledge(trial.valve)
    if trial.is_backward and knowledge is :went_backward { return :failed(:reversed(trial.valve)) }
    knowledge = knowledge.after(valves, trial)
  }

  if @thresholds() is not none { return :resting(Rest {}) }

  // Every trial heads for grade. That keeps the beam on the mast, and gives each valve its turn.
  valve = if strike.height > grade { Valve.raise } else { Valve.lower }
  estimate = @knowledge(valve).estimate() else 0
  current_ua = max(1_000 * estimate - run_up_permille * valves.max_ma, 0)
  :ramping(Ramp { valve, start: strike.height, current_ua })
}

fn Learner.after_ramp(self, valves: Valves, strike: Strike, period: Period, ramp: Ramp) -> Phase {
  rise = ramp.start - strike.height
  near_ua = ramp.near_ua else ramp.current_ua
  if rise.abs() >= far_um {
    // The ramp goes on past the coil's highest mean current, but oil that flowed needed less.
    highest_ma = max(valves.max_ma - valves.tremor_ma - 1, 0)
    trial = Trial {
      valve: ramp.valve,
      threshold_ma: min((2 * near_ua - ramp.current_ua).clamp(0, near_ua) / 1_000, highest_ma),
      is_backward: (rise > 0) != (ramp.valve is :raise),
      ended_at: strike.at,
    }

    return :resting(Rest { trial })
  }

  is_first = @knowledge(ramp.valve).estimate() is none
  seconds = if is_first { quick_ramp_seconds } else { slow_ramp_seconds }
  current_ua = ramp.current_ua + (valves.max_ma * period).ceil_div(1_000 * seconds)
  if current_ua > 1_000 * valves.max_ma { return :failed(:no_flow(ramp.valve)) }
  :ramping(Ramp { ..ramp, current_ua, near_ua: if rise.abs() >= near_um { near_ua } else { none } })
}

fn Learner.knowledge(self, valve: Valve) -> edit Knowledge {
  match valve {
    :raise => @raise
    :lower => @lower
  }
}

fn Knowledge.estimate(self) -> Milliamps? {
  match self {
    :rough(current) | :known(current) => current
    :unknown | :went_backward => none
  }
}

fn Knowledge.after(self, valves: Valves, trial: Trial) -> Knowledge {
  if trial.is_backward { return :went_backward }
  earlier = @estimate() else return :rough(trial.threshold_ma)
  agrees = 1_000 * (trial.threshold_ma - earlier).abs() <= agreement_permille * valves.max_ma
  if agrees { :known(trial.threshold_ma) } else { :rough(trial.threshold_ma) }
}
