// Chooses a valve and its current, from where the beam should be by now.

must not panic

import ./coils { Demand, Valve, Valves }
import ./lock { Lock }
import ./units { Height, Micros, Microns, Milliamps, Time }

pub data Steering {
  // Both valves are closed while the blade is this close to grade.
  deadband_um: Microns = 1_500,
  // The current that's added to a valve's threshold for each millimeter off grade.
  ma_per_mm: Milliamps = 14,
  // How far ahead to aim, which makes up for the lag of the hydraulics. At most a rotation is used.
  lead_us: Micros = 30_000,
}

// The current at which oil begins to flow through each valve.
pub data Thresholds { raise_ma: Milliamps, lower_ma: Milliamps }

internal fn Thresholds.of_valve(self, valve: Valve) -> Milliamps {
  match valve {
    :raise => @raise_ma
    :lower => @lower_ma
  }
}

internal spec data Errors { least: Int, most: Int }

// For claims: how far the blade needs to go up, or else down, from the last strike until the beam
// has kept its course for two rotations. A beam that's above grade needs the blade raised.
internal spec fn errors(lock: Lock, grade: Height, is_up: Bool) -> Errors {
  sign = if is_up { 1 } else { -1 }
  (first, later) = (
    sign * (lock.course.last.height - grade),
    sign * (lock.course.last.height + 2 * lock.course.drift - grade),
  )
  Errors { least: min(first, later), most: max(first, later) }
}

// For claims: the current that a valve is due, if the error is outside the deadband for all of that
// time, even once it's been halved for each missed rotation.
internal spec fn Steering.least_demand(
  self,
  valves: Valves,
  thresholds: Thresholds,
  lock: Lock,
  grade: Height,
  valve: Valve,
) -> Int? {
  error = max(errors(lock, grade, valves.lifts(valve)).least, 0) >> min(lock.missed, 32)
  if error <= @deadband_um { return none }
  threshold = if valve is :raise { thresholds.raise_ma } else { thresholds.lower_ma }
  threshold + error * @ma_per_mm / 1_000
}

// For claims: the most that a valve is due, for the largest error in that time.
internal spec fn Steering.most_demand(
  self,
  valves: Valves,
  thresholds: Thresholds,
  lock: Lock,
  grade: Height,
  valve: Valve,
) -> Int {
  error = max(errors(lock, grade, valves.lifts(valve)).most, 0) >> min(lock.missed, 32)
  threshold = if valve is :raise { thresholds.raise_ma } else { thresholds.lower_ma }
  threshold + error * @ma_per_mm / 1_000
}

internal fn Steering.demand(
  self,
  valves: Valves,
  thresholds: Thresholds,
  lock: Lock,
  grade: Height,
  now: Time,
) -> Demand? {
  // A valve is only asked for if the beam is on its side of the deadband, or is heading there.
  claim if result is some(demand) {
    errors(lock, grade, valves.lifts(demand.valve)).most > @deadband_um
  }

  claim if result is some(demand) {
    demand.current_ma <= @most_demand(valves, thresholds, lock, grade, demand.valve)
  }

  // And it is asked for if the beam is there to stay.
  claim every valve: Valve {
    if @least_demand(valves, thresholds, lock, grade, valve) is some(least) {
      result is some(demand) and demand.valve == valve and demand.current_ma >= least
    }
  }

  error = @predicted_error(lock, grade, now)
  if error.abs() <= @deadband_um { return none }

  // The mast rides on the blade, so a beam that's high on the mast means that the blade is low.
  valve = valves.valve_to_go(is_up: error > 0)
  Demand { valve, current_ma: thresholds.of_valve(valve) + error.abs() * @ma_per_mm / 1_000 }
}

// How many micrometers above the grade mark the beam is thought to be.
fn Steering.predicted_error(self, lock: Lock, grade: Height, now: Time) -> Int {
  spec up = errors(lock, grade, is_up: true)
  spec halvings = min(lock.missed, 32)

  claim min(up.least, 0) <= result <= max(up.most, 0)
  claim -(max(-up.least, 0) >> halvings) <= result <= (max(up.most, 0) >> halvings)
  claim if up.least > 0 { result >= up.least >> halvings }
  claim if up.most < 0 { -result >= (-up.most) >> halvings }

  // The beam's course is only trusted until the next strike is due.
  elapsed = (now - lock.course.last.at).clamp(0, lock.course.period)
  lookahead = elapsed + min(@lead_us, lock.course.period)
  error = lock.course.last.height - grade + lock.course.drift * lookahead / lock.course.period
  prove up.least <= error <= up.most

  // The valve has been correcting this error unseen, so each missed rotation halves it. Otherwise a
  // long gap would carry the blade far past grade. No error outlasts 32 halvings.
  size = error.abs() >> min(lock.missed, 32)
  if error < 0 { -size } else { size }
}
