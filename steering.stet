// Chooses a valve and its current, from where the beam should be by now.

must not panic

import ./coils { Demand }
import ./lock { Lock }
import ./units { Height, Micros, Microns, Milliamps, Time }

pub data Steering {
  // Both valves are closed while the blade is this close to grade.
  deadband_um: Microns = 1_500,
  // The current that's added to a valve's threshold for each millimeter off grade.
  ma_per_mm: Milliamps = 14,
  // How far ahead to aim, which makes up for the lag of the hydraulics. At most a rotation is used.
  lead_us: Micros = 30_000,
}

// The current at which oil begins to flow through each valve.
pub data Thresholds { raise_ma: Milliamps, lower_ma: Milliamps }

internal fn Steering.demand(
  self,
  thresholds: Thresholds,
  lock: Lock,
  grade: Height,
  now: Time,
) -> Demand? {
  error = @predicted_error(lock, grade, now)
  if error.abs() <= @deadband_um { return none }

  // The mast rides on the blade, so a beam that's high on the mast means that the blade is low.
  push = error.abs() * @ma_per_mm / 1_000
  if error > 0 {
    Demand { valve: :raise, current_ma: thresholds.raise_ma + push }
  } else {
    Demand { valve: :lower, current_ma: thresholds.lower_ma + push }
  }
}

// How many micrometers above the grade mark the beam is thought to be.
fn Steering.predicted_error(self, lock: Lock, grade: Height, now: Time) -> Int {
  // The beam's course is only trusted until the next strike is due.
  elapsed = (now - lock.last.at).clamp(0, lock.period)
  lookahead = elapsed + min(@lead_us, lock.period)
  error = lock.last.height - grade + lock.drift * lookahead / lock.period

  // The valve has been correcting this error unseen, so each missed rotation halves it. Otherwise a
  // long gap would carry the blade far past grade. No error outlasts 32 halvings.
  size = error.abs() >> min(lock.missed, 32)
  if error < 0 { -size } else { size }
}
