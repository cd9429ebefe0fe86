// The operator's lever, as it was last reported, and the current that it asks for.

must not panic

import ./coils { Demand, Valves }
import ./steering { Thresholds }
import ./units { Time }

const full = 1_000

// The lever is centered up to this far either way.
const centered = 50

// A push that isn't reported again lasts this long, in case the lever's wire has broken.
const lapse_us = 100_000

// Positive raises the blade.
pub type Position = Int where -full <= it <= full

pub fn is_push(position: Position) -> Bool { position.abs() > centered }

pub data Push { at: Time, position: Position } where is_push(position)

pub type Lever {
  // The latest report, if it was a push and hasn't lapsed.
  pub readonly push: Push? = none,
  // A lever can stick, so it has to be seen centered at the start, and after any trouble.
  pub readonly is_trusted: Bool = false,
}

pub fn Lever.new() -> Lever { Lever {} }

pub fn Lever.is_pushed(self) -> Bool { @push is not none }

pub fn Lever.report(edit self, at: Time, position: Position) {
  if is_push(position) { @push = Push { at, position } } else { self = Lever { is_trusted: true } }
}

// Ends any push, and waits to see the lever centered.
pub fn Lever.distrust(edit self) { self = Lever() }

// Takes the time of each tick.
pub fn Lever.age(edit self, now: Time) {
  if @push is some(push) and not (0 <= now - push.at <= lapse_us) { @distrust() }
}

pub fn Lever.demand(self, valves: Valves, thresholds: Thresholds?) -> Demand? {
  // A threshold leaves room for the tremor.
  proved require valves.tremor_ma < valves.max_ma
  proved require if thresholds is some(known) {
    max(known.raise_ma, known.lower_ma) + valves.tremor_ma < valves.max_ma
  }

  push = try @push
  if not @is_trusted { return none }
  known = thresholds else Thresholds { raise_ma: 0, lower_ma: 0 }
  threshold = if push.position > 0 { known.raise_ma } else { known.lower_ma }
  span = valves.max_ma - valves.tremor_ma - threshold
  Demand {
    valve: if push.position > 0 { :raise } else { :lower },
    current_ma: threshold + span * (push.position.abs() - centered) / (full - centered),
  }
}
