// The operator's lever, as it was last reported, and the current that it asks for.

must not panic

import ./coils { Demand, Valve, Valves }
import ./steering { Thresholds }
import ./units { Time }

const full = 1_000

// The lever is centered up to this far either way.
const centered = 50

// A push that isn't reported again lasts this long, in case the lever's wire has broken.
const lapse_us = 100_000

// Positive raises the blade.
pub type Position = Int where -full <= it <= full

pub fn is_push(position: Position) -> Bool { position.abs() > centered }

pub data Push { at: Time, position: Position } where is_push(position)

pub type Lever {
  // The latest report, if it was a push and hasn't lapsed.
  pub readonly push: Push? = none,
  // A lever can stick, so it has to be seen centered at the start, and after any trouble.
  pub readonly is_trusted: Bool = false,
}

pub fn Lever.new() -> Lever { Lever {} }

pub fn Lever.is_pushed(self) -> Bool { @push is not none }

pub fn Lever.report(edit self, at: Time, position: Position) {
  if is_push(position) { @push = Push { at, position } } else { self = Lever { is_trusted: true } }
}

// Ends any push, and waits to see the lever centered.
pub fn Lever.distrust(edit self) { self = Lever() }

// Takes the time of each tick.
pub fn Lever.age(edit self, now: Time) {
  if @push is some(push) and not (0 <= now - push.at <= lapse_us) { @distrust() }
}

// For claims: the current that a valve is due, if the lever is trusted and is pushed the way that
// the valve moves the blade.
pub spec fn Lever.due_ma(self, valves: Valves, thresholds: Thresholds?, valve: Valve) -> Int? {
  push = try @push
  size = if valves.lifts(valve) { push.position } else { -push.position }
  threshold = match valve {
    :raise => thresholds?.raise_ma else 0
    :lower => thresholds?.lower_ma else 0
  }

  if not @is_trusted or size <= 50 { return none }
  threshold + (size - 50) * (valves.max_ma - valves.tremor_ma - threshold) / 950
}

pub fn Lever.demand(self, valves: Valves, thresholds: Thresholds?) -> Demand? {
  // A threshold leaves room for the tremor.
  proved require valves.tremor_ma < valves.max_ma
  proved require if thresholds is some(known) {
    max(known.raise_ma, known.lower_ma) + valves.tremor_ma < valves.max_ma
  }

  claim every valve: Valve {
    if @due_ma(valves, thresholds, valve) is some(due) {
      result is some(demand) and (demand.valve, demand.current_ma) == (valve, due)
    } else {
      result?.valve != valve
    }
  }

  claim if result is some(demand) { demand.current_ma + valves.tremor_ma <= valves.max_ma }

  push = try @push
  if not @is_trusted { return none }
  valve = valves.valve_to_go(is_up: push.position > 0)
  threshold = thresholds?.of_valve(valve) else 0
  span = valves.max_ma - valves.tremor_ma - threshold
  Demand {
    valve,
    current_ma: threshold + span * (push.position.abs() - centered) / (full - centered),
  }
}
