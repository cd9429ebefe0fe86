// Turns a demand on one valve into the currents for both coils. Every current passes through here.

must not panic

import ./units { Micros, Milliamps, Time }

pub type Hertz = Int where 1 <= it <= 100_000

// A valve and its coil are named for what they do to the blade when the hoses aren't crossed.
pub type Valve = raise | lower

pub data Valves {
  // The coils' rated current.
  max_ma: Milliamps = 1_500,
  // The tremor (dither) is a square wave that goes this far above and below the demand.
  tremor_ma: Milliamps = 40,
  tremor_hz: Hertz = 100,
  // Both coils are off for this long before a reversal, so that the first one's current can die.
  changeover_us: Micros = 15_000,
  // The hoses are the wrong way round, so the lower coil raises the blade and the raise coil lowers
  // it.
  crossed: Bool = false,
}

// The valve that moves the blade up, or else the one that moves it down.
internal fn Valves.valve_to_go(self, is_up: Bool) -> Valve {
  if is_up != @crossed { :raise } else { :lower }
}

// For claims: opening the valve raises the blade.
internal spec fn Valves.lifts(self, valve: Valve) -> Bool {
  if @crossed { valve is :lower } else { valve is :raise }
}

pub data Demand { valve: Valve, current_ma: Size }

pub type Currents { pub readonly raise_ma: Milliamps = 0, pub readonly lower_ma: Milliamps = 0 }
  // Raise and lower are never energized together.
  claim @raise_ma == 0 or @lower_ma == 0

pub fn Currents.are_off(self) -> Bool { @raise_ma == 0 and @lower_ma == 0 }

pub fn Currents.of_valve(self, valve: Valve) -> Milliamps {
  match valve {
    :raise => @raise_ma
    :lower => @lower_ma
  }
}

pub type Coils {
  // The valve that was driven last, and when that ended, if it has.
  pub readonly latest: Valve = :raise,
  pub readonly off_since: Time? = 0,
  is_tremor_high: Bool = false,
  flipped_at: Time = 0,
}

pub fn Coils.new() -> Coils { Coils {} }

// For claims: the valve was the last one driven, or both have been off for the changeover time.
pub spec fn Coils.is_ready(self, valves: Valves, now: Time, valve: Valve) -> Bool {
  valve == @latest or (@off_since is some(since) and now >= since + valves.changeover_us)
}

// For claims: the bottom of the tremor, around a demand or the most that leaves room for its top.
pub spec fn Valves.least_current(self, demand_ma: Int) -> Int {
  min(demand_ma, @max_ma - @tremor_ma) - @tremor_ma
}

pub fn Coils.drive(edit self, valves: Valves, now: Time, demand: Demand?) -> Currents {
  claim result.raise_ma <= valves.max_ma and result.lower_ma <= valves.max_ma

  // A coil is only energized on demand, and never gets more than the demand and the tremor.
  claim every valve: Valve {
    if result.of_valve(valve) > 0 {
      demand is some(asked)
        and asked.valve == valve
        and result.of_valve(valve) <= asked.current_ma + valves.tremor_ma
    }
  }

  // A demand is met as far as the coil allows, unless it's a reversal that has to wait.
  claim if demand is some(asked) and (old self).is_ready(valves, now, asked.valve) {
    result.of_valve(asked.valve) >= valves.least_current(asked.current_ma)
  }

  if demand is some(wanted) and @may_energize(valves, now, wanted.valve) {
    current = @with_tremor(valves, now, wanted.current_ma)
    if current > 0 {
      @latest = wanted.valve
      @off_since = none
      return match wanted.valve {
        :raise => Currents { raise_ma: current }
        :lower => Currents { lower_ma: current }
      }
    }
  }

  // Taking the earlier time restarts the changeover if the clock has gone back.
  @off_since = min(@off_since else now, now)
  Currents {}
}

fn Coils.may_energize(self, valves: Valves, now: Time, valve: Valve) -> Bool {
  valve == @latest or (@off_since is some(since) and now - since >= valves.changeover_us)
}

fn Coils.with_tremor(edit self, valves: Valves, now: Time, demand_ma: Size) -> Milliamps {
  // The wave is timed from its last flip. If it were a function of the clock, a caller that ticks
  // at the tremor's own rate would always see the same half of it.
  if not (0 <= now - @flipped_at < 500_000 / valves.tremor_hz) {
    @is_tremor_high = not @is_tremor_high
    @flipped_at = now
  }

  // The wave stays symmetrical at both ends of the coil's range, so it never shifts the mean.
  mean = min(demand_ma, max(valves.max_ma - valves.tremor_ma, 0))
  swing = min(valves.tremor_ma, mean)
  if @is_tremor_high { mean + swing } else { mean - swing }
}
