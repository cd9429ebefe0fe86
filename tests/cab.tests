// A scene with an operator in it, and a record of what the driver did at each tick. Times are in
// milliseconds.

import laserblade { Config, Currents, Driver, Guide, Mode, Status, Thresholds }
import ./rig { tuned }
import ./scene { Lamp, Scene }

pub data Tick {
  currents: Currents,
  mode: Mode,
  status: Status,
  guide: Guide,
  thresholds: Thresholds?,
}

pub data Cab {
  scene: Scene,
  // This is reported every 20 ms, unless it's none.
  lever: Int? = 0,
  ticks: List<Tick> = [],
}

pub fn Cab.new(lamps: [Lamp], config: Config = tuned) -> Cab {
  var scene = Scene(lamps)
  scene.driver = Driver(config)
  Cab { scene }
}

// Runs every tick before the given time.
pub fn Cab.run_until(edit self, end: Int) {
  for ms in @ticks.size..end {
    if ms % 20 == 0 and @lever is some(position) {
      @scene.driver.set_lever(1_000 * ms - @scene.clock_behind, position)
    }

    _ = @scene.run_until(1_000 * ms + 1)
    currents = @scene.currents else panic("there has been a tick")
    driver = @scene.driver
    @ticks.push(Tick {
      currents,
      mode: driver.mode,
      status: driver.status(),
      guide: driver.guide(),
      thresholds: driver.thresholds(),
    })
  }
}

// From each time on, the lever is at the position that's given with it.
pub fn Cab.move_lever(edit self, moves: [(Int, Int?)]) {
  for (ms, position) in moves {
    @run_until(ms)
    @lever = position
  }
}

pub fn Cab.switch_at(edit self, ms: Int, mode: Mode) {
  @run_until(ms)
  @scene.driver.set_mode(mode)
}

pub fn Cab.set_crossed_at(edit self, ms: Int, crossed: Bool) {
  @run_until(ms)
  @scene.driver.set_crossed(crossed)
  expect @scene.driver.crossed() == crossed
}

// The rule holds at every tick from one time up to, but not including, another.
pub fn Cab.expect_all(self, from: Int, to: Int, rule: fn(Tick) -> Bool) {
  expect @ticks[from..to].find_where(tick => not rule(tick)).map(i => from + i) == none
}

// The current is the tremor around a mean, which is positive for the raise coil and negative for
// the lower one. At 0, both coils are off.
pub fn Cab.expect_current(self, from: Int, to: Int, mean: Int) {
  levels = @ticks[from..to].map(tick => tick.currents.raise_ma - tick.currents.lower_ma)
  swing = if mean == 0 { 0 } else { 40 }
  @expect_all(
    from,
    to,
    tick => (tick.currents.raise_ma - tick.currents.lower_ma - mean).abs() == swing,
  )
  expect to - from < 10 or (levels.has(mean - swing) and levels.has(mean + swing))
}
