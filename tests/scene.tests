// A driver on a mast that the valves don't move, struck by lights whose timing is known.

import laserblade { Currents, Driver, Status, Verdict }
import random
import ./rig { tuned }

// The defaults are our laser, on grade. Times are in microseconds.
pub data Lamp {
  period: Int = 100_000,
  start: Int = 0,
  end: Int = never_again,
  cells: List<Int> = [15, 16],
  reading: u16 = 2_000,
  // One more cell, with a reading of its own.
  spill: (Int, u16)? = none,
  // Each is from one time up to, but not including, another.
  hidden: List<(Int, Int)> = [],
  // Dust hides the last of every so many strikes.
  dust_every: Int? = none,
  // Each strike comes up to this much late.
  jitter_us: Int = 0,
}

// No scene lasts this long.
pub const never_again = 64_000_000

// Blocked at 2 s, our laser is lost at this tick.
pub const lost_at = 2_202_000

// Our laser, hidden from one time up to, but not including, another.
pub fn ours_hidden(from: Int = 2_000_000, until: Int) -> Lamp { Lamp { hidden: [(from, until)] } }

// Our laser, 36 mm above grade.
pub const high = Lamp { cells: [20], reading: 4_000 }

pub const reflection = Lamp { start: 23_000, cells: [9], reading: 2_400 }

// This is 28 mm above ours, and in our windows from the one at 6.3 s to the one at 7.7 s.
pub const theirs = Lamp { period: 100_200, start: 1_990_050, cells: [19], reading: 4_000 }

pub fn other_laser(period: Int) -> Lamp {
  Lamp { period, start: 1_023_000, cells: [24], reading: 4_000 }
}

pub fn Lamp.times(self) -> List<Int> {
  var times = List<Int>()
  for turn in 0..(@end - @start).ceil_div(@period) {
    at = @start + turn * @period
    is_dusty = @dust_every is some(n) and turn % n == n - 1
    if not is_dusty and not @hidden.any(((from, to)) => from <= at < to) { times.push(at) }
  }

  times
}

// From this time on, every light strikes the mast so many cells higher.
pub data Jolt { at: Int, cells: Int }

data Flash { at: Int, cells: [u16; 32] }

pub type Scene {
  pub driver: Driver = Driver(tuned),
  // How far the driver's clock has been put back.
  pub clock_behind: Int = 0,
  // This is added to every cell but the dead ones, which read 0.
  pub daylight: u16 = 0,
  pub dead_cells: List<Int> = [],
  // What the driver made of each flash, until a test clears them.
  pub verdicts: List<Verdict> = [],
  pub readonly currents: Currents? = none,
  pub readonly has_moved: Bool = false,
  // The first tick that opened a valve, or that followed a light which wasn't on grade.
  pub readonly strayed_at: Int? = none,
  // Those still to come, with the next one last.
  flashes: List<Flash>,
  // The time of the next tick.
  now: Int = 0,
}

pub fn Scene.new(lamps: [Lamp], jolts: [Jolt] = [], jitter_seed: Int = 1) -> Scene {
  var flashes = List<Flash>(), rng = random.new(jitter_seed)
  for lamp in lamps {
    for at in lamp.times() {
      rise = jolts.sum(jolt => if jolt.at <= at { jolt.cells } else { 0 })
      var cells = [u16(0); 32]
      for cell in lamp.cells { cells[cell + rise] = lamp.reading }
      if lamp.spill is some((cell, reading)) { cells[cell + rise] = reading }
      flashes.push(Flash { at: at + rng.below(lamp.jitter_us + 1), cells })
    }
  }

  Scene { flashes: flashes.sorted_by(flash => -flash.at) }
}

// Runs every tick before the given time, and returns each status that the driver went through.
pub fn Scene.run_until(edit self, time: Int) -> List<Status> {
  var statuses = List<Status>()
  while @now < time {
    _ = @tick()
    if statuses.last() != @driver.status() { statuses.push(@driver.status()) }
  }

  statuses
}

fn Scene.tick(edit self) -> Currents {
  while @flashes.last() is some(flash) and flash.at <= @now {
    var cells = copy flash.cells
    for edit cell in cells { cell += @daylight }
    for cell in @dead_cells { cells[cell] = 0 }
    @verdicts.push(@driver.flash(flash.at - @clock_behind, cells))
    _ = @flashes.pop()
  }

  currents = @driver.tick(@now - @clock_behind)
  @currents = currents
  if not currents.are_off() { @has_moved = true }
  if @strayed_at is none and (@has_moved or (@driver.beam_height() else 0) != 0) {
    @strayed_at = @now
  }

  @now += 1_000
  currents
}

// Our laser is graded on, and then lost from its block at 2 s until the given time.
pub fn Scene.expect_lost_until(edit self, time: Int) {
  expect @run_until(lost_at) == [:searching, :grading]
  expect @run_until(time) == [:lost(:vanished)]
  expect not @has_moved
}

// The first tick before the given time whose status isn't this one.
pub fn Scene.first_tick_not(edit self, status: Status, until: Int) -> Int? {
  while @now < until {
    _ = @tick()
    if @driver.status() != status { return @now - 1_000 }
  }

  none
}

pub fn Scene.is_grading_by(edit self, time: Int) -> Bool {
  _ = @run_until(time + 1)
  @driver.status() == :grading
}

// By the given time the driver is grading on our laser, and it has never opened a valve.
pub fn Scene.expect_ours_by(edit self, time: Int) {
  _ = @run_until(time + 1)
  expect @driver.status() == :grading and @driver.beam_height() == 0
  expect not @has_moved
}

// At every tick between the given times, the driver is grading on our laser with both valves
// closed.
pub fn Scene.expect_undisturbed(edit self, from: Int, to: Int) {
  expect @first_disturbance(from, to) == none
}

pub fn Scene.first_disturbance(edit self, from: Int, to: Int) -> Int? {
  _ = @run_until(from)
  while @now < to {
    is_resting = @tick().are_off() and @driver.status() == :grading and @driver.beam_height() == 0
    if not is_resting { return @now - 1_000 }
  }

  none
}

// Whether the lamp strikes within the given distance of another's timing, at some time in a span.
pub fn Lamp.nears(self, other: Lamp, distance: Int, from: Int, to: Int) -> Bool {
  @times().any(at => {
    from <= at < to and (at - other.start + distance).floor_mod(other.period) <= 2 * distance
  })
}
