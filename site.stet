// A simulated building site, for trying a driver without a machine: a laser, stray light, a column
// of light cells, two sticky valves and uneven ground.
//
// It stands for the physical world, so it uses floats, and shares no code with the driver. Its mast
// is the one that the driver's default settings describe.

pub module

import math { tau }
import random

pub const step_us = 1_000

const step_seconds = F64(step_us) / 1e6
const cell_count = 32
const cell_pitch_mm = 8.0
const full_scale = 4_095
const daylight = 200.0
const cell_noise = 8.0
const jitter_us = 40

// Time constants, in seconds.
const coil_lag = 0.0025
const oil_lag = 0.04
const travel_lag = 0.5

// Something that flashes on the mast at regular times.
pub data Light {
  period_us: Int = 101_200,
  delay_us: Int = 30_000,
  // Its height above the true laser plane.
  offset_mm: F64 = 0.0,
  // What a cell in the center of the beam reads.
  peak: F64 = 2_400.0,
  // The standard deviation of the beam's profile.
  width_mm: F64 = 5.0,
  // The chance that dust hides a flash. At 1, the light is blocked.
  dropout: F64 = 0.0,
} where period_us >= step_us

// This light, as a window that's a little out of plumb sends it back.
pub fn Light.reflection(self, strength: F64 = 0.4, later_us: Int = 23_000) -> Light {
  Light {
    ..self,
    delay_us: @delay_us + later_us,
    offset_mm: @offset_mm - 55.0,
    peak: @peak * strength,
  }
}

// Another crew's laser, which is closer than ours and set to another height.
pub const beacon: Light = Light {
  period_us: 66_900,
  delay_us: 4_000,
  offset_mm: 70.0,
  peak: 3_200.0,
}

// The warning lamp on a passing truck.
pub const strobe: Light = Light { period_us: 731_000, peak: 3_500.0, width_mm: 150.0 }

pub data Valve {
  // The current that would just open the valve, if it had no friction.
  threshold_ma: F64,
  mm_per_second_per_ma: F64,
  // The spool stays where it is until the current pushes it this hard.
  stiction_ma: F64 = 25.0,
}

// One wave in the ground, as it's felt at the blade at working speed.
pub data Bump { height_mm: F64, hertz: F64 }

pub data Flash { at: Int, cells: [u16; cell_count] }

// The spool's position is given as the current that would hold it there.
type Spool { coil_ma: F64 = 0.0, position_ma: F64 = 0.0 }

pub type Site {
  pub laser: Light = Light {},
  pub strays: List<Light> = [Light {}.reflection(), beacon, strobe],
  pub raise: Valve = Valve { threshold_ma: 620.0, mm_per_second_per_ma: 0.35 },
  // The blade's weight helps it down.
  pub lower: Valve = Valve { threshold_ma: 540.0, mm_per_second_per_ma: 0.45 },
  pub bumps: List<Bump> = [
    Bump { height_mm: 35.0, hertz: 0.11 },
    Bump { height_mm: 9.0, hertz: 0.37 },
  ],
  pub is_driving: Bool = false,
  // How far the cylinder has lifted the blade.
  pub lift_mm: F64 = 0.0,
  // The time in microseconds.
  pub readonly now: Int = 0,
  raise_spool: Spool = Spool {},
  lower_spool: Spool = Spool {},
  lift_speed: F64 = 0.0,
  // The machine's speed as a share of working speed, and its distance in seconds at that speed.
  pace: F64 = 0.0,
  distance: F64 = 0.0,
  rng: random.Rng,
}

pub fn Site.new(seed: Int) -> Site { Site { rng: random.new(seed) } }

// How far the machine's pitching has lifted the blade.
pub fn Site.pitch_mm(self) -> F64 {
  @bumps.sum(bump => bump.height_mm * (tau * bump.hertz * @distance).sin())
}

// The blade's height. At 0, the laser strikes the middle of the mast.
pub fn Site.blade_mm(self) -> F64 { @lift_mm + @pitch_mm() }

// Applies the currents for one millisecond, and returns the flashes in that time, in order.
pub fn Site.step(edit self, raise_ma: Int, lower_ma: Int) -> List<Flash> {
  flow = @raise_spool.step(@raise, raise_ma) - @lower_spool.step(@lower, lower_ma)
  approach(edit @lift_speed, flow, oil_lag)
  @lift_mm += @lift_speed * step_seconds
  approach(edit @pace, if @is_driving { 1.0 } else { 0.0 }, travel_lag)
  @distance += @pace * step_seconds

  var flashes = List<Flash>()
  for light in [@laser] + @strays {
    if @flash_of(light) is some(flash) { flashes.push(flash) }
  }

  flashes.sort_by(flash => flash.at)
  @now += step_us
  flashes
}

fn Site.flash_of(edit self, light: Light) -> Flash? {
  wait = (light.delay_us - @now).floor_mod(light.period_us)
  if wait >= step_us or @rng.chance(light.dropout) { return none }

  beam_mm = light.offset_mm - @blade_mm()
  var cells = [u16(0); cell_count]
  for i in 0..cell_count {
    cell_mm = (F64(i) - F64(cell_count - 1) / 2.0) * cell_pitch_mm
    beam = light.peak * (-((cell_mm - beam_mm) / light.width_mm).powi(2) / 2.0).exp()
    cells[i] = u16((daylight + beam + cell_noise * @rng.normal()).to_int_clamped(0, full_scale))
  }

  Flash { at: @now + min(wait + @rng.below(jitter_us), step_us), cells }
}

// Returns the speed that the valve's oil gives the cylinder, in millimeters a second.
fn Spool.step(edit self, valve: Valve, current_ma: Int) -> F64 {
  approach(edit @coil_ma, F64(current_ma), coil_lag)
  @position_ma = @position_ma.clamp(@coil_ma - valve.stiction_ma, @coil_ma + valve.stiction_ma)
  max(@position_ma - valve.threshold_ma, 0.0) * valve.mm_per_second_per_ma
}

fn approach(edit value: F64, target: F64, lag: F64) {
  value += (target - value) * (1.0 - (-step_seconds / lag).exp())
}
