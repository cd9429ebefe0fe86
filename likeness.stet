// Compares two strikes, to say whether they could be from one light.

must not panic

import ./laser { Laser }
import ./mast { Strike }

// Whether two strikes, the given time apart, could be from one light.
pub fn looks_like(laser: Laser, a: Strike, b: Strike, elapsed_us: Int) -> Bool {
  require 0 <= elapsed_us <= 1 << 40

  neither_outshines(a, b) and (a.height - b.height).abs() <= laser.reach(elapsed_us)
}

pub fn neither_outshines(a: Strike, b: Strike) -> Bool {
  not outshines(a, b) and not outshines(b, a)
}

// Whether a is half as bright again as b. A clipped strike may be far brighter than it seems.
pub fn outshines(a: Strike, b: Strike) -> Bool {
  not b.is_clipped and 2 * a.brightness >= 3 * b.brightness
}
