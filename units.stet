// The driver's fixed-point units. Each is a whole number of a unit that's finer than the hardware
// resolves. Their ranges are far wider than any machine needs, and keep every product in 64 bits.

// A reading of a monotonic clock, in microseconds.
pub type Time = Int where 0 <= it <= 1 << 60

// A length of time, in microseconds.
pub type Micros = Int where 0 <= it <= 10_000_000

// Micrometers above the middle of the mast's column of cells.
pub type Height = Int where -100_000_000 <= it <= 100_000_000

// A distance, in micrometers.
pub type Microns = Int where 0 <= it <= 100_000_000

// The light in a beam: the sum of its cells' readings, less the daylight on them.
pub type Brightness = Int where 0 <= it <= 1 << 26

pub type Milliamps = Int where 0 <= it <= 100_000
