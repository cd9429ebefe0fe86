// Finds where a beam struck the column of light cells, to a fraction of a cell.

must not panic

import ./units { Brightness, Height, Microns, Time }

// With more dead cells than this, none is left out.
const max_dead_cells = 3

pub type CellCount = Int where 3 <= it <= 1024

// Cells are numbered from 0 at the bottom.
pub type CellNumber = Int where 0 <= it < 1024
pub type CellPitch = Int where 1 <= it <= 100_000

pub data Mast {
  cell_count: CellCount = 32,
  // The distance between the centers of two neighboring cells.
  cell_pitch_um: CellPitch = 8_000,
  // The brightest cell has to exceed daylight by more than this. A cell is dead in a flash if more
  // than half of the cells exceed it by more than this.
  noise: u16 = 100,
  // A flash that lights more cells than this is a lamp or a strobe, and not a laser.
  max_beam_cells: CellCount = 8,
}

// A flash that has the shape of a laser beam.
pub data Strike {
  at: Time,
  height: Height,
  brightness: Brightness,
  // An end cell was the brightest, so some of the beam missed the mast and it seems dimmer.
  is_clipped: Bool = false,
}

// Whether the strike is from half to twice as bright as a laser. A clipped one may be any dimmer.
pub fn Strike.is_half_to_twice(self, laser: Brightness) -> Bool {
  @brightness <= 2 * laser and (2 * @brightness >= laser or @is_clipped)
}

pub type Reading = beam(Strike) | too_faint | too_wide | dead_cell(CellNumber)

// The height of the top cell's center. The bottom cell's is as far below the middle.
pub fn Mast.top(self) -> Microns { (@cell_count - 1) * @cell_pitch_um / 2 }

// For claims: twice the height of a cell's center, which is a whole number.
internal spec fn Mast.twice_height_of(self, cell: Int) -> Int {
  (2 * cell - (@cell_count - 1)) * @cell_pitch_um
}

// For claims: more than half of the cells exceed this reading by more than the noise.
spec fn Mast.is_far_below_most(self, cells: [u16], reading: u16) -> Bool {
  2 * cells.count(other => other > reading + @noise) > cells.size
}

// For claims: a cell with this reading is dead, and the flash is one whose dead cells are left out.
internal spec fn Mast.leaves_out(self, cells: [u16], reading: u16) -> Bool {
  @cell_count > 2 * @max_beam_cells
    and @is_far_below_most(cells, reading)
    and cells.count(other => @is_far_below_most(cells, other)) <= 3
}

// For claims: the cell is dead, and next to one that no other outshines.
internal spec fn Mast.is_dead_by_peak(self, cells: [u16], cell: Int) -> Bool {
  0 <= cell < cells.size and @leaves_out(cells, cells[cell]) and any i in 0..cells.size {
    (i - cell).abs() == 1 and every other in cells { other <= cells[i] }
  }
}

// For claims: the cell is within half of the noise of the darkest that isn't left out.
internal spec fn Mast.is_dark(self, cells: [u16], cell: Int) -> Bool {
  0 <= cell < cells.size and every other in cells {
    cells[cell] <= other + @noise / 2 or @leaves_out(cells, other)
  }
}

// Takes the peak reading of each cell during one flash, from the bottom cell up.
internal fn Mast.read(self, at: Time, cells: [u16]) -> Reading {
  require cells.size == @cell_count

  claim if result is :beam(strike) { strike.at == at and -@top() <= strike.height <= @top() }

  // A dead cell beside the brightest may hide much of the beam, so such a flash gives no height.
  claim if result is :beam(_) {
    every cell in 0..cells.size { not @is_dead_by_peak(cells, cell) }
  }

  // A cell that's named is dead.
  claim if result is :dead_cell(cell) { cell < cells.size and @leaves_out(cells, cells[cell]) }

  // The height is among the lit cells, to a micrometer. So light on the upper cells is a high beam.
  claim if result is :beam(strike) {
    every cell in 0..cells.size {
      if every i in 0..cell { @is_dark(cells, i) } {
        2 * strike.height >= @twice_height_of(cell) - 1
      }
    }
  }

  claim if result is :beam(strike) {
    every cell in 0..cells.size {
      if every i in cell + 1..cells.size { @is_dark(cells, i) } {
        2 * strike.height <= @twice_height_of(cell) + 1
      }
    }
  }

  (darkest, peak) = extremes(cells)
  daylight = @daylight(cells, darkest, peak)
  contrast = Int(peak) - daylight
  if contrast <= @noise { return :too_faint }

  // The lit span runs from the lowest lit cell to the highest, so two beams at once are too wide.
  cutoff = daylight + max(contrast / 8, @noise / 2)
  var first = 0, last = cells.size - 1
  while first < last and cells[first] <= cutoff { first += 1 }
  while first < last and cells[last] <= cutoff { last -= 1 }
  if darkest < daylight and dead_cell_in_beam(cells, daylight, peak, first, last) is some(dead) {
    // Dead cells neither widen the span nor break it.
    span = cells[first..last + 1]
    has_gap = span.any(cell => daylight <= cell <= cutoff)
    if has_gap or span.count(cell => cell > cutoff) > @max_beam_cells { return :too_wide }
    return :dead_cell(dead)
  }

  prove every cell in 0..cells.size { not @is_dead_by_peak(cells, cell) }
  if last - first >= @max_beam_cells { return :too_wide }

  // Cells are weighed by their light above the cutoff, so that the centroid doesn't jump when one
  // joins the span.
  var weight = 0, moment = 0, brightness = 0
  for i in first..last + 1 {
    invariant weight * (2 * first - (@cell_count - 1))
      <= moment
      <= weight * (2 * last - (@cell_count - 1))
    invariant if i > first { cells[first] > cutoff and cells[i - 1] > cutoff }

    if cells[i] <= cutoff { return :too_wide }
    light = Int(cells[i] - cutoff)
    weight += light
    moment += light * (2 * i - (@cell_count - 1))  // In half cells from the middle.
    brightness += Int(cells[i] - daylight)
  }

  twice_height = moment * @cell_pitch_um / weight
  spec (lowest, highest) = (@twice_height_of(first), @twice_height_of(last))
  prove lowest <= twice_height <= highest
  prove not @is_dark(cells, first) and not @is_dark(cells, last)

  :beam(Strike {
    at,
    height: twice_height / 2,
    brightness,
    is_clipped: cells[0] == peak or cells[cells.size - 1] == peak,
  })
}

// The darkest reading but for the dead cells, so a cell is left out just if it reads less.
fn Mast.daylight(self, cells: [u16], darkest: u16, peak: u16) -> u16 {
  proved require cells.size == @cell_count and cells.has(darkest) and cells.has(peak)
  proved require every cell in cells { darkest <= cell <= peak }

  claim cells.has(result)
  claim every cell in cells { (cell < result) == @leaves_out(cells, cell) }

  // On a short mast, a beam may light most of the cells, and the rest would seem dead.
  if @cell_count <= 2 * @max_beam_cells or not @is_dead(cells, darkest) { return darkest }

  var daylight = peak, dead = 0
  for i, cell in cells {
    invariant cells.has(daylight) and not @is_far_below_most(cells, daylight)
    invariant dead <= 3 and dead == cells[..i].count(other => @is_far_below_most(cells, other))
    invariant every other in cells[..i] { other >= daylight or @is_far_below_most(cells, other) }

    if cell >= daylight { continue }
    if @is_dead(cells, cell) { dead += 1 } else { daylight = cell }
    if dead > max_dead_cells { return darkest }
  }

  daylight
}

simd fn Mast.is_dead(self, cells: [u16], reading: u16) -> Bool {
  claim result == @is_far_below_most(cells, reading)

  limit = reading.checked_add(@noise) else return false
  2 * cells.count(other => other > limit) > cells.size
}

// The lowest dead cell that's between the first and last lit ones, or next to a brightest one.
fn dead_cell_in_beam(cells: [u16], daylight: u16, peak: u16, first: Int, last: Int) -> CellNumber? {
  require cells.size <= 1024

  claim if result is some(i) { i < cells.size and cells[i] < daylight }
  claim if result is none {
    every i in 0..cells.size, j in 0..cells.size {
      if (i - j).abs() == 1 and cells[j] == peak { cells[i] >= daylight }
    }
  }

  for i, cell in cells {
    is_by_peak = cells.get(i - 1) == peak or cells.get(i + 1) == peak
    if cell < daylight and (first < i < last or is_by_peak) { return i }
  }

  none
}

simd fn extremes(cells: [u16]) -> (u16, u16) {
  require cells.size > 0

  claim cells.has(result.0) and cells.has(result.1)
  claim every cell in cells { result.0 <= cell <= result.1 }

  var darkest = cells[0], brightest = cells[0]
  for cell in cells {
    darkest = min(darkest, cell)
    brightest = max(brightest, cell)
  }

  (darkest, brightest)
}
