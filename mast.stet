// Finds where a beam struck the column of light cells, to a fraction of a cell.

must not panic

import ./units { Brightness, Height, Microns, Time }

pub type CellCount = Int where 3 <= it <= 1024
pub type CellPitch = Int where 1 <= it <= 100_000

pub data Mast {
  cell_count: CellCount = 32,
  // The distance between the centers of two neighboring cells.
  cell_pitch_um: CellPitch = 8_000,
  // The brightest cell has to exceed the darkest by more than this.
  noise: u16 = 100,
  // A flash that lights more cells than this is a lamp or a strobe, and not a laser.
  max_beam_cells: CellCount = 8,
}

// A flash that has the shape of a laser beam.
pub data Strike {
  at: Time,
  height: Height,
  brightness: Brightness,
  // An end cell was the brightest, so some of the beam missed the mast and it seems dimmer.
  is_clipped: Bool = false,
}

// Whether the strike is bright enough to be from a laser of the given brightness, and not too
// bright.
pub fn Strike.is_as_bright(self, laser: Brightness) -> Bool {
  @brightness <= 2 * laser and (2 * @brightness >= laser or @is_clipped)
}

pub type Reading = beam(Strike) | too_faint | too_wide

// The height of the top cell's center. The bottom cell's is as far below the middle.
pub fn Mast.top(self) -> Microns { (@cell_count - 1) * @cell_pitch_um / 2 }

// For claims: twice the height of a cell's center, which is a whole number.
internal spec fn Mast.twice_height_of(self, cell: Int) -> Int {
  (2 * cell - (@cell_count - 1)) * @cell_pitch_um
}

// For claims: more than half of the cells exceed this reading by more than the noise.
spec fn Mast.is_far_below_most(self, cells: [u16], reading: u16) -> Bool {
  2 * cells.count(other => other > reading + @noise) > cells.size
}

// For claims: a cell with this reading is dead, and the flash is one whose dead cells are left out.
internal spec fn Mast.leaves_out(self, cells: [u16], reading: u16) -> Bool {
  @cell_count > 2 * @max_beam_cells
    and @is_far_below_most(cells, reading)
    and cells.count(other => @is_far_below_most(cells, other)) <= 3
}

// For claims: the cell is dead, and next to one that no other outshines.
internal spec fn Mast.is_dead_by_peak(self, cells: [u16], cell: Int) -> Bool {
  0 <= cell < cells.size and @leaves_out(cells, cells[cell]) and any i in 0..cells.size {
    (i - cell).abs() == 1 and every other in cells { other <= cells[i] }
  }
}

// For claims: the cell is within half of the noise of the darkest.
internal spec fn Mast.is_dark(self, cells: [u16], cell: Int) -> Bool {
  0 <= cell < cells.size and every other in cells { cells[cell] <= other + @noise / 2 }
}

// Takes the peak reading of each cell during one flash, from the bottom cell up.
internal fn Mast.read(self, at: Time, cells: [u16]) -> Reading {
  require cells.size == @cell_count

  claim if result is :beam(strike) { strike.at == at and -@top() <= strike.height <= @top() }

  // A dead cell beside the brightest may hide much of the beam, so such a flash gives no height.
  claim if result is :beam(_) {
    every cell in 0..cells.size { not @is_dead_by_peak(cells, cell) }
  }

  // The height is among the lit cells, to a micrometer. So light on the upper cells is a high beam.
  claim if result is :beam(strike) {
    every cell in 0..cells.size {
      if every i in 0..cell { @is_dark(cells, i) } {
        2 * strike.height >= @twice_height_of(cell) - 1
      }
    }
  }

  claim if result is :beam(strike) {
    every cell in 0..cells.size {
      if every i in cell + 1..cells.size { @is_dark(cells, i) } {
        2 * strike.height <= @twice_height_of(cell) + 1
      }
    }
  }

  (daylight, peak) = extremes(cells)
  contrast = peak - daylight
  if contrast <= @noise { return :too_faint }

  // The lit span runs from the lowest lit cell to the highest, so two beams at once are too wide.
  cutoff = daylight + max(contrast / 8, @noise / 2)
  var first = 0, last = cells.size - 1
  while first < last and cells[first] <= cutoff { first += 1 }
  while first < last and cells[last] <= cutoff { last -= 1 }
  if last - first >= @max_beam_cells { return :too_wide }

  // Cells are weighed by their light above the cutoff, so that the centroid doesn't jump when one
  // joins the span.
  var weight = 0, moment = 0, brightness = 0
  for i in first..last + 1 {
    invariant weight * (2 * first - (@cell_count - 1))
      <= moment
      <= weight * (2 * last - (@cell_count - 1))
    invariant if i > first { cells[first] > cutoff and cells[i - 1] > cutoff }

    if cells[i] <= cutoff { return :too_wide }
    light = Int(cells[i] - cutoff)
    weight += light
    moment += light * (2 * i - (@cell_count - 1))  // In half cells from the middle.
    brightness += Int(cells[i] - daylight)
  }

  twice_height = moment * @cell_pitch_um / weight
  spec (lowest, highest) = (@twice_height_of(first), @twice_height_of(last))
  prove lowest <= twice_height <= highest
  prove not @is_dark(cells, first) and not @is_dark(cells, last)

  :beam(Strike {
    at,
    height: twice_height / 2,
    brightness,
    is_clipped: cells[0] == peak or cells[cells.size - 1] == peak,
  })
}

simd fn extremes(cells: [u16]) -> (u16, u16) {
  require cells.size > 0

  claim result.0 <= result.1 and cells.has(result.0)

  var darkest = cells[0], brightest = cells[0]
  for cell in cells {
    darkest = min(darkest, cell)
    brightest = max(brightest, cell)
  }

  (darkest, brightest)
}
