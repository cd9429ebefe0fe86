const small = Mast { cell_count: 7, cell_pitch_um: 10_000, max_beam_cells: 3 }

fn strike_of(mast: Mast, cells: [u16]) -> Strike {
  :beam(strike) = mast.read(0, cells) else panic("no beam in {cells}")
  strike
}

test "heights, worked by hand" {
  expect strike_of(small, [0, 0, 0, 800, 0, 0, 0]).height == 0
  expect strike_of(small, [0, 0, 0, 800, 800, 0, 0]).height == 5_000

  // The cutoff is 100, so the weights are 700 and 300.
  expect strike_of(small, [0, 800, 400, 0, 0, 0, 0]).height == -17_000
}

test "daylight changes neither height nor brightness" {
  expected = Strike { at: 0, height: -17_000, brightness: 1_200 }
  expect strike_of(small, [900, 1_700, 1_300, 900, 900, 900, 900]) == expected
}

test "a beam on an end cell is clipped" {
  expect strike_of(small, [800, 200, 0, 0, 0, 0, 0]).is_clipped
  expect strike_of(small, [0, 0, 0, 0, 0, 200, 800]).is_clipped
  expect not strike_of(small, [200, 800, 0, 0, 0, 0, 0]).is_clipped
}

test "noise, a strobe and two beams at once aren't strikes" {
  expect small.read(0, [10, 40, 110, 20, 10, 30, 10]) == :too_faint
  expect small.read(0, [4_095; 7]) == :too_faint
  expect small.read(0, [0, 900, 900, 900, 900, 0, 0]) == :too_wide
  expect small.read(0, [900, 0, 0, 0, 0, 0, 900]) == :too_wide
  expect small.read(0, [0, 900, 0, 900, 0, 0, 0]) == :too_wide
}

fn distance_um(cell: Int, height: Int) -> Int { (cell * 8_000 - 124_000 - height).abs() }

fn round_beam(height: Int, peak: F64, daylight: F64 = 200.0) -> List<u16> {
  List.filled_by(32, i => {
    distance = F64(distance_um(i, height)) / 5_000.0
    u16((daylight + peak * (-distance * distance / 2.0).exp()).to_int_clamped(0, 65_535))
  })
}

test "a round beam is placed within 0.5 mm on cells 8 mm apart" {
  peak = each(600.0, 2_400.0, 60_000.0)
  for height in -112_000..=112_000 by 250 {
    expect (strike_of(Mast {}, round_beam(height, peak)).height - height).abs() <= 500
  }
}

type Cell = Int where 0 <= it < 32
type Mud = List<(Cell, u8)> where it.size <= 3

test "up to three muddy cells never put a round beam out, and only stop one that's beside them" (
  mud: Mud,
) {
  (peak, daylight) = (each(600.0, 2_400.0, 60_000.0), each(360.0, 4_000.0))
  for height in -112_000..=112_000 by 1_000 {
    clean = round_beam(height, peak, daylight)
    var cells = copy clean
    for (cell, reading) in mud { cells[cell] = reading }
    if Mast {}.read(0, cells) is :beam(strike) {
      expect strike == strike_of(Mast {}, clean)
    } else {
      expect mud.any(((cell, _)) => distance_um(cell, height) <= 12_000)
    }
  }
}

test "the largest mast, with all cells but one at full scale" {
  mast = Mast { cell_count: 1_024, cell_pitch_um: 100_000, max_beam_cells: 1_024 }
  var cells = List.filled(1_024, u16(65_535))
  cells[0] = 0
  expect strike_of(mast, cells).height == 50_000
}

// The centroid in floating point, or none unless the lit cells are one short run.
fn plain_height(mast: Mast, cells: [u16]) -> F64? {
  daylight = Int(try cells.min())
  contrast = Int(try cells.max()) - daylight
  if contrast <= mast.noise { return none }
  cutoff = daylight + max(contrast / 8, Int(mast.noise) / 2)
  lit = List.filled_by(cells.size, i => i).filter(i => cells[i] > cutoff)
  if lit.size > mast.max_beam_cells or lit[lit.size - 1] - lit[0] >= lit.size { return none }
  center = F64(lit.sum(i => i * (cells[i] - cutoff))) / F64(lit.sum(i => cells[i] - cutoff))
  (center - F64(cells.size - 1) / 2.0) * F64(mast.cell_pitch_um)
}

test "fixed point agrees with a plain version in floats" (beam: [u16; 4], background: [u8; 7]) {
  for offset in 0..4 {
    var cells = background.map(light => u16(light))
    cells[offset..offset + 4].copy_from(beam)
    if plain_height(small, cells) is some(height) {
      expect (F64(strike_of(small, cells).height) - height).abs() < 1.001
    } else {
      expect small.read(0, cells) is not :beam(_)
    }
  }
}
