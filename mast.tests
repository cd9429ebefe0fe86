const small = Mast { cell_count: 7, cell_pitch_um: 10_000, max_beam_cells: 3 }

fn strike_of(mast: Mast, cells: [u16]) -> Strike {
  :beam(strike) = mast.read(0, cells) else panic("no beam in {cells}")
  strike
}

test "heights, worked by hand" {
  expect strike_of(small, [0, 0, 0, 800, 0, 0, 0]).height == 0
  expect strike_of(small, [0, 0, 0, 800, 800, 0, 0]).height == 5_000

  // The cutoff is 100, so the weights are 700 and 300.
  expect strike_of(small, [0, 800, 400, 0, 0, 0, 0]).height == -17_000
}

test "daylight changes neither height nor brightness" {
  expected = Strike { at: 0, height: -17_000, brightness: 1_200 }
  expect strike_of(small, [900, 1_700, 1_300, 900, 900, 900, 900]) == expected
}

test "a beam on an end cell is clipped" {
  expect strike_of(small, [800, 200, 0, 0, 0, 0, 0]).is_clipped
  expect strike_of(small, [0, 0, 0, 0, 0, 200, 800]).is_clipped
  expect not strike_of(small, [200, 800, 0, 0, 0, 0, 0]).is_clipped
}

test "noise, a strobe and two beams at once aren't strikes" {
  expect small.read(0, [10, 40, 110, 20, 10, 30, 10]) == :too_faint
  expect small.read(0, [4_095; 7]) == :too_faint
  expect Mast { ..small, cell_count: 8 }.read(0, [0, 900, 900, 900, 900, 0, 0, 0]) == :too_wide
  expect small.read(0, [900, 0, 0, 0, 0, 0, 900]) == :too_wide
  expect small.read(0, [0, 900, 0, 900, 0, 0, 0]) == :too_wide

  // A strobe that leaves only three cells dark looks like daylight on a mast with three dead.
  expect small.read(0, [0, 900, 900, 900, 900, 0, 0]) == :too_faint
}

fn distance_um(cell: Int, height: Int) -> Int { (cell * 8_000 - 124_000 - height).abs() }

fn round_beam(height: Int, peak: F64, daylight: F64 = 200.0) -> List<u16> {
  List.filled_by(32, i => {
    distance = F64(distance_um(i, height)) / 5_000.0
    u16((daylight + peak * (-distance * distance / 2.0).exp()).to_int_clamped(0, 65_535))
  })
}

test "a round beam is placed within 0.5 mm on cells 8 mm apart" {
  peak = each(600.0, 2_400.0, 60_000.0)
  for height in -112_000..=112_000 by 250 {
    expect (strike_of(Mast {}, round_beam(height, peak)).height - height).abs() <= 500
  }
}

type Cell = Int where 0 <= it < 32
type Mud = List<(Cell, u8)> where it.size <= 3

test "up to three muddy cells never put a round beam out, and only stop one that's beside them" (
  mud: Mud,
) {
  (peak, daylight) = (each(600.0, 2_400.0, 60_000.0), each(360.0, 4_000.0))
  for height in -112_000..=112_000 by 1_000 {
    clean = round_beam(height, peak, daylight)
    var cells = copy clean
    for (cell, reading) in mud { cells[cell] = reading }
    if Mast {}.read(0, cells) is :beam(strike) {
      expect strike == strike_of(Mast {}, clean)
    } else {
      expect mud.any(((cell, _)) => distance_um(cell, height) <= 12_000)
    }
  }
}

test "the largest mast, with all cells but one at full scale" {
  mast = Mast { cell_count: 1_024, cell_pitch_um: 100_000, max_beam_cells: 1_024 }
  var cells = List.filled(1_024, u16(65_535))
  cells[0] = 0
  expect strike_of(mast, cells).height == 50_000
}

test "dead cells, worked by hand" {
  mast = Mast { cell_count: 11, cell_pitch_um: 10_000, max_beam_cells: 4 }
  expect mast.read(0, [0, 500, 500, 500, 900, 0, 900, 500, 500, 500, 500]) == :dead_cell(5)
  expect mast.read(0, [500, 500, 500, 0, 0, 900, 0, 500, 500, 500, 500]) == :dead_cell(4)
  expect mast.read(0, [0, 900, 500, 500, 500, 500, 500, 500, 500, 500, 500]) == :dead_cell(0)
  expect mast.read(0, [500, 500, 500, 900, 700, 0, 700, 700, 500, 500, 500]) == :dead_cell(5)
  expect mast.read(0, [500, 500, 700, 900, 700, 0, 700, 700, 500, 500, 500]) == :too_wide
  expect mast.read(0, [500, 500, 500, 900, 0, 500, 900, 500, 500, 500, 500]) == :too_wide
  expect mast.read(0, [500, 500, 500, 600, 0, 500, 500, 500, 500, 500, 500]) == :too_faint

  // Beside a lit cell that isn't the brightest, it's only left out. The weights are 350 and 150.
  expect strike_of(mast, [500, 500, 500, 500, 500, 900, 700, 0, 500, 500, 500]).height == 3_000

  // It has to be more than the noise below the rest.
  expect mast.read(0, [100, 100, 100, 100, 100, 900, 0, 100, 100, 100, 100]) is :beam(_)
  expect mast.read(0, [101, 101, 101, 101, 101, 900, 0, 101, 101, 101, 101]) == :dead_cell(6)
}

test "no cell is dead on a mast that a beam may light half of" {
  cells: [u16; 8] = [500, 500, 500, 900, 500, 500, 500, 0]
  expect Mast { cell_count: 8, max_beam_cells: 3 }.read(0, cells) is :beam(_)
  expect Mast { cell_count: 8, max_beam_cells: 4 }.read(0, cells) == :too_wide
}

type PlainReading = height(F64) | refused(Reading)

fn plain_dead_cells(mast: Mast, cells: [u16]) -> List<Int> {
  dead = List.filled_by(cells.size, i => i).filter(i => {
    2 * cells.count(other => Int(other) - cells[i] > mast.noise) > cells.size
  })

  if dead.size > 3 or cells.size <= 2 * mast.max_beam_cells { [] } else { dead }
}

// The centroid in floating point, if the lit cells are one short run of those that aren't dead.
fn plain_reading(mast: Mast, cells: [u16]) -> PlainReading {
  dead = plain_dead_cells(mast, cells)
  rest = List.filled_by(cells.size, i => i).filter(i => not dead.has(i))
  readings = rest.map(i => Int(cells[i])).sorted()
  (daylight, peak) = (readings[0], readings[readings.size - 1])
  if peak - daylight <= mast.noise { return :refused(:too_faint) }

  cutoff = daylight + max((peak - daylight) / 8, Int(mast.noise) / 2)
  lit = rest.filter(i => cells[i] > cutoff)
  (lowest, highest) = (lit[0], lit[lit.size - 1])
  if lit.size > mast.max_beam_cells or rest.filter(i => lowest <= i <= highest) != lit {
    return :refused(:too_wide)
  }

  for cell in dead {
    if lowest < cell < highest or lit.any(i => cells[i] == peak and (i - cell).abs() == 1) {
      return :refused(:dead_cell(cell))
    }
  }

  center = F64(lit.sum(i => i * (cells[i] - cutoff))) / F64(lit.sum(i => cells[i] - cutoff))
  :height((center - F64(cells.size - 1) / 2.0) * F64(mast.cell_pitch_um))
}

fn expect_plain_reading(mast: Mast, cells: [u16]) {
  match plain_reading(mast, cells) {
    :height(height) => expect (F64(strike_of(mast, cells).height) - height).abs() < 1.001
    :refused(reading) => expect mast.read(0, cells) == reading
  }
}

test "fixed point agrees with a plain version in floats" (beam: [u16; 4], background: [u8; 7]) {
  for offset in 0..4 {
    var cells = background.map(light => u16(light))
    cells[offset..offset + 4].copy_from(beam)
    expect_plain_reading(small, cells)
  }
}

test "fixed point agrees with floats for every mix of dead, dark, lit and brightest cells" {
  mast = Mast { cell_count: 8, max_beam_cells: each(3, 4) }
  readings: [u16; 4] = [0, 500, 700, 900]
  for mix in 0..4.pow(8) {
    expect_plain_reading(mast, List.filled_by(8, i => readings[mix / 4.pow(i) % 4]))
  }
}
