// The spec's three rules, tried from outside on a driver that's locked and moving the blade.

import laserblade { Driver }
import ./rig { tuned }

type Cell = Int where 0 <= it < 32
type OffBeat = Int where 1_500 < it < 98_500

// Where the laser strikes in one rotation, if it does, and the stray flashes that follow it.
data Rotation { strike: Cell?, strays: List<(OffBeat, Cell)> }

fn beam_on(cell: Cell) -> [u16; 32] {
  var cells = [u16(0); 32]
  cells[cell] = 3_000
  cells
}

test "strays change no current, one coil is on at most, and misses close the valves" (
  rotations: List<Rotation>,
) {
  var quiet = Driver(tuned), pestered = Driver(tuned), last_strike = 0
  for turn, rotation in List.filled(6, Rotation { strike: 18, strays: [] }) + rotations {
    start = turn * 100_000
    if rotation.strike is some(cell) {
      expect quiet.flash(start, beam_on(cell)) == pestered.flash(start, beam_on(cell))
      last_strike = start
    }

    for now in start + 2_000..=start + 100_000 by 2_000 {
      for (delay, cell) in rotation.strays {
        if now - 2_000 < start + delay <= now {
          expect pestered.flash(start + delay, beam_on(cell)) == :outside_window
        }
      }

      currents = pestered.tick(now)
      expect currents == quiet.tick(now)
      expect currents.raise_ma == 0 or currents.lower_ma == 0
      expect currents.are_off() or now - last_strike <= 301_500
      if turn == 5 { expect currents.raise_ma > 0 }

      // Once the beam is lost there's no window, and the search looks at every flash.
      if quiet.status() is :lost(_) { return }
    }
  }
}
