// The spec's three rules, tried from outside on a driver that's locked and moving the blade.

import laserblade { Driver }
import ./drawn { off_beat }
import ./rig { tuned }

type Cell = Int where 0 <= it < 32
type OffBeat = Int where 1_500 < it < 98_500
type Strays = List<(OffBeat, Cell)>

// Where the laser strikes in one rotation, if it does, and the stray flashes that follow it.
data Rotation { strike: Cell?, strays: Strays }

// After a block, the laser comes back on a new beat, and is steady for long enough to steer. The
// strays come in each of those rotations, and in those of the block that ends the spell.
data Spell { delay: OffBeat, strays: Strays, rotations: List<Rotation>, is_search_asked: Bool }

type Spells = List<Spell> where it.size <= 3

// Only one of these is shown the strays.
data Pair {
  quiet: Driver,
  pestered: Driver,
  start: Int = 0,
  last_strike: Int = 0,
  stray_times: List<Int> = [],
  strikes_while_lost: List<Int> = [],
}

// A strike was taken for a neighbor's, so the two drivers have rightly parted.
type PassedOver {}

// Whether three strays were evenly spaced, and their light may be due on our beat. One that keeps
// just the same place in each rotation can only be if the beat has moved there.
fn Pair.may_have_neighbor(self) -> Bool {
  times = @stray_times
  times.any(first => times.any(second => {
    second - first > 3_000
      and times.any(third => (first + third - 2 * second).abs() <= 375)
      and (off_beat(second - first) > 0
        or times.any(at => 0 < off_beat(at - first) <= 2_000)
        or off_beat(@start - first) <= 1_000
        or @may_have_joined(first))
  }))
}

// A neighbor is a stranger after a loss, and its trail goes on through any strike on its timing.
// That's within a window, and up to 2.1 ms more by the end of a gap.
fn Pair.may_have_joined(self, stray: Int) -> Bool {
  @pestered.status() is :lost(_)
    and @strikes_while_lost.any(at => at > stray and off_beat(at - stray) <= 3_600)
}

fn beam_on(cell: Cell) -> [u16; 32] {
  var cells = [u16(0); 32]
  cells[cell] = 3_000
  cells
}

// Returns whether the raise valve was open throughout.
fn Pair.turn(edit self, rotation: Rotation) -> Bool {
  if rotation.strike is some(cell) {
    if @pestered.status() is :lost(_) { @strikes_while_lost.push(@start) }
    verdict = @pestered.flash(@start, beam_on(cell))
    if verdict != @quiet.flash(@start, beam_on(cell)) {
      expect verdict == if @pestered.status() is :lost(_) { :noted } else { :unlike_laser }
      expect @may_have_neighbor()
      fail PassedOver {}
    }

    @last_strike = @start
  }

  var is_raising = true
  for now in @start + 2_000..=@start + 100_000 by 2_000 {
    for (delay, cell) in rotation.strays {
      // Without a lock there's no window, and the search looks at every flash.
      if now - 2_000 < @start + delay <= now and @quiet.status() is :grading {
        expect @pestered.flash(@start + delay, beam_on(cell)) == :outside_window
        @stray_times.push(@start + delay)
      }
    }

    currents = @pestered.tick(now)
    expect currents == @quiet.tick(now) and @pestered.status() == @quiet.status()
    expect currents.raise_ma == 0 or currents.lower_ma == 0
    expect currents.are_off() or now - @last_strike <= 301_500
    if currents.raise_ma == 0 { is_raising = false }
  }

  @start += 100_000
  is_raising
}

fn Pair.run(edit self, spell: Spell) {
  @start += spell.delay
  if spell.is_search_asked {
    @quiet.search_again()
    @pestered.search_again()
  }

  for turn in 0..6 {
    is_raising = @turn(Rotation { strike: 18, strays: spell.strays })
    expect is_raising == (turn == 5)
  }

  for rotation in spell.rotations { _ = @turn(rotation) }
  for _ in 0..8 { _ = @turn(Rotation { strike: none, strays: spell.strays }) }
  expect @pestered.status() is :lost(_)
}

test "strays change no current, one coil is on at most, and misses close the valves, in every lock" (
  first: Spell,
  second: Spell,
  later: Spells,
) {
  var pair = Pair { quiet: Driver(tuned), pestered: Driver(tuned) }
  for spell in [first, second] + later {
    pair.run(spell) catch PassedOver(_) { return }
  }
}
