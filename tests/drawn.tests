// Tries a rule on scenes that are drawn at random.
//
// Some scenes have a coincidence that docs/limits.md gives as a limit. The rule has to hold in
// every scene without one, and in nearly all the rest. Which kind a scene is depends on its lamps
// alone, so a test says the same whatever its seeds are.

import random
import ./scene { Lamp, never_again }

const seeds = (0, 2_000)

// Whether a scene kept a rule, and whether docs/limits.md promises that it does.
pub data Check { is_kept: Bool, is_promised: Bool = true }

// A rule that's promised until a scene's first coincidence.
pub fn kept_until(broken_at: Int?, coincidence_at: Int?) -> Check {
  is_promised = coincidence_at is none or (broken_at else never_again) < (coincidence_at else 0)
  Check { is_kept: broken_at is none, is_promised }
}

// `draw` returns no checks for a scene that says nothing of its rule. At least `clear_percent` of
// the scenes must have no coincidence, so that a limit can't grow to excuse them all. At most
// `broken_permille` may break the rule, which is far enough above the true rate to hold for any run
// of seeds. Scenes that are slow to run can be drawn for just `one_in` so many of the usual number.
pub fn expect_of_scenes<E>(
  clear_percent: Int,
  broken_permille: Int,
  draw: fn(edit random.Rng) -> List<Check> fails E,
  one_in: Int = 1,
) {
  (first, count) = (seeds.0, seeds.1.ceil_div(one_in))
  var seeds_that_broke_a_promise = List<Int>(), clear = 0, broken = 0
  for seed in first..first + count {
    var rng = random.new(seed)
    checks = draw(edit rng)
    if checks.any(check => check.is_promised and not check.is_kept) {
      seeds_that_broke_a_promise.push(seed)
    }

    clear += Int(not checks.is_empty() and checks.all(check => check.is_promised))
    broken += Int(checks.any(check => not check.is_kept))
  }

  expect seeds_that_broke_a_promise == []
  expect 100 * clear >= clear_percent * count
  expect 1_000 * broken <= broken_permille * count
}

// A cell that's more than 15 mm from ours, among so many on each side. By default that's all but
// the end cells.
pub fn other_cell(edit rng: random.Rng, each_side: Int = 13) -> Int {
  if rng.chance(0.5) { 18 + rng.below(each_side) } else { 13 - rng.below(each_side) }
}

// One strike of a light that's made of a series of lamps.
pub data Sighting { at: Int, cell: Int, reading: Int, period: Int }

pub fn sightings(light: [Lamp]) -> List<Sighting> {
  light.flat_map(lamp => lamp.times().map(at => {
    Sighting { at, cell: lamp.cells[0], reading: Int(lamp.reading), period: lamp.period }
  }))
}

// How far a time is from the beat of a laser that has the default timing.
pub fn off_beat(at: Int) -> Int { ((at + 50_000).floor_mod(100_000) - 50_000).abs() }
