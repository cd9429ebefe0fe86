// Runs a ten-hour shift on the simulated site, and then times the driver alone on what it saw.

import laserblade { Config, Driver, Laser }
import laserblade/site { Flash, Site }

const shift_ticks = 10 * 3_600 * 1_000
const crowd_flashes = 200_000

// The machine drives off once the valves are known, into dust that hides one strike in fifty.
fn record_shift() -> List<Flash> {
  var driver = Driver(Config {}), lot = Site(seed: 1), flashes = List<Flash>()
  var graded = 0, squares = 0.0, near_grade = 0, worst_mm = 0.0
  for _ in 0..shift_ticks {
    currents = driver.tick(lot.now)
    for flash in lot.step(currents.raise_ma, currents.lower_ma) {
      _ = driver.flash(flash.at, flash.cells)
      flashes.push(flash)
    }

    if driver.status() is not :grading { continue }
    lot.is_driving = true
    lot.laser.dropout = 0.02
    error_mm = lot.blade_mm().abs()
    graded += 1
    squares += error_mm * error_mm
    near_grade += Int(error_mm <= 10.0)
    worst_mm = max(worst_mm, error_mm)
  }

  Console.print("grading for {percent(graded, shift_ticks)} of ten hours")
  Console.print("within 10 mm of grade for {percent(near_grade, graded)} of that")
  Console.print(
    "error: {(squares / F64(graded)).sqrt().to_fixed(1)} mm RMS, {worst_mm.to_fixed(1)} mm at worst"
  )
  flashes
}

fn percent(part: Int, whole: Int) -> Text { "{(100.0 * F64(part) / F64(whole)).to_fixed(2)}%" }

fn time_shift(flashes: [Flash]) {
  var driver = Driver(Config {}), next = 0, total_ma = 0
  start = Clock.monotonic()
  for now in 0..shift_ticks * site.step_us by site.step_us {
    while next < flashes.size and flashes[next].at <= now {
      _ = driver.flash(flashes[next].at, flashes[next].cells)
      next += 1
    }

    currents = driver.tick(now)
    total_ma += currents.raise_ma + currents.lower_ma
  }

  elapsed = Clock.monotonic() - start
  Console.print(
    "{shift_ticks} ticks and {next} flashes in {elapsed} (mean {total_ma / shift_ticks} mA)"
  )
}

// A hard case for the search: its history is full of lasers that could each be the site's.
fn time_crowded_search() {
  var driver = Driver(Config { laser: Laser { max_mast_speed_mm_s: 10 } }), ambiguous = 0
  start = Clock.monotonic()
  for i in 0..crowd_flashes {
    var cells = [u16(0); 32]
    cells[1 + i % 15 * 2] = 3_000
    ambiguous += Int(driver.flash(i * 100_000 / 15, cells) is :ambiguous)
  }

  each_flash = (Clock.monotonic() - start) / crowd_flashes
  Console.print("searching among 15 lasers: {each_flash} a flash ({ambiguous} ambiguous)")
}

fn main() {
  time_shift(record_shift())
  time_crowded_search()
}
