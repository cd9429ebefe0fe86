// Grades a simulated lot, and charts the blade against the machine's pitching.

import laserblade { Config, Currents, Driver, Status }
import laserblade/site { Site }

const chart_mm = 50.0
const chart_columns = 41

table Scene | seconds: Int | caption: Str {
  parked    | 24           | "Parked, with a window's reflection, a beacon and a strobe in sight"
  driving   | 12           | "Driving over uneven ground"
  blocked   | 2            | "A truck passes in front of the laser"
  clear     | 3            | "The truck has gone"
  sinking   | 2            | "The machine stops in a soft patch, and sinks"
  lifted    | 3            | "The operator lifts the blade back into the beam"
}

fn set_scene(edit lot: Site, scene: Scene) {
  lot.is_driving = scene is :driving | :blocked | :clear
  lot.laser.dropout = if scene is :blocked { 1.0 } else { 0.0 }
  if scene is :lifted { lot.lift_mm = -90.0 - lot.pitch_mm() }
}

fn describe(status: Status) -> Text {
  match status {
    :searching => "searching"
    :learning => "learning"
    :grading => "grading"
    :manual => "manual"
    :lost(:over_top) => "lost over the top"
    :lost(:under_bottom) => "lost under the bottom"
    :lost(:vanished) => "lost in mid-mast"
    :faulty(:no_flow(valve)) => "no oil from {valve}"
    :faulty(:reversed(valve)) => "{valve} is reversed"
  }
}

fn chart(lot: Site) -> Text {
  var columns = List.filled(chart_columns, " ")
  for (height_mm, mark) in [(0.0, "|"), (lot.pitch_mm(), "."), (lot.blade_mm(), "#")] {
    column = (height_mm / chart_mm + 1.0) * F64(chart_columns - 1) / 2.0
    columns[column.round().to_int_clamped(0, chart_columns - 1)] = mark
  }

  columns.join("")
}

fn print_row(lot: Site, driver: Driver, currents: Currents) {
  time = (F64(lot.now) / 1e6).to_fixed(1)
  numbers = [time, "{currents.raise_ma}", "{currents.lower_ma}", lot.blade_mm().to_fixed(1)]
  figures = numbers.map(number => number.pad_start(7)).join("")
  Console.print("{figures}  {chart(lot)}  {describe(driver.status())}")
}

fn main() {
  var driver = Driver(Config {}), lot = Site(seed: 1)
  Console.print("   time  raise  lower  blade  # is the blade, and . is where pitching")
  Console.print(
    "      s     mA     mA     mm  alone would put it, from -{chart_mm} to {chart_mm} mm"
  )
  for scene in Scene.all {
    Console.print("\n{scene.caption}")
    set_scene(edit lot, scene)
    row_ms = if scene is :parked { 1_500 } else { 500 }
    for ms in 1..=1_000 * scene.seconds {
      // This is all the wiring that a driver needs.
      currents = driver.tick(lot.now)
      for flash in lot.step(currents.raise_ma, currents.lower_ma) {
        _ = driver.flash(flash.at, flash.cells)
      }

      if scene is :sinking and ms <= 400 { lot.lift_mm -= 0.7 }
      if ms % row_ms == 0 { print_row(lot, driver, currents) }
    }
  }

  if driver.period_us() is some(period) {
    Console.print("\nThe period was measured as {period} us, and is really {lot.laser.period_us}.")
  }

  if driver.thresholds() is some(learned) {
    Console.print(
      "Raise was learned as {learned.raise_ma} mA, and is really {lot.raise.threshold_ma}."
    )
    Console.print(
      "Lower was learned as {learned.lower_ma} mA, and is really {lot.lower.threshold_ma}."
    )
  }
}
