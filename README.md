# laserblade
laserblade is a Stet package that holds a grading blade at the height of a rotating laser. It's for the program
that runs a machine such as a box blade or a small dozer.

The laser's beam sweeps past a mast of light cells on the blade, about ten times a second. Your program gives
the driver each flash that the mast sees, and the driver returns the currents for two hydraulic valves, which
raise and lower the blade. It picks our laser out from reflections and other crews' beacons, learns how much
current each valve needs before oil flows, and adds a small tremor so that the valves don't stick. The operator
can take over with a lever at any time.

The driver uses only whole numbers (micrometers, microseconds and milliamps), and has no I/O of its own. It has
only ever run in simulation.

## Grading a lot
To watch it grade a simulated lot, run this in the package's folder:

    stet run demo/main.stet

To use it in a program of your own, make a project and add the package, where PATH is the package's folder:

    stet new lot tool empty
    cd lot
    stet add PATH earthworks/laserblade

Put this in src/main.stet. It grades the package's simulated site for a minute. On a machine, you would put your
own clock, coils and cells in the site's place.

```stet
import earthworks/laserblade { Config, Driver, Laser }
import earthworks/laserblade/site { Site }

fn main() {
  var driver = Driver(Config { laser: Laser { rpm: 600, min_brightness: 2_000 } })
  var lot = Site(seed: 1)
  for _ in 0..60_000 {
    currents = driver.tick(lot.now)
    for flash in lot.step(currents.raise_ma, currents.lower_ma) {
      _ = driver.flash(flash.at, flash.cells)
    }

    // The machine stands still until the valves are learned.
    lot.is_driving = driver.status() is :grading
  }

  Console.print("{driver.status()}, {lot.blade_mm().to_fixed(1)} mm from grade")
}
```

`stet run src/main.stet` then prints:

    grading, -4.6 mm from grade

The driver first searches for the laser's flashes. Once it has found them it has a *lock*, and expects each one
in a short *window* of time, a rotation after the last. It then learns the valves, and starts to grade. The
settings and their defaults are at the top of laserblade.stet, mast.stet, laser.stet, coils.stet and steering.stet.

## On a real machine
- **Tick about every millisecond,** and report each flash before the next tick. Only a tick can close
  the valves, so keep a hardware watchdog on the coils.
- **Check that your clock runs.** If it sticks, an open valve stays open, in either mode, and a watchdog
  on the ticks won't notice.
- **Make half of the tremor's period a whole number of ticks,** or it's slower than `tremor_hz`. With
  1 ms ticks, 120 gives 100 Hz, 200 gives 166 and 400 gives 250.
- **Stand still while the status is `:learning`,** with the blade free to move. From near grade it
  takes about 20 seconds, and moves the blade about a centimeter each way. A mast that shakes by 1 mm, as
  from an idling engine, stays `:learning` with nothing to say why. At 0.7 mm it mostly takes minutes.
- **Set `min_brightness` above any reflection.** One that's seen alone, before the first lock, looks
  just like the laser. With the default, a start 150 mm below grade locks onto the simulated reflection,
  and cuts 56 mm too deep. Brightness is the sum of the lit cells' readings, less daylight.
- **Lower `ma_per_mm` for a slow laser or fast valves,** or the blade will hunt. With the default, the
  simulated blade swings 50 mm each way at 200 rpm, with the status `:grading`. It leaves the beam if its
  valves are four times as fast. The driver learns where each valve opens, but not how fast it is.
- **Clean the cell that `flash` names** with `:dead_cell(n)`. Cells are numbered from 0 at the bottom.
- **Try the lever in manual after you couple the hoses,** or call `learn_again` near grade. With saved
  thresholds, the driver can't tell that they're crossed, and drives the blade off the beam.
- **Read [docs/limits.md](docs/limits.md).** It lists the known cases in which the driver follows the wrong
  light, or stops work with our laser in sight.

## What's proved, and what's only tested
The compiler proves these rules for any calls, and any settings that the driver accepts:

- The raise and lower coils are never energized together, and both are off for the changeover time before a
  reversal. Neither gets more than `max_ma`.
- In auto, a coil is only energized soon after a flash that was accepted inside a window. After the flash that
  makes a lock, each one that the driver uses came inside its window.
- While the driver is grading, a beam that's above grade and staying there can only open the valve that raises
  the blade, and one that's below can only open the other. Which is which goes by the `crossed` setting.
- After `max_missed` rotations with no accepted flash, the driver reports the beam as lost, and in auto closes
  the valves.
- In manual, a valve is only open if the lever's latest report pushed that way, within the last 100 ms. The
  driver never goes back to auto unasked.
- `flash`, `tick` and `set_lever` never panic, allocate or loop forever.

In those rules, "the beam" is whichever light the driver is following, and the times are the ones that you pass
in. The rest is only tested, with made-up flashes and the simulated site:

- The driver finds our laser, and not a reflection or a beacon.
- It keeps to our laser as other lights cross it, and takes it up again after something has blocked it.
- When the beam leaves the mast, the end that the driver names is the one that our laser really left by.
- The driver places the beam on the mast to 0.5 mm, and the blade holds grade.
- Learning finishes, and its thresholds are right to 10 mA, or to 20 in dust and 30 if the blade creeps.

[docs/proofs.md](docs/proofs.md) gives every proved rule with its conditions, and says how the tests are drawn.
To check them all, run `stet prove --thorough` and `stet test --thorough`.

## How it tells our laser from other lights
A flash that has the shape of a laser beam is a *strike*, and a lock takes five or more that are evenly spaced.
Our laser's *beat* is where its windows would go on falling. When too many windows in a row are missed, the beam
is *lost*, and the way that it left the mast is its *exit*. A *block* is a spell in which something hides it.

The driver keeps track of three kinds of other light, so as not to follow them:

- A *neighbor* strikes at regular times outside our windows, so it's already known when it drifts into one.
- A *rival* has struck in the same window as our laser.
- A *stranger* was a neighbor or a rival when the beam was lost, or struck off our beat just afterward. The
  search ignores it for as long as it keeps coming.

Only a strike inside a window ever steers. During a lock, a flash outside the window changes only what the driver
knows of the neighbors. That can change which strike in a later window is taken for ours, so it can get one
refused or get one accepted. After a loss, it can change which strikes are kept from the search.

## The calls
| Call | What it does |
|-|-|
| `Driver(config)` | Makes a driver, or fails if the settings contradict each other. |
| `flash(at, cells)` | Reports a flash, with each cell's peak reading from the bottom up, and says what became of it. |
| `tick(now)` | Returns the currents to apply until the next tick. |
| `status()` | `:searching`, `:learning`, `:grading`, `:manual`, `:lost(exit)` or `:faulty(fault)`. |
| `mode`, `set_mode(mode)` | `:auto` or `:manual`. Auto is refused while the lever is pushed. |
| `set_lever(at, position)` | Reports the lever, from -1,000 to 1,000, where positive raises. A push switches to manual. |
| `guide()` | Which way the blade should go: `:raise`, `:lower`, `:on_grade` or `:unknown`. |
| `crossed()`, `set_crossed(crossed)` | Whether the hoses are crossed, so that the lower coil raises the blade. |
| `set_grade(height_um)` | Sets where on the mast the beam is held. It starts in the middle. |
| `thresholds()` | What was learned. Put it in the next run's Config to grade at once. |
| `learn_again()` | Measures the valves afresh, as after a fault or once the oil is warm. |
| `search_again()` | Forgets the laser and all the other lights, after it's been changed or the machine has moved far. |
| `window()`, `period_us()`, `beam_height()` | The state of the lock, for a display. |

## Manual mode and the lever
At the end of a pass, the operator lifts the blade, turns, lowers it and goes back to auto:

```stet
fn end_pass(edit driver: Driver, edit lot: Site) {
  // The lever has to have been seen centered before a push opens a valve.
  step(edit driver, edit lot, lever: 0)

  // Lift, which switches to manual, and then turn with the blade above the beam.
  for _ in 0..2_000 { step(edit driver, edit lot, lever: 600) }
  for _ in 0..10_000 { step(edit driver, edit lot, lever: 0) }

  // Lower gently to grade. If the guide goes blank on the way, hold still until there's a lock.
  for _ in 0..10_000 {
    match driver.guide() {
      :lower => step(edit driver, edit lot, lever: -300)
      :unknown => step(edit driver, edit lot, lever: 0)
      :on_grade | :raise => break
    }
  }

  // Let go of the lever, and hand back to the laser.
  step(edit driver, edit lot, lever: 0)
  driver.set_mode(:auto)
}

// One millisecond, with the lever at the given position.
fn step(edit driver: Driver, edit lot: Site, lever: Int) {
  driver.set_lever(lot.now, lever)
  currents = driver.tick(lot.now)
  for flash in lot.step(currents.raise_ma, currents.lower_ma) {
    _ = driver.flash(flash.at, flash.cells)
  }
}
```

The driver starts in auto, unless `start_mode` is `:manual`. In manual only the lever opens a valve, even
with no beam or after a fault, and with the usual tremor and changeover. The driver still follows the laser,
and `:manual` takes the place of `:learning` and `:grading`. Nothing is learned, and back in auto learning
goes on after a fresh still second. The driver never goes back to auto unasked.

- **From -50 to 50 the lever is centered.** Beyond that, the current rises evenly from the valve's threshold
  to `max_ma` less the tremor. Until both thresholds are known, they count as 0.
- **Report it well within every 100 ms,** on the clock that the ticks use. A push lapses at the first tick
  that's over 100 ms after its time, or before it. A position out of range fails, and ends any push.
- **A lever can stick.** After the start, a lapse or a refused position, a push opens nothing until the lever
  has been reported centered. It still switches to manual, and bars auto.
- **Set `max_wait_s`,** from 1 to 3,600, so that a beam that's back much later can't move the blade without
  warning. Auto then switches to manual after that long without a lock, in the first search too. By default
  it waits for good. A step back of the clock neither adds to the wait nor takes from it.
- **The guide works in either mode.** With a lock, it goes by the latest strike and `deadband_um`. While
  the beam is lost, it points the way that the beam left, if that's known. A strike at or above grade then
  makes it `:unknown` if the beam left under the bottom, and one at or below grade does if it left over the
  top. That lasts until the next lock, and the status keeps its exit.
- **Lower gently, and stop if the guide goes blank.** The guide can also be wrong, as
  [docs/limits.md](docs/limits.md#the-guide-and-lifting-the-blade) explains.

## Crossed hoses
If the hoses are hooked up the wrong way round, learning ends with `:faulty(:reversed(valve))`. Call
`set_crossed(true)`, in either mode, or start with `Config { valves: Valves { crossed: true } }`. The lower
coil then raises the blade and the raise coil lowers it, in grading, in learning and for the lever.

- **Currents, thresholds and faults are still named for their coils,** so wire the outputs as before, and
  saved thresholds stay good. The lever, the guide and the exit still speak of the blade and the beam.
- **A change keeps the lock, the grade and the mode,** and the thresholds if both are known. Otherwise it
  starts learning afresh, which clears a fault. `search_again` and `learn_again` leave the setting alone.
- **Only learning can show that the setting is wrong.** With known thresholds, the driver takes your word
  for it.
- **Save the setting with the thresholds.** `driver.config` has it as it is now.

## Speed and accuracy
To measure both, run:

    stet build bench/main.stet -o tmp/bench && tmp/bench

This simulates a ten-hour shift, with up to 44 mm of pitching. The blade's error is 3.8 mm RMS, and
27 mm at worst. Dust loses the beam a few times in a shift, so on other seeds the worst is from 16 to
35 mm. The driver's own work, 36 million ticks and 1.3 million flashes, takes about 0.5 s on one x86-64
core. While it's searching among 15 lasers, a flash takes about 0.2 ms. Among hundreds of strays in a
rotation, one outside the window takes about 0.003 ms.

## Changing it
[NOTES.md](NOTES.md) has the rules that must always hold. The `Driver` is in laserblade.stet, and each other file
begins by saying what it's for. This is the way that a flash goes through them:

| Step | Files |
|-|-|
| The cells' readings become a strike. | mast.stet |
| With no lock, the strangers are left out and the search looks at the rest. | strangers.stet, search.stet |
| With a lock, a strike outside the window only adds to what's known of the neighbors. | neighbors.stet |
| Of those inside the window, one is chosen as ours. | arrival.stet, open_window.stet, rivals.stet |
| The tick that closes the window uses that one. | lock.stet |
| Each tick turns the beam's height, or the lever's position, into currents. | steering.stet, learner.stet, lever.stet, coils.stet |

The timing margins are in margins.stet, and the rules about a series of calls are in proved.stet.
