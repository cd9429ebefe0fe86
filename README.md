# laserblade
A driver that holds a grading blade at the height of a rotating laser. It picks the laser's strikes
out of reflections and other crews' beacons, places each between the mast's cells, learns how much
current each valve needs before oil flows, and returns coil currents with an anti-sticking tremor.
In manual, the operator's lever works the valves instead. The driver uses only whole numbers
(micrometers, microseconds and milliamps), and has no I/O of its own.

To watch it grade a simulated lot:

    stet run demo/main.stet

## Using it
Add this folder to your program with `stet add PATH earthworks/laserblade`. This program uses the
package's simulated site. On a machine, put your own clock, coils and cells in its place.

```stet
import earthworks/laserblade { Config, Driver, Laser }
import earthworks/laserblade/site { Site }

fn main() {
  var driver = Driver(Config { laser: Laser { rpm: 600, min_brightness: 2_000 } })
  var lot = Site(seed: 1)
  for _ in 0..60_000 {
    currents = driver.tick(lot.now)
    for flash in lot.step(currents.raise_ma, currents.lower_ma) {
      _ = driver.flash(flash.at, flash.cells)
    }

    // The machine stands still until the valves are learned.
    lot.is_driving = driver.status() is :grading
  }

  Console.print("{driver.status()}, {lot.blade_mm().to_fixed(1)} mm from grade")
}
```

| Call | What it does |
|-|-|
| `Driver(config)` | Makes a driver, or fails if the settings contradict each other. |
| `flash(at, cells)` | Reports a flash, with each cell's peak reading from the bottom up, and says what became of it. |
| `tick(now)` | Returns the currents to apply until the next tick. |
| `status()` | `:searching`, `:learning`, `:grading`, `:manual`, `:lost(exit)` or `:faulty(fault)`. |
| `mode`, `set_mode(mode)` | `:auto` or `:manual`. Auto is refused while the lever is pushed. |
| `set_lever(at, position)` | Reports the lever, from -1,000 to 1,000, where positive raises. A push switches to manual. |
| `guide()` | Which way the blade should go: `:raise`, `:lower`, `:on_grade` or `:unknown`. |
| `crossed()`, `set_crossed(crossed)` | Whether the hoses are crossed, so that the lower coil raises the blade. |
| `set_grade(height_um)` | Sets where on the mast the beam is held. It starts in the middle. |
| `thresholds()` | What was learned. Put it in the next run's Config to grade at once. |
| `learn_again()` | Measures the valves afresh, as after a fault or once the oil is warm. |
| `search_again()` | Forgets the laser and all the other lights, after it's been changed or the machine has moved far. |
| `window()`, `period_us()`, `beam_height()` | The state of the lock, for a display. |

The settings and their defaults are at the top of laserblade.stet, mast.stet, laser.stet, coils.stet and
steering.stet. On a real machine:

- **Tick about every millisecond,** and report each flash before the next tick. Only a tick can close
  the valves, so keep a hardware watchdog on the coils.
- **Check that your clock runs.** If it sticks, an open valve stays open, in either mode, and a watchdog
  on the ticks won't notice.
- **Make half of the tremor's period a whole number of ticks,** or it's slower than `tremor_hz`. With
  1 ms ticks, 120 gives 100 Hz, 200 gives 166 and 400 gives 250.
- **Stand still while the status is `:learning`,** with the blade free to move. From near grade it
  takes about 20 seconds, and moves the blade about a centimeter each way. A mast that shakes by 1 mm, as
  from an idling engine, stays `:learning` with nothing to say why. At 0.7 mm it mostly takes minutes.
- **Set `min_brightness` above any reflection.** One that's seen alone, before the first lock, looks
  just like the laser. With the default, a start 150 mm below grade locks onto the simulated reflection,
  and cuts 56 mm too deep. Brightness is the sum of the lit cells' readings, less daylight.
- **Lower `ma_per_mm` for a slow laser or fast valves,** or the blade will hunt. With the default, the
  simulated blade swings 50 mm each way at 200 rpm, with the status `:grading`. It leaves the beam if its
  valves are four times as fast. The driver learns where each valve opens, but not how fast it is.
- **Clean the cell that `flash` names** with `:dead_cell(n)`. Cells are numbered from 0 at the bottom.

## Manual mode and the lever
At the end of a pass, the operator lifts the blade, turns, lowers it and goes back to auto:

```stet
fn end_pass(edit driver: Driver, edit lot: Site) {
  // The lever has to have been seen centered before a push opens a valve.
  step(edit driver, edit lot, lever: 0)

  // Lift, which switches to manual, and then turn with the blade above the beam.
  for _ in 0..2_000 { step(edit driver, edit lot, lever: 600) }
  for _ in 0..10_000 { step(edit driver, edit lot, lever: 0) }

  // Lower gently to grade. If the guide goes blank on the way, hold still until there's a lock.
  for _ in 0..10_000 {
    match driver.guide() {
      :lower => step(edit driver, edit lot, lever: -300)
      :unknown => step(edit driver, edit lot, lever: 0)
      :on_grade | :raise => break
    }
  }

  // Let go of the lever, and hand back to the laser.
  step(edit driver, edit lot, lever: 0)
  driver.set_mode(:auto)
}

// One millisecond, with the lever at the given position.
fn step(edit driver: Driver, edit lot: Site, lever: Int) {
  driver.set_lever(lot.now, lever)
  currents = driver.tick(lot.now)
  for flash in lot.step(currents.raise_ma, currents.lower_ma) {
    _ = driver.flash(flash.at, flash.cells)
  }
}
```

The driver starts in auto, unless `start_mode` is `:manual`. In manual only the lever opens a valve, even
with no beam or after a fault, and with the usual tremor and changeover. The driver still follows the laser,
and `:manual` takes the place of `:learning` and `:grading`. Nothing is learned, and back in auto learning
goes on after a fresh still second. The driver never goes back to auto unasked.

- **From -50 to 50 the lever is centered.** Beyond that, the current rises evenly from the valve's threshold
  to `max_ma` less the tremor. Until both thresholds are known, they count as 0.
- **Report it well within every 100 ms,** on the clock that the ticks use. A push lapses at the first tick
  that's over 100 ms after its time, or before it. A position out of range fails, and ends any push.
- **A lever can stick.** After the start, a lapse or a refused position, a push opens nothing until the lever
  has been reported centered. It still switches to manual, and bars auto.
- **Set `max_wait_s`,** from 1 to 3,600, so that a beam that's back much later can't move the blade without
  warning. Auto then switches to manual after that long without a lock, in the first search too. By default
  it waits for good. A step back of the clock neither adds to the wait nor takes from it.
- **The guide works in either mode.** With a lock, it goes by the latest strike and `deadband_um`. While
  the beam is lost, it points the way that the beam left, if that's known. A strike at or above grade then
  makes it `:unknown` if the beam left under the bottom, and one at or below grade does if it left over the
  top. That lasts until the next lock, and the status keeps its exit.
- **Another light can blank the guide,** however dim, if it has a beam's shape. The simulated site's beacon
  does so with the blade still up to 70 mm above grade. A higher one can while ours is off the mast.
- **Lower gently, and stop if the guide goes blank.** The beam has to stay on the mast for five to nine
  strikes to make a lock. With no other light in sight, the simulated blade is about 15 mm below grade at
  most when the guide stops saying `:lower` with the lever at -300, 30 mm at -600, and 45 mm at -1,000.
- **The guide can point the wrong way.** If dust or a dead cell hides every strike from grade to the mast's
  end, it doesn't change, however far the blade goes. And if the grade is within two cells of an end, a
  block is reported as an exit there.
- **A beam that leaves at the very strike that locks it has `:vanished`,** unless that's within two cells of
  an end. The guide is then blank, with the blade past grade. That was 3 in 200 descents at nearly full lever.
- **A lift is like a block,** with the same limits (see below). A lookalike that has been off the mast for
  over a second is no longer a stranger, so it may be taken up if the blade comes down to it first. The
  driver then grades to it until `search_again`, even with ours in sight.

## Crossed hoses
If the hoses are hooked up the wrong way round, learning ends with `:faulty(:reversed(valve))`. Call
`set_crossed(true)`, in either mode, or start with `Config { valves: Valves { crossed: true } }`. The lower
coil then raises the blade and the raise coil lowers it, in grading, in learning and for the lever.

- **Currents, thresholds and faults are still named for their coils,** so wire the outputs as before, and
  saved thresholds stay good. The lever, the guide and the exit still speak of the blade and the beam.
- **A change keeps the lock, the grade and the mode,** and the thresholds if both are known. Otherwise it
  starts learning afresh, which clears a fault. `search_again` and `learn_again` leave the setting alone.
- **Only learning can show that the setting is wrong.** With known thresholds, the driver takes your word
  for it, and grading drives the blade off the beam, by 188 mm in simulation. So after coupling the hoses, try
  the lever in manual or call `learn_again`. Do that near grade. From over 100 mm away, learning may lose the
  beam and report no fault.
- **Save the setting with the thresholds.** `driver.config` has it as it is now.

## A blade that creeps
A leaking cylinder lets the blade sag or rise while the valves are learned. The driver stands a steady
creep of up to 0.2 mm a second, either way, and the simulated site's valves are mostly learned up to 0.4.
Beyond that, it either gives thresholds within 30 mA of the true ones, or gives none and stays `:learning`
until the leak is mended. The limits are:

- **A slow valve stands less,** since its result would be too far out. That's one that gives about 0.1 mm a
  second or less for each milliamp above its threshold, where the site's give 0.35 and 0.45. If the mast shakes
  too, or the laser is as slow as 300 rpm, its threshold can rarely be a little over 30 mA out.
- **So can any valve's below 300 rpm,** where the current rises further between strikes.
- **Nothing holds the blade up while it's learning.** From about 1 mm a second no trial starts, and the
  beam creeps off the mast.

## Dead or muddy cells
A cell is *dead* in a flash if more than half of the cells exceed its reading by more than `noise`. Up to
three are left out, and daylight is taken from the darkest of the rest. A flash that's then too faint or
too wide is refused as that. Otherwise, if a dead cell is between lit cells or next to a brightest one,
the flash is no strike, and its verdict names the lowest such cell. The limits are:

- **A dead cell can't be seen in the dark,** when daylight is no more than `noise`. Nor can a muddy one
  that reads within `noise` of daylight, as it may under the beam. Either can put the height out, by 4 mm
  for a beam on two cells.
- **With more than three dead cells, none is left out.** Daylight is then taken from the darkest, which
  can make every flash `:too_wide`, or put its height out. That's also so on a mast with no more than
  twice `max_beam_cells` cells.
- **A dead cell is only named when a beam is beside it.** One that hides all of a narrow beam makes the
  flash `:too_faint`. One at the edge of a wide beam, away from its brightest cell, pushes the height a
  little the other way.
- **A dead cell at grade stops the work** until it's cleaned, since that's where the beam is held.

## Finding the laser
A lock takes five strikes in a row. If another bright light is in sight, ours also has to have been
seen eight rotations before, unless it's back right on its old beat. That gives the others time to show
what they are. A direct beam wins over a steady reflection. If two lights could each be ours, and the gap
between their strikes changes by 0.1 ms or more in each rotation, they're two lasers. Neither is then taken,
whichever is brighter. The limits are:

- **A laser that slips less may pass for a beam with its reflection.** The brighter of the two is then taken,
  if it's half as bright again.
- **A reflection that slips more holds up the search,** as it may while the machine drives. From 0.05 ms up,
  it may delay it, since unsteady strikes can hide some of a slip.
- **Ours may lose to its reflection when it's partly off the mast.** A light on an end cell counts as being
  as bright as it reads, though no lock is made there. `min_brightness` keeps such a reflection out.
- **The first search keeps what it finds,** even once ours is in sight. If a block hides ours while two lasers
  are holding it up, it takes the other, and grades to that until `search_again`.
- **Thick dust can hide our laser from the search,** which may then take a reflection or another laser.
  Dust that hides up to one strike in three doesn't, unless it also hides the other laser as they
  cross, or that light is right on our old beat. With a tenth of all strikes hidden at random, about 3
  searches in 1,000 took the wrong light, and 1 in 100 that went on for a minute. With 30% hidden, the
  search can't be relied on.
- **It can make a beacon at a multiple of our speed pass for our laser,** while ours is out of sight.
  That takes three of its strikes in sixteen.
- **A beacon that's back in step with ours every two to four rotations** can make ours look faster than
  it is, and keep it from being found.

## When another laser crosses ours
Our laser's *beat* is where its windows would go on falling. When two lights strike in one window, the
better match is ours. The other is a *rival* for as long as it keeps coming in our windows, with gaps of
under a second. A rival's strike doesn't steer, move the window or decide the exit, and a rotation with
nothing else in it counts as missed.

Unless it's a neighbor (see below), a light that first enters the window in a rotation that ours misses
may steer. If ours is back in the next, grading goes on from ours within three rotations. The limits are:

- **A light that isn't a neighbor, and first enters the window once ours is hidden, can't be told from
  ours if ours stays hidden.**
- **Nor can a light within 15 mm of ours on the mast,** unless it's more than about 0.3 ms off our beat, and
  is a passer or a neighbor that's too fast to be ours (see below).
- **A rival is known by its timing and its distance from ours, and coincidences can fool both.** If it's
  within a quarter of a millisecond of our beat, or has been seen only once, a jolt that puts one
  light where the other was can swap them or lose the beam. So can a sudden change in either's speed
  that puts it on the other's timing, or in the rival's height. In simulated crossings that each had a
  jolt or a sudden change, that was under 1 in 100. With strikes 0.2 ms unsteady, it was up to 3 in 100.
- **That near our beat, no jolt is needed** if the light is just back from being hidden, or enters the
  window within three rotations of one that ours missed.
- **Two rivals can be taken for each other,** if they're within 15 mm on the mast, or one is hidden or
  changes its height. The one that's left over is then like a new light. In drawn scenes of fickle
  rivals and thick dust, this limit and the two above broke about 2 in 1,000.
- **One rotation's steering by a new light can move the blade a long way.** The simulated blade moves
  about 25 mm before it's back on our laser. At 300 rpm, that can take our beam off the mast.

## Lights that pass in plain sight
During a lock, a light that has struck three times running outside our windows, evenly spaced, is a
*neighbor*, for as long as it keeps coming with gaps of under a second. A strike in the window is a rival's
if it comes when a neighbor is due, at that neighbor's height, and 15 mm or more from where ours is
expected. When the beam is lost, every neighbor becomes a stranger. So flashes outside the window can change
which strike in a later window is taken for ours, and which are kept from the search after a loss. Only a
strike inside a window ever steers.

A neighbor is *in step* if its speed is within 2% of ours, of a multiple of ours, or of a half, a third and so
on. Any other is a *passer* from its fourth strike, as the simulated site's beacon is. A passer is known by its
timing, even at our height. It's passed over in a window, and keeps only its own strikes from the search.

The blade is *slewing* while a valve has lately been open in manual, or with the beam over 5 mm from grade or
moving that far in a rotation. Either light can then turn up where the other was expected. So ours is known by
its timing, and by its distance from any neighbor that's due at the same time. The limits are:

- **Up to 32 neighbors are followed.** Three flashes that fall in line by chance take a place for a second
  or more, until a new neighbor needs it. One that has struck a fourth time keeps its place, and any
  beyond those 32 is treated as a stray. A neighbor's first three strikes have to be among the last 128
  that came outside our windows.
- **A neighbor has to be steady,** to about a quarter of a millisecond with the default `window_us`, and
  its period has to be over twice `window_us`. A light that's in our windows at every second or third of its
  strikes doesn't become one until it has drifted out.
- **It has to be where it was,** unless it's a passer, it's too fast to be ours, or the blade is slewing.
  If it enters the window 15 mm or more from there, and the mast has moved while ours was hidden, it's like
  a new light. Two neighbors within 15 mm can be taken for each other.
- **Timing can't tell it from ours within about 0.3 ms of our beat.** If ours is hidden or off the mast just
  then, and the blade's move has taken the neighbor from where it was, it may steer as a new light does,
  or hide the exit.
- **In a block, it has a stranger's limits.** It may be taken up after a gap of over a second, or if it slips
  its trail. Ours stays lost if it comes back off its beat, and on the timing of one that's hidden.
- **A jolt that puts ours at a neighbor's height, just when that's due, can swap them or lose the
  beam.** Ours is still followed if it's nearer our beat than the neighbor's timing by a tenth of a
  millisecond (more if that's unsteady or was hidden), or if a rival has moved with it.
- **A neighbor that stays on our beat holds ours up after a block,** as any rival does that could pass
  for ours.
- **If the clock goes back, the neighbors are forgotten.**

## When the laser is blocked
A light that's a rival or a neighbor at the loss, or that strikes off our beat in the three rotations after
it, is a *stranger*, for as long as it keeps coming with gaps of under a second. It isn't taken up, whatever
its brightness and height, and the status stays `:lost`.

Any other light is taken up unasked, on or off the beat, if its period is within 1% of ours. It also has
to be from half as bright as ours was at the loss, to twice as bright as ours was at its brightest in the
half minute before. At 600 rpm, ours is back in use within a second if its strikes are clear of the
others'. The limits are:

- **A lookalike that first appears later in the block can't be told from our laser,** and is taken up.
  So is one that's neither a rival nor a neighbor, and is hidden, or on our beat, for all of those three
  rotations. This holds at each new block.
- **A stray that isn't a rival may steer** if it's inside the window while the driver has a lock and
  our laser misses that rotation. At another height, it takes two in a row.
- **Ours is only known by how bright it has lately been.** A strike counts for 30 to 60 seconds before a
  loss. If dust has dimmed ours to under half for longer, and then clears at once, it stays lost until
  `search_again`.
- **A laser that has faded below `min_brightness` is graded on, but isn't taken up again** after a block.
- **With a high `max_missed`, ours can be shut out with no other light in sight.** If it's back off its beat
  before the beam is lost, it becomes a neighbor, and stays lost until `search_again`. At 30, a change of 0.1%
  in its speed is enough. At 600, a block of 36 s did that to 1 run in 7, with no change at all.
- **A light that isn't a stranger holds ours up while it's in sight,** if it could be taken up itself.
  So does one within 0.4% of our speed that's half as bright again, since ours could be its reflection.
- **A period is measured to about 0.1%** if another light is in sight, so a laser that's up to 1.1% off
  our speed may be taken up.
- **Where the driver can't tell ours from a stranger, it stays lost** until `search_again`. That can
  happen if ours comes back in those three rotations, off its beat or within 15 mm of a stranger. It can
  if ours is on a stranger's timing while that one is hidden or looks like ours, or beside a lookalike
  that stays on our beat. Check that our laser is in sight before you search again.
- **Ours can be held up by chance.** It may be back a few milliseconds from where another light was
  due (up to 12, among several), or beside a stranger that's more than 5% off our speed. Two lasers
  within 3 ms of each other can pass for one at our speed, and one at half our speed can make ours look
  twice as fast. Ours may then pass for a stranger, and stay lost until `search_again`. The table below
  says how often.
- **Strangers are followed by their timing, and one can slip its trail.** In simulation that took a
  crossing with a light within 15 mm of it, or with any light soon after it was hidden or had changed.
  After a gap, coming within 25 ms is a crossing. Or it took a sudden change of speed, or timing that
  was off by a tenth of a millisecond or more between rare sightings. In drawn scenes of strangers that
  keep changing, one slipped in 1 or 2 of 1,000.

In about 10,000 simulated blocks of 1 to 5 s beside one steady beacon, this many kept ours waiting for over a
second. In brackets are those that were lost nine seconds after it was back. Nearly all of the waits had the
beacon within 3 ms of one of our first ten strikes.

| The beacon | A neighbor | First seen as the beam is lost |
|-|-|-|
| The site's, at 900 rpm, up to 100 mm from ours | 0 (0) | 212 (149) |
| The same, within 15 mm of ours | 0 (0) | 960 (845) |
| 200 to 560 rpm, up to 100 mm from ours | 3 (2) | 47 (20) |
| The same, within 15 mm | 26 (23) | 145 (114) |
| 640 to 1,200 rpm, up to 100 mm from ours | 24 (2) | 230 (80) |
| The same, within 15 mm | 30 (12) | 623 (511) |
| 1,200 to 3,000 rpm, 70 mm above ours | 177 (3) | 586 (294) |
| The same, within 15 mm | 213 (72) | 1,669 (1,136) |

A beacon within 15 mm was itself followed in up to 14 of them, though never the site's. With the site's usual
strays, no block ended the work at 300, 600 or 1,200 rpm. In drawn scenes of several lights of up to 1,200 rpm,
ours was held up in under 1 of 1,000.

## What's proved
These are proved of `Driver`'s own calls, for any settings that it accepts. Those about a series of
calls are in proved.stet. Two gaps run through them:

- **"The beam" is whichever light the driver has locked onto.** That it's our laser, and that a lock is made
  at all, are only tested. The limits above have cases where each fails.
- **Times are the ones that you pass in.** If your clock sticks, an open valve stays open.

**The valves**
- Raise and lower are never energized together. Before a reversal, the ticks keep both off for the
  changeover time, whatever is called between them, and across changes of mode or of `crossed`.
- No current is above `max_ma`, tremor included.
- While grading, the valve that raises the blade only opens if the beam is above the deadband, or its
  course takes it there within two rotations. That's the lower valve if `crossed` is on, and otherwise the
  raise valve. The other is the reverse. A strike's height is among the cells that it lit, so a beam on the
  upper cells is a high one.
- In auto, if the beam is outside the deadband and its course keeps it there, that valve does open, once the
  lock has had a strike and any changeover is over. It gets at least its threshold and `ma_per_mm`, less
  the tremor, as far as the coil allows. It never gets more than that and the tremor, for the largest
  error on that course. Both ways, the error is halved for each window that has closed since the strike.
- Whatever is called, a coil is only energized in auto while the status is `:learning` or `:grading`, and
  after a flash that was accepted inside a window. That flash is never older than `max_missed` of the
  longest period allowed, plus `window_us`.

**The modes and the lever**
- Whatever is called, a valve is only open in manual if the lever's latest report pushed the way that it
  moves the blade, going by the latest `crossed`. That was within the last 100 ms, no tick has let it lapse,
  and the lever has been reported centered since the start and any lapse or refusal. Such a push does get
  its current, to within the tremor, once any changeover is over.
- A push always switches to manual, and only `set_mode` switches back. That's refused just when it asks for
  auto during a push. Switching to the present mode changes nothing.
- In manual, no flash or tick changes what's known of the valves, and no trial or still second is kept.
- A tick leaves auto just when it completes the wait. That counts the clock's steps forward from the first
  tick without a lock, and only a lock or a change of mode restarts it.
- With a lock, the guide goes by the latest strike that was used. While the beam is lost, it goes by the exit,
  until a strike at or beyond grade blanks it. So it's only as right as the exit is (see "Losing the beam").
- A blank guide makes no difference to a tick's currents or a flash's verdict, or to anything else that the
  driver knows.

**Dead cells**
- Daylight is the darkest reading of the cells that aren't left out, and those are just the dead ones,
  within the limits above.
- A flash with such a cell next to a brightest one changes nothing in the driver. A cell that a reading
  names is dead. That it's the lowest, and refusing one between lit cells, are only tested.

**Which light is followed**

A strike that's over 7.5 mm from the beam's course, or that wins over one right on our beat, may be another
light's. The driver is then *unsure*, and keeps the old course until later strikes settle it. That can also
happen as the beam slides off the mast's end. "On" our beat is within `window_us` / 32, or more if our strikes
are unsteady, and "clearly off" is three times that.

- During a lock, a flash outside the window changes only what the driver knows of the neighbors, and no tick
  steers by that. It can still change which strike in a later window is used, by getting one refused or
  accepted.
- After the strike that makes a lock, each one that's used came in its window. It's about as bright as the beam,
  or dimmer on an end cell.
- Unless the driver is unsure, the mast could have moved to that strike in a rotation: from the beam, or from
  an unconfirmed jump in the rotation before. The beam's course is then the change in height between the two.
- Unless the driver is unsure, a strike of our brightness that's on our beat and within 7.5 mm of where it's
  expected is the one used, whatever rivals are known. There may be 15 others in its window, if each
  is 15 mm from it and clearly off our beat. Where the beam's last step, its steady course and the rivals
  put it at different heights, the strike may have to be near each.
- A window's first strike is refused if it comes just when a rival is due, and is either clearly off our beat or
  at that rival's height, 15 mm or more from ours. The rival has to have been seen twice, last within a second.
  While the driver is unsure, a strike that fits the old course may still be taken, unless an earlier rival
  is due there.
- A window's first strike is also refused if it comes when a neighbor is due, and is 15 mm or more from where
  ours is expected. It has to be within a second and 15 mm of the last strike on record for that neighbor.
  "Due" is within `window_us` / 16, or / 4 if it's no nearer our beat. This isn't proved while the driver is
  unsure, or where a rival has shown ours to be.
- If none of a window's flashes is accepted, the tick gives the same currents, status, window and height
  as it would have in the dark, and the exit is left alone.

These go by the driver's records of our laser, the rivals and the neighbors. That the records are right and up
to date is only tested, so it isn't proved that a neighbor never steers. Every other choice between lights is
only tested too.

**Losing the beam**
- With no new strike, the first tick after the last allowed window reports the beam as lost, and in auto
  closes the valves. The lock is kept until then, unless the clock goes back.
- The exit is the end that the last strike used was heading for: its course takes it within two cells of that
  end in three rotations. So a beam that rests that near an end has left there, even if it's only blocked.
  The strike that makes a lock counts as at rest, however fast the beam was moving. That the exit is the way
  our laser really went is only tested.
- A later strike that was accepted, but further off than the mast can move, decides the exit in just two cases:
  if it comes straight after another unconfirmed jump, or if the beam hadn't been seen leaving. It has to be
  right on time. No other strike decides it.
- A lost beam stays lost, with the same exit and in auto both valves closed, until a flash makes a new
  lock or the driver is told to search again.
- For three rotations after a loss, no flash that's off our beat makes a lock, unless the clock has gone back.
- Nor does a flash that comes when a stranger is due, within a second of its last strike on record, once that
  stranger's period is confirmed. Confirming it, and following a stranger from one strike to the next, are
  only tested.
- At a loss, every rival is put on record as a stranger. Unless the clock has gone back, so is each neighbor
  that's within the laser's tolerance, strikes once in a rotation, is still coming and has struck at every
  turn for a whole rotation. Such a neighbor's period is confirmed if it's as bright as ours. Faster neighbors
  and passers are only tested. So is keeping out a stranger that the driver can't follow, as when there are
  too many.
- After a loss, the strike that makes a lock is at least half as bright as the lost lock's laser, and at
  most twice as bright as that or the brightest strike on record. The record has each strike that it was
  given in the half minute before the loss, and none from a minute before. Which strikes it's given, and
  that a light in that range is taken up, are only tested.

**Learning, and starting again**
- In auto, a trial starts when the mast has been still for a second, and heads for grade. Its current
  rises with each strike that's used, until the beam has moved 8 mm or the valve is reported as passing no
  oil. The valve is closed during missed rotations, and a loss ends the trial.
- A trial counts just when the mast is still straight after it, unless it went the wrong way mostly by creep.
  A valve is known once two of its trials in a row agree and the second isn't marked as spoiled by creep. It's
  reported as reversed once two in a row go the wrong way. The result is exact if the current above the
  threshold doubled between 2 and 8 mm of travel. That a real valve behaves so is only simulated. Measuring
  the creep and marking the trials are only tested, and so is the bound of 30 mA.
- The next run accepts any thresholds that were learned. Only `learn_again` changes them once both are
  known. Only that or a change of `crossed` clears a fault.
- `set_crossed` changes only the setting if both thresholds are known. Otherwise a change also does what
  `learn_again` does. No other call changes `config`. Trials go by `crossed`, both in choosing a valve and in
  judging which way is wrong.
- `search_again` leaves the driver knowing no more of the lights than a new one, and keeps the thresholds
  and the grade. `learn_again` does the same for the valves, and keeps the lock. Both keep the mode and
  the lever. After either, a tick closes both valves unless the lever is pushed. `set_grade` changes
  nothing but the grade.

**Any input**
- `flash`, `tick` and `set_lever` never panic, allocate or loop forever, for any readings, any position and
  any `Time` (0 to 2^60).

## What's only tested
That a clean beam is recognized and its height is right (to 0.5 mm, on cells 8 mm apart), that the search
picks the right light and takes neither of two lasers, that the driver keeps rivals and neighbors out through
a whole crossing or a move of its own, goes back to ours after a new light has steered, keeps strangers out for
a whole block and takes ours up again, that learning finishes and its thresholds are right (to 10 mA, 20 in
dust or 30 with creep), the tremor's shape, and that the blade holds grade. Those tests use made-up strikes and
the simulated site, which itself has no proofs. Nothing has run on a real machine.

Eighteen tests each draw 2,000 scenes of searches, rough ground, dust, rivals, neighbors, strangers or large
moves, and one draws 400 creeping blades. A rule has to hold in every scene until one of the limits above
applies. Beyond them it may be broken in at most 10 scenes in 1,000, or 30 of the large moves, which aim a
beacon at our beat. The limits were found by running 50 times as many seeds or more, so a rarer one may be
left. To try others:

    slow/seeds.sh 5000000 20

## Speed and accuracy

    stet build bench/main.stet -o tmp/bench && tmp/bench

This simulates a ten-hour shift, with up to 44 mm of pitching. The blade's error is 3.8 mm RMS, and
27 mm at worst. Dust loses the beam a few times in a shift, so on other seeds the worst is from 16 to
35 mm. The driver's own work, 36 million ticks and 1.3 million flashes, takes about 0.5 s on one x86-64
core. While it's searching among 15 lasers, a flash takes about 0.2 ms. Among hundreds of strays in a
rotation, one outside the window takes about 0.003 ms.
