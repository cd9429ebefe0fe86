# The driver's rules for other lights, and its limits
This page says how the driver behaves in the hard cases, and where it can go wrong. It uses the words that
[README.md](../README.md#how-it-tells-our-laser-from-other-lights) explains. The figures are from simulation, with
the default settings unless others are given.

The limits that come from how a machine is set up are in [README.md](../README.md#on-a-real-machine). They are a
clock that sticks, a tremor that's slower than it's set to, a mast that shakes during learning, a first lock on
a reflection, and a blade that hunts.

## The guide, and lifting the blade
- **Another light can blank the guide,** however dim, if it has a beam's shape. The simulated site's beacon
  does so with the blade still up to 70 mm above grade. A higher one can while ours is off the mast.
- **Lower gently, and stop if the guide goes blank.** The beam has to stay on the mast for five to nine
  strikes to make a lock. With no other light in sight, the simulated blade is about 15 mm below grade at
  most when the guide stops saying `:lower` with the lever at -300, 30 mm at -600, and 45 mm at -1,000.
- **The guide can point the wrong way.** If dust or a dead cell hides every strike from grade to the mast's
  end, it doesn't change, however far the blade goes. In one descent it still said `:lower` at 400 mm below
  grade. And if the grade is within two cells of an end, a block is reported as an exit there.
- **A beam that leaves at the very strike that locks it has `:vanished`,** unless that's within two cells of
  an end. The guide is then blank, with the blade past grade. That was 3 in 200 descents at nearly full lever.
  To see it, strike cells 12, 16, 20, 24 and 28, 100 ms apart, and then go dark.
- **A lift is like a block,** with the same limits (see below). A lookalike that has been off the mast for
  over a second is no longer a stranger, so it may be taken up if the blade comes down to it first. The
  driver then grades to it until `search_again`, even with ours in sight. One that was 90 mm above ours, and
  a neighbor before the lift, left the blade 89 mm high.

## Crossed hoses
With known thresholds and the wrong `crossed`, grading drives the blade off the beam, by 188 mm in simulation.
Learning shows the mistake, but start it near grade. From over 100 mm away, it may lose the beam and report no
fault.

## A blade that creeps
A leaking cylinder lets the blade sag or rise while the valves are learned. The driver stands a steady
creep of up to 0.2 mm a second, either way, and the simulated site's valves are mostly learned up to 0.4.
Beyond that, it either gives thresholds within 30 mA of the true ones, or gives none and stays `:learning`
until the leak is mended. The limits are:

- **A slow valve stands less,** since its result would be too far out. That's one that gives about 0.1 mm a
  second or less for each milliamp above its threshold, where the site's give 0.35 and 0.45. If the mast shakes
  too, or the laser is as slow as 300 rpm, its threshold can rarely be a little over 30 mA out.
- **So can any valve's below 300 rpm,** where the current rises further between strikes.
- **Nothing holds the blade up while it's learning.** From about 1 mm a second no trial starts, and the
  beam creeps off the mast.

## Dead or muddy cells
A cell is *dead* in a flash if more than half of the cells exceed its reading by more than `noise`. Up to
three are left out, and daylight is taken from the darkest of the rest. A flash that's then too faint or
too wide is refused as that. Otherwise, if a dead cell is between lit cells or next to a brightest one,
the flash is no strike, and its verdict names the lowest such cell. The limits are:

- **A dead cell can't be seen in the dark,** when daylight is no more than `noise`. Nor can a muddy one
  that reads within `noise` of daylight, as it may under the beam. Either can put the height out, by 4 mm
  for a beam on two cells.
- **With more than three dead cells, none is left out.** Daylight is then taken from the darkest, which
  can make every flash `:too_wide`, or put its height out. That's also so on a mast with no more than
  twice `max_beam_cells` cells.
- **A dead cell is only named when a beam is beside it.** One that hides all of a narrow beam makes the
  flash `:too_faint`. One at the edge of a wide beam, away from its brightest cell, pushes the height a
  little the other way.
- **A dead cell at grade stops the work** until it's cleaned, since that's where the beam is held.

## Finding the laser
A lock takes five strikes in a row. If another bright light is in sight, ours also has to have been
seen eight rotations before, unless it's back right on its old beat. That gives the others time to show
what they are. A direct beam wins over a steady reflection. If two lights could each be ours, and the gap
between their strikes changes by 0.1 ms or more in each rotation, they're two lasers. Neither is then taken,
whichever is brighter. The limits are:

- **A laser that slips less may pass for a beam with its reflection.** The brighter of the two is then taken,
  if it's half as bright again.
- **A reflection that slips more holds up the search,** as it may while the machine drives. From 0.05 ms up,
  it may delay it, since unsteady strikes can hide some of a slip.
- **Ours may lose to its reflection when it's partly off the mast.** A light on an end cell counts as being
  as bright as it reads, though no lock is made there. `min_brightness` keeps such a reflection out.
- **The first search keeps what it finds,** even once ours is in sight. If a block hides ours while two lasers
  are holding it up, it takes the other, and grades to that until `search_again`.
- **Thick dust can hide our laser from the search,** which may then take a reflection or another laser.
  Dust that hides up to one strike in three doesn't, unless it also hides the other laser as they
  cross, or that light is right on our old beat. With a tenth of all strikes hidden at random, about 3
  searches in 1,000 took the wrong light, and 1 in 100 that went on for a minute. With 30% hidden, the
  search can't be relied on.
- **It can make a beacon at a multiple of our speed pass for our laser,** while ours is out of sight.
  That takes three of its strikes in sixteen.
- **A beacon that's back in step with ours every two to four rotations** can make ours look faster than
  it is, and keep it from being found.

## When another laser crosses ours
Our laser's *beat* is where its windows would go on falling. When two lights strike in one window, the
better match is ours. The other is a *rival* for as long as it keeps coming in our windows, with gaps of
under a second. A rival's strike doesn't steer, move the window or decide the exit, and a rotation with
nothing else in it counts as missed.

Unless it's a neighbor (see below), a light that first enters the window in a rotation that ours misses
may steer. If ours is back in the next, grading goes on from ours within three rotations. The limits are:

- **A light that isn't a neighbor, and first enters the window once ours is hidden, can't be told from
  ours if ours stays hidden.**
- **Nor can a light within 15 mm of ours on the mast,** unless it's more than about 0.3 ms off our beat, and
  is a passer or a neighbor that's too fast to be ours (see below).
- **A rival is known by its timing and its distance from ours, and coincidences can fool both.** If it's
  within a quarter of a millisecond of our beat, or has been seen only once, a jolt that puts one
  light where the other was can swap them or lose the beam. So can a sudden change in either's speed
  that puts it on the other's timing, or in the rival's height. In simulated crossings that each had a
  jolt or a sudden change, that was under 1 in 100. With strikes 0.2 ms unsteady, it was up to 3 in 100.
- **That near our beat, no jolt is needed** if the light is just back from being hidden, or enters the
  window within three rotations of one that ours missed.
- **Two rivals can be taken for each other,** if they're within 15 mm on the mast, or one is hidden or
  changes its height. The one that's left over is then like a new light. In drawn scenes of fickle
  rivals and thick dust, this limit and the two above broke about 2 in 1,000.
- **One rotation's steering by a new light can move the blade a long way.** The simulated blade moves
  about 25 mm before it's back on our laser. At 300 rpm, that can take our beam off the mast.

## Lights that pass in plain sight
During a lock, a light that has struck three times running outside our windows, evenly spaced, is a
*neighbor*, for as long as it keeps coming with gaps of under a second. A strike in the window is a rival's
if it comes when a neighbor is due, at that neighbor's height, and 15 mm or more from where ours is
expected. When the beam is lost, every neighbor becomes a stranger. So flashes outside the window can change
which strike in a later window is taken for ours, and which are kept from the search after a loss. Only a
strike inside a window ever steers.

A neighbor is *in step* if its speed is within 2% of ours, of a multiple of ours, or of a half, a third and so
on. Any other is a *passer* from its fourth strike, as the simulated site's beacon is. A passer is known by its
timing, even at our height. It's passed over in a window, and keeps only its own strikes from the search.

The blade is *slewing* while a valve has lately been open in manual, or with the beam over 5 mm from grade or
moving that far in a rotation. Either light can then turn up where the other was expected. So ours is known by
its timing, and by its distance from any neighbor that's due at the same time. The limits are:

- **Up to 32 neighbors are followed.** Three flashes that fall in line by chance take a place for a second
  or more, until a new neighbor needs it. One that has struck a fourth time keeps its place, and any
  beyond those 32 is treated as a stray. A neighbor's first three strikes have to be among the last 128
  that came outside our windows.
- **A neighbor has to be steady,** to about a quarter of a millisecond with the default `window_us`, and
  its period has to be over twice `window_us`. A light that's in our windows at every second or third of its
  strikes doesn't become one until it has drifted out.
- **It has to be where it was,** unless it's a passer, it's too fast to be ours, or the blade is slewing.
  If it enters the window 15 mm or more from there, and the mast has moved while ours was hidden, it's like
  a new light. Two neighbors within 15 mm can be taken for each other.
- **Timing can't tell it from ours within about 0.3 ms of our beat.** If ours is hidden or off the mast just
  then, and the blade's move has taken the neighbor from where it was, it may steer as a new light does,
  or hide the exit.
- **In a block, it has a stranger's limits.** It may be taken up after a gap of over a second, or if it slips
  its trail. Ours stays lost if it comes back off its beat, and on the timing of one that's hidden.
- **A jolt that puts ours at a neighbor's height, just when that's due, can swap them or lose the
  beam.** Ours is still followed if it's nearer our beat than the neighbor's timing by a tenth of a
  millisecond (more if that's unsteady or was hidden), or if a rival has moved with it.
- **A neighbor that stays on our beat holds ours up after a block,** as any rival does that could pass
  for ours.
- **If the clock goes back, the neighbors are forgotten.**

## When the laser is blocked
A light that's a rival or a neighbor at the loss, or that strikes off our beat in the three rotations after
it, is a *stranger*, for as long as it keeps coming with gaps of under a second. It isn't taken up, whatever
its brightness and height, and the status stays `:lost`.

Any other light is taken up unasked, on or off the beat, if its period is within 1% of ours. It also has
to be from half as bright as ours was at the loss, to twice as bright as ours was at its brightest in the
half minute before. At 600 rpm, ours is back in use within a second if its strikes are clear of the
others'. The limits are:

- **A lookalike that first appears later in the block can't be told from our laser,** and is taken up.
  So is one that's neither a rival nor a neighbor, and is hidden, or on our beat, for all of those three
  rotations. This holds at each new block.
- **A stray that isn't a rival may steer** if it's inside the window while the driver has a lock and
  our laser misses that rotation. It has to match our brightness. At a height that the mast can't reach in a
  rotation, it takes two in a row.
- **Ours is only known by how bright it has lately been.** A strike counts for 30 to 60 seconds before a
  loss. If dust has dimmed ours to under half for longer, and then clears at once, it stays lost until
  `search_again`.
- **A laser that has faded below `min_brightness` is graded on, but isn't taken up again** after a block,
  however short.
- **With a high `max_missed`, ours can be shut out with no other light in sight.** If it's back off its beat
  before the beam is lost, it becomes a neighbor, and stays lost until `search_again`. At 30, a change of 0.1%
  in its speed is enough. At 600, a block of 36 s did that to 1 run in 7, with no change at all.
  To see it at 30, hide ours from 3 to 5 s, and change its period from 100,000 to 100,100 µs at 3 s.
- **A light that isn't a stranger holds ours up while it's in sight,** if it could be taken up itself.
  So does one within 0.4% of our speed that's half as bright again, since ours could be its reflection.
- **A period is measured to about 0.1%** if another light is in sight, so a laser that's up to 1.1% off
  our speed may be taken up.
- **Where the driver can't tell ours from a stranger, it stays lost** until `search_again`. That can
  happen if ours comes back in those three rotations, off its beat or within 15 mm of a stranger. It can
  if ours is on a stranger's timing while that one is hidden or looks like ours, or beside a lookalike
  that stays on our beat. Check that our laser is in sight before you search again.
- **Ours can be held up by chance.** It may be back a few milliseconds from where another light was
  due (up to 12, among several), or beside a stranger that's more than 5% off our speed. Two lasers
  within 3 ms of each other can pass for one at our speed, and one at half our speed can make ours look
  twice as fast. Ours may then pass for a stranger, and stay lost until `search_again`. The table below
  says how often.
- **Strangers are followed by their timing, and one can slip its trail.** In simulation that took a
  crossing with a light within 15 mm of it, or with any light soon after it was hidden or had changed.
  After a gap, coming within 25 ms is a crossing. Or it took a sudden change of speed, or timing that
  was off by a tenth of a millisecond or more between rare sightings. In drawn scenes of strangers that
  keep changing, one slipped in 1 or 2 of 1,000.

In about 10,000 simulated blocks of 1 to 5 s beside one steady beacon, this many kept ours waiting for over a
second. In brackets are those that were lost nine seconds after it was back. Nearly all of the waits had the
beacon within 3 ms of one of our first ten strikes.

| The beacon | A neighbor | First seen as the beam is lost |
|-|-|-|
| The site's, at 900 rpm, up to 100 mm from ours | 0 (0) | 212 (149) |
| The same, within 15 mm of ours | 0 (0) | 960 (845) |
| 200 to 560 rpm, up to 100 mm from ours | 3 (2) | 47 (20) |
| The same, within 15 mm | 26 (23) | 145 (114) |
| 640 to 1,200 rpm, up to 100 mm from ours | 24 (2) | 230 (80) |
| The same, within 15 mm | 30 (12) | 623 (511) |
| 1,200 to 3,000 rpm, 70 mm above ours | 177 (3) | 586 (294) |
| The same, within 15 mm | 213 (72) | 1,669 (1,136) |

A beacon within 15 mm was itself followed in up to 14 of them, though never the site's. With the site's usual
strays, no block ended the work at 300, 600 or 1,200 rpm. In drawn scenes of several lights of up to 1,200 rpm,
ours was held up in under 1 of 1,000.
