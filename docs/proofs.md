# What's proved, and what's only tested
This page gives the detail behind the summary in [README.md](../README.md#whats-proved-and-whats-only-tested), and
uses the words that are explained there. "The limits" are those in [limits.md](limits.md).

## What's proved
These are proved of `Driver`'s own calls, for any settings that it accepts. Those about a series of
calls are in proved.stet. Two gaps run through them:

- **"The beam" is whichever light the driver has locked onto.** That it's our laser, and that a lock is made
  at all, are only tested. The limits have cases where each fails.
- **Times are the ones that you pass in.** If your clock sticks, an open valve stays open.

### The valves
- Raise and lower are never energized together. Before a reversal, the ticks keep both off for the
  changeover time, whatever is called between them, and across changes of mode or of `crossed`.
- No current is above `max_ma`, tremor included.
- While grading, the valve that raises the blade only opens if the beam is above the deadband, or its
  course takes it there within two rotations. That's the lower valve if `crossed` is on, and otherwise the
  raise valve. The other is the reverse. A strike's height is among the cells that it lit, so a beam on the
  upper cells is a high one.
- In auto, if the beam is outside the deadband and its course keeps it there, that valve does open, once the
  lock has had a strike and any changeover is over. It gets at least its threshold and `ma_per_mm`, less
  the tremor, as far as the coil allows. It never gets more than that and the tremor, for the largest
  error on that course. Both ways, the error is halved for each window that has closed since the strike.
- Whatever is called, a coil is only energized in auto while the status is `:learning` or `:grading`, and
  after a flash that was accepted inside a window. That flash is never older than `max_missed` of the
  longest period allowed, plus `window_us`.

### The modes and the lever
- Whatever is called, a valve is only open in manual if the lever's latest report pushed the way that it
  moves the blade, going by the latest `crossed`. That was within the last 100 ms, no tick has let it lapse,
  and the lever has been reported centered since the start and any lapse or refusal. Such a push does get
  its current, to within the tremor, once any changeover is over.
- A push always switches to manual, and only `set_mode` switches back. That's refused just when it asks for
  auto during a push. Switching to the present mode changes nothing.
- In manual, no flash or tick changes what's known of the valves, and no trial or still second is kept.
- A tick leaves auto just when it completes the wait. That counts the clock's steps forward from the first
  tick without a lock, and only a lock or a change of mode restarts it.
- With a lock, the guide goes by the latest strike that was used. While the beam is lost, it goes by the exit,
  until a strike at or beyond grade blanks it. So it's only as right as the exit is (see "Losing the beam").
- A blank guide makes no difference to a tick's currents or a flash's verdict, or to anything else that the
  driver knows.

### Dead cells
- Daylight is the darkest reading of the cells that aren't left out, and those are just the dead ones,
  within the limits.
- A flash with such a cell next to a brightest one changes nothing in the driver. A cell that a reading
  names is dead. That it's the lowest, and refusing one between lit cells, are only tested.

### Which light is followed
A strike that's over 7.5 mm from the beam's course, or that wins over one right on our beat, may be another
light's. The driver is then *unsure*, and keeps the old course until later strikes settle it. That can also
happen as the beam slides off the mast's end. "On" our beat is within `window_us` / 32, or more if our strikes
are unsteady, and "clearly off" is three times that.

- During a lock, a flash outside the window changes only what the driver knows of the neighbors, and no tick
  steers by that. It can still change which strike in a later window is used, by getting one refused or
  accepted.
- After the strike that makes a lock, each one that's used came in its window. It's about as bright as the beam,
  or dimmer on an end cell.
- Unless the driver is unsure, the mast could have moved to that strike in a rotation: from the beam, or from
  an unconfirmed jump in the rotation before. The beam's course is then the change in height between the two.
- Unless the driver is unsure, a strike of our brightness that's on our beat and within 7.5 mm of where it's
  expected is the one used, whatever rivals are known. There may be 15 others in its window, if each
  is 15 mm from it and clearly off our beat. Where the beam's last step, its steady course and the rivals
  put it at different heights, the strike may have to be near each.
- A window's first strike is refused if it comes just when a rival is due, and is either clearly off our beat or
  at that rival's height, 15 mm or more from ours. The rival has to have been seen twice, last within a second.
  While the driver is unsure, a strike that fits the old course may still be taken, unless an earlier rival
  is due there.
- A window's first strike is also refused if it comes when a neighbor is due, and is 15 mm or more from where
  ours is expected. It has to be within a second and 15 mm of the last strike on record for that neighbor.
  "Due" is within `window_us` / 16, or / 4 if it's no nearer our beat. This isn't proved while the driver is
  unsure, or where a rival has shown ours to be.
- If none of a window's flashes is accepted, the tick gives the same currents, status, window and height
  as it would have in the dark, and the exit is left alone.

These go by the driver's records of our laser, the rivals and the neighbors. That the records are right and up
to date is only tested, so it isn't proved that a neighbor never steers. Every other choice between lights is
only tested too.

### Losing the beam
- With no new strike, the first tick after the last allowed window reports the beam as lost, and in auto
  closes the valves. The lock is kept until then, unless the clock goes back.
- The exit is the end that the last strike used was heading for: its course takes it within two cells of that
  end in three rotations. So a beam that rests that near an end has left there, even if it's only blocked.
  The strike that makes a lock counts as at rest, however fast the beam was moving. That the exit is the way
  our laser really went is only tested.
- A later strike that was accepted, but further off than the mast can move, decides the exit in just two cases:
  if it comes straight after another unconfirmed jump, or if the beam hadn't been seen leaving. It has to be
  right on time. No other strike decides it.
- A lost beam stays lost, with the same exit and in auto both valves closed, until a flash makes a new
  lock or the driver is told to search again.
- For three rotations after a loss, no flash that's off our beat makes a lock, unless the clock has gone back.
- Nor does a flash that comes when a stranger is due, within a second of its last strike on record, once that
  stranger's period is confirmed. Confirming it, and following a stranger from one strike to the next, are
  only tested.
- At a loss, every rival is put on record as a stranger. Unless the clock has gone back, so is each neighbor
  that's within the laser's tolerance, strikes once in a rotation, is still coming and has struck at every
  turn for a whole rotation. Such a neighbor's period is confirmed if it's as bright as ours. Faster neighbors
  and passers are only tested. So is keeping out a stranger that the driver can't follow, as when there are
  too many.
- After a loss, the strike that makes a lock is at least half as bright as the lost lock's laser, and at
  most twice as bright as that or the brightest strike on record. The record has each strike that it was
  given in the half minute before the loss, and none from a minute before. Which strikes it's given, and
  that a light in that range is taken up, are only tested.

### Learning, and starting again
- In auto, a trial starts when the mast has been still for a second, and heads for grade. Its current
  rises with each strike that's used, until the beam has moved 8 mm or the valve is reported as passing no
  oil. The valve is closed during missed rotations, and a loss ends the trial.
- A trial counts just when the mast is still straight after it, unless it went the wrong way mostly by creep.
  A valve is known once two of its trials in a row agree and the second isn't marked as spoiled by creep. It's
  reported as reversed once two in a row go the wrong way. The result is exact if the current above the
  threshold doubled between 2 and 8 mm of travel. That a real valve behaves so is only simulated. Measuring
  the creep and marking the trials are only tested, and so is the bound of 30 mA.
- The next run accepts any thresholds that were learned. Only `learn_again` changes them once both are
  known. Only that or a change of `crossed` clears a fault.
- `set_crossed` changes only the setting if both thresholds are known. Otherwise a change also does what
  `learn_again` does. No other call changes `config`. Trials go by `crossed`, both in choosing a valve and in
  judging which way is wrong.
- `search_again` leaves the driver knowing no more of the lights than a new one, and keeps the thresholds
  and the grade. `learn_again` does the same for the valves, and keeps the lock. Both keep the mode and
  the lever. After either, a tick closes both valves unless the lever is pushed. `set_grade` changes
  nothing but the grade.

### Any input
- `flash`, `tick` and `set_lever` never panic, allocate or loop forever, for any readings, any position and
  any `Time` (0 to 2^60).

## What's only tested
That a clean beam is recognized and its height is right (to 0.5 mm, on cells 8 mm apart), that the search
picks the right light and takes neither of two lasers, that the driver keeps rivals and neighbors out through
a whole crossing or a move of its own, goes back to ours after a new light has steered, keeps strangers out for
a whole block and takes ours up again, that learning finishes and its thresholds are right (to 10 mA, 20 in
dust or 30 with creep), the tremor's shape, and that the blade holds grade. Those tests use made-up strikes and
the simulated site, which itself has no proofs. Nothing has run on a real machine.

Eighteen tests each draw 2,000 scenes of searches, rough ground, dust, rivals, neighbors, strangers or large
moves, and one draws 400 creeping blades. A rule has to hold in every scene until one of the limits
applies. Beyond them it may be broken in at most 10 scenes in 1,000, or 30 of the large moves, which aim a
beacon at our beat. The limits were found by running 50 times as many seeds or more, so a rarer one may be
left. To try others:

    slow/seeds.sh 5000000 20
