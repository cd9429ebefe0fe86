# Notes

## Open questions
- **Should a light that's crossing our beat just as the block begins be kept out too?** It strikes on
  the beat, so it isn't a stranger, and what it did before was outside the window and left no trace.
  It's believed as a jump, or taken up after the loss. With a laser 0.5% slower in sight, that's 9 block
  timings in 200, and it can happen at each block. Keeping it out would mean refusing a beam that's on
  our beat at a new height, which is also how ours looks after a jolt. We haven't changed that.

## Rules that must always hold
1. A flash outside the expected timing window never moves the blade. While the driver has a lock, it
   changes nothing.
2. Raise and lower are never energized together.
3. After the set number of missed rotations the valves close, and the driver says which way the beam
   was last seen leaving.
4. The blade follows the site's laser, and not its reflection or another crew's beacon.
5. No coil gets more than its rated current, tremor included.
6. No reading of the cells or the clock crashes or hangs the driver while a valve is open.
7. A light that was already flashing off our beat when the beam was lost never moves the blade while it
   keeps coming, unless the driver is told to search again.
8. When our own beam comes back as it was, clear of the others, grading resumes unasked.

README.md gives the limits of rules 4, 7 and 8.

## Other rules
- The first search goes by the set speed and `min_brightness`. It keeps what it finds until
  `search_again`, even if our laser was out of sight and that's another light.
- A lock takes five strikes in a row, off the end cells. The sixth is the first that steers.
- While two lasers that could each be ours are in sight, the search takes neither, and `flash` returns
  `:ambiguous`. A direct beam wins if it's half as bright again as its reflection.
- The search needs there to be no more than 15 bright, beam-shaped flashes in a rotation, not
  counting strangers.
- A strike counts as missed if its brightness has doubled or halved, or if it jumps further than the
  mast can move in a rotation. A second strike near the new height confirms a jump.
- A stray inside the window may steer, if the laser misses that rotation and the stray matches its
  brightness and is within reach of its height.
- A beam that wasn't heading off either end has `:vanished`. No direction is guessed.
- During missed rotations the driver goes on steering, with half the error for each one.
- After a loss, a laser more than 1% from our period doesn't make the search ambiguous. A train's fifth
  strike has to be within a quarter of `window_us` of where the others put it.
- The three rotations in which strangers are found count from the tick that lost the beam, whatever
  `max_missed` is. A stranger ends once it has been unseen for a second and two rotations. Its flashes
  return `:noted`.
- A clock that goes back to more than a rotation before the last strike loses the beam, and takes our
  beat back with it.
- If there are too many strangers to follow, or the clock goes back while there may be any, nothing is
  taken up until the mast has been dark for as long as it takes a stranger to end.
- The machine stands still while the valves are learned. The thresholds don't change during grading.
- Only the energized coil has a tremor. On grade, both currents are zero.
- If learning finds that a valve passes no oil or moves the blade the wrong way, both valves stay
  closed until `learn_again`.
