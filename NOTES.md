# Notes

## Open questions
- **Which period is the right one?** The spec doesn't say how the site's laser is known. We take its
  speed as a setting, with a tolerance, and measure the exact period from the strikes. So if our laser
  is out of sight at the first search, another at the same speed passes for it, as does a reflection
  above `min_brightness`. By rule 1 the driver then keeps that lock, until `search_again`.
- **May the machine stand still while the valves are learned?** The mast can't tell oil flowing from
  the machine pitching, so we assume that it may. The thresholds don't change during grading.
- **Should a stray flash inside the window ever steer?** It can, if the laser misses that rotation and
  the stray matches its brightness and is within reach of its height. Nothing tells the two apart.
- **Which way did a blocked beam leave?** If it wasn't heading off either end, we say `:vanished`
  and don't guess.

## Rules that must always hold
1. A flash outside the expected timing window never moves the blade.
2. Raise and lower are never energized together.
3. After the set number of missed rotations the valves close, and the driver says which way the beam
   was last seen leaving.
4. The blade follows the site's laser, and not its reflection or another crew's beacon.
5. No coil gets more than its rated current, tremor included.
6. No reading of the cells or the clock crashes or hangs the driver while a valve is open.

## Other rules
- A lock takes five strikes in a row, off the end cells. The sixth is the first that steers.
- While two lasers that could each be ours are in sight, the search takes neither, and `flash` returns
  `:ambiguous`. A direct beam wins if it's half as bright again as its reflection.
- The search needs there to be no more than 15 bright, beam-shaped flashes in a rotation.
- A strike counts as missed if its brightness has doubled or halved, or if it jumps further than the
  mast can move in a rotation. A second strike near the new height confirms a jump.
- During missed rotations the driver goes on steering, with half the error for each one.
- A lost beam is taken up again unasked, if its period is within 1% of what it was and its brightness
  within a factor of two. A laser more than 1% from that period doesn't make it ambiguous.
- A clock that goes back to more than a rotation before the last strike loses the beam.
- Only the energized coil has a tremor. On grade, both currents are zero.
- If learning finds that a valve passes no oil or moves the blade the wrong way, both valves stay
  closed until `learn_again`.
