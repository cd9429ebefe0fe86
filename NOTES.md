# Notes

## Open questions
- **Which period is the right one?** The spec doesn't say how the site's laser is known. We take its
  speed as a setting, with a tolerance, and measure the exact period from the strikes.
- **May the machine stand still while the valves are learned?** The mast can't tell oil flowing from
  the machine pitching, so we assume that it may.

## Rules that must always hold
1. A flash outside the expected timing window never moves the blade.
2. Raise and lower are never energized together.
3. After the set number of missed rotations the valves close, and the driver says which way the beam
   was last seen leaving.
4. The blade follows the site's laser, and not its reflection or another crew's beacon.
5. No coil gets more than its rated current, tremor included.
6. No reading of the cells or the clock crashes or hangs the driver while a valve is open.
