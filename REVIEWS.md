# Reviews

## 2027-01-09, at 936741a
I read all of the driver, and ran it from uncommitted callers, on the simulated site and on made-up
strikes. I tried thousands of lifts, descents and blocks, README.md's `end_pass`, beacons of any speed
and height, dust, every starting height, grades near the mast's ends, learning from 60 to 3,000 rpm,
crossed hoses, each flash twice, slow ticks, and a clock that wraps or sticks. I found three bugs.

Unless given, the settings are the defaults with saved thresholds of 620 and 540 mA, there's a tick every
millisecond, cells read 0, and the simulated machine stands still.

### Bugs
**1. A dim reflection on an end cell keeps the driver from ever locking.**
- Input: ours reads 4,000 on cell 20 every 100 ms. Its reflection reads 1,300 on cell 0, 23 ms later.
- Right answer: a lock on ours. "A direct beam wins if it's half as bright again as its reflection"
  (NOTES.md), and this is three times as bright. With the reflection on cell 1, it locks at the ninth strike.
- What it did: it was still `:searching` after a minute, with ours `:ambiguous` 596 times. So it was with
  the reflection on cell 31.
- It happens in README.md's own pass. On `Site(seed: 1)`, call its `step` 3,875 times with the lever at 0,
  and then `end_pass`. The guide goes blank with the blade 65 mm up, and the operator holds still as told.
  A minute later it's still `:lost(:under_bottom)`, with ours in plain sight, against rule 8. That ended
  52 of 2,000 passes.
- On that site, a start 65 to 69 mm above grade never locks either. Nor does grading resume after all of
  the lights are hidden for 3 s, with the grade set from -70 to -66 mm.
- None of the site's cases happens with `min_brightness` at 2,000. But README.md only gives that advice for
  a reflection that's seen alone.

**2. A beacon in plain sight is taken for ours as the beam leaves the mast, and the exit is lost.**
- Input: on `Site(seed: 1)`, call README.md's `step` 7,886 times with the lever at 0, and then `end_pass`.
- Right answer: `:lost(:under_bottom)`, and a guide of `:lower` (rule 3). Ours was seen all the way down
  to the end cell.
- What it did: `:lost(:vanished)`. The guide stayed `:unknown`, so the pass ended with the blade 339 mm
  up. That was 6 of 2,000 passes, with `min_brightness` at 1,200 or 2,000.
- It steers in auto too. On `Site(seed: 140)`, grade for 3,980 ms, and then set `lift_mm` to 0.17 mm for each
  millisecond since. The beacon's flash at 4,887,716 µs is `:accepted`, and `beam_height()` goes from -124
  to -84 mm. The beam is lost a rotation later than with no beacon, and as `:vanished`.
- Rules 10 and 13 are for this case, and README.md's limits don't cover it. The beacon is a neighbor that has
  missed no strike. It's on time, within 12 mm of its last height, and 40 mm or more from ours.

**3. A beam that leaves just after it's locked has `:vanished`, though it was plainly seen leaving.**
- Input: 4,000 on cells 12, 16, 20, 24 and 28, 100 ms apart, and then darkness.
- Right answer: `:lost(:over_top)`, and a guide of `:raise` (SPEC.md and rule 3). Five strikes in a row rose
  32 mm each, and the last was 24 mm from the top. One earlier strike, on cell 8, does give that answer.
- What it did: `:lost(:vanished)`, and a guide of `:unknown`. So did cells 19, 15, 11, 7 and 3.
- On the simulated site, that was 3 of 200 descents through the beam with the lever at -950. The blade is
  then below grade, with nothing to say so.

### Gaps for the owner to decide
README.md or NOTES.md names each of these, or a claim allows it. Each could hurt a user.

- **One fast beacon often ends the work after a block.** README.md gives "about 1 in 1,000 or less" for being
  held up by a stranger of another speed. With one steady beacon at 1,200 to 3,000 rpm and a block of 1 to
  5 s, it was 93 in 2,000. At 630 to 1,200 rpm it was 1 in 2,000. For example, on `Site(seed: 1)`, make
  `beacon` the only stray, with a period of 21,100 µs, and hide ours from 3 to 5 s. It's still lost five
  minutes later.
- **The driver can grade to the wrong light for good, with ours in sight and the status `:grading`.**
  - With the default `min_brightness`, a start 150 mm below grade locks onto the site's reflection, and
    cuts 56 mm too deep.
  - A laser like ours but 90 mm higher is taken up after `end_pass`, even though it was a neighbor before
    the lift. The blade then stays 89 mm high. The same happens if it first appears during a block.
- **A wrong `crossed` with saved thresholds runs the blade away.** It went 188 mm before the beam was lost.
  Without thresholds, from 105 mm above grade or 115 mm below, learning loses the beam and reports no fault.
- **A stuck clock holds a valve open,** in auto and under the lever. It was open for all of 60,000 ticks
  with the same time. A watchdog on the ticks wouldn't notice.
- **The guide can point the wrong way,** if no other light blanks it. With ours hidden from 5 mm above grade
  on a descent, it still said `:lower` at 400 mm below. With the grade at 112 mm and the blade on it, a block
  gives `:lost(:over_top)` and `:raise`, though NOTES.md says that no direction is guessed.
- **At 200 rpm the default steering hunts 51 mm each way,** and the status is `:grading`.
- **The tremor is slower than `tremor_hz`,** unless half its period is a whole number of ticks. With 1 ms
  ticks, 120 gives 100 Hz, 200 gives 166 and 400 gives 250. No document says so.
