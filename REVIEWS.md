# Reviews
Bugs 1 and 4 to 7 below have been fixed, and so have both of the cases in bug 2. README.md gives what's left
of that one as a limit, along with bugs 3 and 8 and each of the gaps.

## 2027-01-09, at 936741a
I read all of the driver, and ran it from uncommitted callers, on the simulated site and on made-up
strikes. I tried thousands of lifts, descents and blocks, README.md's `end_pass`, beacons of any speed
and height, dust, every starting height, grades near the mast's ends, learning from 60 to 3,000 rpm,
crossed hoses, each flash twice, slow ticks, and a clock that wraps or sticks. I found three bugs.

Unless given, the settings are the defaults with saved thresholds of 620 and 540 mA, there's a tick every
millisecond, cells read 0, and the simulated machine stands still.

### Bugs
**1. A dim reflection on an end cell keeps the driver from ever locking.**
- Input: ours reads 4,000 on cell 20 every 100 ms. Its reflection reads 1,300 on cell 0, 23 ms later.
- Right answer: a lock on ours. "A direct beam wins if it's half as bright again as its reflection"
  (NOTES.md), and this is three times as bright. With the reflection on cell 1, it locks at the ninth strike.
- What it did: it was still `:searching` after a minute, with ours `:ambiguous` 596 times. So it was with
  the reflection on cell 31.
- It happens in README.md's own pass. On `Site(seed: 1)`, call its `step` 3,875 times with the lever at 0,
  and then `end_pass`. The guide goes blank with the blade 65 mm up, and the operator holds still as told.
  A minute later it's still `:lost(:under_bottom)`, with ours in plain sight, against rule 8. That ended
  52 of 2,000 passes.
- On that site, a start 65 to 69 mm above grade never locks either. Nor does grading resume after all of
  the lights are hidden for 3 s, with the grade set from -70 to -66 mm.
- None of the site's cases happens with `min_brightness` at 2,000. But README.md only gives that advice for
  a reflection that's seen alone.

**2. A beacon in plain sight is taken for ours as the beam leaves the mast, and the exit is lost.**
- Input: on `Site(seed: 1)`, call README.md's `step` 7,886 times with the lever at 0, and then `end_pass`.
- Right answer: `:lost(:under_bottom)`, and a guide of `:lower` (rule 3). Ours was seen all the way down
  to the end cell.
- What it did: `:lost(:vanished)`. The guide stayed `:unknown`, so the pass ended with the blade 339 mm
  up. That was 6 of 2,000 passes, with `min_brightness` at 1,200 or 2,000.
- It steers in auto too. On `Site(seed: 140)`, grade for 3,980 ms, and then set `lift_mm` to 0.17 mm for each
  millisecond since. The beacon's flash at 4,887,716 µs is `:accepted`, and `beam_height()` goes from -124
  to -84 mm. The beam is lost a rotation later than with no beacon, and as `:vanished`.
- Rules 10 and 13 are for this case, and README.md's limits don't cover it. The beacon is a neighbor that has
  missed no strike. It's on time, within 12 mm of its last height, and 40 mm or more from ours.

**3. A beam that leaves just after it's locked has `:vanished`, though it was plainly seen leaving.**
- Input: 4,000 on cells 12, 16, 20, 24 and 28, 100 ms apart, and then darkness.
- Right answer: `:lost(:over_top)`, and a guide of `:raise` (SPEC.md and rule 3). Five strikes in a row rose
  32 mm each, and the last was 24 mm from the top. One earlier strike, on cell 8, does give that answer.
- What it did: `:lost(:vanished)`, and a guide of `:unknown`. So did cells 19, 15, 11, 7 and 3.
- On the simulated site, that was 3 of 200 descents through the beam with the lever at -950. The blade is
  then below grade, with nothing to say so.

### Gaps for the owner to decide
README.md or NOTES.md names each of these, or a claim allows it. Each could hurt a user.

- **One fast beacon often ends the work after a block.** README.md gives "about 1 in 1,000 or less" for being
  held up by a stranger of another speed. With one steady beacon at 1,200 to 3,000 rpm and a block of 1 to
  5 s, it was 93 in 2,000. At 630 to 1,200 rpm it was 1 in 2,000. For example, on `Site(seed: 1)`, make
  `beacon` the only stray, with a period of 21,100 µs, and hide ours from 3 to 5 s. It's still lost five
  minutes later.
- **The driver can grade to the wrong light for good, with ours in sight and the status `:grading`.**
  - With the default `min_brightness`, a start 150 mm below grade locks onto the site's reflection, and
    cuts 56 mm too deep.
  - A laser like ours but 90 mm higher is taken up after `end_pass`, even though it was a neighbor before
    the lift. The blade then stays 89 mm high. The same happens if it first appears during a block.
- **A wrong `crossed` with saved thresholds runs the blade away.** It went 188 mm before the beam was lost.
  Without thresholds, from 105 mm above grade or 115 mm below, learning loses the beam and reports no fault.
- **A stuck clock holds a valve open,** in auto and under the lever. It was open for all of 60,000 ticks
  with the same time. A watchdog on the ticks wouldn't notice.
- **The guide can point the wrong way,** if no other light blanks it. With ours hidden from 5 mm above grade
  on a descent, it still said `:lower` at 400 mm below. With the grade at 112 mm and the blade on it, a block
  gives `:lost(:over_top)` and `:raise`, though NOTES.md says that no direction is guessed.
- **At 200 rpm the default steering hunts 51 mm each way,** and the status is `:grading`.
- **The tremor is slower than `tremor_hz`,** unless half its period is a whole number of ticks. With 1 ms
  ticks, 120 gives 100 Hz, 200 gives 166 and 400 gives 250. No document says so.

## 2027-01-09, a second look, at 5e38e42
I read all of the driver, imported it into uncommitted programs, and tried what the review above didn't. That
was changes of grade during a crossing, beacons at our height or speed, reflections of any delay and height,
other values of each of `Laser`'s settings, a fading laser, and learning with other valves, coils and beams, or
with a blade that sags or shakes. I found five more bugs. Masts of 12 to 1,024 cells, a clock that starts at
2^59, the demo and the benchmark showed nothing new. Among flickering lights, no flash took over 0.1 ms.

The defaults are as above. "The site" is `Site(seed: 1)`, and its laser's period is 101,200 µs.

### Bugs
**4. The first search takes another crew's laser, if that's brighter and at nearly our speed.**
- Input: on the site, the only stray is `Light { ..beacon, period_us: 101_500, peak: 3_800.0 }`. Both lasers
  are in sight from the start.
- Right answer: no lock, since "while two lasers could each be ours, neither is taken" (README.md, and rule 4).
  This one isn't a reflection. It slips 0.3 ms in each rotation, and goes right round ours in 34 s.
- What it did: it locked onto theirs. Five minutes later the blade was 68 mm high, with the status `:grading`
  and the guide `:on_grade`.
- With periods up to 350 µs either side of ours, that was all of 1,000 starts. None of the limits under
  "Finding the laser" covers it, and no `min_brightness` can keep out the brighter light.

**5. A change of grade as a beacon crosses can run the blade away, and end the work.**
- Input: `rpm` is 300. On the site, our period is 202,400 µs and `beacon` is the only stray. After 4,700 ms,
  call `set_grade(-70_000)`.
- Right answer: the blade rises 70 mm and grading goes on, as it does with no beacon. The beacon has been in plain
  sight, none of our strikes is hidden, and nothing jolts the machine (rules 11 and 13).
- What it did: it drove the blade to 206 mm, clear of the beam. The status stayed `:lost(:over_top)`, though the
  beam had left under the bottom.
- At 600 rpm, make the only stray `Light { ..beacon, period_us: 68_000, offset_mm: 20.0 }`, and call
  `set_grade(60_000)` after 8,200 ms. At 20 s it's still `:lost(:over_top)`, with ours 46 mm above the mast's middle.
- Beside one beacon of 55 to 90 ms that's 20 to 70 mm from ours, a change of 30 to 60 mm ended the work in 33 of
  10,000 runs, and 28 at 300 rpm. With no beacon it never did. README.md's limits need a jolt, but here the only
  movement is the driver's own steering. The correction after a first lock or a block can do the same.

**6. If the blade sags, the lower valve is learned as opening at 0 mA.**
- Input: on the site, with no saved thresholds, take 0.0006 from `lift_mm` before each tick. That's a cylinder
  that leaks 0.6 mm a second. The machine stands still, with the blade free to move, as README.md asks.
- Right answer: about 540 mA for lower, or else no threshold. No oil flows through that valve below 540.
- What it did: at 73 s the status was `:grading`, with 631 mA for raise and 0 for lower, ready to be saved. In the
  next minute's driving the blade was up to 45 mm off grade. With the true thresholds and the same leak, it's 9 mm.
- It learned 0 on all of 200 seeds at 0.6 mm a second, on 43 at 0.7, and on all at 0.8. At 0.5, it learned 496 mA
  on the site.

**7. A beacon at about our height ends the work after one block in eleven.**
- Input: on the site, the only stray is `Light { ..beacon, offset_mm: 0.0 }`. Hide ours from 5,400 to 6,400 ms.
- Right answer: grading within a second (rule 8). Ours is back on its beat and as it was, long after the three
  rotations. Each of its first ten strikes is 13 ms or more from the beacon's, which is a third shorter in period.
- What it did: it was still `:lost(:vanished)` five minutes later. So it was with the beacon 10 mm above ours.
  At 20 mm, grading resumes in 0.4 s.
- That ended 179 of 2,000 blocks of 1 to 5 s, where README.md gives "about 1 in 1,000 or less". Unlike the fast
  beacon in the review above, this is the site's own, at 900 rpm.
- With `max_mast_speed_mm_s` at 2,000, the unchanged site with its beacon at any phase ended 212 of 2,000.

**8. With a high `max_missed`, our laser can be shut out for good, with no other light in sight.**
- Input: `max_missed` is 30. Ours reads 4,000 on cell 20 every 100,000 µs. It's hidden from 3 to 5 s, and
  from 3 s its period is 100,100 µs. Driving around a laser shifts it more than that (laser.stet).
- Right answer: grading resumes, as it does at 5.4 s with `max_missed` at 3. README.md says that ours is taken up
  "on or off the beat, if its period is within 1%". Its limits don't cover a beam that's back before the loss.
- What it did: each strike from 5 s on was `:outside_window`, and from 5.9 s it was `:lost(:vanished)`. It still
  was at two minutes.
- No change of speed is needed if the setting is higher. At 600, on the simulated site with no strays, a block of
  36 s ended 73 of 500 runs.

### Gaps for the owner to decide
- **One block settles an ambiguous first search for the wrong laser.** Ours is on cell 20, and another that's as
  bright is on cell 26, every 102,700 µs from 40 ms. Neither is taken until ours is hidden from 5 to 6.5 s. The driver
  then grades to the other for good, though it had seen both. NOTES.md allows this.
- **A laser that has faded below `min_brightness` is graded on, but never taken up again.** With the advised 2,000,
  let ours fade from 4,000 to 1,900 over 21 s, and hide it for half a second at 60 s. It's still lost a minute
  later. laser.stet allows this, but rule 8 and "When the laser is blocked" don't mention it.
- **A mast that shakes by 1 mm is never learned, and nothing says why.** On the site with only a bump of 1 mm at
  13 Hz, as from an idling engine, the status was still `:learning` after ten minutes. At 0.7 mm and 8 to 40 Hz, 141
  of 200 runs hadn't finished in two minutes. README.md only says to stand still.
