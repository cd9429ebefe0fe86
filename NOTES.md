# Notes

## Open questions
None.

## Rules that must always hold
1. Only a strike inside a window ever steers. During a lock, a flash outside the window changes only what
   the driver knows of the neighbors. That can change which strike in a later window is taken for ours, so
   one may be refused that would have been accepted, or accepted that would have been refused. After a loss,
   it can change which strikes are kept from the search.
2. Whatever the mode, the lever and `crossed` do, the two coils are never energized together, or without
   the pause between. Neither gets more than its rated current, tremor included.
3. After the set number of rotations without our own strike, even if a rival struck in each, the driver says
   which way the beam was last seen leaving, and in auto the valves close.
4. The blade follows the site's laser, and not its reflection or another crew's beacon. While two lasers
   could each be ours, the search takes neither.
5. A rival, a neighbor or a light that was already flashing off our beat when the beam was lost never moves
   the blade while it keeps coming, unless the driver is told to search again. That's so however long our
   laser is hidden, and however the driver's own steering moves the mast. A rival doesn't move the window or
   decide the exit either, and each neighbor becomes a stranger when the beam is lost.
6. A crossing in which none of our strikes is hidden doesn't interrupt grading. In auto, when our own beam
   comes back as it was, clear of the others, grading resumes unasked.
7. A flash with a dead cell next to its brightest never steers.
8. No reading of the cells, the lever or the clock crashes or hangs the driver while a valve is open.
9. In manual, a valve is open only if the lever's latest report pushed the way that it moves the blade,
   within the last 100 ms. No light opens one, and the driver never goes back to auto unasked.
10. With the hoses crossed and `crossed` on, neither grading nor the lever drives the blade the wrong way.
11. A blank guide changes no other answer.
12. A blade that creeps steadily never yields a threshold that's over 30 mA out.

README.md explains the words that these use, and docs/limits.md gives the limits of rules 3 to 7 and 12.

## Other rules
- The first search goes by the set speed and `min_brightness`.
- A dead cell that's left out doesn't count toward a beam's width, or as a gap in it.
- During a lock, a flash outside the window returns `:outside_window`, even with a dead cell in its beam.
- The strike after the one that makes a lock is the first that steers.
- A train's strikes have to be evenly spaced, to a quarter of `window_us`, and its first and fifth within
  15 mm of where the next two put them. So a lock takes longer while the mast is badly shaken.
- While two lasers that could each be ours are in sight, `flash` returns `:ambiguous`. A direct beam wins
  if it's half as bright again as its reflection, and they've kept in step for the last 16 rotations, or
  as many as both have struck in.
- Two lights that are about as bright count as one in the search if they're within `window_us` and 15 mm
  of each other, and their gap has changed by under 0.1 ms in all.
- Another laser counts in the search for four rotations after it has struck three times running. It
  counts for ten after it has struck twice running, and twice more in the five rotations before.
- The search needs there to be no more than 15 bright, beam-shaped flashes in a rotation, not
  counting strangers.
- A strike counts as missed if its brightness has doubled or halved, or if it jumps further than the
  mast can move in a rotation. A strike near the new height in the next window confirms a jump, and
  the beam's course is then taken from those two.
- A neighbor may have any brightness, and any period from twice `window_us` to a second. It ends once it
  has been unseen for a second and two of its own periods, or at `search_again`. It outlasts a loss, but
  no new one is found until the next lock. That also finds those that the search saw in its last eight
  rotations.
- As a stranger, a neighbor is kept from the search if it's a passer, or a whole number of its turns is within
  the laser's tolerance or 2% of our period. One that has never struck at every turn for a whole rotation may
  only be a row of other lights, so it's known by its height as well as its timing, and isn't a passer.
- A neighbor is due within a quarter of `window_us`, and more if it's unsteady or has been hidden. Its
  height is within 15 mm of its last, either on the mast or as a distance from ours.
- A neighbor that's passed over right on our beat doesn't start a rival's trail, since the strike may have
  been ours after a jolt. It's still passed over each time that it's due.
- A rival isn't remembered from one crossing to the next, except as a neighbor. A neighbor that has struck
  four times doesn't become one if it's a passer, or if its timing takes it out of our windows.
- A light that's too dim or bright to be ours is a rival too, in case it changes. After a loss it only
  keeps its own strikes from the search, until it looks like ours.
- A rival ends once it has been out of our windows for a second and two rotations. Its flashes return
  `:unlike_laser`.
- A lone strike that could as well be a rival's as ours after a jolt counts as missed.
- The better match in a window isn't kept if it was well off our beat, and the other light is right on
  the beat both then and in a later window. That other light is ours, after a jolt.
- A strike that's over 7.5 mm from the beam's course trims the period only so far as keeps the old beat
  in the window. So a jolt and a change of speed in the same rotation are followed more slowly. If the
  strike is in the last sixteenth of `window_us`, the period is trimmed a little the other way.
- With more than 16 strikes in a window or 32 rivals, only a strike within 7.5 mm of the beam's course
  steers. A loss then counts as one with too many strangers.
- A jump that isn't confirmed can only give the exit if it's within an eighth of `window_us` of the beat.
- A beam that wasn't heading off either end has `:vanished`. No direction is guessed.
- How bright ours was at a loss is its average over the last few rotations. At its brightest, it's a
  single strike, in this lock or an earlier one. A strike that jumped may not count, since it may have
  been another light's. `search_again` forgets both.
- After a loss, a laser that's more than 1% from our period, or too dim or bright to be taken up, doesn't
  make the search ambiguous.
- The three rotations in which strangers are found count from the tick that lost the beam, whatever
  `max_missed` is. A stranger ends once it has been unseen for a second and two rotations, which for a
  rival count from the loss. Its flashes return `:noted`.
- A clock that goes back to more than a rotation before the last strike loses the beam, and takes our
  beat back with it. After any other step of over `window_us`, either way, ours may be off its beat, and
  so a stranger until `search_again`.
- If there are too many strangers to follow, or the clock goes back while there may be strangers or
  rivals, nothing is taken up until the mast has been dark for as long as it takes a stranger to end.
- A learned threshold is always below `max_ma` less the tremor, so that it can be saved.
- Only the energized coil has a tremor. On grade in auto, both currents are zero.
- A change of `crossed` takes effect at the next tick. A push or a correction that's under way goes on
  through the other coil, after the changeover. The lever needn't be centered first.
- Only a push lapses, and only at a tick, so a late report that comes before any such tick carries it on.
  A lever that was last reported centered stays ready, however long ago that was.
- A push that opens nothing lapses like any other. Once a push has lapsed or a position has been refused,
  auto is accepted, without the lever being reported centered.
- Only a strike that's reported once the status is `:lost` blanks the guide, and not one in the missed
  rotations before. A flash that's `:too_faint`, `:too_wide` or `:dead_cell` is no strike, and doesn't.
