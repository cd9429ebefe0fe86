// Times how long auto has gone without a lock.

must not panic

import ./units { Time }

pub type WaitLimit = Int where 1 <= it <= 3_600

type Waited = Int where 0 <= it < 3_600_000_000

// This is none until the wait's first tick.
pub type Wait { pub readonly waited_us: Waited? = none }

pub fn Wait.new() -> Wait { Wait {} }

// Takes each tick of the wait, with the time of the tick before, and returns whether that completes
// it. The steps are added up, so that one back neither adds to the wait nor takes from it.
pub fn Wait.tick(edit self, limit_s: WaitLimit, before: Time, now: Time) -> Bool {
  waited_us = if @waited_us is some(so_far) { so_far + max(now - before, 0) } else { 0 }
  if waited_us >= 1_000_000 * limit_s { return true }
  @waited_us = waited_us
  false
}
