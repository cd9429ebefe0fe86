// Remembers how bright our laser has lately been, so that it's known again once dust has cleared.
//
// Time is cut into spans of half a minute, and the brightest strike is kept for the latest two. So
// a strike counts for at least half a minute, and never for a whole one.

must not panic

import ./mast { Strike }
import ./units { Brightness, Time }

const span_us = 30_000_000

// A span may have begun before the clock went back to 0.
type Start = Int where -2 * span_us <= it <= 1 << 60

// The latest span began at `start`.
pub type Peaks { start: Start = 0, latest: Brightness = 0, earlier: Brightness = 0 }

pub fn Peaks.new() -> Peaks { Peaks {} }

pub fn Peaks.brightest(self) -> Brightness { max(@latest, @earlier) }

// Takes our laser's strikes, in order.
pub fn Peaks.record(edit self, strike: Strike) {
  @age(strike.at)
  @latest = max(@latest, strike.brightness)
}

pub fn Peaks.age(edit self, now: Time) {
  if now - @start >= 2 * span_us {
    self = Peaks { start: now }
  } else if now - @start >= span_us {
    self = Peaks { start: @start + span_us, earlier: @latest }
  }
}

// Call this when the clock has gone back. Two spans before 0 is as good as any earlier start.
pub fn Peaks.rewind(edit self, before: Time, now: Time) {
  require now <= before

  @start = max(@start - (before - now), -2 * span_us)
}

// For proofs: the strike is in one of the two spans, unless it's older, and is no brighter than
// that span's peak.
internal spec fn Peaks.covers(self, strike: Strike) -> Bool {
  strike.at < @start - span_us
    or (strike.at < @start and strike.brightness <= @earlier)
    or (strike.at < @start + span_us and strike.brightness <= @latest)
}

// For proofs: each peak is that of one of the strikes, in its own span.
internal spec fn Peaks.comes_from(self, strikes: [Strike]) -> Bool {
  (@latest == 0 or any strike in strikes { strike.brightness == @latest and strike.at >= @start })
    and (@earlier == 0 or any strike in strikes {
      strike.brightness == @earlier and strike.at >= @start - span_us
    })
}

internal spec fn Peaks.has_begun(self, now: Time) -> Bool { @start <= now }
