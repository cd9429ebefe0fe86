// How our laser looked before it was lost, which is what a later light is judged by.

must not panic

import ./beat { Beat }
import ./laser { Period, is_our_speed }
import ./mast { Strike }
import ./units { Brightness }

// `last` has its usual brightness at the loss, and `brightest` is the most that it had lately been.
pub data Former { last: Strike, period: Period, brightest: Brightness }

// Whether a strike could be ours by its brightness. Dust may have dimmed ours, and since cleared.
pub fn Former.allows_brightness_of(self, strike: Strike) -> Bool {
  strike.brightness <= 2 * @brightest
    and (2 * strike.brightness >= @last.brightness or strike.is_clipped)
}

// Whether a train that was found after the loss is the same laser.
pub fn Former.recognizes(self, strike: Strike, period: Period) -> Bool {
  @allows_brightness_of(strike) and is_our_speed(period, ours: @period)
}

// Our old beat, through the last strike as it was timed. The search and the neighbors go by this.
// `Strangers.beat` is the same, unless the clock went back at the loss, which only that one
// follows.
pub fn Former.beat(self) -> Beat { Beat { origin: @last.at, period: @period } }
