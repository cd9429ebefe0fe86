import ./laser { Rotations }

const usual = Laser {}

fn strike_at(at: Time, height: Int = 0, brightness: Int = 4_000) -> Strike {
  Strike { at, height, brightness }
}

fn lock_at(height: Int) -> Lock { Lock(Mast {}, strike_at(0, height), 100_000) }

fn Lock.see(edit self, strike: Strike) -> Bool { @offer(usual, Arrival { strike }) }

fn Lock.step(edit self, now: Time) -> Progress { @advance(usual, Mast {}, now) }

test "a strike is used when its window closes, and trims the period" {
  var lock = lock_at(0)
  expect lock.window(usual) == Window { opens: 98_500, closes: 101_500 }
  expect lock.see(strike_at(100_400, 3_000))
  expect lock.step(101_500) == :no_news and not lock.is_confirmed
  expect lock.step(101_501) == :struck
  expect (lock.course.last.height, lock.course.drift, lock.course.period) == (3_000, 3_000, 100_100)
  expect lock.window(usual) == Window { opens: 199_000, closes: 202_000 }
}

test "the likelier of two strikes in a window wins, in either order" {
  var lock = lock_at(0)
  real = strike_at(100_050, 1_000)
  beacon = each(strike_at(99_000, 1_000), strike_at(100_000, 20_000), strike_at(101_000, 0))
  for strike in [real, beacon].sorted_by(strike => strike.at) { _ = lock.see(strike) }
  expect lock.step(102_000) == :struck and lock.course.last == real
}

test "a strike has to be about as bright as the laser, unless it's clipped" {
  var lock = lock_at(100_000)
  expect not lock.see(strike_at(100_000, 100_000, 1_999))
  expect not lock.see(strike_at(100_000, 100_000, 8_001))
  expect lock.see(Strike { ..strike_at(100_000, 124_000, 500), is_clipped: true })
  expect lock.step(102_000) == :struck and lock.course.brightness == 4_000
}

test "a jump is believed once a second strike confirms it" {
  var lock = lock_at(0)
  _ = lock.see(strike_at(100_000, 70_000))
  expect lock.step(102_000) == :no_news and lock.missed == 1
  _ = lock.see(strike_at(200_000, 70_000))
  expect lock.step(202_000) == :struck and lock.missed == 0 and lock.course.drift == 0
}

test "a beacon that crosses a window while the laser is hidden isn't believed" {
  var lock = lock_at(0)
  expect lock.step(102_000) == :no_news
  _ = lock.see(strike_at(200_000, 70_000))
  expect lock.step(202_000) == :no_news
  _ = lock.see(strike_at(300_000, 1_000))
  expect lock.step(302_000) == :struck and lock.exit == :vanished
}

test "the beam is lost just as the last allowed window closes" (max_missed: Rotations) {
  patient = Laser { max_missed }
  var lock = lock_at(0)
  expect lock.advance(patient, Mast {}, max_missed * 100_000 + 1_500) == :no_news
  expect lock.missed == max_missed - 1
  expect lock.advance(patient, Mast {}, max_missed * 100_000 + 1_501) == :lost
}

test "a strike that waited through a long stall doesn't keep the lock" {
  var lock = lock_at(0)
  _ = lock.see(strike_at(100_000))
  expect lock.step(1 << 60) == :lost
}

test "the exit follows the beam's last course" {
  (from, to, exit) = each(
    (80_000, 100_000, Exit.over_top),
    (-80_000, -100_000, Exit.under_bottom),
    (115_000, 115_000, Exit.over_top),
    (0, -90_000, Exit.under_bottom),
    (115_000, 100_000, Exit.vanished),
    (0, 2_000, Exit.vanished),
  )

  var lock = lock_at(from)
  _ = lock.see(strike_at(100_000, to))
  expect lock.step(1_000_000) == :lost and lock.exit == exit
}

test "the lock follows a laser that slows down, as far as its tolerance" {
  var lock = lock_at(0), at = 0
  for period in 100_000..106_000 by 50 {
    at += period
    expect lock.window(usual).has(at)
    expect lock.see(strike_at(at)) and lock.step(at + 4_000) == :struck
  }

  expect lock.course.period == 105_000
}
