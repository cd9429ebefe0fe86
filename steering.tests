import ./arrival { Arrival }
import ./laser { Laser }
import ./mast { Mast, Strike }

// A lock whose last two strikes were at 0 and 100 ms.
fn lock_after(first: Height, second: Height) -> Lock {
  var lock = Lock(Mast {}, Strike { at: 0, height: first, brightness: 4_000 }, 100_000)
  strike = Strike { at: 100_000, height: second, brightness: 4_000 }
  _ = lock.offer(Laser {}, Arrival { strike })
  _ = lock.advance(Laser {}, Mast {}, 102_000)
  lock
}

fn demand_at(now: Time, lock: Lock, grade: Height = 0) -> Demand? {
  Steering {}.demand(Valves {}, Thresholds { raise_ma: 600, lower_ma: 500 }, lock, grade, now)
}

test "the current is the valve's own threshold, and more for each millimeter" {
  lock = lock_after(10_000, 10_000)
  expect demand_at(150_000, lock) == Demand { valve: :raise, current_ma: 740 }
  expect demand_at(150_000, lock, grade: 20_000) == Demand { valve: :lower, current_ma: 640 }
}

test "the valves rest inside the deadband" {
  height = each(-1_501, -1_500, 0, 1_500, 1_501)
  expect (demand_at(150_000, lock_after(height, height)) is none) == (height.abs() <= 1_500)
}

test "between strikes the demand follows the beam's course, for one rotation" {
  lock = lock_after(0, 10_000)
  expect demand_at(120_000, lock)?.current_ma == 600 + 14 * 15
  expect demand_at(170_000, lock)?.current_ma == 600 + 14 * 20
  expect demand_at(201_000, lock)?.current_ma == 600 + 14 * 23
}

test "each missed rotation halves the push" {
  var lock = lock_after(-20_000, -20_000)
  for (now, push) in [(150_000, 280), (250_000, 140), (350_000, 70)] {
    _ = lock.advance(Laser {}, Mast {}, now)
    expect demand_at(now, lock) == Demand { valve: :lower, current_ma: 500 + push }
  }
}
