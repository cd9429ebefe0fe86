// The currents of one valve in a number of ticks under a steady demand.
fn wave(demand: Demand, tick_us: Int, ticks: Size) -> List<Int> {
  var coils = Coils()
  List.filled_by(
    ticks,
    i => Int(coils.drive(Valves {}, 1_000_000 + i * tick_us, demand).of_valve(demand.valve)),
  )
}

test "the tremor is a 100 Hz square wave around the demand" {
  demand = Demand { valve: each(Valve.all), current_ma: 600 }
  expect wave(demand, 2_500, 6) == [640, 640, 560, 560, 640, 640]
}

test "a caller that ticks at the tremor's own rate still gets a tremor" {
  expect wave(Demand { valve: :raise, current_ma: 600 }, 10_000, 4) == [640, 560, 640, 560]
}

test "the tremor fits at both ends of the coil's range" {
  expect wave(Demand { valve: :raise, current_ma: 9_000 }, 5_000, 2) == [1_500, 1_420]
  expect wave(Demand { valve: :raise, current_ma: 10 }, 5_000, 2) == [20, 0]
}

test "a reversal waits for the changeover, and the same valve doesn't" {
  (first, second) = each((Valve.raise, Valve.lower), (Valve.lower, Valve.raise))
  (forward, back) =
    (Demand { valve: first, current_ma: 600 }, Demand { valve: second, current_ma: 600 })
  var coils = Coils()
  expect coils.drive(Valves {}, 100_000, forward).of_valve(first) > 0
  expect coils.drive(Valves {}, 101_000, none).are_off()
  expect coils.drive(Valves {}, 102_000, forward).of_valve(first) > 0

  // However late this tick is, the first coil has been on until now.
  expect coils.drive(Valves {}, 900_000, back).are_off()
  expect coils.drive(Valves {}, 914_999, back).are_off()
  expect coils.drive(Valves {}, 915_000, back).of_valve(second) > 0
}

test "a clock that goes back doesn't block a reversal for good" {
  var coils = Coils()
  _ = coils.drive(Valves {}, 9_000_000, Demand { valve: :raise, current_ma: 600 })
  lower = Demand { valve: :lower, current_ma: 600 }
  expect coils.drive(Valves {}, 9_001_000, lower).are_off()
  expect coils.drive(Valves {}, 0, lower).are_off()
  expect coils.drive(Valves {}, 15_000, lower).lower_ma > 0
}
