data Source { period: Int, start: Int = 0, height: Int = 0, brightness: Int = 4_000 }

const ours = Source { period: 101_000, start: 30_000 }

// Three seconds of the sources' strikes, in order.
fn strikes_of(sources: [Source]) -> List<Strike> {
  var strikes = List<Strike>()
  for source in sources {
    for turn in 0..3_000_000 / source.period {
      at = source.start + turn * source.period
      strikes.push(Strike { at, height: source.height, brightness: source.brightness })
    }
  }

  strikes.sorted_by(strike => strike.at)
}

// The height and period of the first train that's chosen.
fn choice(strikes: [Strike]) -> (Int, Int)? {
  var search = Search()
  for strike in strikes {
    if search.offer(Laser {}, strike) is :found(period) { return (strike.height, period) }
  }

  none
}

test "the fifth strike in a row gives the period" {
  expect choice(strikes_of([ours])[..4]) is none
  expect choice(strikes_of([ours])[..5]) == (0, 101_000)
}

test "the period has to be within the tolerance" {
  period = each(94_999, 95_000, 105_000, 105_001)
  expect (choice(strikes_of([Source { period }])) is not none) == (95_000 <= period <= 105_000)
}

test "a reflection loses at every phase, even if it's seen first" {
  reflection = Source { ..ours, start: each(0..101) * 1_000, height: 9_000, brightness: 2_400 }
  expect choice(strikes_of([reflection, ours])) == (0, 101_000)
}

test "a dim or clipped train isn't chosen, even alone" {
  expect choice(strikes_of([Source { ..ours, brightness: 1_199 }])) is none
  expect choice(strikes_of([ours]).map(strike => Strike { ..strike, is_clipped: true })) is none
}

test "a reflection only wins over a clipped beam if it reads half as bright again" {
  reflection = Source { ..ours, start: 0, height: 9_000, brightness: 2_400 }
  brightness = each(1_300, 1_600, 1_601, 4_000)
  strikes = strikes_of([reflection, Source { ..ours, brightness }])
  chosen = choice(strikes.map(strike => Strike { ..strike, is_clipped: strike.height == 0 }))
  expect chosen == if brightness <= 1_600 { some((9_000, 101_000)) } else { none }
}

test "a beacon at another speed is never chosen, and doesn't hide our laser" {
  beacon = Source {
    period: 60_000_000 / each(150, 300, 540, 660, 900, 1_200, 1_800, 2_400, 3_000, 4_200),
    start: each(0..10) * 7_000,
    height: each(5_000, 70_000),
    brightness: each(2_000, 4_000, 9_000),
  }

  expect choice(strikes_of([beacon])) is none
  (height, period) = choice(strikes_of([beacon, ours])) else panic("no lock")
  expect height == 0 and (period - ours.period).abs() <= Laser {}.window_us / 2
}

test "a beacon at any high multiple of our speed is never chosen" {
  expect choice(strikes_of([Source { period: 100_000 / each(8..40) }])) is none
}

test "two lasers that could each be ours are ambiguous" {
  other = each(
    Source { ..ours, start: 0, height: 60_000 },
    Source { period: 98_000, height: 60_000, brightness: 2_000 },
    Source { period: 98_000, height: 60_000, brightness: 9_000 },
  )

  var search = Search()
  findings = strikes_of([ours, other]).map(strike => search.offer(Laser {}, strike))
  expect findings.has(:ambiguous) and not findings.any(finding => finding is :found(_))
}

test "the search goes on after its history fills, or the clock goes back" {
  noise = strikes_of([Source { period: 7_001 }])
  expect choice(noise + strikes_of([ours])) == (0, 101_000)
  expect choice(noise + strikes_of([Source { ..ours, start: 3_200_000 }])) == (0, 101_000)

  // Here a strike of the noise falls 587 us from where an earlier one of ours would have. It isn't
  // taken for the first of the train, which would add a quarter of that to the period.
  expect choice(noise + strikes_of([Source { ..ours, start: 3_000_000 }])) == (0, 101_000)
}
