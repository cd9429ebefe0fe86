const usual = Laser {}
const ours = 100_000

fn strike_at(at: Time, height: Int = 0) -> Strike { Strike { at, height, brightness: 4_000 } }

fn Trail.step(self, at: Time, height: Int = 0, is_disputed: Bool = false) -> Trail {
  expect @expects(usual, ours, strike_at(at, height))
  @then(usual, ours, strike_at(at, height), is_disputed)
}

// The trail of a light that has struck in four rotations running, starting at time 0.
fn steady(period: Int) -> Trail {
  Trail(strike_at(0), ours).step(period).step(2 * period).step(3 * period)
}

test "the second strike gives the period, and the third confirms it" {
  period = each(95_000, 100_000, 100_500, 105_000)
  second = Trail(strike_at(0), ours).step(period)
  expect second.period == period and not second.is_confirmed
  expect second.step(2 * period).is_confirmed
}

test "a confirmed trail expects a strike within the window" {
  late = each(-1_501, -1_500, 0, 1_500, 1_501)
  expect steady(100_500).expects(usual, ours, strike_at(402_000 + late)) == (late.abs() <= 1_500)
}

test "one strike is enough to know a light within 1% of our speed after a gap" {
  period = each(99_000, 101_000)
  expect Trail(strike_at(0), ours).step(11 * period).period == period
}

test "a line that was drawn by chance doesn't go on to our laser's next strike" {
  guess = Trail(strike_at(0), ours).step(504_000)
  expect guess.expects(usual, ours, strike_at(604_800))
  expect not guess.expects(usual, ours, strike_at(604_000))
}

test "a trail follows a light that slows down" {
  var trail = steady(99_000), at = 297_000
  for period in 99_000..104_000 by 50 {
    at += period
    trail = trail.step(at)
  }

  expect trail.light == steady(99_000).light
}

test "a trail outlasts ten hidden strikes, but not eleven" {
  expect not steady(ours).has_ended(1_400_000) and steady(ours).has_ended(1_500_000)
}

test "a strike at another height makes an offshoot, unless it may well be a stranger's" {
  trail = steady(ours)
  expect trail.step(400_000, 15_000).offshoot_of is none
  expect trail.step(400_000, 15_001).offshoot_of == trail.light
  expect trail.step(400_000, 15_001, is_disputed: true).offshoot_of is none
  expect trail.step(1_000_000, 15_001).offshoot_of is none
}
