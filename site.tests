fn Site.hold(edit self, milliseconds: Int, raise_ma: Int, lower_ma: Int) -> List<Flash> {
  var flashes = List<Flash>()
  for _ in 0..milliseconds { flashes.append(@step(raise_ma, lower_ma)) }
  flashes
}

test "each light flashes at its own rate" {
  var site = Site(1)
  times = site.hold(1_000, 0, 0).map(flash => flash.at)
  expect times.size == 10 + 10 + 15 + 2 and times.is_sorted()
}

test "a high blade puts the beam low on the mast" {
  var site = Site(1)
  site.strays = []
  site.lift_mm = 44.0
  expect site.hold(100, 0, 0)[0].cells.find_max_by(cell => cell) == 10
}

test "each valve moves the blade its own way" {
  var site = Site(1)
  _ = site.hold(1_000, 745, 0)
  expect 33.0 < site.blade_mm() < 35.0
  _ = site.hold(1_000, 0, 665)
  expect -10.0 < site.blade_mm() < -7.0
}

test "a spool sticks just above its threshold, until a tremor frees it" {
  var site = Site(1)
  _ = site.hold(1_000, 640, 0)
  expect site.blade_mm() == 0.0
  for half_wave in 0..200 {
    _ = site.hold(5, if half_wave % 2 == 0 { 680 } else { 600 }, 0)
  }

  expect site.blade_mm() > 5.0
}

test "the machine only pitches while it drives" {
  var site = Site(1)
  _ = site.hold(2_000, 0, 0)
  expect site.blade_mm() == 0.0
  site.is_driving = true
  _ = site.hold(2_000, 0, 0)
  expect site.blade_mm() > 20.0
}
