test "a time belongs to the nearest turn, on either side of the origin, and midway to the later" {
  (at, turns, lateness) = each(
    (0, -2, -10_000),
    (209_000, 0, -1_000),
    (259_999, 0, 49_999),
    (260_000, 1, -50_000),
    (510_300, 3, 300),
  )

  beat = Beat { origin: 210_000, period: 100_000 }
  expect (beat.turns_to(at), beat.lateness(at), beat.error(at)) == (turns, lateness, lateness.abs())
}
