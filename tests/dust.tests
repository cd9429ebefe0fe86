// What the driver takes up after dust has dimmed our laser.

import ./scene { Lamp, Scene }

const end = 20_000_000

// Ours fades to a reading of 700 between 3 s and 5 s, and stays so until 6 s.
fn fading() -> List<Lamp> {
  fade = List.filled_by(20, i => {
    start = 3_100_000 + 100_000 * i
    Lamp { start, end: start + 1, reading: u16(1_935 - 65 * i) }
  })

  [Lamp { end: 3_000_001 }] + fade + [Lamp { start: 5_100_000, end: 6_000_000, reading: 700 }]
}

test "ours is taken up when dust that dimmed it blows away" {
  var scene = Scene(fading() + [Lamp { start: 6_000_000, end }])
  scene.expect_undisturbed(400_000, 6_202_000)
  scene.expect_undisturbed(7_200_000, end)
  expect not scene.has_moved
}

test "a light that's over twice as bright as ours ever was isn't" {
  var scene = Scene(fading() + [Lamp { start: 6_000_000, end, reading: 4_500 }])
  scene.expect_undisturbed(400_000, 6_202_000)
  expect scene.run_until(end) == [:lost(:vanished)]
}
