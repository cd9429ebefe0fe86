// What the driver makes of our laser when some of the mast's cells are dead or muddy.

import ./scene { Lamp, Scene }

const end = 20_000_000

test "three dead cells that are clear of the beam don't stop the work" {
  var scene = Scene([Lamp { end }])
  scene.daylight = 800
  scene.dead_cells = [0, 3, 18]
  scene.expect_undisturbed(400_000, end)
}

test "with four dead cells, every flash is too wide" {
  var scene = Scene([Lamp { end }])
  scene.daylight = 800
  scene.dead_cells = [0, 3, 18, 30]
  expect scene.run_until(end) == [:searching]
  expect scene.verdicts == List.filled(200, :too_wide)
}

test "a cell that dies under the beam is named, and doesn't move the blade" {
  var scene = Scene([Lamp { end }])
  scene.daylight = 200
  scene.expect_undisturbed(400_000, 3_000_000)
  scene.dead_cells = [16]
  scene.verdicts.clear()
  scene.expect_undisturbed(3_000_000, 3_202_000)
  expect scene.run_until(end) == [:lost(:vanished)]
  expect scene.verdicts == List.filled(170, :dead_cell(16))
  expect not scene.has_moved
}
