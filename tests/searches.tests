// Which light the search takes, when it hasn't been told which are strangers.

import ./scene { Lamp, Scene }

test "another light's strike doesn't complete our first train" {
  stray = Lamp { start: 400_000 - each(286, 1_400), end: 400_000, cells: [18], reading: 4_000 }
  var scene = Scene([Lamp {}, stray])
  scene.expect_ours_by(1_000_000)
}
