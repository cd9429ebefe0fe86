// What the driver makes of our laser, alone, on a mast that moves suddenly.

import laserblade { Exit }
import ./scene { Jolt, Lamp, Scene }

// From 2 s on, the beam strikes so many cells from grade in each rotation, and then it's gone.
fn scene_of(path: [Int]) -> Scene {
  jolts = List.filled_by(path.size, i => {
    Jolt { at: 2_000_000 + 100_000 * i, cells: path[i] - if i == 0 { 0 } else { path[i - 1] } }
  })

  Scene([Lamp { end: 2_000_000 + 100_000 * path.size }], jolts)
}

fn exit_after(path: [Int]) -> Exit {
  var scene = scene_of(path)
  _ = scene.run_until(2_400_000 + 100_000 * path.size)
  :lost(exit) = scene.driver.status() else panic("still {scene.driver.status()}")
  exit
}

test "a beam that rises and then plunges off the mast has left under the bottom" {
  expect exit_after([4, 8, 1, -6, -13]) == :under_bottom
}
