// What the driver takes up after our laser has been blocked.

import ./scene { Scene, other_laser, ours_back_at }

test "a laser that's 2.7% slower doesn't keep ours from being taken up" {
  var scene = Scene { lamps: [ours_back_at(2_600_000), other_laser(102_700)] }
  scene.expect_lost_until(2_600_000)
  scene.expect_ours_by(3_600_000)
}
