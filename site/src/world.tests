import shading { vec2 }

fn new_world() -> World { World(vec2(1400, 940)) }

test "the pace sets how many ticks there are in a second" {
  (pace, ticks) = each((Pace.paused, 0), (Pace.slow, 4), (Pace.normal, 15), (Pace.fast, 150))
  var shown = new_world()
  before = shown.colony.ticks
  for _ in 0..16 { shown.advance(1.0 / 16.0, pace) }
  expect shown.colony.ticks - before == ticks
}

test "the camera keeps up with a bee, and goes all the way back out when she's let go" {
  var shown = new_world()
  bee = shown.example_of(each(Caste.all))
  shown.follow(bee)
  for _ in 0..240 { shown.advance(1.0 / 60.0, :slow) }
  expect shown.camera.zoom.scale > 3.9
  at = shown.camera.to_window(shown.pose(bee).at)
  expect 0 < at.x < 1400 and 0 < at.y < 940

  shown.follow(none)
  for _ in 0..240 { shown.advance(1.0 / 60.0, :slow) }
  expect shown.camera.view() == new_world().camera.view()
}
