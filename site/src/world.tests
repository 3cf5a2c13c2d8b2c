import shading { vec2 }

fn new_world() -> World { World(vec2(1400, 940)) }

// Presses at the first of these places in the scene, and lets go at the last.
fn drag(edit shown: World, tool: Tool, path: [Vec2]) {
  shown.press(shown.camera.to_window(path[0]), tool)
  for at in path[1..] { shown.point(shown.camera.to_window(at)) }
  shown.release()
}

test "a quick stroke of the brush leaves no gaps" {
  var shown = new_world()
  shown.meadow = Meadow.bare()
  drag(edit shown, :clover, [vec2(-50, 75), vec2(50, 75)])
  for x in -50..50 {
    expect shown.meadow.planted.any(plot => (meadow.place_of(plot) - vec2(F32(x), 75)).length() < 3)
  }
}

test "the brush does nothing unless it's held down" {
  var shown = new_world()
  drag(edit shown, :shears, [vec2(-50, 75)])
  before = shown.meadow.plots
  shown.point(shown.camera.to_window(vec2(50, 75)))
  expect shown.meadow.plots == before
}

test "the pace sets how many ticks there are in a second" {
  (pace, ticks) = each((Pace.paused, 0), (Pace.slow, 4), (Pace.normal, 15), (Pace.fast, 150))
  var shown = new_world()
  before = shown.colony.ticks
  for _ in 0..16 { shown.advance(1.0 / 16.0, pace) }
  expect shown.colony.ticks - before == ticks
}
