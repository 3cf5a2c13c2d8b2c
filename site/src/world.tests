import shading { vec2 }

fn new_world() -> World { World(vec2(1400, 940)) }

test "the pace sets how many ticks there are in a second" {
  (pace, ticks) = each((Pace.paused, 0), (Pace.slow, 4), (Pace.normal, 15), (Pace.fast, 150))
  var shown = new_world()
  before = shown.colony.ticks
  for _ in 0..16 { shown.advance(1.0 / 16.0, pace) }
  expect shown.colony.ticks - before == ticks
}
