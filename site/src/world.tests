import shading { vec2 }
import ./rules/grid { middle }

fn new_world() -> World { World(vec2(1400, 940)) }

test "the pace sets how many ticks there are in a second" {
  (pace, ticks) = each((Pace.paused, 0), (Pace.slow, 4), (Pace.normal, 15), (Pace.fast, 150))
  var shown = new_world()
  before = shown.colony.ticks
  for _ in 0..16 { shown.advance(1.0 / 16.0, pace) }
  expect shown.colony.ticks - before == ticks
}

test "the camera keeps up with a bee, and goes all the way back out when she's let go" {
  var shown = new_world()
  bee = shown.example_of(each(Caste.all))
  shown.follow(bee)
  for _ in 0..240 { shown.advance(1.0 / 60.0, :slow) }
  expect shown.camera.zoom.scale > 3.9
  at = shown.camera.to_window(shown.pose(bee).at)
  expect 0 < at.x < 1400 and 0 < at.y < 940

  shown.follow(none)
  for _ in 0..240 { shown.advance(1.0 / 60.0, :slow) }
  expect shown.camera.view() == new_world().camera.view()
}

test "a second cut doesn't stop a piece that's still turning" {
  var shown = new_world()
  var expected: comb.Comb = copy shown.colony.hive.cells
  for _ in 0..3 { Piece(middle + 16, 14).turn(edit expected) }

  shown.cut_out(Piece(middle + 16, 14))
  shown.put_back(more_sixths: 3)
  shown.advance(0.1, :paused)
  shown.cut_out(Piece(middle - 16, 14))
  for _ in 0..20 { shown.advance(0.1, :paused) }
  expect shown.cut is none and shown.colony.hive.cells == expected
}

test "a new comb has no piece out of it" {
  var shown = new_world()
  shown.cut_out(Piece(middle, 14))
  shown.upset(:new_comb)
  expect shown.cut is none and shown.colony.hive.cells == comb.bare()
}
