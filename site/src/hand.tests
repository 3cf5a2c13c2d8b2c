import shading { vec2 }
import ./meadow
import ./rules/comb { Comb }

fn new_world() -> World { World(vec2(1400, 940)) }

// Presses at the first of these places in the scene, and lets go at the last.
fn Hand.drag(edit self, edit shown: World, path: [Vec2]) {
  @press(shown.camera.to_window(path[0]), edit shown)
  for at in path[1..] { @move(shown.camera.to_window(at), edit shown) }
  @release(edit shown)
}

test "a quick stroke of the brush leaves no gaps" {
  var shown = new_world(), hand = Hand { tool: :clover }
  hand.drag(edit shown, [vec2(-50, 75), vec2(50, 75)])
  clover = shown.meadow.planted.filter(plot => shown.meadow.plots[plot]?.flower == :clover)
  for x in -50..50 {
    expect clover.any(plot => (meadow.place_of(plot) - vec2(F32(x), 75)).length() < 3)
  }
}

test "the brush does nothing unless it's held down" {
  var shown = new_world(), hand = Hand { tool: :shears }
  hand.drag(edit shown, [vec2(-50, 75)])
  before = shown.meadow.plots
  hand.move(shown.camera.to_window(vec2(50, 75)), edit shown)
  expect shown.meadow.plots == before
}

const target = grid.middle + 16

fn near_target(x: F32, y: F32) -> Vec2 { places.center_of(target) + vec2(x, y) }

fn settle(edit shown: World) {
  for _ in 0..120 { shown.advance(1.0 / 60.0, :paused) }
}

test "a piece is cut to the size of one drag, and turned by the next to the nearest sixth" {
  (end, sixths) = each(
    (near_target(4, 6), 1),
    (near_target(-4, -6), 4),
    (near_target(7, 2), 0),
    // This one is a click.
    (near_target(7, 0), 3),
  )
  var shown = new_world(), hand = Hand { tool: :knife }
  var expected: Comb = copy shown.colony.hive.cells
  for _ in 0..sixths { Piece(target, 9).turn(edit expected) }

  hand.drag(edit shown, [near_target(0, 0), near_target(0, 9)])
  hand.drag(edit shown, [near_target(7, 0), end])
  settle(edit shown)
  expect shown.cut is none and shown.colony.hive.cells == expected
}

test "the queen rides around on the piece that she's standing on" {
  var shown = new_world(), hand = Hand { tool: :knife }
  (cell, place) = (shown.colony.queen.body.at, shown.pose(world.queen_id).at)
  center = places.center_of(cell + 5)
  for _ in 0..2 { hand.drag(edit shown, [center]) }
  settle(edit shown)
  expect shown.colony.queen.body.at == cell + 10
  expect (shown.pose(world.queen_id).at.mix(place, 0.5) - center).length() < 0.01
}

test "the knife leaves the meadow alone, and the brush leaves the comb alone" {
  (tool, at) = each((Tool.knife, vec2(30, 70)), (Tool.shears, vec2(0, 60)))
  var shown = new_world(), hand = Hand { tool }
  hand.drag(edit shown, [at])
  expect shown.cut is none and shown.meadow.plots == new_world().meadow.plots
}
