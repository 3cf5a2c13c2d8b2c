import shading { vec2 }
import ./meadow

fn new_world() -> World { World(vec2(1400, 940)) }

// Presses at the first of these places in the scene, and lets go at the last.
fn Hand.drag(edit self, edit shown: World, path: [Vec2]) {
  @press(shown.camera.to_window(path[0]), edit shown)
  for at in path[1..] { @move(shown.camera.to_window(at), edit shown) }
  @release()
}

test "a quick stroke of the brush leaves no gaps" {
  var shown = new_world(), hand = Hand { tool: :clover }
  hand.drag(edit shown, [vec2(-50, 75), vec2(50, 75)])
  clover = shown.meadow.planted.filter(plot => shown.meadow.plots[plot]?.flower == :clover)
  for x in -50..50 {
    expect clover.any(plot => (meadow.place_of(plot) - vec2(F32(x), 75)).length() < 3)
  }
}

test "the brush does nothing unless it's held down" {
  var shown = new_world(), hand = Hand { tool: :shears }
  hand.drag(edit shown, [vec2(-50, 75)])
  before = shown.meadow.plots
  hand.move(shown.camera.to_window(vec2(50, 75)), edit shown)
  expect shown.meadow.plots == before
}
