import ./bees/castes { Caste, queen_id }
import ./fixtures { is_in_window, new_world, pan }
import ./tools { Pace }
import ./world { World }

// ## Zooming, showing all, and a new window

test "the whole comb shows in any window, with meadow below it" {
  whole = Camera { window: each(vec2(1400, 940), vec2(390, 800), vec2(2560, 900)) }.whole()
  expect whole.has(vec2(-40, -3)) and whole.has(vec2(40, 80))
}

test "what's under the pointer stays there during a zoom" {
  var lens = Camera { window: vec2(1400, 940) }
  lens.move(:zoom(Motion { x: 900.0, y: 390.0, scale: 4.0 }), Meadow.bare())
  expect (lens.to_scene(vec2(900, 390)) - vec2(20, 30)).length() < 0.01
  expect (lens.to_window(vec2(21, 30)) - vec2(940, 390)).length() < 0.1
}

fn zoom(edit shown: World, scale: F64) {
  shown.move_camera(:zoom(Motion { x: 300.0, y: 200.0, scale }))
}

test "a phone that's turned shows all 560 plants, and turning it back puts each where it was" {
  var shown = World(vec2(390, 800))
  before = copy shown
  shown.resize(vec2(800, 390))
  expect shown.meadow.heads().count(at => is_in_window(shown, at)) == 560
  expect is_in_window(shown, vec2(-40, -3)) and is_in_window(shown, vec2(40, 63))
  expect not shown.camera.can_zoom_out(shown.meadow)

  shown.resize(vec2(390, 800))
  expect shown.camera.view() == before.camera.view() and shown.meadow == before.meadow
}

test "the page opens with the comb as large as the window allows, and Show all returns to that" {
  (window, cell_pixels) = each((vec2(1280, 800), F32(800) / 94), (vec2(390, 800), F32(390) / 86))
  var shown = World(window)
  opening_view = shown.camera.view()
  expect (window.x / opening_view.size.x - cell_pixels).abs() < 0.001
  zoom(edit shown, 3.0)
  shown.move_camera(:show_all)
  expect shown.camera.view() == opening_view
}

test "a viewer who has zoomed in on the queen still has her, as close, in a narrower window" {
  var shown = World(vec2(1280, 800))
  queen = shown.pose(queen_id).at
  at = shown.camera.to_window(queen)
  shown.move_camera(:zoom(Motion { x: at.x, y: at.y, scale: 4.0 }))
  center = shown.camera.to_scene(vec2(640, 400))
  shown.resize(vec2(640, 800))
  expect (shown.camera.to_scene(vec2(320, 400)) - center).length() < 0.01
  expect (shown.camera.view().size.x - 21.5).abs() < 0.01 and is_in_window(shown, queen)
}

test "sowing past the window's edge leaves the view alone, until the viewer zooms out" {
  var shown = World(vec2(1280, 800))
  shown.follow(none)
  shown.brush(vec2(-75, 50), vec2(-75, 50), :poppy)
  shown.advance(0.1, :paused)
  expect shown.camera.view() == World(vec2(1280, 800)).camera.view()
  expect shown.camera.can_zoom_out(shown.meadow)

  // These are Show all, the button, the wheel and a pinch.
  slightly = Motion { x: 640.0, y: 400.0, scale: 0.95 }
  shown.move_camera(
    each(Move.show_all, :zoom(Motion { ..slightly, scale: 0.5 }), :zoom(slightly), :drag(slightly))
  )
  expect shown.meadow.heads().all(at => is_in_window(shown, at))
  expect not shown.camera.can_zoom_out(shown.meadow)
}

test "once the far plants are gone, Show all closes in again, but zooming out doesn't" {
  var shown = World(vec2(390, 800))
  shown.resize(vec2(800, 390))
  wide = shown.camera.view()
  shown.upset(:frost)
  zoom(edit shown, 0.5)
  expect shown.camera.view() == wide
  shown.move_camera(:show_all)
  expect shown.camera.view() == World(vec2(800, 390)).camera.view()
}

test "a widened view still zooms in as close on a bee, or by hand" {
  var shown = World(vec2(390, 800))
  shown.resize(vec2(800, 390))
  shown.follow(queen_id)
  for _ in 0..60 { shown.advance(0.1, :paused) }
  expect (shown.camera.view().size.y - 23.5).abs() < 0.01 and shown.camera.can_zoom_in()
  zoom(edit shown, 99.0)
  expect (shown.camera.view().size.y * 12 - 94).abs() < 0.01 and not shown.camera.can_zoom_in()
}

test "a wheel that's turned in and back out doesn't count as zoomed in" {
  var shown = World(vec2(390, 800))
  for scale in [1.1, 1.1, 1.0 / 1.1, 1.0 / 1.1] { zoom(edit shown, scale) }
  shown.resize(vec2(800, 390))
  expect shown.meadow.heads().all(at => is_in_window(shown, at))
}

// ## Following a bee

test "the camera keeps up with a bee, and goes all the way back out when she's let go" {
  var shown = new_world()
  bee = shown.example_of(each(Caste.all))
  shown.follow(bee)
  for _ in 0..240 { shown.advance(1.0 / 60.0, :slow) }
  expect shown.camera.scale() > 3.9
  at = shown.camera.to_window(shown.pose(bee).at)
  expect 0 < at.x < 1400 and 0 < at.y < 940

  shown.follow(none)
  for _ in 0..240 { shown.advance(1.0 / 60.0, :slow) }
  expect shown.camera.view() == new_world().camera.view()
}

type Width = Int where 320 <= it <= 4000
type Height = Int where 260 <= it <= 4000

test "once the view has glided to a bee, she stays in sight wherever she goes, at any pace" (
  width: Width,
  height: Height,
  caste: Caste,
  pace: Pace,
  plot: meadow.PlotId,
) {
  set_time_limit(20m)
  var shown = World(vec2(F32(width), F32(height)))
  shown.upset(:frost)
  shown.brush(meadow.place_of(plot), meadow.place_of(plot), :clover)
  shown.advance(0.1, :fast)

  // A forager who's bound for the new flowers goes farthest.
  bound = shown.colony.foragers.first_where(
    bee => bee.errand is :outbound(to) and shown.meadow.plots[to] is not none
  )
  bee = if caste == :forager and bound is some(found) { found.id } else { shown.example_of(caste) }
  shown.follow(bee)

  // One panel covers the lower half of the window, and its middle, and another runs down its side.
  window = shown.camera.window
  panels = [
    Area { top_left: window * vec2(0, 0.45), bottom_right: window },
    Area { top_left: Vec2.zero(), bottom_right: window * vec2(0.3, 1) },
  ]

  for frame in 0..40 {
    shown.advance(0.1, if frame < 25 { :slow } else { pace }, panels: panels)
    if frame < 25 { continue }
    at = shown.camera.to_window(shown.pose(bee).at)
    expect is_in_window(shown, shown.pose(bee).at)
      and panels.all(panel => panel.distance_to(at) > 20)
  }
}

// It's following a forager who has flown far beyond the opening view.
fn following_far_out() -> World {
  var shown = World(vec2(1280, 800))
  shown.upset(:frost)
  shown.brush(vec2(115, 145), vec2(115, 145), :clover)
  shown.advance(0.2, :fast)
  bee = shown.colony.foragers.first_where(
    bee => bee.errand is :outbound(to) and shown.meadow.plots[to] is not none
  )?.id else panic("none has set out")
  shown.follow(bee)
  while shown.pose(bee).at.y < 135 { shown.advance(0.1, :normal) }
  expect is_in_window(shown, shown.pose(bee).at)
  shown
}

test "letting her go far out in the meadow glides back to the opening view, with no jump" {
  var shown = following_far_out()
  shown.follow(none)
  for _ in 0..240 {
    before = shown.camera.to_scene(vec2(640, 400))
    shown.advance(1.0 / 60.0, :paused)
    expect (shown.camera.to_scene(vec2(640, 400)) - before).length() < 10
  }

  expect shown.camera.view() == World(vec2(1280, 800)).camera.view()
}

test "a viewer can drag the view off a followed bee, or show all, and it doesn't snap back" {
  var shown = following_far_out()
  her = shown.pose(shown.followed else panic("she was let go")).at
  pan(edit shown, vec2(2000, 0))
  shown.advance(1.0 / 60.0, :paused)
  expect not is_in_window(shown, her)

  shown.move_camera(:show_all)
  everything = shown.camera.view()
  shown.advance(0.1, :paused)
  expect shown.camera.view() == everything and is_in_window(shown, vec2(-40, -3))
}

test "a followed bee is still in sight just after a new comb, or a phone is turned" {
  var shown = following_far_out()
  if each(false, true) { shown.upset(:new_comb) } else { shown.resize(vec2(390, 800)) }
  shown.advance(1.0 / 60.0, :paused)
  expect shown.followed is some(bee) and is_in_window(shown, shown.pose(bee).at)
}
