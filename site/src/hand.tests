import shading { vec2 }
import ./bees/castes { Caste, queen_id }
import ./fixtures { is_in_window, new_world, pan }
import ./meadow { PlotId }
import ./picture/insects
import ./picture/marks
import ./rules/comb { Comb }
import ./tools { Pace, Upset }

const mouse = Device.pointer(1)

// Presses at the first of these places in the scene, and lets go at the last.
fn Hand.drag(edit self, edit shown: World, path: [Vec2]) {
  @press(mouse, shown.camera.to_window(path[0]), shown)
  for at in path[1..] { @move(mouse, shown.camera.to_window(at), edit shown) }
  @finish_stroke(mouse, edit shown)
}

test "a quick stroke of the brush leaves no gaps" {
  var shown = new_world(), hand = Hand { tool: :clover }
  hand.drag(edit shown, [vec2(-50, 75), vec2(50, 75)])
  clover = shown.meadow.planted.filter(plot => shown.meadow.plots[plot]?.flower == :clover)
  for x in -50..50 {
    expect clover.any(plot => (meadow.place_of(plot) - vec2(F32(x), 75)).length() < 3)
  }
}

test "the brush does nothing unless it's held down" {
  var shown = new_world(), hand = Hand { tool: :shears }
  hand.drag(edit shown, [vec2(-50, 75)])
  before = shown.meadow.plots
  hand.move(mouse, shown.camera.to_window(vec2(50, 75)), edit shown)
  expect shown.meadow.plots == before
}

test "Harvest empties each honey cell under a tap or a quick stroke, and no other cell" {
  (left, right) = each((F32(30), F32(30)), (F32(-18), F32(-18)), (F32(-30), F32(60)))
  var shown = new_world(), hand = Hand { tool: :harvest }, taken = 0
  before = copy shown.colony.hive
  hand.drag(edit shown, [vec2(left, 30), vec2(right, 30)])
  for id, was in before.cells {
    at = places.center_of(id)
    is_under = (at - vec2(at.x.clamp(left, right), 30)).length() <= 6.5
    honey = if is_under { was.portions(:honey) } else { 0 }
    expect shown.colony.hive.cells[id] == (if honey > 0 { :empty } else { was })
    taken += honey
  }

  expect shown.colony.hive.jarred == taken and taken > 0 and shown.colony.hive.loads == before.loads
}

test "off the comb, Harvest pans, and takes no honey or flowers even if it then crosses them" {
  var shown = new_world(), hand = Hand { tool: :harvest }
  start = each(vec2(42, 10), vec2(50, 60))
  hand.move(mouse, shown.camera.to_window(start), edit shown)
  expect hand.intent(shown) == :panning
  hand.drag(edit shown, [start, vec2(30, 30)])
  expect shown.colony.hive.jarred == 0 and shown.meadow == new_world().meadow
}

test "Harvest takes nothing until a cut piece is back in the comb" {
  var shown = new_world(), hand = Hand { tool: :harvest }
  shown.cut_out(Piece(target, usual_radius))
  shown.advance(0.1, :paused)
  for _ in 0..2 {
    hand.drag(edit shown, [vec2(-30, 30), vec2(30, 30)])
    expect shown.colony.hive.jarred == 0
    shown.put_back()
  }

  settle(edit shown)
  hand.drag(edit shown, [vec2(-30, 30), vec2(30, 30)])
  expect shown.colony.hive.jarred > 0
}

const target = grid.middle + 16

fn near_target(x: F32, y: F32) -> Vec2 { places.center_of(target) + vec2(x, y) }

fn settle(edit shown: World) {
  for _ in 0..120 { shown.advance(1.0 / 60.0, :paused) }
}

test "a piece is cut to the size of one drag, and turned by the next to the nearest sixth" {
  (end, sixths) = each(
    (near_target(4, 6), 1),
    (near_target(-4, -6), 4),
    (near_target(7, 2), 0),
    // These are a click, and an unsteady one.
    (near_target(7, 0), 3),
    (near_target(7, 0.3), 3),
  )
  var shown = new_world(), hand = Hand { tool: :knife }
  var expected: Comb = copy shown.colony.hive.cells
  for _ in 0..sixths { Piece(target, 9).turn(edit expected) }

  hand.drag(edit shown, [near_target(0, 0), near_target(0, 9)])
  hand.drag(edit shown, [near_target(7, 0), end])
  settle(edit shown)
  expect shown.cut is none and shown.colony.hive.cells == expected
}

test "the queen rides around on the piece that she's standing on" {
  var shown = new_world(), hand = Hand { tool: :knife }
  (cell, place) = (shown.colony.queen.body.at, shown.pose(queen_id).at)
  center = places.center_of(cell + 5)
  for _ in 0..2 { hand.drag(edit shown, [center]) }
  settle(edit shown)
  expect shown.colony.queen.body.at == cell + 10
  expect (shown.pose(queen_id).at.mix(place, 0.5) - center).length() < 0.01
}

test "the knife leaves the meadow alone, and the brush leaves the comb alone" {
  (tool, at) = each((Tool.knife, vec2(30, 70)), (Tool.shears, vec2(0, 60)))
  var shown = new_world(), hand = Hand { tool }
  hand.drag(edit shown, [at])
  expect shown.cut is none and shown.meadow.plots == new_world().meadow.plots
}

// Each is a part of one drag, in twelfths of a turn clockwise.
type Sweep = Int where -18 <= it <= 18
type Sweeps = List<Sweep> where it.size <= 4

// Drags a piece one sixth around and then by each sweep, with frames in between, and lets go a
// little to one side of the last whole sixth.
fn expect_turn_to_follow(sweeps: [Sweep]) {
  var shown = new_world(), hand = Hand { tool: :knife }, twelfths = 0
  var expected: Comb = copy shown.colony.hive.cells
  hand.drag(edit shown, [near_target(0, 0)])
  hand.press(mouse, around_target(shown, 0), shown)
  for sweep in [2] + sweeps {
    for _ in 0..sweep.abs() {
      twelfths += sweep.clamp(-1, 1)
      hand.move(mouse, around_target(shown, twelfths * 30), edit shown)
      shown.advance(1.0 / 60.0, :paused)
    }
  }

  sixths = twelfths.floor_div(2)
  hand.move(mouse, around_target(shown, sixths * 60 + twelfths.floor_mod(2) * 25), edit shown)
  hand.finish_stroke(mouse, edit shown)
  settle(edit shown)
  for _ in 0..sixths.floor_mod(6) { Piece(target, usual_radius).turn(edit expected) }
  expect shown.cut is none and shown.colony.hive.cells == expected
}

fn around_target(shown: World, degrees: Int) -> Vec2 {
  shown.camera.to_window(near_target(0, 0) + shading.direction(F32(degrees).to_radians()) * 7)
}

test "a piece ends up where it's dragged to, however far and whichever way" (sweeps: Sweeps) {
  expect_turn_to_follow(sweeps)
}

test "a piece that's dragged around and back again isn't turned" { expect_turn_to_follow([-2]) }

test "a drag cuts a piece as large as it reaches, up to the largest that fits" {
  (reach, radius) = each((2, 14), (3, 3), (27, 27), (40, 28))
  var shown = new_world(), hand = Hand { tool: :knife }
  hand.drag(edit shown, [near_target(0, 0), near_target(F32(-reach), 0)])
  expect shown.cut?.piece.radius == radius
}

type Percent = Int where 0 <= it <= 100

// How many pixels a finger that's meant to be still may slip.
type Slip = Int where -5 <= it <= 5

fn in_window(across: Percent, down: Percent) -> Vec2 { vec2(F32(across) * 14, F32(down) * 9.4) }

test "a press that becomes a pinch changes nothing" (
  tool: Tool,
  x: Percent,
  y: Percent,
  slip: Slip,
) {
  var shown = new_world(), hand = Hand { tool }
  if each(false, true) { shown.cut_out(Piece(target, usual_radius)) }
  before = copy shown
  hand.press(mouse, in_window(x, y), shown)
  hand.move(mouse, in_window(x, y) + F32(slip), edit shown)
  hand.forget_pointer()
  hand.finish_stroke(mouse, edit shown)
  expect shown.meadow == before.meadow and shown.cut == before.cut
  expect shown.colony.hive == before.colony.hive
}

test "a piece that's pulled straight out from its center isn't turned" {
  var shown = new_world(), hand = Hand { tool: :knife }
  hand.drag(edit shown, [near_target(0, 0)])
  hand.drag(edit shown, [near_target(0, 0), near_target(6, 0), near_target(12, 0)])
  settle(edit shown)
  expect shown.cut is none and shown.colony.hive.cells == new_world().colony.hive.cells
}

// In cells. Few enough that a path often runs straight toward the center, or through it.
type Offset = Int where -4 <= it <= 4
type Spot { x: Offset, y: Offset }
type Stroke = List<Spot> where it.size <= 3

test "after any drag, a piece settles as near as it can to how it looked" (
  first: Spot,
  rest: Stroke,
) {
  var shown = new_world(), hand = Hand { tool: :knife }
  shown.cut_out(Piece(shown.colony.queen.body.at + 5, usual_radius))
  center = shown.cut?.center() else panic("no piece is out")
  path = ([first] + rest).map(
    spot => shown.camera.to_window(center + vec2(F32(spot.x), F32(spot.y)) * 2)
  )
  hand.press(mouse, path[0], shown)
  for at in path { hand.move(mouse, at, edit shown) }

  // The queen rides on the piece, so she shows how far it has turned.
  settle(edit shown)
  held = (shown.pose(queen_id).at - center + vec2(0.5, 0.9)).normalize_or_zero()
  hand.finish_stroke(mouse, edit shown)
  settle(edit shown)
  cosine = held.dot((shown.pose(queen_id).at - center).normalize_or_zero())
  is_click = rest.all(spot => spot == first)
  expect if is_click { cosine < -0.999 } else { cosine > F32(30.1).to_radians().cos() }
}

test "the keys can point anywhere on the comb at any zoom, and a ring shows where" (cell: CellId) {
  var shown = new_world(), hand = Hand { tool: :poppy }
  shown.move_camera(:zoom(Motion { x: 700.0, y: 470.0, scale: each(1.0, 12.0) }))
  way = places.center_of(cell) - vec2(0, 38)
  for _ in 0..20 { hand.nudge(way / 20, edit shown) }
  ring = marks.all(shown, hand).last() else panic("there's no ring")
  expect (ring.center - places.center_of(cell)).length() < 0.01
  expect hand.pointer is some(at) and 0 < at.x < 1400 and 0 < at.y < 940
}

// These reach well outside the window, as a drag can.
type Pixels = Int where -500 <= it <= 2000
type Side = Int where 1 <= it <= 4000

type Deed =
  | choose(Tool)
  | press(Pixels, Pixels)
  | move(Pixels, Pixels)
  | nudge(Offset, Offset)
  | press_space
  | finish_stroke
  | forget_pointer
  | sow(PlotId)
  | cut(CellId, Radius)
  | upset(Upset)
  | set_seasons(Bool)
  | harvest(CellId)
  | give_jar_back
  | follow(Caste)
  | let_her_go
  | zoom(Percent)
  | show_all
  | pan(Pixels, Pixels)
  | resize(Side, Side)
  | wait(Pace)

type Deeds = List<Deed> where it.size <= 40

fn Hand.perform(edit self, deed: Deed, edit shown: World) {
  match deed {
    :choose(tool) => @tool = tool
    :press(x, y) => @press(mouse, vec2(F32(x), F32(y)), shown)
    :move(x, y) => @move(mouse, vec2(F32(x), F32(y)), edit shown)
    :nudge(x, y) => @nudge(vec2(F32(x), F32(y)), edit shown)
    :press_space => if @pointer is some(at) { @press(:keys, at, shown) }
    :finish_stroke => for source in [mouse, :keys] { @finish_stroke(source, edit shown) }
    :forget_pointer => @forget_pointer()
    :sow(plot) => shown.brush(meadow.place_of(plot), meadow.place_of(plot), :poppy)
    :cut(center, radius) => shown.cut_out(Piece(center, radius))
    :upset(how) => shown.upset(how)
    :set_seasons(is_on) => shown.set_seasons(is_on)
    :harvest(cell) => shown.harvest(places.center_of(cell), places.center_of(grid.middle))
    :give_jar_back => _ = shown.give_jar_back()
    :follow(caste) => shown.follow(shown.example_of(caste))
    :let_her_go => shown.follow(none)
    :zoom(amount) => shown.move_camera(:zoom(Motion { x: 0.0, y: 0.0, scale: F64(amount) / 20.0 }))
    :show_all => shown.move_camera(:show_all)
    :pan(x, y) => pan(edit shown, vec2(F32(x), F32(y)))
    :resize(width, height) => shown.resize(vec2(F32(width), F32(height)))
    :wait(pace) => shown.advance(0.1, pace)
  }
}

test "nothing that the viewer does, in any order, panics or leaves a piece stuck" (deeds: Deeds) {
  var shown = new_world(), hand = Hand { tool: :knife }
  for deed in deeds {
    hand.perform(deed, edit shown)
    expect marks.all(shown, hand).all(mark => mark.center.length().is_finite())
    expect insects.all(shown).all(bee => bee.pose.at.length().is_finite())
  }

  shown.put_back()
  settle(edit shown)
  expect shown.cut is none
}

// Whether every cell and every plant is in the window.
fn is_all_in_window(shown: World) -> Bool {
  cells = grid.around(grid.middle, 60).filter(comb.is_in_outline).map(places.center_of)
  plants = shown.meadow.planted.map(meadow.place_of)
  (cells + plants).all(at => is_in_window(shown, at))
}

test "Show all takes in everything, and so does a new window unless the viewer has zoomed in" (
  deeds: Deeds,
  width: Side,
  height: Side,
) {
  var shown = new_world(), hand = Hand { tool: :poppy }
  for deed in deeds + [:resize(width, height), :show_all] {
    scale = shown.camera.scale()
    hand.perform(deed, edit shown)
    if deed is :show_all | :zoom(0) or (deed is :resize(_, _) and scale == 1.0) {
      expect is_all_in_window(shown)
    }

    if deed is :resize(_, _) and scale > 1.01 { expect shown.camera.scale() > 1.0 }
  }
}

test "after Show all, any plant can be dragged to the middle, clear of the panels, and mown" (
  deeds: Deeds,
  plot: PlotId,
) {
  var shown = new_world(), hand = Hand { tool: :poppy }
  for deed in deeds + [:sow(plot), :show_all, :zoom(each(20, 100))] {
    hand.perform(deed, edit shown)
  }

  if shown.meadow.plots[plot] is none { return }  // It's behind the comb.

  middle = shown.camera.window / 2
  pan(edit shown, middle - shown.camera.to_window(meadow.place_of(plot)))
  expect (shown.camera.to_window(meadow.place_of(plot)) - middle).length() < 1

  hand = Hand { tool: :shears }
  hand.drag(edit shown, [meadow.place_of(plot)])
  expect shown.meadow.plots[plot] is none
}
