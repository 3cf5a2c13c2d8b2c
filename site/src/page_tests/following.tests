// Following a bee.
import shading { Vec2, vec2 }
import test_tabs { BoundingBox, BrowserTab, TestColor, css, wait }
import ../bees/castes { Caste, queen_id }
import ../fixtures { new_world }
import ../hand { Hand }
import ../picture/marks
import ../places { center_of }
import ../rules/grid
import ../rules/piece { Piece }
import ../world { World }
import ./helpers/colors { is_dark, is_from, is_turquoise, mostly, spots_with }
import ./helpers/pointing { color, drag, is_inside, point }
import ./helpers/tabs { open_window, open_world, redraw }

with test_tabs

// Where to look for a place, with a bee in the middle of the window at four times her usual size.
fn in_close_up(at: Vec2, bee_at: Vec2) -> Vec2 { vec2(0, 38) + (at - bee_at) * 4 }

// Twelve places along the top of the hexagon that she senses, if she has one.
fn top_of_hexagon() -> List<Vec2> { List.filled_by(12, k => vec2(F32(k) * 2 - 12, 38 - 22.5)) }

fn is_bright_white(c: TestColor) -> Bool { min(c.r, min(c.g, c.b)) > 240 }

test "a followed nurse is shown with what she senses, and the cell that she has chosen" {
  set_time_limit(20m)
  (tab, start) = (open_world(), new_world())
  nurse = start.colony.nurses[start.example_of(:nurse)]
  tab.click("Follow a nurse")
  wait(4s)
  redraw(tab)
  expect tab.has_text(css(".prompt"), "This nurse is going to the nearest")

  goal = center_of(nurse.body.goal else panic("she has no goal"))
  ring = in_close_up(goal + vec2(0.6, 0), start.pose(nurse.id).at)
  expect is_turquoise(color(tab, :scene(ring)))
  expect mostly(tab, top_of_hexagon(), is_bright_white)
  expect is_dark(color(tab, :scene(vec2(0, 38) + start.pose(nurse.id).facing * 0.9)))

  tab.click("Let her go")
  wait(250ms)
  expect tab.has_text(css(".prompt"), "Brush the meadow")
}

test "the queen has a hexagon and a ring on her cell, and a forager has only a small circle" {
  set_time_limit(20m)
  tab = open_window(1280, 800)
  var twin = World(vec2(1280, 800))
  circle = List.filled_by(12, k => vec2(0, 38) + shading.direction(F32(k) * 0.5236) * 1.8 * 4)
  tab.click("Follow the queen")
  wait(4s)
  redraw(tab)
  expect tab.texts(css(".prompt p")) == ["The queen is laying near the young."]
  expect mostly(tab, top_of_hexagon(), is_bright_white) and not mostly(tab, circle, is_bright_white)
  cell = center_of(twin.colony.queen.body.goal else panic("she has no goal"))
  ring = in_close_up(cell + vec2(0.6, 0), twin.pose(queen_id).at)
  expect is_turquoise(color(tab, :scene(ring)))

  tab.click("Follow a forager")
  wait(4s)
  redraw(tab)
  expect tab.texts(css(".prompt p")) == ["This forager is flying to a flower."]
  expect mostly(tab, circle, is_bright_white) and not mostly(tab, top_of_hexagon(), is_bright_white)

  // A turquoise ring could be anywhere, so that's asked of the marks.
  twin.follow(twin.example_of(:forager))
  expect marks.all(twin, Hand { tool: :poppy }).map(mark => (mark.color, mark.is_hexagon))
    == [(shading.white, false)]
}

test "following a bee chooses Slow, and letting her go chooses Normal, except during a pause" {
  set_time_limit(20m)
  tab = open_window(1280, 800)
  tab.set_frame_rate(10)
  for (button, pace, is_following) in [
    ("Follow a nurse", "Pause", true),
    ("Let her go", "Pause", false),
    ("Normal", "Normal", false),
    ("Follow a nurse", "Slow", true),
    ("Let her go", "Normal", false),
    ("Follow a nurse", "Slow", true),
    ("Fast", "Fast", true),
    ("Clover", "Normal", false),
  ] {
    tab.click(button)
    wait(250ms)
    expect tab.texts(css("[aria-label=Pace] [aria-pressed=true]")) == [pace]
    expect tab.is_visible("Let her go") == is_following
  }
}

test "pointing at a cell describes it, and clicking on the queen follows her" {
  set_time_limit(20m)
  (tab, start) = (open_world(), new_world())
  point(tab, :scene(spots_with(start, c => is_from(c, :cornflower))[0]))
  wait(250ms)
  expect tab.has_text(css(".prompt"), "A cell of cornflower pollen")
  drag(tab, [:scene(start.pose(queen_id).at)])
  wait(250ms)
  expect tab.has_text(css(".prompt"), "The queen is")
}

test "on a phone, the notebook opens in a dialog, which closes to follow a bee" {
  set_time_limit(20m)
  tab = open_world()
  tab.resize(390, 800)
  expect not tab.is_visible("Food stored in the comb")
  tab.click("Notebook")
  expect tab.is_visible("Food stored in the comb")
  tab.click("Follow a forager")
  wait(250ms)
  expect not tab.is_visible("Food stored in the comb")
    and tab.is_visible("This forager is flying to a flower.")
}

fn follow_from_the_notebook(tab: BrowserTab, caste: Caste) {
  has_dialog = tab.is_visible("Notebook")
  if has_dialog { tab.tap("Notebook") }
  tab.tap("Follow {caste.label}")
  wait(3s)
}

// The twin has had the same things done to it as the page, and says where to look for her.
fn expect_to_see_her(tab: BrowserTab, edit twin: World) {
  panels = tab.bounding_boxes(css(".panel, .zoom button"))
  areas = panels.map(box => places.Area {
    top_left: vec2(F32(box.x), F32(box.y)),
    bottom_right: vec2(F32(box.x + box.width), F32(box.y + box.height)),
  })

  for _ in 0..30 { twin.advance(0.1, :paused, panels: areas) }
  ring = marks.all(twin, Hand { tool: :poppy })[0]
  edge = twin.camera.to_window(ring.center + vec2(0, ring.radius))
  tab.set_frame_rate(60)
  wait(100ms)
  redraw(tab)
  tab.set_frame_rate(10)
  expect color(tab, :pixel(edge.x, edge.y)).b > 240

  (corner, far) = (twin.camera.to_window(ring.center - 1), twin.camera.to_window(ring.center + 1))
  size = F64(far.x - corner.x)
  her = BoundingBox { x: F64(corner.x), y: F64(corner.y), width: size, height: size }
  expect is_inside(her, twin.camera.window) and not panels.any(panel => panel.overlaps(her))

  // The only panel that her caption or its button touches is their own.
  for box in [tab.bounding_box(css(".changing")), tab.bounding_box("Let her go")] {
    expect is_inside(box, twin.camera.window) and panels.count(panel => panel.overlaps(box)) == 1
  }
}

test "on a small phone, a followed bee, her caption and Let her go are under no panel" {
  set_time_limit(20m)
  (width, height) = each((667, 300), (568, 260), (360, 512), (320, 454))
  tab = open_window(width, height, by_touch: true)
  var twin = World(vec2(F32(width), F32(height)))
  for caste in [Caste.nurse, :queen, :forager] {
    follow_from_the_notebook(tab, caste)
    twin.follow(twin.example_of(caste))
    expect_to_see_her(tab, edit twin)
  }

  tab.tap("Let her go")
  wait(250ms)
  expect tab.has_text(css(".prompt"), "Brush the meadow")
}

// They're on either side of each size at which the panels are laid out differently.
test "a followed bee and her caption are under no panel in any window, even with a piece out" {
  set_time_limit(20m)
  tab = open_window(390, 800, by_touch: true)
  var twin = World(vec2(390, 800))
  tab.set_frame_rate(10)
  if each(false, true) {
    for button in ["Knife", "Cut for me"] { tab.tap(button) }
    twin.cut_out(Piece(grid.middle + 16, hand.usual_radius))
  }

  follow_from_the_notebook(tab, :forager)
  twin.follow(twin.example_of(:forager))
  for (width, height) in [
    (568, 260), (661, 260), (900, 260), (568, 331), (667, 300), (568, 480), (320, 454),
    (320, 481), (371, 481), (560, 481), (561, 481), (1061, 481), (768, 954),
  ] {
    tab.resize(width, height)
    twin.resize(vec2(F32(width), F32(height)))
    wait(3s)
    expect_to_see_her(tab, edit twin)
  }
}
