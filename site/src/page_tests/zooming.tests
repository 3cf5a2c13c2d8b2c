// Zooming, panning, and a window that changes size.
import shading { vec2 }
import test_tabs { BrowserTab, css, wait }
import ../bees/castes { queen_id }
import ../fixtures { new_world }
import ./helpers/colors { ahead_of, is_turquoise, is_white, mostly, spots_with }
import ./helpers/pointing { Spot, canvas, color, drag, lift_both_fingers, point, slide, tap, touch }
import ./helpers/reading { no_plants, plant_counts, wild_counts }
import ./helpers/tabs { open_window, open_world, redraw, run_days }

with test_tabs

test "the wheel, a key and a pinch each zoom in, and a pinch cuts nothing" {
  set_time_limit(20m)
  tab = open_world()
  tab.click("Knife")
  for way in 0..3 {
    expect tab.is_disabled("Show all")
    if way == 0 { tab.scroll_by(canvas(), 0.0, -100.0) }
    if way == 1 { tab.press_in(canvas(), "=") }
    if way == 2 {
      touch(tab, :pixel(600, 300))
      touch(tab, :pixel(700, 300), finger: 2)
      slide(tab, :pixel(800, 300), finger: 2)
      lift_both_fingers(tab)
    }

    wait(20ms)
    expect not tab.is_disabled("Show all") and tab.is_visible("Cut for me")
    tab.click("Show all")
    wait(20ms)
  }
}

test "zooming in and dragging the comb shows the larvae up close" {
  set_time_limit(20m)
  (tab, start) = (open_world(), new_world())
  tab.click("Zoom in")
  tab.click("Zoom in")
  drag(tab, [:scene(vec2(0, 30)), :scene(vec2(0, 60))])
  redraw(tab)

  // The middle of the window was at (0, 38), and the drag has moved everything down by 30.
  larvae = spots_with(start, c => c is :young(:larva(1 | 2, _)))
  expect mostly(
    tab,
    larvae.map(at => (at - vec2(0, 38.2)) * 4 + vec2(0, 68)).filter(at => 0 < at.y < 80),
    is_white,
  )
  paint = (ahead_of(start, queen_id, 0.38) - vec2(0, 38)) * 4 + vec2(0, 68)
  expect is_turquoise(color(tab, :scene(paint)))
}

test "two fingers bring the plants out from under a phone's toolbar, and a tap mows them" {
  set_time_limit(20m)
  tab = open_window(390, 800)
  tab.click("Mow")

  // A second tap on the same spot finds nothing to mow, but a third does once the view has moved.
  var counts = List<List<Text>>()
  for is_moving in [false, false, true] {
    if is_moving {
      touch(tab, :pixel(100, 560))
      touch(tab, :pixel(290, 560), finger: 2)
      for step in 1..=8 {
        slide(tab, :pixel(100, F32(560 - step * 20)))
        slide(tab, :pixel(290, F32(560 - step * 20)), finger: 2)
      }

      lift_both_fingers(tab)
      expect plant_counts(tab) == counts[1]
    }

    tap(tab, :pixel(300, 540))
    counts.push(plant_counts(tab))
  }

  expect counts[0] == counts[1] and counts[2] != counts[1]
}

test "Show all brings back the poppies that a narrowed window lost, and keys can mow them" {
  set_time_limit(20m)
  tab = open_window(1280, 800)
  tab.click("Frost")
  drag(tab, [:pixel(2, 500)])
  expect plant_counts(tab) != no_plants
  point(tab, :pixel(580, 340))
  tab.scroll_by(canvas(), 0.0, -300.0)
  tab.resize(640, 800)
  wait(20ms)
  expect tab.is_enabled("Zoom out")

  tab.press_in("Mow", "enter")
  tab.press_in("Show all", "enter")
  tab.focus(canvas())

  // The pointer starts in the middle, and stops short of the edge, so the view stays still.
  for key in ["up", "up", "up", "up"] + List.filled(15, "left") { tab.press("shift+{key}") }
  tab.key_down("space")
  for key in ["up", "up"] { tab.press("shift+{key}") }
  tab.key_up("space")
  expect plant_counts(tab) == no_plants and tab.is_disabled("Show all")
}

// Goes to and fro across all of an 800 by 390 window that's above the controls.
fn mow_what_shows(tab: BrowserTab) {
  drag(
    tab,
    List.filled_by(
      32,
      k => Spot.pixel(if k % 4 is 0 | 3 { 2 } else { 798 }, F32(310 - k / 2 * 16)),
    ),
  )
}

test "after a phone is turned, every plant can be mown, and then the young and the pollen run out" {
  set_time_limit(20m)
  tab = open_window(390, 800)
  tab.resize(800, 390)
  expect plant_counts(tab) == wild_counts
  tab.click("Mow")
  mow_what_shows(tab)

  // The rest lie under the controls, until the comb is dragged up.
  expect plant_counts(tab) != no_plants
  drag(tab, [:pixel(400, 150), :pixel(400, 70)])
  mow_what_shows(tab)
  expect plant_counts(tab) == no_plants

  run_days(tab, 100)
  tab.click("Notebook")
  expect tab.texts(css("dialog .counts li"))[..2] == ["0 young", "0 pollen"]
}
