// Sowing and mowing.
import shading { vec2 }
import test_tabs { wait }
import ../fixtures { new_world }
import ../meadow { Meadow }
import ./helpers/colors { is_green, is_violet, is_white, mostly, petals }
import ./helpers/pointing { color, drag, lift_both_fingers, point, slide, tap, touch }
import ./helpers/reading { ledger }
import ./helpers/tabs { open_window, open_world, redraw, run_days }

with test_tabs

test "the brush sows the chosen flower, the shears mow, and a ring shows their reach" {
  set_time_limit(20m)
  tab = open_world()
  tab.click("Cornflower")
  drag(tab, [:scene(vec2(-40, 62))])
  tab.click("Mow")
  drag(tab, [:scene(vec2(25, 68)), :scene(vec2(60, 68))])
  wait(600ms)
  redraw(tab)

  var sown = Meadow.bare()
  sown.paint(vec2(-40, 62), 6, :cornflower)
  expect mostly(tab, petals(sown, :cornflower), is_violet)
  mown = new_world().meadow.heads().filter(at => 25 < at.x < 60 and 63 < at.y < 73)
  expect mostly(tab, mown, is_green)
  expect is_white(color(tab, :scene(vec2(66.5, 68))))
}

test "a pinch over the meadow sows nothing, though a tap does" {
  set_time_limit(20m)
  tab = open_world()
  tab.click("New comb")
  tab.click("Frost")
  touch(tab, :pixel(200, 700))
  touch(tab, :pixel(300, 700), finger: 2)
  slide(tab, :pixel(350, 700), finger: 2)
  lift_both_fingers(tab)
  run_days(tab, 3)
  expect ledger(tab) == [0, 0, 0, 0, 0]

  tap(tab, :pixel(200, 700))
  run_days(tab, 2)
  expect ledger(tab)[4] > 0
}

const nothing_grows = "Nothing grows there. Sow nearer the comb."

test "a flower's tool that points past the meadow is told that nothing grows there" {
  set_time_limit(20m)
  tab = open_window(1280, 800)

  // Now the meadow ends about 500 pixels down.
  tab.resize(390, 800)
  wait(20ms)
  for (tool, y, is_told) in [("Poppy", 480, false), ("Poppy", 510, true), ("Mow", 510, false)] {
    tab.click(tool)
    point(tab, :pixel(200, F32(y)))
    expect tab.is_visible(nothing_grows) == is_told
  }

  // A tap's answer stays for long enough to read, or until a tap where things do grow.
  tab.tap("Clover")
  for (y, time, is_told) in [(550, 2s, true), (400, 20ms, false), (550, 4s, false)] {
    tap(tab, :pixel(200, F32(y)))
    wait(time)
    expect tab.is_visible(nothing_grows) == is_told
  }
}

test "the word that nothing grows there outlasts a tap, until another tool is chosen" {
  set_time_limit(20m)
  tab = open_window(1280, 800, by_touch: true)
  tab.resize(390, 800)
  wait(20ms)
  tab.tap("Clover")
  tap(tab, :pixel(200, 550))
  wait(1s)
  expect tab.is_visible(nothing_grows)
  tab.tap("Poppy")
  expect not tab.is_visible(nothing_grows)
}
