// Working the scene by keys.
import shading { Vec2, vec2 }
import test_tabs { css, wait }
import ./helpers/pointing { canvas, point }
import ./helpers/reading { ledger }
import ./helpers/tabs { open_world, run_days }

with test_tabs

test "the meadow can be sown by keyboard" {
  set_time_limit(20m)
  tab = open_world()
  tab.click("New comb")
  tab.click("Frost")
  tab.focus(canvas())
  for _ in 0..7 { tab.press("shift+down") }
  tab.press("space")
  run_days(tab, 2)
  expect ledger(tab)[4] > 0
}

// What the page says as a tool is dragged twice on the comb and once on the meadow, and then
// clicked on the comb. It starts in the middle of the window, and each move is of five cells.
fn tour(tool: Str, by_keys: Bool) -> List<Text> {
  tab = open_world()
  tab.click(tool)
  var at = vec2(0, 38), said = List<Text>()
  for leg in [
    "up up press right right lift",
    "press down down left lift",
    "down down down down down down down press right right right right lift",
    "up up up up up up up up press lift",
  ] {
    if by_keys { tab.focus(canvas()) } else { point(tab, :scene(at)) }
    for act in leg.split(' ') {
      match act {
        "press" => if by_keys { tab.key_down("space") } else { tab.pointer_down() }
        "lift" => if by_keys { tab.key_up("space") } else { tab.pointer_up() }
        else => {
          at += way_of(act) * 5
          if by_keys { tab.press("shift+{act}") } else { point(tab, :scene(at)) }
        }
      }
    }

    wait(250ms)
    said.append(tab.texts(css(".prompt")))
    run_days(tab, 2)
    said.append(tab.texts(css("h2, .plants, .ledger")))
  }

  tab.close()
  said
}

table way_of(arrow: Str) -> Vec2 {
  "left"  => vec2(-1, 0)
  "right" => vec2(1, 0)
  "up"    => vec2(0, -1)
  else    => vec2(0, 1)
}

test "the keyboard does all that the mouse does, with each kind of tool" {
  set_time_limit(20m)
  tool = each("Poppy", "Mow", "Knife", "Harvest")
  expect tour(tool, true) == tour(tool, false)
}

test "the keys are explained while the scene has the focus, and a drag ends when it loses it" {
  set_time_limit(20m)
  tab = open_world()
  tab.click("Knife")
  tab.press_in(canvas(), "left")
  expect tab.is_visible(css(".keys"))
  tab.key_down("space")
  tab.press("tab")
  expect not tab.is_visible(css(".keys"))
  tab.press("shift+tab")
  tab.key_up("space")
  wait(250ms)
  expect tab.is_visible("Cut for me")

  // A cut leaves the focus on the scene, so that the keys can go on to turn the piece.
  tab.press("space")
  wait(250ms)
  expect tab.is_visible("Turn it around") and tab.is_focused(canvas())

  // One that's made by the button passes the focus on to the next button.
  for button in ["Put it back", "Cut for me"] {
    tab.press_in(button, "enter")
    wait(500ms)
  }

  expect tab.is_focused("Turn it around")
}
