// Taking honey into jars.
import shading { vec2 }
import test_tabs { css, wait }
import ./helpers/pointing { canvas, harvest_everything, lift_both_fingers, slide, tap, touch }
import ./helpers/reading { date, empty_jars, honey_notes, jars, ledger, score }
import ./helpers/tabs { open_window }

with test_tabs

test "harvesting the whole comb takes just its honey, and only New comb empties the jars" {
  set_time_limit(20m)
  tab = open_window(1280, 800)
  for _ in 0..2 {
    harvest_everything(tab)
    expect ledger(tab) == [2570, 12_760, 943, 403, 16_676]
    expect tab.texts(css(".counts li")) == ["762 young", "646 pollen", "0 honey"]
    expect score(tab) == "Missing ring: honey" and honey_notes(tab)[0] == "0 jars"
    expect jars(tab) == ["63 full jars", "160 of 200 in the next"]
    expect tab.attribute(css(".jar .level"), "style")?.contains("height: 80%") == true
  }

  for button in ["Jumble", "Frost"] { tab.click(button) }
  expect ledger(tab)[1] == 12_760 and jars(tab)[0] == "63 full jars"
  tab.click("New comb")
  expect ledger(tab)[1] == 0 and jars(tab) == empty_jars
}

test "the keys harvest as they drag" {
  set_time_limit(20m)
  tab = open_window(1280, 800)
  tab.press_in("Harvest", "enter")
  tab.focus(canvas())
  tab.key_down("space")
  for _ in 0..6 { tab.press("shift+left") }
  tab.key_up("space")
  wait(250ms)
  expect ledger(tab)[1] > 400 and ledger(tab)[..2].sum() == 15_330
}

test "on a phone, either way up, a tap reaches Seasons and Harvest, and a pinch harvests nothing" {
  set_time_limit(20m)
  (width, height) = each((390, 800), (800, 390))
  tab = open_window(width, height)
  tab.tap("Seasons")
  tab.tap("Harvest")
  expect date(tab) == "Summer, day 1" and jars(tab) == empty_jars

  // The first finger slides at least 15 pixels to the left, and then at least 30 down.
  honey = vec2(-30, 20)
  touch(tab, :scene(honey))
  touch(tab, :scene(vec2(25, 20)), finger: 2)
  slide(tab, :scene(honey - vec2(3.7, 0)))
  tab.finger_up(finger: 2)
  slide(tab, :scene(honey + vec2(0, 7.3)))
  tab.finger_up()
  wait(250ms)
  expect jars(tab) == empty_jars

  // The brush covers about 150 cells. A tap with any other tool would follow a bee.
  tab.tap("Show all")
  tap(tab, :scene(honey))
  wait(250ms)
  expect jars(tab)[0] == "3 full jars" and not tab.is_visible("Let her go")
}

test "a pinch harvests nothing if its first finger slid 9 pixels, but does if it slid 11" {
  set_time_limit(20m)
  (slip, taken) = each((9, empty_jars), (11, ["3 full jars", "8 of 200 in the next"]))
  tab = open_window(390, 800, by_touch: true)
  tab.tap("Harvest")
  expect tab.is_disabled("Zoom out")
  touch(tab, :pixel(150, 130))
  slide(tab, :pixel(F32(150 - slip), 130))
  touch(tab, :pixel(240, 130), finger: 2)
  slide(tab, :pixel(300, 130), finger: 2)
  lift_both_fingers(tab)
  wait(250ms)
  expect tab.is_enabled("Zoom out") and jars(tab) == taken
}
