// Cutting out a piece, and turning it.
import shading { vec2 }
import test_tabs { css, wait }
import ../fixtures { new_world }
import ../places { center_of }
import ../rules/grid
import ./helpers/colors { is_from, is_gold, is_red, mostly, patch, spots_with }
import ./helpers/pointing { drag, point }
import ./helpers/reading { percent, remark }
import ./helpers/tabs { open_window, open_world, redraw, run_days }

with test_tabs

test "a piece turns while it's dragged, and stays turned once it's back in the comb" {
  set_time_limit(20m)
  (tab, center) = (open_world(), center_of(grid.middle + 16))
  tab.click("Knife")
  drag(tab, [:scene(center)])
  point(tab, :scene(center + vec2(9, 0)))
  tab.pointer_down()
  point(tab, :scene(center + vec2(0, 9)))
  wait(1s)
  redraw(tab)

  // After a quarter turn, which is between sixths, the lifted piece's pollen has moved with it.
  poppies =
    spots_with(new_world(), c => is_from(c, :poppy)).filter(at => (at - center).length() < 13)
  expect mostly(
    tab,
    poppies.map(at => center + (at - center).perpendicular() - vec2(0.5, 0.9)),
    is_red,
  )
  expect tab.is_visible("Drag the piece to turn it.")

  point(tab, :scene(center + vec2(-9, 0)))
  tab.pointer_up()
  wait(2s)
  redraw(tab)
  expect mostly(tab, patch(5), is_gold) and not mostly(tab, patch(27), is_gold)
  expect not tab.is_visible("Drag the piece to turn it.")
}

test "a click on the sky turns a piece halfway around, and another tool puts it back unturned" {
  set_time_limit(20m)
  (tab, clicks_the_sky) = (open_window(1280, 800), each(true, false))
  tab.set_frame_rate(10)
  for button in ["Knife", "Cut for me"] { tab.click(button) }
  wait(250ms)
  expect tab.is_visible("Drag the piece to turn it.")
  if clicks_the_sky { drag(tab, [:pixel(150, 300)]) } else { tab.click("Poppy") }
  wait(2s)
  expect not tab.is_visible("Drag the piece to turn it.")
  expect percent(tab) == (if clicks_the_sky { 78 } else { 99 })
  expect tab.texts(css(".counts li")) == ["762 young", "646 pollen", "3,192 honey"]
}

test "the first visit goes as README.md says, and the rings mend within half a minute" {
  set_time_limit(20m)
  tab = open_window(1280, 800)
  tab.set_frame_rate(10)
  for button in ["Normal", "Knife", "Cut for me", "Turn it around"] {
    tab.click(button)
    wait(3s)
  }

  expect percent(tab) is some(broken) and 75 <= broken <= 85
  expect remark(tab).starts_with("The rings are broken")
  run_days(tab, 75)
  expect percent(tab) is some(mended) and mended >= 90
}
