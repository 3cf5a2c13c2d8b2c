// Giving a jar back.
import shading { vec2 }
import test_tabs { BrowserTab, css, role, wait }
import ../fixtures { new_world }
import ../opening
import ./helpers/colors { is_gold, mostly, spots_with }
import ./helpers/holding { Holder, give_back, hold, let_go }
import ./helpers/pointing { drag, harvest_everything, point, tap }
import ./helpers/reading { date, honey_notes, jars, ledger, percent, remark, score }
import ./helpers/tabs { open_window, open_world, redraw, run_days, visit_another_tab }

with test_tabs

fn honey_cells(tab: BrowserTab) -> Text { tab.texts(css(".counts .honey")).join(" ") }

test "a press gives one jar back during a pause, and the jars and the notebook show it at once" {
  set_time_limit(20m)
  tab = open_window(1280, 800)
  expect tab.is_disabled(give_back)
  harvest_everything(tab)
  tab.click(give_back)
  expect jars(tab) == ["62 full jars", "160 of 200 in the next"] and honey_cells(tab) == "50 honey"
  expect ledger(tab) == [2770, 12_560, 943, 403, 16_676] and score(tab) == "Missing ring: honey"
  tab.click(give_back)
  expect jars(tab)[0] == "61 full jars" and honey_cells(tab) == "100 honey"
  expect percent(tab) is not none
}

test "the honey that's given back is drawn, and described as sunflower honey" {
  set_time_limit(20m)
  tab = open_world()
  var twin = new_world()
  tab.click("Harvest")
  drag(tab, [:scene(vec2(-30, 10)), :scene(vec2(-30, 30))])
  twin.harvest(vec2(-30, 10), vec2(-30, 30))
  was_empty = spots_with(twin, c => c is :empty)
  tab.click(give_back)
  expect twin.give_jar_back()
  filled = spots_with(twin, c => c is :stored(_)).filter(at => was_empty.has(at))
  redraw(tab)
  expect mostly(tab, filled, is_gold)
  for at in filled {
    point(tab, :scene(at))
    wait(250ms)
    expect tab.texts(css(".prompt")) == ["A cell of sunflower honey: 4 of 4 portions."]
  }
}

test "the button is disabled until a cut piece is back" {
  set_time_limit(20m)
  tab = open_window(1280, 800)
  harvest_everything(tab)
  expect tab.is_enabled(give_back)
  for button in ["Knife", "Cut for me", "Put it back"] {
    tab.click(button)
    expect tab.is_disabled(give_back) == (button != "Knife")
    wait(100ms)
  }

  wait(1s)
  expect tab.is_enabled(give_back) and jars(tab)[0] == "63 full jars"
}

test "on a phone, either way up, one tap, Enter or Space gives exactly one jar back" {
  set_time_limit(20m)
  (width, height) = each((390, 800), (800, 390))
  tab = open_window(width, height)
  tab.tap("Harvest")
  tap(tab, :scene(vec2(-30, 20)))
  wait(250ms)
  expect jars(tab)[0] == "3 full jars"

  for (way, left) in [("tap", "2 full jars"), ("enter", "1 full jar"), ("space", "0 full jars")] {
    if way == "tap" { tab.tap(give_back) } else { tab.press_in(give_back, way) }
    wait(1s)
    expect jars(tab)[0] == left
  }

  expect tab.is_disabled(give_back) and tab.is_focused(give_back)
}

test "holding the button gives five jars a second until it's let go, or no full jar is left" {
  set_time_limit(20m)
  (tab, holder) = (open_window(1280, 800), each(Holder.mouse, :finger, :enter, :space))
  tab.set_frame_rate(10)
  harvest_everything(tab)
  hold(tab, holder)
  wait(2s)
  expect jars(tab)[0] == "53 full jars"
  let_go(tab, holder)
  wait(2s)
  expect jars(tab)[0] == "53 full jars"

  hold(tab, holder)
  wait(12s)
  expect jars(tab) == ["0 full jars", "160 of 200 in the next"] and tab.is_disabled(give_back)
  expect honey_cells(tab) == "3,150 honey" and not tab.is_visible(no_room)
  let_go(tab, holder)
  harvest_everything(tab)
  wait(1s)
  expect jars(tab) == ["63 full jars", "160 of 200 in the next"]
}

test "a hold ends however it's let go, and a slow tap or a bare click gives just one jar" {
  set_time_limit(20m)
  tab = open_window(1280, 800)
  tab.set_frame_rate(10)
  harvest_everything(tab)
  for done, ending in ["lift", "slide off", "cancel", "tab away", "leave the window"] {
    holder: Holder = match ending {
      "lift" | "cancel" => :finger
      "tab away" => :space
      else => :mouse
    }

    hold(tab, holder)
    wait(300ms)
    match ending {
      "slide off" => point(tab, :pixel(640, 300))
      "cancel" => tab.cancel_touch()
      "tab away" => tab.press("tab")
      "leave the window" => visit_another_tab(tab)
      else => wait(20ms)
    }

    if ending != "cancel" { let_go(tab, holder) }
    wait(1s)
    expect jars(tab)[0] == "{62 - done} full jars"
  }

  tab.right_click(give_back)
  wait(1s)
  expect jars(tab)[0] == "58 full jars"
  tab.fire_event(give_back, "click")
  wait(1s)
  expect jars(tab)[0] == "57 full jars"
}

const no_room = "The comb has no room for a whole jar."

test "once the bees have refilled the comb, a jar that won't fit is kept, and the page says why" {
  set_time_limit(20m)
  tab = open_window(1280, 800)
  harvest_everything(tab)
  run_days(tab, 60)
  var presses = 0
  while not tab.is_visible(no_room) and presses < 63 {
    tab.click(give_back)
    presses += 1
  }

  expect tab.is_visible(no_room) and jars(tab)[0] == "{64 - presses} full jars"
  cells = tab.texts(css(".counts b")).filter_map(text => text.replace(",", "").to_int()).sum()
  expect opening.cells().count(c => c is not :air) - cells < 50
  expect ledger(tab)[4] == ledger(tab)[..4].sum()

  // Choosing a tool ends the word that nothing grows, but not this one.
  tab.click("Clover")
  wait(2s)
  expect tab.is_visible(no_room)
  wait(2s)
  expect not tab.is_visible(no_room)
}

test "the notebook suggests a jar in autumn and winter, until all have been given back" {
  set_time_limit(20m)
  tab = open_window(1280, 800)
  tab.click("Seasons")
  run_days(tab, 90)
  harvest_everything(tab)
  expect tab.has_text(css("h2"), "Day 93") and jars(tab)[0] == "62 full jars"
  expect remark(tab).ends_with("light for winter, and clover would help. You can give a jar back.")
  run_days(tab, 107)
  winter = "It's winter, and the bees are living on their stores."
  expect tab.has_text(css("h2"), "Day 200") and remark(tab) == "{winter} You can give a jar back."
  hold(tab, :mouse)
  wait(13s)
  let_go(tab, :mouse)
  expect jars(tab)[0] == "0 full jars" and remark(tab) == winter
  run_days(tab, 74)
  expect date(tab).starts_with("Spring") and not tab.is_visible(role(:alert))
}

test "giving every jar back on autumn's last day doesn't undo the harvest, and the bees starve" {
  set_time_limit(20m)
  tab = open_window(1280, 800)
  tab.click("Seasons")
  run_days(tab, 179)
  harvest_everything(tab)
  expect tab.has_text(css("h2"), "Day 182")
    and jars(tab) == ["58 full jars", "128 of 200 in the next"]
  hold(tab, :mouse)
  wait(12s)
  let_go(tab, :mouse)
  expect honey_notes(tab)[0] == "58 jars" and not remark(tab).contains("light for winter")
  run_days(tab, 90)
  expect tab.has_text(role(:alert), "The bees starved on day 267. You took 0 jars.")
}
