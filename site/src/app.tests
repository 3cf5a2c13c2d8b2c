import shading { Vec2, vec2 }
import test_tabs { BoundingBox, BrowserTab, TestColor, css, open_tab, role, wait }
import ./bees/colony { Colony }
import ./camera { Camera }
import ./fixtures { new_world }
import ./meadow { Meadow }
import ./opening
import ./page_tests/helpers/colors {
  heads, is_dark, is_gold, is_green, is_red, is_tan, is_violet, is_white, mostly, patch, petals,
  spots_with,
}
import ./page_tests/helpers/holding { Holder, give_back, hold, let_go }
import ./page_tests/helpers/pointing {
  Spot, canvas, color, drag, harvest_everything, is_inside, pixel_of, point, slide, tap, touch,
}
import ./page_tests/helpers/reading {
  date, empty_jars, honey_notes, jars, ledger, no_plants, percent, plant_counts, remark, score,
  wild_counts,
}
import ./page_tests/helpers/tabs { open_window, open_world, redraw, run_days, visit_another_tab }
import ./rings
import ./rules/food { Flower }
import ./tools { Tool }
import ./world { World }

with test_tabs

test "the notebook counts the cells, and its ledger balances before and after a turn" {
  set_time_limit(20m)
  (tab, home) = (open_world(), new_world().colony.hive)
  young = home.cells.count(c => c is :young(_))
  (pollen, honey) =
    (home.cells.count(c => c.portions(:pollen) > 0), home.cells.count(c => c.portions(:honey) > 0))
  expect tab.texts(css(".counts li"))
    == ["{young} young", "{pollen} pollen", "{honey.with_commas()} honey"]
  expect tab.has_text(css(".remark"), "A nursery edged with pollen")
  profile = rings.measure(home.cells)
  for (bar, share) in [
    (3 * 8, profile[8].young),
    (3 * 19 + 1, profile[19].pollen),
    (3 * 21 + 2, profile[21].honey),
  ] {
    expect tab.attribute(css("figure rect:nth-child({bar + 1})"), "height")?.to_float() == share
  }

  expect tab.attribute(css("figure rect.honey:last-child"), "height") == "1"
  before = ledger(tab)
  expect before[0] == home.cells.sum(c => c.portions(:honey) + c.portions(:pollen))
  expect before[3] == home.eaten.honey + home.eaten.pollen and before[4] == before[..4].sum()

  for button in ["Knife", "Cut for me", "Turn it around"] {
    tab.click(button)
    wait(1s)
  }

  expect ledger(tab) == before and tab.has_text(css(".remark"), "The rings are broken")

  run_days(tab, 2)
  later = ledger(tab)
  expect tab.has_text(css("h2"), "Day 5") and later[4] == later[..4].sum() and later[4] > before[4]
}

test "the notebook tells of a jumble, a frost and a new comb" {
  set_time_limit(20m)
  tab = open_world()
  for (button, words) in [
    ("Jumble", "The rings are broken"),
    ("Frost", "Little is in bloom"),
    ("New comb", "Food is short"),
  ] {
    tab.click(button)
    wait(250ms)
    expect tab.has_text(css(".remark"), words)
  }

  expect ledger(tab) == [0, 0, 0, 0, 0] and tab.is_visible("Missing rings: young, pollen, honey")
}

test "the notebook counts the nectar plants and the pollen plants" {
  set_time_limit(20m)
  tab = open_window(each(390, 1280), 800)
  expect plant_counts(tab) == wild_counts
  tab.click("Frost")
  expect plant_counts(tab) == no_plants
}

test "after a frost, the notebook names each ring as it goes missing, and gives no percentage" {
  set_time_limit(20m)
  tab = open_window(1280, 800)
  tab.click("Frost")
  run_days(tab, 30)
  expect plant_counts(tab) == no_plants and remark(tab).starts_with("Little is in bloom")
  expect score(tab) == "Missing ring: pollen"
  run_days(tab, 30)
  expect score(tab) == "Missing rings: young, pollen"
}

test "a new comb's rings are missing, then forming, then sorted, and only then can be broken" {
  set_time_limit(20m)
  tab = open_window(1280, 800)
  tab.click("New comb")
  expect score(tab) == "Missing rings: young, pollen, honey"
  expect remark(tab).starts_with("Food is short")

  run_days(tab, 20)
  expect percent(tab) is some(sorted) and sorted < 90
  expect remark(tab).starts_with("The rings are forming")

  run_days(tab, 130)
  expect remark(tab) == "A nursery edged with pollen and surrounded by honey. No bee planned it."
  tab.click("Jumble")
  wait(250ms)
  expect remark(tab).starts_with("The rings are broken")
}

test "a window that changes size in the middle of a press mows nothing" {
  set_time_limit(20m)
  tab = open_window(390, 800)
  tab.click("Mow")
  point(tab, :pixel(300, 500))
  tab.pointer_down()
  tab.resize(800, 700)
  wait(20ms)
  point(tab, :pixel(450, 500))
  tab.pointer_up()
  expect plant_counts(tab) == wild_counts
}

const key_labels: List<Text> = ["Egg", "Larva", "Capped pupa", "Pollen", "Honey"]

// The second window is the narrowest and squarest that has panels.
test "the key shows its five samples, clear of the comb and the other panels" {
  set_time_limit(20m)
  (width, height) = each((1280, 800), (1061, 757), (1061, 481))
  tab = open_window(width, height)
  expect tab.texts(css(".key li")) == key_labels and tab.count(css(".key svg")) == 6
  (key, (comb_left, _)) = (tab.bounding_box(css(".key")), pixel_of(tab, :scene(vec2(-41, 0))))
  expect key.x + key.width < comb_left
  expect not tab.bounding_boxes(css(".panel:not(.key)")).any(panel => panel.overlaps(key))
}

test "on a phone, either way up, the key is one tap away" {
  set_time_limit(20m)
  (width, height) = each((390, 800), (800, 390))
  tab = open_window(width, height)
  expect not tab.is_visible("Capped pupa")
  tab.tap("Notebook")
  wait(500ms)
  list = "dialog [aria-label='Key to the cells']"
  expect tab.texts(css("{list} li")) == key_labels
  (key, dialog) = (tab.bounding_box(css(list)), tab.bounding_box(css("dialog")))
  expect dialog.y < key.y and key.y + key.height < dialog.y + dialog.height <= F64(height)
}

test "the viewer's comb is still there after the browser takes its GPU away" {
  set_time_limit(20m)
  tab = open_world()
  tab.click("New comb")
  tab.lose_gpu(missing_for: 1s)
  wait(2100ms)
  redraw(tab)
  expect mostly(tab, patch(30), c => is_dark(c) and c.r > 30)
}

test "a browser that has no GPU is told so" {
  expect open_tab("/").is_visible("This page needs WebGPU.")
}

// ## Harvest

test "the notebook has the comb's honey in jars, and what was gathered and eaten on day 2" {
  set_time_limit(20m)
  tab = open_window(1280, 800)
  var bees = Colony(opening.cells(), 1), field = Meadow.wild(Camera(vec2(1280, 800)).home())
  for _ in 0..60 { bees.step(edit field) }
  before = copy bees.hive
  for _ in 0..60 { bees.step(edit field) }
  gathered = bees.hive.brought_in.honey - before.brought_in.honey
  eaten = bees.hive.eaten.honey - before.eaten.honey
  expect honey_notes(tab) == ["63 jars", "{gathered}", "{eaten}"] and gathered != eaten

  // A new comb hasn't had a full day.
  tab.click("New comb")
  expect honey_notes(tab) == ["0 jars"]
}

test "harvesting the whole comb takes just its honey, and only New comb empties the jars" {
  set_time_limit(20m)
  tab = open_window(1280, 800)
  for _ in 0..2 {
    harvest_everything(tab)
    expect ledger(tab) == [2570, 12_760, 943, 403, 16_676]
    expect tab.texts(css(".counts li")) == ["762 young", "646 pollen", "0 honey"]
    expect score(tab) == "Missing ring: honey" and honey_notes(tab)[0] == "0 jars"
    expect jars(tab) == ["63 full jars", "160 of 200 in the next"]
    expect tab.attribute(css(".jar .level"), "style")?.contains("height: 80%") == true
  }

  for button in ["Jumble", "Frost"] { tab.click(button) }
  expect ledger(tab)[1] == 12_760 and jars(tab)[0] == "63 full jars"
  tab.click("New comb")
  expect ledger(tab)[1] == 0 and jars(tab) == empty_jars
}

test "the keys harvest as they drag" {
  set_time_limit(20m)
  tab = open_window(1280, 800)
  tab.press_in("Harvest", "enter")
  tab.focus(canvas())
  tab.key_down("space")
  for _ in 0..6 { tab.press("shift+left") }
  tab.key_up("space")
  wait(250ms)
  expect ledger(tab)[1] > 400 and ledger(tab)[..2].sum() == 15_330
}

// ## Seasons

fn in_bloom(tab: BrowserTab) -> List<Text> { tab.texts(css(".in-bloom li")) }

test "Seasons is off at first, and once it's on the page follows the calendar" {
  set_time_limit(20m)
  tab = open_window(1280, 800)
  expect not tab.is_checked("Seasons") and date(tab) == "Off"
  tab.click("Seasons")
  expect tab.is_checked("Seasons") and date(tab) == "Summer, day 1"
  run_days(tab, 91)
  expect tab.has_text(css("h2"), "Day 94") and date(tab) == "Autumn, day 2"
  expect plant_counts(tab) == wild_counts and in_bloom(tab) == ["94 in bloom", "72 in bloom"]

  tab.click("Seasons")
  expect date(tab) == "Off" and in_bloom(tab) == ["336 in bloom", "224 in bloom"]
  tab.press_in("Seasons", "space")
  expect date(tab) == "Summer, day 1"
}

test "an upright tablet's meadow needs nothing, and has as much in bloom in autumn" {
  set_time_limit(20m)
  tab = open_window(768, 954)
  tab.click("Seasons")
  tab.click("Notebook")
  expect remark(tab).starts_with("A nursery edged")
  tab.click("Close")
  run_days(tab, 91)
  tab.click("Notebook")
  expect in_bloom(tab) == ["94 in bloom", "72 in bloom"]
}

test "each flower's tool says when it blooms" {
  set_time_limit(20m)
  tab = open_window(390, 800)
  tab.click("Seasons")
  for (tool, words) in [
    ("Sunflower", "Sunflower blooms only in summer."),
    ("Clover", "Clover blooms in spring, summer and autumn."),
    ("Poppy", "Poppy blooms in spring and summer."),
    ("Cornflower", "Cornflower blooms in summer and autumn."),
  ] {
    tab.tap(tool)
    expect tab.attribute(tool, "data-tip")?.ends_with(words) == true
    expect tab.has_text(css(".prompt"), words)
  }
}

test "on a phone, either way up, a tap reaches Seasons and Harvest, and a pinch harvests nothing" {
  set_time_limit(20m)
  (width, height) = each((390, 800), (800, 390))
  tab = open_window(width, height)
  tab.tap("Seasons")
  tab.tap("Harvest")
  expect date(tab) == "Summer, day 1" and jars(tab) == empty_jars

  // The first finger slides at least 15 pixels to the left, and then at least 30 down.
  honey = vec2(-30, 20)
  touch(tab, :scene(honey))
  touch(tab, :scene(vec2(25, 20)), finger: 2)
  slide(tab, :scene(honey - vec2(3.7, 0)))
  tab.finger_up(finger: 2)
  slide(tab, :scene(honey + vec2(0, 7.3)))
  tab.finger_up()
  wait(250ms)
  expect jars(tab) == empty_jars

  // The brush covers about 150 cells. A tap with any other tool would follow a bee.
  tab.tap("Show all")
  tap(tab, :scene(honey))
  wait(250ms)
  expect jars(tab)[0] == "3 full jars" and not tab.is_visible("Let her go")
}

fn expect_controls_in_the_clear(tab: BrowserTab, width: Int, height: Int) {
  (left, top) = pixel_of(tab, :scene(vec2(-40, -0.6)))
  (right, bottom) = pixel_of(tab, :scene(vec2(40, 62)))
  comb = BoundingBox { x: left, y: top, width: right - left, height: bottom - top }
  for name in [".almanac", "[aria-label=Tools]"] {
    box = tab.bounding_box(css(name))
    expect is_inside(box, vec2(F32(width), F32(height)))
    others = tab.bounding_boxes(css(".panel:not({name}), .zoom button"))
    expect not box.overlaps(comb) and not others.any(other => other.overlaps(box))
  }
}

test "the calendar, the jars and the tools are in the window, clear of the comb and each other" {
  set_time_limit(20m)
  tab = open_window(390, 800)
  for (width, height) in [
    (1280, 800), (1061, 481), (561, 600), (390, 800), (360, 640), (800, 390), (667, 375),
    (640, 360), (601, 600), (681, 600),
  ] {
    tab.resize(width, height)
    expect_controls_in_the_clear(tab, width, height)
    (panel, button) = (tab.bounding_box(css(".almanac")), tab.bounding_box(give_back))
    expect panel.x <= button.x and button.x + button.width <= panel.x + panel.width
    expect panel.y <= button.y and button.y + button.height <= panel.y + panel.height
  }
}

test "the page says when the colony starved and how many jars were taken, until New comb" {
  set_time_limit(20m)
  tab = open_window(1280, 800)
  tab.click("Seasons")
  run_days(tab, 90)
  harvest_everything(tab)
  expect tab.has_text(css("h2"), "Day 93") and not tab.is_visible(role(:alert))
  expect remark(tab).contains("light for winter")
  run_days(tab, 180)
  expect remark(tab).starts_with("The colony has starved")

  var twin = World(vec2(1280, 800))
  twin.set_seasons(true)
  twin.advance(36.0, :fast)
  fixtures.harvest_everything(edit twin)
  twin.advance(72.0, :fast)
  (day, taken) = (twin.colony.day(), twin.colony.hive.jarred / 200)
  obituary = "The bees starved on day {day}. You took {taken} jars."
  expect tab.has_text(role(:alert), obituary) and date(tab) == "Winter, day {day - 182}"

  before = tab.texts(css("h2, .counts, .honey-notes, .ledger"))
  tab.click("Seasons")
  run_days(tab, 5)
  expect tab.texts(css("h2, .counts, .honey-notes, .ledger")) == before
  tab.resize(390, 800)
  expect tab.has_text(role(:alert), obituary)

  tab.resize(1280, 800)
  tab.click("Seasons")
  tab.click("New comb")
  run_days(tab, 2)
  expect not tab.is_visible(role(:alert)) and ledger(tab)[4] > 0
}

fn run_days_and_redraw(tab: BrowserTab, days: Int) {
  run_days(tab, days)
  tab.set_frame_rate(60)
  wait(200ms)
  redraw(tab)
}

// These are beside the comb, where little grows.
fn open_ground() -> List<Vec2> { List.filled_by(12, k => vec2(F32(k) * 2 - 68, 32)) }

fn canopy() -> List<Vec2> { List.filled_by(12, k => vec2(F32(k) * 9 - 50, -8)) }

fn is_russet(c: TestColor) -> Bool { c.r > c.g + 40 and c.b < 70 }
fn is_straw(c: TestColor) -> Bool { c.r > c.g > c.b + 40 }
fn is_snow(c: TestColor) -> Bool { c.b >= c.g >= c.r > 170 }
fn is_pink(c: TestColor) -> Bool { c.r > 190 and c.r > c.b > c.g }

test "each season has its own scenery, where only the plants in bloom have flowers" {
  set_time_limit(20m)
  (tab, field) = (open_world(), new_world().meadow)
  tab.click("Seasons")
  run_days_and_redraw(tab, 92)
  expect mostly(tab, open_ground(), is_straw) and mostly(tab, canopy(), is_russet)
  expect mostly(tab, petals(field, :cornflower), is_violet)
  expect mostly(tab, heads(field, :clover), is_white)
  expect mostly(tab, petals(field, :sunflower), c => not is_gold(c))
  expect mostly(tab, petals(field, :poppy), c => not is_red(c))

  run_days_and_redraw(tab, 90)
  expect mostly(tab, open_ground(), is_snow) and mostly(tab, canopy(), c => c.b > c.r)
  for flower in Flower.all {
    expect mostly(tab, heads(field, flower), c => looks_out_of_bloom(flower, c))
  }

  run_days_and_redraw(tab, 90)
  expect mostly(tab, open_ground(), is_green)
    and canopy().count(at => is_pink(color(tab, :scene(at)))) >= 3
  expect mostly(tab, petals(field, :poppy), is_red)
  expect mostly(tab, heads(field, :cornflower), is_dry_straw)
}

// ## The grass beyond the meadow

// ## Giving a jar back

fn honey_cells(tab: BrowserTab) -> Text { tab.texts(css(".counts .honey")).join(" ") }

test "a press gives one jar back during a pause, and the jars and the notebook show it at once" {
  set_time_limit(20m)
  tab = open_window(1280, 800)
  expect tab.is_disabled(give_back)
  harvest_everything(tab)
  tab.click(give_back)
  expect jars(tab) == ["62 full jars", "160 of 200 in the next"] and honey_cells(tab) == "50 honey"
  expect ledger(tab) == [2770, 12_560, 943, 403, 16_676] and score(tab) == "Missing ring: honey"
  tab.click(give_back)
  expect jars(tab)[0] == "61 full jars" and honey_cells(tab) == "100 honey"
  expect percent(tab) is not none
}

test "the honey that's given back is drawn, and described as sunflower honey" {
  set_time_limit(20m)
  tab = open_world()
  var twin = new_world()
  tab.click("Harvest")
  drag(tab, [:scene(vec2(-30, 10)), :scene(vec2(-30, 30))])
  twin.harvest(vec2(-30, 10), vec2(-30, 30))
  was_empty = spots_with(twin, c => c is :empty)
  tab.click(give_back)
  expect twin.give_jar_back()
  filled = spots_with(twin, c => c is :stored(_)).filter(at => was_empty.has(at))
  redraw(tab)
  expect mostly(tab, filled, is_gold)
  for at in filled {
    point(tab, :scene(at))
    wait(250ms)
    expect tab.texts(css(".prompt")) == ["A cell of sunflower honey: 4 of 4 portions."]
  }
}

test "the button is disabled until a cut piece is back" {
  set_time_limit(20m)
  tab = open_window(1280, 800)
  harvest_everything(tab)
  expect tab.is_enabled(give_back)
  for button in ["Knife", "Cut for me", "Put it back"] {
    tab.click(button)
    expect tab.is_disabled(give_back) == (button != "Knife")
    wait(100ms)
  }

  wait(1s)
  expect tab.is_enabled(give_back) and jars(tab)[0] == "63 full jars"
}

test "on a phone, either way up, one tap, Enter or Space gives exactly one jar back" {
  set_time_limit(20m)
  (width, height) = each((390, 800), (800, 390))
  tab = open_window(width, height)
  tab.tap("Harvest")
  tap(tab, :scene(vec2(-30, 20)))
  wait(250ms)
  expect jars(tab)[0] == "3 full jars"

  for (way, left) in [("tap", "2 full jars"), ("enter", "1 full jar"), ("space", "0 full jars")] {
    if way == "tap" { tab.tap(give_back) } else { tab.press_in(give_back, way) }
    wait(1s)
    expect jars(tab)[0] == left
  }

  expect tab.is_disabled(give_back) and tab.is_focused(give_back)
}

test "holding the button gives five jars a second until it's let go, or no full jar is left" {
  set_time_limit(20m)
  (tab, holder) = (open_window(1280, 800), each(Holder.mouse, :finger, :enter, :space))
  tab.set_frame_rate(10)
  harvest_everything(tab)
  hold(tab, holder)
  wait(2s)
  expect jars(tab)[0] == "53 full jars"
  let_go(tab, holder)
  wait(2s)
  expect jars(tab)[0] == "53 full jars"

  hold(tab, holder)
  wait(12s)
  expect jars(tab) == ["0 full jars", "160 of 200 in the next"] and tab.is_disabled(give_back)
  expect honey_cells(tab) == "3,150 honey" and not tab.is_visible(no_room)
  let_go(tab, holder)
  harvest_everything(tab)
  wait(1s)
  expect jars(tab) == ["63 full jars", "160 of 200 in the next"]
}

test "a hold ends however it's let go, and a slow tap or a bare click gives just one jar" {
  set_time_limit(20m)
  tab = open_window(1280, 800)
  tab.set_frame_rate(10)
  harvest_everything(tab)
  for done, ending in ["lift", "slide off", "cancel", "tab away", "leave the window"] {
    holder: Holder = match ending {
      "lift" | "cancel" => :finger
      "tab away" => :space
      else => :mouse
    }

    hold(tab, holder)
    wait(300ms)
    match ending {
      "slide off" => point(tab, :pixel(640, 300))
      "cancel" => tab.cancel_touch()
      "tab away" => tab.press("tab")
      "leave the window" => visit_another_tab(tab)
      else => wait(20ms)
    }

    if ending != "cancel" { let_go(tab, holder) }
    wait(1s)
    expect jars(tab)[0] == "{62 - done} full jars"
  }

  tab.right_click(give_back)
  wait(1s)
  expect jars(tab)[0] == "58 full jars"
  tab.fire_event(give_back, "click")
  wait(1s)
  expect jars(tab)[0] == "57 full jars"
}

const no_room = "The comb has no room for a whole jar."

test "once the bees have refilled the comb, a jar that won't fit is kept, and the page says why" {
  set_time_limit(20m)
  tab = open_window(1280, 800)
  harvest_everything(tab)
  run_days(tab, 60)
  var presses = 0
  while not tab.is_visible(no_room) and presses < 63 {
    tab.click(give_back)
    presses += 1
  }

  expect tab.is_visible(no_room) and jars(tab)[0] == "{64 - presses} full jars"
  cells = tab.texts(css(".counts b")).filter_map(text => text.replace(",", "").to_int()).sum()
  expect opening.cells().count(c => c is not :air) - cells < 50
  expect ledger(tab)[4] == ledger(tab)[..4].sum()
  wait(4s)
  expect not tab.is_visible(no_room)
}

test "the notebook suggests a jar in autumn and winter, until all have been given back" {
  set_time_limit(20m)
  tab = open_window(1280, 800)
  tab.click("Seasons")
  run_days(tab, 90)
  harvest_everything(tab)
  expect tab.has_text(css("h2"), "Day 93") and jars(tab)[0] == "62 full jars"
  expect remark(tab).ends_with("light for winter, and clover would help. You can give a jar back.")
  run_days(tab, 107)
  winter = "It's winter, and the bees are living on their stores."
  expect tab.has_text(css("h2"), "Day 200") and remark(tab) == "{winter} You can give a jar back."
  hold(tab, :mouse)
  wait(13s)
  let_go(tab, :mouse)
  expect jars(tab)[0] == "0 full jars" and remark(tab) == winter
  run_days(tab, 74)
  expect date(tab).starts_with("Spring") and not tab.is_visible(role(:alert))
}

// The prompt with each kind of tool in hand, and then the tips that speak of the bees.
fn prompts(tab: BrowserTab) -> List<Text> {
  var said = List<Text>()
  for tool in ["Harvest", "Knife", "Mow"] {
    tab.click(tool)
    wait(250ms)
    said.append(tab.texts(css(".prompt p")))
  }

  said + ["Mow", "Jumble"].filter_map(button => tab.attribute(button, "data-tip"))
}

test "once they've starved, jars given back don't count as taken, and no prompt has them alive" {
  set_time_limit(20m)
  tab = open_window(1280, 800)
  while_alive: List<Text> = [
    "Brush the comb to put its honey in jars. Leave the bees enough to live on.",
    "Click or drag on the comb to cut across the rings. On Fast, you can watch them mend.",
    "Brush the meadow to change what the bees bring home, or take the knife to the comb.",
    "Mow flowers, and see the bees live on their stores",
    "Shuffle every cell, and let the bees sort them again",
  ]

  tab.click("Seasons")
  run_days(tab, 90)
  harvest_everything(tab)
  for _ in 0..10 { tab.click(give_back) }
  expect prompts(tab) == while_alive
  run_days(tab, 180)
  expect date(tab).starts_with("Winter") and tab.has_text(role(:alert), "You took 52 jars.")
  expect prompts(tab) == [
    "Brush the comb to put its honey in jars.",
    "Click or drag on the comb to cut across the rings.",
    "Brush the meadow to sow or mow it, or take the knife to the comb.",
    "Mow flowers",
    "Shuffle every cell",
  ]

  tab.click("Follow a nurse")
  wait(250ms)
  expect tab.texts(css(".prompt > *")) == ["This bee has starved.", "Look away"]
  tab.click(give_back)
  expect tab.has_text(role(:alert), "You took 51 jars.")
  tab.click("New comb")
  expect prompts(tab) == while_alive
}

// ## Plants out of bloom

fn is_seed_brown(c: TestColor) -> Bool { is_dark(c) and c.r > c.g }
fn is_leaf_green(c: TestColor) -> Bool { 140 > c.g > max(c.r, c.b) + 25 }

fn is_pod_gray(c: TestColor) -> Bool {
  100 < c.g < 160 and (c.r - c.g).abs() < 15 and (c.b - c.g).abs() < 15
}

fn is_dry_straw(c: TestColor) -> Bool { is_tan(c) and c.r < 200 and c.b < 110 }

fn looks_out_of_bloom(flower: Flower, c: TestColor) -> Bool {
  match flower {
    :sunflower => is_seed_brown(c)
    :clover => is_leaf_green(c)
    :poppy => is_pod_gray(c)
    :cornflower => is_dry_straw(c)
  }
}

test "four patches that are sown in winter each have their own look, and no flowers" {
  set_time_limit(20m)
  tab = open_window(1280, 800)
  patches = [
    (Tool.sunflower, vec2(-48, 60)),
    (Tool.clover, vec2(-32, 64)),
    (Tool.poppy, vec2(34, 64)),
    (Tool.cornflower, vec2(52, 60)),
  ]

  tab.click("Seasons")
  run_days(tab, 180)
  tab.click("Frost")
  for (tool, at) in patches {
    tab.click(tool.label)
    drag(tab, [:scene(at)])
  }

  tab.set_frame_rate(60)
  wait(700ms)
  redraw(tab)
  expect date(tab) == "Winter, day 1"
  for (tool, at) in patches {
    var sown = Meadow.bare()
    sown.paint(at, 6, tool.sows)
    colors = sown.heads().map(head => color(tab, :scene(head)))
    for flower in Flower.all {
      is_like = colors.count(c => looks_out_of_bloom(flower, c)) * 2 > colors.size
      expect is_like == (flower == tool.sows)
    }

    // A laden bee may be passing in front of one.
    expect colors.count(c => is_gold(c) or is_red(c) or is_violet(c)) <= 1
  }
}

// ## Flowers that are far from the comb

const too_far = "The flowers are too far away to keep the rings. Sow nearer the comb"

test "the notebook says when the flowers are too far to keep the rings, until nearer ones are sown" {
  set_time_limit(20m)
  tab = open_window(1280, 800)
  for button in ["Frost", "Knife"] { tab.click(button) }
  drag(tab, [:pixel(1100, 600), :pixel(300, 100)])
  tab.click("Sunflower")
  drag(tab, [:pixel(700, 660), :pixel(1100, 660)])
  tab.click("Poppy")
  drag(tab, [:pixel(700, 550), :pixel(1100, 550)])
  drag(tab, [:pixel(900, 440), :pixel(1100, 440)])
  expect plant_counts(tab) == ["123 nectar plants", "183 pollen plants"]
  expect remark(tab).starts_with(too_far)
  run_days(tab, 300)
  expect tab.has_text(css("h2"), "Day 303") and percent(tab) == 82
  expect remark(tab).starts_with(too_far)

  for button in ["Frost", "Show all", "Sunflower"] { tab.click(button) }
  drag(tab, [:pixel(520, 660), :pixel(330, 600), :pixel(240, 450)])
  tab.click("Poppy")
  drag(tab, [:pixel(740, 660), :pixel(950, 600), :pixel(1040, 450)])
  expect plant_counts(tab) == ["129 nectar plants", "141 pollen plants"]
  expect remark(tab).starts_with("The rings are broken")
  run_days(tab, 200)
  expect percent(tab) is some(sorted)
    and sorted >= 90
    and remark(tab).starts_with("A nursery edged")
}

// ## Whose stroke it is

fn nudge_the_mouse_during_a_tap(tab: BrowserTab, mouse: Vec2, finger: Spot) {
  point(tab, :pixel(mouse.x, mouse.y))
  touch(tab, finger)
  point(tab, :pixel(mouse.x + 1, mouse.y))
  tab.finger_up()
  wait(250ms)
}

test "a mouse that moves while a finger is down harvests and mows nothing" {
  set_time_limit(20m)
  tab = open_window(1280, 800)
  tab.click("Harvest")
  nudge_the_mouse_during_a_tap(tab, vec2(950, 200), :pixel(640, 330))
  expect jars(tab) == empty_jars
  tab.click("Mow")
  nudge_the_mouse_during_a_tap(tab, vec2(1150, 600), :pixel(100, 560))
  expect plant_counts(tab) == ["331 nectar plants", "221 pollen plants"]
}

test "Harvest doesn't stick on if the mouse moves while Space is held, and then the focus leaves" {
  set_time_limit(20m)
  tab = open_window(1280, 800)
  tab.click("Harvest")
  tab.focus(canvas())
  point(tab, :pixel(640, 330))
  tab.key_down("space")
  point(tab, :pixel(641, 330))
  if each("press Tab", "go to another tab") == "press Tab" {
    tab.press("tab")
    tab.key_up("space")
  } else {
    // The page never hears Space being let go.
    visit_another_tab(tab)
  }

  for x in [400, 900] { point(tab, :pixel(F32(x), 200)) }
  wait(250ms)
  expect jars(tab) == empty_jars
}

// Presses near the left end of a fresh meadow, with Mow in hand.
fn begin_to_mow(tab: BrowserTab, holder: Holder) {
  for button in ["New comb", "Mow"] { tab.click(button) }
  tab.focus(canvas())
  point(tab, :pixel(200, 560))
  match holder {
    :mouse => tab.pointer_down()
    :finger => touch(tab, :pixel(200, 560))
    :enter | :space => tab.key_down(holder.name)
  }
}

fn mow_on(tab: BrowserTab, holder: Holder) {
  match holder {
    :mouse => point(tab, :pixel(300, 600))
    :finger => slide(tab, :pixel(300, 600))
    :enter | :space => tab.press("shift+right")
  }
}

type Meddling = move_mouse | move_mouse_off | right_click | click | tap | arrows | space

// A second press by a mouse or a finger is left out, since that makes a pinch.
table meddlings_with(holder: Holder) -> List<Meddling> {
  :mouse  => [:arrows, :space]
  :finger => [:move_mouse, :move_mouse_off, :right_click, :arrows, :space]
  else    => [:move_mouse, :move_mouse_off, :right_click, :click, :tap]
}

fn meddle(tab: BrowserTab, how: Meddling) {
  if how is :move_mouse | :right_click | :click { point(tab, :pixel(1150, 620)) }
  match how {
    :move_mouse => return
    :move_mouse_off => tab.hover("Pause")
    :right_click => tab.right_click(canvas())
    :click => tab.click(canvas())
    :tap => tap(tab, :pixel(1150, 620))
    :arrows => for _ in 0..3 { tab.press("shift+up") }
    :space => tab.press("space")
  }
}

test "a stroke mows just the same, whatever the mouse, a finger or the keys do meanwhile" {
  set_time_limit(20m)
  (tab, holder) = (open_window(1280, 800), each(Holder.mouse, :finger, :space))
  tab.set_frame_rate(4)
  begin_to_mow(tab, holder)
  mow_on(tab, holder)
  let_go(tab, holder)
  undisturbed = plant_counts(tab)
  expect undisturbed != wild_counts
  for how in meddlings_with(holder) {
    begin_to_mow(tab, holder)
    meddle(tab, how)
    mow_on(tab, holder)
    meddle(tab, how)
    let_go(tab, holder)
    expect (how, plant_counts(tab)) == (how, undisturbed)
  }
}

test "however a stroke ends, and whatever happened during it, nothing is mown afterward" {
  set_time_limit(20m)
  (holder, ending) = each(
    (Holder.mouse, "let go"),
    (Holder.finger, "let go"),
    (Holder.space, "let go"),
    (Holder.space, "tab away"),
    (Holder.space, "leave the window"),
  )

  tab = open_window(1280, 800)
  tab.set_frame_rate(4)
  for how in meddlings_with(holder) {
    begin_to_mow(tab, holder)
    mow_on(tab, holder)
    meddle(tab, how)
    match ending {
      "tab away" => tab.press("tab")
      "leave the window" => visit_another_tab(tab)
      else => let_go(tab, holder)
    }

    mown = plant_counts(tab)
    tab.focus(canvas())
    for after in [Meddling.arrows, :move_mouse, :arrows] { meddle(tab, after) }
    if ending != "let go" { let_go(tab, holder) }
    expect (how, plant_counts(tab)) == (how, mown)
  }
}

// ## Seeing the bee that's followed
