// The calendar, what blooms in each season, and a colony that starves.
import shading { Vec2, vec2 }
import test_tabs { BrowserTab, TestColor, css, role, wait }
import ../fixtures { new_world }
import ../meadow { Meadow }
import ../rules/food { Flower }
import ../tools { Tool }
import ../world { World }
import ./helpers/colors {
  heads, is_dark, is_gold, is_green, is_red, is_tan, is_violet, is_white, mostly, petals,
}
import ./helpers/holding { give_back }
import ./helpers/pointing { color, drag, harvest_everything }
import ./helpers/reading { date, ledger, plant_counts, remark, wild_counts }
import ./helpers/tabs { open_window, open_world, redraw, run_days }

with test_tabs

fn in_bloom(tab: BrowserTab) -> List<Text> { tab.texts(css(".in-bloom li")) }

test "Seasons is off at first, and once it's on the page follows the calendar" {
  set_time_limit(20m)
  tab = open_window(1280, 800)
  expect not tab.is_checked("Seasons") and date(tab) == "Off"
  tab.click("Seasons")
  expect tab.is_checked("Seasons") and date(tab) == "Summer, day 1"
  run_days(tab, 91)
  expect tab.has_text(css("h2"), "Day 94") and date(tab) == "Autumn, day 2"
  expect plant_counts(tab) == wild_counts and in_bloom(tab) == ["94 in bloom", "72 in bloom"]

  tab.click("Seasons")
  expect date(tab) == "Off" and in_bloom(tab) == ["336 in bloom", "224 in bloom"]
  tab.press_in("Seasons", "space")
  expect date(tab) == "Summer, day 1"
}

test "an upright tablet's meadow needs nothing, and has as much in bloom in autumn" {
  set_time_limit(20m)
  tab = open_window(768, 954)
  tab.click("Seasons")
  tab.click("Notebook")
  expect remark(tab).starts_with("A nursery edged")
  tab.click("Close")
  run_days(tab, 91)
  tab.click("Notebook")
  expect in_bloom(tab) == ["94 in bloom", "72 in bloom"]
}

test "each flower's tool says when it blooms" {
  set_time_limit(20m)
  tab = open_window(390, 800)
  tab.click("Seasons")
  for (tool, words) in [
    ("Sunflower", "Sunflower blooms only in summer."),
    ("Clover", "Clover blooms in spring, summer and autumn."),
    ("Poppy", "Poppy blooms in spring and summer."),
    ("Cornflower", "Cornflower blooms in summer and autumn."),
  ] {
    tab.tap(tool)
    expect tab.attribute(tool, "data-tip")?.ends_with(words) == true
    expect tab.has_text(css(".prompt"), words)
  }
}

// ## Starving

test "the page says when the colony starved and how many jars were taken, until New comb" {
  set_time_limit(20m)
  tab = open_window(1280, 800)
  tab.click("Seasons")
  run_days(tab, 90)
  harvest_everything(tab)
  expect tab.has_text(css("h2"), "Day 93") and not tab.is_visible(role(:alert))
  expect remark(tab).contains("light for winter")
  run_days(tab, 180)
  expect remark(tab).starts_with("The colony has starved")

  var twin = World(vec2(1280, 800))
  twin.set_seasons(true)
  twin.advance(36.0, :fast)
  fixtures.harvest_everything(edit twin)
  twin.advance(72.0, :fast)
  (day, taken) = (twin.colony.day(), twin.colony.hive.jarred / 200)
  obituary = "The bees starved on day {day}. You took {taken} jars."
  expect tab.has_text(role(:alert), obituary) and date(tab) == "Winter, day {day - 182}"

  before = tab.texts(css("h2, .counts, .honey-notes, .ledger"))
  tab.click("Seasons")
  run_days(tab, 5)
  expect tab.texts(css("h2, .counts, .honey-notes, .ledger")) == before
  tab.resize(390, 800)
  expect tab.has_text(role(:alert), obituary)

  tab.resize(1280, 800)
  tab.click("Seasons")
  tab.click("New comb")
  run_days(tab, 2)
  expect not tab.is_visible(role(:alert)) and ledger(tab)[4] > 0
}

// The prompt with each kind of tool in hand, and then the tips that speak of the bees.
fn prompts(tab: BrowserTab) -> List<Text> {
  var said = List<Text>()
  for tool in ["Harvest", "Knife", "Mow"] {
    tab.click(tool)
    wait(250ms)
    said.append(tab.texts(css(".prompt p")))
  }

  said + ["Mow", "Jumble"].filter_map(button => tab.attribute(button, "data-tip"))
}

test "once they've starved, jars given back don't count as taken, and no prompt has them alive" {
  set_time_limit(20m)
  tab = open_window(1280, 800)
  while_alive: List<Text> = [
    "Brush the comb to put its honey in jars. Leave the bees enough to live on.",
    "Click or drag on the comb to cut across the rings. On Fast, you can watch them mend.",
    "Brush the meadow to change what the bees bring home, or take the knife to the comb.",
    "Mow flowers, and see the bees live on their stores",
    "Shuffle every cell, and let the bees sort them again",
  ]

  tab.click("Seasons")
  run_days(tab, 90)
  harvest_everything(tab)
  for _ in 0..10 { tab.click(give_back) }
  expect prompts(tab) == while_alive
  run_days(tab, 180)
  expect date(tab).starts_with("Winter") and tab.has_text(role(:alert), "You took 52 jars.")
  expect prompts(tab) == [
    "Brush the comb to put its honey in jars.",
    "Click or drag on the comb to cut across the rings.",
    "Brush the meadow to sow or mow it, or take the knife to the comb.",
    "Mow flowers",
    "Shuffle every cell",
  ]

  tab.click("Follow a nurse")
  wait(250ms)
  expect tab.texts(css(".prompt > *")) == ["This bee has starved.", "Look away"]
  tab.click(give_back)
  expect tab.has_text(role(:alert), "You took 51 jars.")
  tab.click("New comb")
  expect prompts(tab) == while_alive
}

// ## What's drawn

fn is_russet(c: TestColor) -> Bool { c.r > c.g + 40 and c.b < 70 }
fn is_straw(c: TestColor) -> Bool { c.r > c.g > c.b + 40 }
fn is_snow(c: TestColor) -> Bool { c.b >= c.g >= c.r > 170 }
fn is_pink(c: TestColor) -> Bool { c.r > 190 and c.r > c.b > c.g }
fn is_seed_brown(c: TestColor) -> Bool { is_dark(c) and c.r > c.g }
fn is_leaf_green(c: TestColor) -> Bool { 140 > c.g > max(c.r, c.b) + 25 }
fn is_dry_straw(c: TestColor) -> Bool { is_tan(c) and c.r < 200 and c.b < 110 }

fn is_pod_gray(c: TestColor) -> Bool {
  100 < c.g < 160 and (c.r - c.g).abs() < 15 and (c.b - c.g).abs() < 15
}

fn looks_out_of_bloom(flower: Flower, c: TestColor) -> Bool {
  match flower {
    :sunflower => is_seed_brown(c)
    :clover => is_leaf_green(c)
    :poppy => is_pod_gray(c)
    :cornflower => is_dry_straw(c)
  }
}

fn run_days_and_redraw(tab: BrowserTab, days: Int) {
  run_days(tab, days)
  tab.set_frame_rate(60)
  wait(200ms)
  redraw(tab)
}

// These are beside the comb, where little grows.
fn open_ground() -> List<Vec2> { List.filled_by(12, k => vec2(F32(k) * 2 - 68, 32)) }

fn canopy() -> List<Vec2> { List.filled_by(12, k => vec2(F32(k) * 9 - 50, -8)) }

test "each season has its own scenery, where only the plants in bloom have flowers" {
  set_time_limit(20m)
  (tab, field) = (open_world(), new_world().meadow)
  tab.click("Seasons")
  run_days_and_redraw(tab, 92)
  expect mostly(tab, open_ground(), is_straw) and mostly(tab, canopy(), is_russet)
  expect mostly(tab, petals(field, :cornflower), is_violet)
  expect mostly(tab, heads(field, :clover), is_white)
  expect mostly(tab, petals(field, :sunflower), c => not is_gold(c))
  expect mostly(tab, petals(field, :poppy), c => not is_red(c))

  run_days_and_redraw(tab, 90)
  expect mostly(tab, open_ground(), is_snow) and mostly(tab, canopy(), c => c.b > c.r)
  for flower in Flower.all {
    expect mostly(tab, heads(field, flower), c => looks_out_of_bloom(flower, c))
  }

  run_days_and_redraw(tab, 90)
  expect mostly(tab, open_ground(), is_green)
    and canopy().count(at => is_pink(color(tab, :scene(at)))) >= 3
  expect mostly(tab, petals(field, :poppy), is_red)
  expect mostly(tab, heads(field, :cornflower), is_dry_straw)
}

test "four patches that are sown in winter each have their own look, and no flowers" {
  set_time_limit(20m)
  tab = open_window(1280, 800)
  patches = [
    (Tool.sunflower, vec2(-48, 60)),
    (Tool.clover, vec2(-32, 64)),
    (Tool.poppy, vec2(34, 64)),
    (Tool.cornflower, vec2(52, 60)),
  ]

  tab.click("Seasons")
  run_days(tab, 180)
  tab.click("Frost")
  for (tool, at) in patches {
    tab.click(tool.label)
    drag(tab, [:scene(at)])
  }

  tab.set_frame_rate(60)
  wait(700ms)
  redraw(tab)
  expect date(tab) == "Winter, day 1"
  for (tool, at) in patches {
    var sown = Meadow.bare()
    sown.paint(at, 6, tool.sows)
    colors = sown.heads().map(head => color(tab, :scene(head)))
    for flower in Flower.all {
      is_like = colors.count(c => looks_out_of_bloom(flower, c)) * 2 > colors.size
      expect is_like == (flower == tool.sows)
    }

    // A laden bee may be passing in front of one.
    expect colors.count(c => is_gold(c) or is_red(c) or is_violet(c)) <= 1
  }
}
