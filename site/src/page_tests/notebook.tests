// What the notebook counts, and its remarks.
import shading { vec2 }
import test_tabs { css, wait }
import ../bees/colony { Colony }
import ../camera { Camera }
import ../fixtures { new_world }
import ../meadow { Meadow }
import ../opening
import ../rings
import ./helpers/pointing { drag }
import ./helpers/reading {
  honey_notes, ledger, no_plants, percent, plant_counts, remark, score, wild_counts,
}
import ./helpers/tabs { open_window, open_world, run_days }

with test_tabs

test "the notebook counts the cells, and its ledger balances before and after a turn" {
  set_time_limit(20m)
  (tab, home) = (open_world(), new_world().colony.hive)
  young = home.cells.count(c => c is :young(_))
  (pollen, honey) =
    (home.cells.count(c => c.portions(:pollen) > 0), home.cells.count(c => c.portions(:honey) > 0))
  expect tab.texts(css(".counts li"))
    == ["{young} young", "{pollen} pollen", "{honey.with_commas()} honey"]
  expect tab.has_text(css(".remark"), "A nursery edged with pollen")
  profile = rings.measure(home.cells)
  for (bar, share) in [
    (3 * 8, profile[8].young),
    (3 * 19 + 1, profile[19].pollen),
    (3 * 21 + 2, profile[21].honey),
  ] {
    expect tab.attribute(css("figure rect:nth-child({bar + 1})"), "height")?.to_float() == share
  }

  expect tab.attribute(css("figure rect.honey:last-child"), "height") == "1"
  before = ledger(tab)
  expect before[0] == home.cells.sum(c => c.portions(:honey) + c.portions(:pollen))
  expect before[3] == home.eaten.honey + home.eaten.pollen and before[4] == before[..4].sum()

  for button in ["Knife", "Cut for me", "Turn it around"] {
    tab.click(button)
    wait(1s)
  }

  expect ledger(tab) == before and tab.has_text(css(".remark"), "The rings are broken")

  run_days(tab, 2)
  later = ledger(tab)
  expect tab.has_text(css("h2"), "Day 5") and later[4] == later[..4].sum() and later[4] > before[4]
}

test "the notebook counts the nectar plants and the pollen plants" {
  set_time_limit(20m)
  tab = open_window(each(390, 1280), 800)
  expect plant_counts(tab) == wild_counts
  tab.click("Frost")
  expect plant_counts(tab) == no_plants
}

test "the notebook has the comb's honey in jars, and what was gathered and eaten on day 2" {
  set_time_limit(20m)
  tab = open_window(1280, 800)
  var bees = Colony(opening.cells(), 1), field = Meadow.wild(Camera(vec2(1280, 800)).home())
  for _ in 0..60 { bees.step(edit field) }
  before = copy bees.hive
  for _ in 0..60 { bees.step(edit field) }
  gathered = bees.hive.brought_in.honey - before.brought_in.honey
  eaten = bees.hive.eaten.honey - before.eaten.honey
  expect honey_notes(tab) == ["63 jars", "{gathered}", "{eaten}"] and gathered != eaten

  // A new comb hasn't had a full day.
  tab.click("New comb")
  expect honey_notes(tab) == ["0 jars"]
}

test "the notebook tells of a jumble, a frost and a new comb" {
  set_time_limit(20m)
  tab = open_world()
  for (button, words) in [
    ("Jumble", "The rings are broken"),
    ("Frost", "Little is in bloom"),
    ("New comb", "Food is short"),
  ] {
    tab.click(button)
    wait(250ms)
    expect tab.has_text(css(".remark"), words)
  }

  expect ledger(tab) == [0, 0, 0, 0, 0] and tab.is_visible("Missing rings: young, pollen, honey")
}

test "after a frost, the notebook names each ring as it goes missing, and gives no percentage" {
  set_time_limit(20m)
  tab = open_window(1280, 800)
  tab.click("Frost")
  run_days(tab, 30)
  expect plant_counts(tab) == no_plants and remark(tab).starts_with("Little is in bloom")
  expect score(tab) == "Missing ring: pollen"
  run_days(tab, 30)
  expect score(tab) == "Missing rings: young, pollen"
}

test "a new comb's rings are missing, then forming, then sorted, and only then can be broken" {
  set_time_limit(20m)
  tab = open_window(1280, 800)
  tab.click("New comb")
  expect score(tab) == "Missing rings: young, pollen, honey"
  expect remark(tab).starts_with("Food is short")

  run_days(tab, 20)
  expect percent(tab) is some(sorted) and sorted < 90
  expect remark(tab).starts_with("The rings are forming")

  run_days(tab, 130)
  expect remark(tab) == "A nursery edged with pollen and surrounded by honey. No bee planned it."
  tab.click("Jumble")
  wait(250ms)
  expect remark(tab).starts_with("The rings are broken")
}

const too_far = "The flowers are too far away to keep the rings. Sow nearer the comb"

test "the notebook says when the flowers are too far to keep the rings, until nearer ones are sown" {
  set_time_limit(20m)
  tab = open_window(1280, 800)
  for button in ["Frost", "Knife"] { tab.click(button) }
  drag(tab, [:pixel(1100, 600), :pixel(300, 100)])
  tab.click("Sunflower")
  drag(tab, [:pixel(700, 660), :pixel(1100, 660)])
  tab.click("Poppy")
  drag(tab, [:pixel(700, 550), :pixel(1100, 550)])
  drag(tab, [:pixel(900, 440), :pixel(1100, 440)])
  expect plant_counts(tab) == ["123 nectar plants", "183 pollen plants"]
  expect remark(tab).starts_with(too_far)
  run_days(tab, 300)
  expect tab.has_text(css("h2"), "Day 303") and percent(tab) == 82
  expect remark(tab).starts_with(too_far)

  for button in ["Frost", "Show all", "Sunflower"] { tab.click(button) }
  drag(tab, [:pixel(520, 660), :pixel(330, 600), :pixel(240, 450)])
  tab.click("Poppy")
  drag(tab, [:pixel(740, 660), :pixel(950, 600), :pixel(1040, 450)])
  expect plant_counts(tab) == ["129 nectar plants", "141 pollen plants"]
  expect remark(tab).starts_with("The rings are broken")
  run_days(tab, 200)
  expect percent(tab) is some(sorted)
    and sorted >= 90
    and remark(tab).starts_with("A nursery edged")
}
