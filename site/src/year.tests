// Whole years of the world as the page opens it, on day 3.
import shading { Vec2, vec2 }
import ./bees/colony { ticks_per_day }
import ./captions
import ./fixtures { harvest_everything, poses }
import ./meadow { Meadow }
import ./places
import ./report { Ledger, Remark, Report }
import ./rules/food { Flower, Load }
import ./rules/grid
import ./rules/hive
import ./rules/piece { Piece }
import ./rules/season { Date, Season }
import ./tools { Upset }
import ./world { World }

fn opened_with_seasons() -> World {
  var shown = World(vec2(1280, 800))
  shown.set_seasons(true)
  shown
}

fn notes(shown: World) -> Report { Report.of(shown.colony, shown.meadow) }

// Runs to the start of a day, a tick at a time.
fn run_until(edit shown: World, day: Int) {
  for _ in shown.colony.ticks..(day - 1) * ticks_per_day { shown.advance(0.25, :slow) }
}

test "a year has four seasons of 90 days, each with its own flowers, and winter brings nothing" {
  set_time_limit(5m)
  var shown = opened_with_seasons(), brought_in = Map<Int, Int>()
  plants = shown.meadow.plots.map(plant => plant?.flower)
  for (day, date, in_bloom) in [
    (3, Date { season: :summer, day: 1 }, (336, 224)),
    (92, Date { season: :summer, day: 90 }, (336, 224)),
    (93, Date { season: :autumn, day: 1 }, (94, 72)),
    (182, Date { season: :autumn, day: 90 }, (94, 72)),
    (183, Date { season: :winter, day: 1 }, (0, 0)),
    (272, Date { season: :winter, day: 90 }, (0, 0)),
    (273, Date { season: :spring, day: 1 }, (94, 152)),
    (362, Date { season: :spring, day: 90 }, (94, 152)),
    (363, Date { season: :summer, day: 1 }, (336, 224)),
  ] {
    run_until(edit shown, day)
    today = notes(shown)
    expect today.day == day and today.date == date
    expect (today.nectar_plants, today.pollen_plants) == (336, 224)
    expect (today.nectar_in_bloom, today.pollen_in_bloom) == in_bloom
    expect shown.meadow.plots.map(plant => plant?.flower) == plants
    brought_in[day] = today.ledger.brought_in
  }

  expect brought_in[183] == brought_in[273]
  expect brought_in[93] < brought_in[183] and brought_in[273] < brought_in[362]
}

test "Seasons starts from today, and only New comb or the switch changes the calendar" {
  var shown = World(vec2(1280, 800))
  expect notes(shown).date is none
  run_until(edit shown, 5)
  shown.advance(1.0, :normal)
  shown.set_seasons(true)
  run_until(edit shown, 7)
  shown.upset(:frost)
  shown.upset(:jumble)
  expect notes(shown).date == Date { season: :summer, day: 3 }
  shown.upset(:new_comb)
  expect notes(shown).date == Date { season: :summer, day: 1 }
  shown.set_seasons(false)
  shown.upset(:new_comb)
  expect notes(shown).date is none
}

test "sunflowers that are sown in winter don't bloom until Seasons is turned off" {
  set_time_limit(5m)
  var shown = opened_with_seasons()
  run_until(edit shown, 183)
  shown.upset(:frost)
  shown.brush(vec2(50, 60), vec2(70, 60), :sunflower)
  sown = notes(shown).nectar_plants
  shown.brush(vec2(70, 60), vec2(70, 60), none)
  before = notes(shown)
  expect 0 < before.nectar_plants < sown and before.nectar_in_bloom == 0
  run_until(edit shown, 187)
  expect notes(shown).ledger.brought_in == before.ledger.brought_in

  shown.set_seasons(false)
  expect notes(shown).nectar_in_bloom == before.nectar_plants

  // The flowers are all visited at once, and a day later most of those bees are on their way back.
  run_until(edit shown, 188)
  expect shown.colony.foragers.any(
    bee => bee.errand is :homeward and shown.colony.hive.loads[bee.id]?.flower == :sunflower
  )
}

test "left alone, the bees survive three winters with no young left, and sort the comb each year" {
  set_time_limit(5m)
  var shown = opened_with_seasons()
  for first_day in [3, 363, 723] {
    var best_percent = 0
    for day in first_day + 1..=first_day + 360 {
      run_until(edit shown, day)
      best_percent = max(best_percent, notes(shown).percent_sorted else 0)
      if day == first_day + 270 { expect notes(shown).counts.young == 0 }
    }

    expect not shown.colony.has_starved and best_percent >= 90
  }
}

test "the bees refill a comb that's harvested on the first day of summer, and survive the winter" {
  set_time_limit(5m)
  var shown = opened_with_seasons()
  harvest_everything(edit shown)
  run_until(edit shown, 93)
  expect notes(shown).jars_in_comb >= 55
  run_until(edit shown, 273)
  expect not shown.colony.has_starved and notes(shown).full_jars == 63
}

test "a harvest on the first day of autumn starves the colony, unless clover is sown" {
  set_time_limit(5m)
  sows_clover = each(false, true)
  var shown = opened_with_seasons(), at = vec2(-70, 72)
  run_until(edit shown, 93)
  harvest_everything(edit shown)
  expect notes(shown)
    .advice()
    .ends_with("That's light for winter, and clover would help. You can give a jar back.")
  while sows_clover and notes(shown).nectar_in_bloom < 300 {
    shown.brush(at, at, :clover)
    at += vec2(1, 0)
  }

  run_until(edit shown, 273)
  expect shown.colony.has_starved != sows_clover
  expect notes(shown).advice().starts_with("The colony has starved.") != sows_clover
  expect notes(shown).date?.season == (if sows_clover { Season.spring } else { :winter })
}

test "a starved colony lies still whatever is done to it, until there's a new comb" {
  set_time_limit(5m)
  var shown = opened_with_seasons()
  run_until(edit shown, 100)

  // This clover is so far off that its foragers are still out when winter's first day ends.
  shown.brush(vec2(-120, 150), vec2(120, 150), :clover)
  run_until(edit shown, 183)
  for _ in 1..ticks_per_day { shown.advance(0.25, :slow) }
  expect poses(shown).any(pose => pose.is_flying())
  harvest_everything(edit shown)
  shown.advance(0.25, :slow)
  expect shown.colony.has_starved and notes(shown).day == 183
  expect poses(shown).all(pose => pose.lift == 0 and places.cell_at(pose.at) is not none)
  expect captions.of_bee(shown.colony, 0) == "This bee has starved."

  dead = copy shown
  for is_on in [false, true, false] {
    shown.set_seasons(is_on)
    shown.advance(1.01, :fast)
    expect shown.colony.hive == dead.colony.hive and notes(shown).day == 183
    expect notes(shown).remark == :starved
    for bee, pose in poses(dead) { expect (shown.pose(bee).at - pose.at).length() < 0.001 }
  }

  for how in [Upset.jumble, :frost] { shown.upset(how) }
  shown.brush(vec2(60, 60), vec2(60, 60), :poppy)
  expect shown.colony.hive.cells != dead.colony.hive.cells and notes(shown).pollen_plants > 0
  expect shown.colony.has_starved

  shown.upset(:new_comb)
  run_until(edit shown, 3)
  expect notes(shown).day == 3 and notes(shown).ledger.in_comb > 0 and notes(shown).full_jars == 0
}

// What the notebook would say if the meadow had a wide patch of each of these.
fn advice_among(shown: World, flowers: [Flower]) -> Text {
  var field = Meadow.bare()
  for index, flower in flowers { field.paint(vec2(F32(index) * 50 - 50, 100), 20, flower) }
  Report.of(shown.colony, field).advice()
}

test "the advice counts only what's in bloom, and suggests only what blooms now" {
  set_time_limit(5m)
  var shown = opened_with_seasons()
  expect advice_among(shown, [:poppy]).contains("Nectar is scarce. Sow sunflowers or clover to")
  expect advice_among(shown, [:clover]).contains("Pollen is scarce. Sow poppies or cornflowers, or")

  run_until(edit shown, 93)
  expect advice_among(shown, [:sunflower, :poppy]).starts_with("Little is in bloom")
  expect advice_among(shown, [:sunflower, :cornflower]).contains("Sow clover to")
  expect advice_among(shown, [:clover, :poppy]).contains("Sow cornflowers, or")
  expect advice_among(shown, [:clover, :cornflower]).starts_with("A nursery edged")

  run_until(edit shown, 183)
  expect notes(shown).advice() == "It's winter, and the bees are living on their stores."

  run_until(edit shown, 273)
  expect notes(shown).advice() == "Nectar is scarce. Sow clover to keep the bees in honey."
  expect advice_among(shown, [:clover, :cornflower]).contains("Sow poppies, or")
}

test "in autumn, 10,999 portions of honey are light for winter, and 11,000 aren't" {
  set_time_limit(5m)
  var shown = opened_with_seasons()
  run_until(edit shown, 93)
  for portions in [10_999, 11_000] {
    // Full cells go first, and then part-filled ones make up the odd portions.
    var bees = copy shown.colony
    for size in reverse 1..=4 {
      for id, content in shown.colony.hive.cells {
        if content.portions(:honey) == size
            and hive.stored(bees.hive.cells, :honey) - size >= portions {
          bees.harvest([id])
        }
      }
    }

    expect hive.stored(bees.hive.cells, :honey) == portions
    today = Report.of(bees, shown.meadow)
    expect (today.remark == :light_for_winter) == (portions == 10_999)
    expect today.jars_in_comb == (if portions == 10_999 { 54 } else { 55 })
    bees.set_seasons(false)
    expect Report.of(bees, shown.meadow).remark != :light_for_winter
  }
}

// ## Giving jars back

fn give_back(edit shown: World, jars: Int) {
  for _ in 0..jars { expect shown.give_jar_back() }
}

// It's measured in the scene, and not as the hive works it out.
fn from_the_middle(id: grid.CellId) -> F32 {
  (places.center_of(id) - places.center_of(grid.middle)).length()
}

test "each jar fills the 50 empty cells nearest the middle with sunflower honey, and no other" {
  var shown = World(vec2(1280, 800))
  harvest_everything(edit shown)
  if each(false, true) { shown.upset(:jumble) }
  for jars_left in reverse 0..63 {
    before = copy shown.colony.hive.cells
    give_back(edit shown, 1)
    var filled = List<F32>(), still_empty = List<F32>()
    for id, content in shown.colony.hive.cells {
      if content is :empty { still_empty.push(from_the_middle(id)) }
      if content == before[id] { continue }
      expect before[id] is :empty and content == :stored(Load { flower: :sunflower, portions: 4 })
      filled.push(from_the_middle(id))
    }

    expect filled.size == 50 and shown.colony.hive.jarred == jars_left * 200 + 160
    expect filled.max() is some(farthest) and still_empty.all(other => other > farthest - 0.001)
  }

  expect not shown.give_jar_back() and shown.colony.hive.jarred == 160
}

test "no jar goes back until a cut piece has settled into the comb" {
  var shown = World(vec2(1280, 800))
  harvest_everything(edit shown)
  shown.cut_out(Piece(grid.middle, 14))
  shown.advance(0.1, :paused)
  for _ in 0..2 {
    expect not shown.give_jar_back() and notes(shown).full_jars == 63
    shown.put_back()
  }

  shown.advance(1.0, :paused)
  expect shown.give_jar_back()
}

test "an autumn's harvest that's all given back on day 200 sees the colony through to spring" {
  set_time_limit(5m)
  var shown = opened_with_seasons()
  run_until(edit shown, 93)
  harvest_everything(edit shown)
  expect notes(shown).full_jars == 62
  run_until(edit shown, 200)
  winter = "It's winter, and the bees are living on their stores."
  for jars in [61, 1] {
    expect notes(shown).advice() == "{winter} You can give a jar back."
    give_back(edit shown, jars)
  }

  expect notes(shown).advice() == winter and notes(shown).in_next_jar > 0
  run_until(edit shown, 273)
  expect not shown.colony.has_starved and notes(shown).date == Date { season: :spring, day: 1 }
}

test "ten jars of an autumn's harvest aren't enough, and the rest come too late once they've starved" {
  set_time_limit(5m)
  var shown = opened_with_seasons()
  run_until(edit shown, 93)
  harvest_everything(edit shown)
  give_back(edit shown, 10)
  run_until(edit shown, 273)
  dead = notes(shown)
  expect dead.has_starved and dead.date?.season == :winter and dead.full_jars == 52

  give_back(edit shown, 52)
  shown.advance(1.0, :fast)
  expect notes(shown).has_starved and notes(shown).day == dead.day and notes(shown).full_jars == 0
}

test "only the remarks on winter and a light comb suggest a jar, and only with a full one" {
  today = Report { ..notes(opened_with_seasons()), remark: each(Remark.all), in_next_jar: 199 }
  is_about_winter = today.remark == :wintering or today.remark == :light_for_winter
  expect not today.advice().contains("jar back")
  expect Report { ..today, full_jars: 1 }.advice().contains("jar back") == is_about_winter
}

// The figures are from the program as it was before a jar could be given back.
test "if no jar is given back, a year goes just as it used to" {
  set_time_limit(5m)
  var shown = opened_with_seasons(), weighed_by_place = 0
  harvest_everything(edit shown)
  run_until(edit shown, 363)
  for id, content in shown.colony.hive.cells { weighed_by_place += id * content.portions(:honey) }
  expect weighed_by_place == 8_290_497
  expect notes(shown).ledger
    == Ledger { brought_in: 125_740, in_comb: 6190, in_jars: 12_760, carried: 313, eaten: 106_477 }
}

// ## Other windows

fn expect_to_survive_three_winters(window: Vec2) {
  var shown = World(window)
  expect notes(shown).remark == :sorted
  shown.set_seasons(true)
  for day in 13..=993 by 10 {
    run_until(edit shown, day)
    expect not shown.colony.has_starved and notes(shown).remark != :too_far
  }

  expect notes(shown).day == 993
}

test "left alone on a tablet, a phone or a wide screen, the bees survive three winters" {
  set_time_limit(20m)
  expect_to_survive_three_winters(
    each(
      vec2(768, 954),
      vec2(768, 1024),
      vec2(810, 1010),
      vec2(1024, 1292),
      vec2(640, 800),
      vec2(390, 800),
      vec2(2560, 900),
    )
  )
}

// The figures are from the program as it was before every window had the same mix of flowers.
test "at 1280 by 800, the wild meadow and its autumn's honey are just as they used to be" {
  set_time_limit(5m)
  var shown = opened_with_seasons(), weighed_by_place = 0
  for plot, plant in shown.meadow.plots {
    if plant is some(growing) { weighed_by_place += plot * plot * (Int(growing.flower) + 1) }
  }

  expect weighed_by_place == 3_444_018_654
  expect shown.meadow.plots.count(plant => plant?.flower == :clover) == 94
  run_until(edit shown, 182)
  expect notes(shown).jars_in_comb == 58
}

// A wild meadow depends only on the window's shape. Luck moves a winter's last honey by up to about
// 100 cells, so with this much to spare, the shapes between these are safe too.
test "in any shape of window, a colony that's left alone ends the winter with honey to spare" {
  set_time_limit(20m)
  var shown = World(vec2(1200 * F32(3).pow(F32(each(-16..=16)) / 16), 1200))
  shown.set_seasons(true)
  run_until(edit shown, 273)
  expect not shown.colony.has_starved and notes(shown).counts.honey >= 300
}
