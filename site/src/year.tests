// Whole years of the world as the page opens it, on day 3.
import shading { vec2 }
import ./bees/colony { ticks_per_day }
import ./report { Report }
import ./rules/season { Date, Season }
import ./world { World }

fn opened_with_seasons() -> World {
  var shown = World(vec2(1280, 800))
  shown.set_seasons(true)
  shown
}

fn notes(shown: World) -> Report { Report.of(shown.colony, shown.meadow) }

// Runs to the start of a day, a tick at a time.
fn run_until(edit shown: World, day: Int) {
  for _ in shown.colony.ticks..(day - 1) * ticks_per_day { shown.advance(0.25, :slow) }
}

test "a year has four seasons of 90 days, each with its own flowers, and winter brings nothing" {
  set_time_limit(5m)
  var shown = opened_with_seasons(), brought_in = Map<Int, Int>()
  plants = shown.meadow.plots.map(plant => plant?.flower)
  for (day, date, in_bloom) in [
    (3, Date { season: :summer, day: 1 }, (336, 224)),
    (92, Date { season: :summer, day: 90 }, (336, 224)),
    (93, Date { season: :autumn, day: 1 }, (94, 72)),
    (182, Date { season: :autumn, day: 90 }, (94, 72)),
    (183, Date { season: :winter, day: 1 }, (0, 0)),
    (272, Date { season: :winter, day: 90 }, (0, 0)),
    (273, Date { season: :spring, day: 1 }, (94, 152)),
    (362, Date { season: :spring, day: 90 }, (94, 152)),
    (363, Date { season: :summer, day: 1 }, (336, 224)),
  ] {
    run_until(edit shown, day)
    today = notes(shown)
    expect today.day == day and today.date == date
    expect (today.nectar_plants, today.pollen_plants) == (336, 224)
    expect (today.nectar_in_bloom, today.pollen_in_bloom) == in_bloom
    expect shown.meadow.plots.map(plant => plant?.flower) == plants
    brought_in[day] = today.ledger.brought_in
  }

  expect brought_in[183] == brought_in[273]
  expect brought_in[93] < brought_in[183] and brought_in[273] < brought_in[362]
}

test "Seasons starts from today, and only New comb or the switch changes the calendar" {
  var shown = World(vec2(1280, 800))
  expect notes(shown).date is none
  run_until(edit shown, 5)
  shown.advance(1.0, :normal)
  shown.set_seasons(true)
  run_until(edit shown, 7)
  shown.upset(:frost)
  shown.upset(:jumble)
  expect notes(shown).date == Date { season: :summer, day: 3 }
  shown.upset(:new_comb)
  expect notes(shown).date == Date { season: :summer, day: 1 }
  shown.set_seasons(false)
  shown.upset(:new_comb)
  expect notes(shown).date is none
}

test "sunflowers that are sown in winter don't bloom until Seasons is turned off" {
  set_time_limit(5m)
  var shown = opened_with_seasons()
  run_until(edit shown, 183)
  shown.upset(:frost)
  shown.brush(vec2(50, 60), vec2(70, 60), :sunflower)
  sown = notes(shown).nectar_plants
  shown.brush(vec2(70, 60), vec2(70, 60), none)
  before = notes(shown)
  expect 0 < before.nectar_plants < sown and before.nectar_in_bloom == 0
  run_until(edit shown, 187)
  expect notes(shown).ledger.brought_in == before.ledger.brought_in

  shown.set_seasons(false)
  expect notes(shown).nectar_in_bloom == before.nectar_plants

  // The flowers are all visited at once, and a day later most of those bees are on their way back.
  run_until(edit shown, 188)
  expect shown.colony.foragers.any(
    bee => bee.errand is :homeward and shown.colony.hive.loads[bee.id]?.flower == :sunflower
  )
}
