import shading { vec2 }
import ../fixtures { run, wild_meadow }
import ../places
import ../rules/food { Flower, Load, Tally }
import ../rules/grid { middle }
import ./castes { Caste }

// A comb that has a patch of food from each of these flowers, just above its middle.
fn stocked_with(flowers: [Flower]) -> Comb {
  var cells = comb.bare()
  for index, flower in flowers {
    for id in grid.around(middle - 12 * grid.columns + index * 9 - 4, 4) {
      cells[id] = :stored(Load { flower, portions: 4 })
    }
  }

  cells
}

test "the queen lays one tight patch" {
  var colony = Colony(stocked_with([:clover, :poppy]), 1)
  run(edit colony, 1)
  expect colony.census.young > 30
  expect grid.around(middle, 6).count(id => colony.hive.cells[id] is :young(_))
    == colony.census.young
}

test "the queen goes to young that are off to one side" {
  var cells = stocked_with([:clover, :poppy])
  cells[middle + 25] = :young(:pupa(0))
  var colony = Colony(cells, 1), field = Meadow.bare()
  while colony.hive.cells.count(content => content is :young(_)) == 1 { colony.step(edit field) }
  expect grid.around(middle + 25, 2).any(id => colony.hive.cells[id] is :young(:egg(_)))
}

test "the queen doesn't lay while either food is missing" {
  var colony = Colony(stocked_with([each(Flower.clover, Flower.poppy)]), 1)
  run(edit colony, 1)
  expect colony.census.young == 0
}

test "nurses fetch a larva's four meals from beyond what they can sense, and she's sealed in" {
  var cells = comb.bare()
  for id in grid.around(middle, 20) {
    flower = if id % 3 == 0 { Flower.poppy } else { Flower.clover }
    if grid.steps(middle, id) > 8 { cells[id] = :stored(Load { flower, portions: 4 }) }
  }

  cells[middle] = :young(:larva(0, 32))
  var colony = Colony(cells, 1)
  run(edit colony, 8)
  expect colony.hive.cells[middle] is :young(:pupa(_))
}

test "a larva gets no further than her first meal on honey alone" {
  var cells = stocked_with([:clover])
  cells[middle] = :young(:larva(0, 32))
  var colony = Colony(cells, 1)
  run(edit colony, 5)
  expect colony.hive.cells[middle].craving() == :pollen
  run(edit colony, 4)
  expect colony.hive.cells[middle] == :empty
}

test "nurses on their breaks eat the pollen that's far from the young, and leave the honey" {
  var cells = comb.bare()
  for id in grid.around(middle, 9) { cells[id] = :young(:pupa(0)) }
  cells[middle + 33] = :stored(Load { flower: :poppy, portions: 4 })
  cells[middle + 34] = :stored(Load { flower: :clover, portions: 4 })
  var colony = Colony(cells, 1)
  colony.foragers.clear()
  run(edit colony, 6)
  expect colony.hive.eaten == Tally { pollen: 4 }
}

test "foragers bring home what's in bloom, and leave it all over the comb" {
  flower = each(Flower.all)
  var colony = Colony(comb.bare(), 1), field = Meadow.bare()
  field.paint(vec2(60, 60), 25, flower)
  colony.nurses.clear()
  run(edit colony, 2, field: field)
  for offset in [-25, 0, 25] {
    expect grid.around(middle + offset, 9).any(id => colony.hive.cells[id] is :stored(_))
  }

  expect not colony.hive.cells.any(content => content is :stored(load) and load.flower != flower)
}

test "a forager whose flower is mown comes home with nothing" {
  var colony = Colony(comb.bare(), 1), field = wild_meadow()
  for _ in 0..3 { colony.step(edit field) }
  expect colony.foragers.any(bee => bee.errand is :outbound(_))
  gathered = colony.hive.brought_in
  run(edit colony, 4)
  expect colony.hive.brought_in == gathered and colony.foragers.all(bee => bee.flying_at is none)
}

test "without flowers the stores and the young dwindle away, and with them they come back" {
  var colony = Colony(comb.bare(), 1)
  run(edit colony, 15, field: wild_meadow())
  plenty = colony.census
  run(edit colony, 60)
  expect colony.census.young == 0 and colony.census.honey < plenty.honey / 2
  run(edit colony, 15, field: wild_meadow())
  expect colony.census.young > 400
}

test "a comb that's choked with honey gets its nursery back" {
  var cells = comb.bare()
  for edit content in cells { _ = content.fill(Load { flower: :clover, portions: 4 }) }
  var colony = Colony(cells, 1)
  run(edit colony, 60, field: wild_meadow())
  expect colony.census.young > 400
}

test "an egg hatches after three days, wherever it is on the comb" {
  cells: Comb = comb.bare().map(content => if content is :air { content } else { :young(:egg(0)) })
  var colony = Colony(cells, 1)
  run(edit colony, 3)
  expect colony.hive.cells.all(content => content is :air | :young(:larva(0, 0)))
}

test "the queen fills the cells within 15 of the warmest, and no others" {
  var home = Hive(comb.bare()), bee = Queen { body: Walker { at: middle } }, rng = random.new(1)
  home.lay(middle)
  for _ in 0..20_000 {
    bee.step(edit home, Census { young: 1, pollen: 99, honey: 99 }, edit rng)
  }

  for id, content in home.cells {
    distance = (places.center_of(id) - places.center_of(middle)).length()
    expect (content is :young(_)) == (distance <= 15)
  }
}

test "foragers leave the poppies alone while there's plenty of pollen" {
  var colony = Colony(stocked_with([:poppy, :cornflower]), 1)
  colony.nurses.clear()
  before = colony.hive.brought_in
  run(edit colony, 2, field: wild_meadow())
  expect colony.hive.brought_in.pollen == before.pollen and colony.hive.brought_in.honey > 0
}

test "each day's honey is counted by itself, without the pollen, the harvest or the first stores" {
  var colony = Colony(stocked_with([:clover, :poppy]), 1), field = wild_meadow()
  for _ in 0..4 {
    before = copy colony
    for _ in 1..ticks_per_day { colony.step(edit field) }
    colony.harvest(grid.around(middle, 9))
    expect colony.last_full_day == before.last_full_day
    colony.step(edit field)
    expect colony.last_full_day == HoneyFlow {
      gathered: colony.hive.brought_in.honey - before.hive.brought_in.honey,
      eaten: colony.hive.eaten.honey - before.hive.eaten.honey,
    }
  }

  expect colony.hive.jarred > 0 and colony.hive.eaten.pollen > 0
  expect colony.last_full_day is some(flow) and flow.gathered > 0 and flow.eaten > 0
}

// Moves the calendar to the start of a day, counted from the first of summer, and leaves the rest.
fn skip_to(edit colony: Colony, day: Int) {
  colony.seasons_since = 1
  colony.ticks = (day - 1) * ticks_per_day
}

test "bees in a season's meadow do just what they would if only its blooming plants were there" {
  (day, faded) = each(
    (1, ""),
    (91, "sunflower poppy"),
    (181, "sunflower clover poppy cornflower"),
    (271, "sunflower cornflower"),
  )

  // It has enough honey for three days of winter.
  var seasonal = Colony(stocked_with([:clover, :sunflower, :clover, :sunflower]), 1)
  var thinned = wild_meadow()
  skip_to(edit seasonal, day)
  var plain = Colony { ..seasonal, seasons_since: none }
  for plot in copy thinned.planted {
    if thinned.plots[plot] is some(plant) and faded.contains(plant.flower.name) {
      thinned.paint(meadow.place_of(plot), 0, none)
    }
  }

  run(edit seasonal, 3, field: wild_meadow())
  run(edit plain, 3, field: thinned)
  expect seasonal.hive == plain.hive and seasonal.foragers == plain.foragers
}

test "a forager whose flower fades during her flight comes home with nothing" {
  (flower, stays_in_bloom) = each((Flower.sunflower, false), (Flower.clover, true))
  var colony = Colony(comb.bare(), 1), field = Meadow.bare()
  field.paint(vec2(100, 100), 15, flower)
  skip_to(edit colony, 91)
  colony.ticks -= 8
  for _ in 0..8 { colony.step(edit field) }
  expect colony.foragers.any(bee => bee.errand is :outbound(_))
  run(edit colony, 4, field: field)
  expect (colony.hive.brought_in.honey > 0) == stays_in_bloom
  expect stays_in_bloom or colony.foragers.all(bee => bee.flying_at is none)
}

// A colony at the start of a day, with this many cells of honey left after a harvest. It has no
// workers to eat any.
fn left_with(honey_cells: Int, day: Int) -> Colony {
  var cells = comb.bare()
  stocked = grid.around(middle, 15)
  for id in stocked {
    cells[id] = :stored(Load { flower: :clover, portions: id % 4 + 1 })
  }

  var colony = Colony(cells, 1)
  colony.nurses.clear()
  colony.foragers.clear()
  colony.harvest(stocked[honey_cells..])
  skip_to(edit colony, day)
  colony
}

test "a winter's day that ends with 99 cells of honey is fatal, but not 100, or any other day" {
  (day, is_winter) =
    each((1, false), (180, false), (181, true), (270, true), (271, false), (541, true))
  (honey_cells, has_seasons) = (each(99, 100), each(true, false))
  var colony = left_with(honey_cells, day), field = Meadow.bare()
  if not has_seasons { colony.set_seasons(false) }
  for _ in 1..ticks_per_day { colony.step(edit field) }
  expect not colony.has_starved and colony.hive.jarred > 1000
  colony.step(edit field)
  expect colony.has_starved == (is_winter and has_seasons and honey_cells == 99)
  expect colony.day() == (if colony.has_starved { day } else { day + 1 })
}

test "a harvest in a winter day's last moment counts" {
  var colony = left_with(100, 181), field = Meadow.bare()
  for _ in 1..ticks_per_day { colony.step(edit field) }
  colony.harvest(grid.around(middle, 15)[..1])
  colony.step(edit field)
  expect colony.has_starved
}

test "each bee's number gives her own caste and body" {
  colony = Colony(comb.bare(), 1)
  expect (colony.nurses.size, colony.foragers.size) == (140, 280)
  for bee in colony.nurses {
    expect caste_of(bee.id) == :nurse and colony.body_of(bee.id) == bee.body
  }

  for bee in colony.foragers {
    expect caste_of(bee.id) == :forager and colony.body_of(bee.id) == bee.body
  }

  expect caste_of(420) == :queen and colony.body_of(420) == colony.queen.body
  expect Caste.all.all(caste => caste_of(castes.first_of(caste)) == caste)
}
