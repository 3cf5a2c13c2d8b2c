import ../rules/food { Flower, Load, Tally }
import ../rules/grid { middle }

fn run(edit colony: Colony, days: Int) {
  for _ in 0..days * ticks_per_day { colony.step() }
}

// A comb that has a patch of food from each of these flowers, just above its middle.
fn stocked_with(flowers: [Flower]) -> Comb {
  var cells = comb.bare()
  for index, flower in flowers {
    for id in grid.around(middle - 12 * grid.columns + index * 9 - 4, 4) {
      cells[id] = :stored(Load { flower, portions: 4 })
    }
  }

  cells
}

test "the queen lays one tight patch" {
  var colony = Colony(stocked_with([:clover, :poppy]), 1)
  run(edit colony, 1)
  expect colony.census.young > 30
  expect grid.around(middle, 6).count(id => colony.hive.cells[id] is :young(_))
    == colony.census.young
}

test "the queen goes to young that are off to one side" {
  var cells = stocked_with([:clover, :poppy])
  cells[middle + 25] = :young(:pupa(0))
  var colony = Colony(cells, 1)
  while colony.hive.cells.count(content => content is :young(_)) == 1 { colony.step() }
  expect colony.ticks < ticks_per_day
  expect grid.around(middle + 25, 2).any(id => colony.hive.cells[id] is :young(:egg(_)))
}

test "the queen doesn't lay while either food is missing" {
  var colony = Colony(stocked_with([each(Flower.clover, Flower.poppy)]), 1)
  run(edit colony, 1)
  expect colony.census.young == 0
}

test "nurses fetch a larva's four meals, and she's sealed in" {
  var cells = stocked_with([:clover, :poppy, :poppy, :poppy])
  cells[middle] = :young(:larva(0, 32))
  var colony = Colony(cells, 1)
  run(edit colony, 8)
  expect colony.hive.cells[middle] is :young(:pupa(_))
}

test "a larva gets no further than her first meal on honey alone" {
  var cells = stocked_with([:clover])
  cells[middle] = :young(:larva(0, 32))
  var colony = Colony(cells, 1)
  run(edit colony, 5)
  expect colony.hive.cells[middle].craving() == :pollen
  run(edit colony, 4)
  expect colony.hive.cells[middle] == :empty
}

test "nurses on their breaks eat the pollen that's far from the young, and leave the honey" {
  var cells = comb.bare()
  cells[middle + 33] = :stored(Load { flower: :poppy, portions: 4 })
  cells[middle + 34] = :stored(Load { flower: :clover, portions: 4 })
  var colony = Colony(cells, 1)
  run(edit colony, 6)
  expect colony.hive.eaten == Tally { pollen: 4 }
}
