import ../rules/food { Flower, Load }
import ../rules/grid { middle }

fn run(edit colony: Colony, days: Int) {
  for _ in 0..days * ticks_per_day { colony.step() }
}

// A comb that has a patch of food from each of these flowers, just above its middle.
fn stocked_with(flowers: [Flower]) -> Comb {
  var cells = comb.bare()
  for index, flower in flowers {
    for id in grid.around(middle - 12 * grid.columns + index * 9 - 4, 4) {
      cells[id] = :stored(Load { flower, portions: 4 })
    }
  }

  cells
}

test "the queen lays one tight patch" {
  var colony = Colony(stocked_with([:clover, :poppy]), 1)
  run(edit colony, 1)
  expect colony.census.young > 30
  expect grid.around(middle, 6).count(id => colony.hive.cells[id] is :young(_))
    == colony.census.young
}

test "the queen goes to young that are off to one side" {
  var cells = stocked_with([:clover, :poppy])
  cells[middle + 25] = :young(:pupa(0))
  var colony = Colony(cells, 1)
  while colony.hive.cells.count(content => content is :young(_)) == 1 { colony.step() }
  expect colony.ticks < ticks_per_day
  expect grid.around(middle + 25, 2).any(id => colony.hive.cells[id] is :young(:egg(_)))
}

test "the queen doesn't lay while either food is missing" {
  var colony = Colony(stocked_with([each(Flower.clover, Flower.poppy)]), 1)
  run(edit colony, 1)
  expect colony.census.young == 0
}
