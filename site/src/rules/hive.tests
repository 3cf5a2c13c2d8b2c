import ../fixtures { hive_with }
import ./grid { middle }
import ./young { Young }

const honey = Load { flower: :sunflower, portions: 3 }
const pollen = Load { flower: :poppy, portions: 2 }

test "a nurse passes over the wrong food, and chooses the nearest of the right one" {
  var hive = hive_with([(1, :stored(pollen)), (-4, :stored(honey)), (3, :stored(honey))])
  expect hive.take_nearest(0, middle, 3, :honey) == middle + 3
  expect hive.loads[0] is none

  expect hive.take_nearest(0, middle + 2, 3, :honey) == middle + 3
  expect hive.loads[0] == honey and hive.cells[middle + 3] == :empty
}

test "a nurse senses food six steps away, but not seven" {
  var hive = hive_with([(6, :stored(pollen)), (7, :stored(honey))])
  expect hive.take_nearest(0, middle, 0, :pollen) == middle + 6
  expect hive.take_nearest(0, middle, 0, :honey) is none
}

test "food is counted from the flower to the larva" {
  var hive = hive_with([(1, :young(:larva(0, 32))), (2, :young(:larva(1, 32)))])
  hive.gather(0, :clover)
  hive.gather(1, :poppy)
  hive.unload(0, middle)
  hive.unload(1, middle - 1)
  _ = hive.take_nearest(2, middle, 0, :honey)

  // The first larva takes just one meal, and the second wants pollen.
  for offset in [1, 1, 2] { hive.feed(2, middle + offset) }
  expect hive.cells[middle + 1] == :young(:larva(1, 0))
  expect hive.cells[middle + 2] == :young(:larva(1, 32))
  expect hive.brought_in == Tally { honey: 4, pollen: 4 } and hive.eaten == Tally { honey: 1 }
  expect carried(hive.loads, :honey) == 3 and stored(hive.cells, :pollen) == 4
}

test "the first egg can go anywhere, and later ones go within two steps of the young" {
  var hive = hive_with([(1, :stored(honey))])
  for offset in [0, 3, 1, -2] { hive.lay(middle + offset) }
  egg = Cell.young(:egg(0))
  expect hive.cells[middle - 2..middle + 4] == [egg, :empty, egg, :stored(honey), :empty, :empty]
}

test "three turns take food to the other side of a piece" {
  var hive = hive_with([(2, :stored(honey)), (5, :stored(pollen))])
  for _ in 0..3 { hive.turn(Piece(middle, 4)) }
  expect hive.cells == hive_with([(-2, :stored(honey)), (5, :stored(pollen))]).cells
}

test "a turn of any size leaves the cells outside the piece alone" {
  piece = Piece(middle + 16, each(3..29))
  before: Comb = List.filled_by(cell_count, id => if comb.is_in_outline(id) {
    Cell.young(:egg(id))
  } else {
    Cell.air
  })

  var hive = Hive(before)
  hive.turn(piece)
  for id in 0..cell_count {
    expect (hive.cells[id] != before[id]) == (piece.has(id) and id != piece.center)
  }
}

test "a forager can't unload on the young, however new" {
  young = each(Young.egg(0), Young.larva(0, 32), Young.pupa(0))
  var hive = hive_with([(0, :young(young))])
  hive.gather(0, :clover)
  hive.unload(0, middle)
  expect hive.cells[middle] == :young(young) and carried(hive.loads, :honey) == 4
}

test "a cell can be used again once its bee has come out, or its larva has starved" {
  var hive = hive_with([(0, :young(each(Young.pupa(13 * 24 - 4), Young.larva(2, 7 * 24 - 4))))])
  hive.grow(middle)
  expect hive.cells == comb.bare()
}

// Every cell is full of pollen, apart from this many empty ones along the top.
fn hive_with_room(empty_cells: Int, jarred: Int) -> Hive {
  var cells = comb.bare()
  ids = List.filled_by(cell_count, id => id).filter(id => comb.is_in_outline(id))
  for id in ids[empty_cells..] { cells[id] = :stored(pollen) }
  Hive {
    ..Hive(cells),
    jarred,
    brought_in: Tally { honey: jarred, pollen: stored(cells, :pollen) },
  }
}

test "a jar goes back only if it's full, and there's room for all of it" {
  (empty_cells, jarred) = (each(0, 49, 50, 51), each(0, 199, 200, 399))
  var hive = hive_with_room(empty_cells, jarred)
  before = copy hive
  if empty_cells >= 50 and jarred >= 200 {
    expect hive.give_jar_back() and hive.jarred == jarred - 200
    expect stored(hive.cells, :honey) == 200
      and stored(hive.cells, :pollen) == before.brought_in.pollen
  } else {
    expect not hive.give_jar_back() and hive == before
  }
}
