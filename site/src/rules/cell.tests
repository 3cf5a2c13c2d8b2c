test "a cell is topped up to the brim, and the bee keeps the rest" {
  var cell = Cell.stored(Load { flower: :sunflower, portions: 3 })
  expect cell.fill(Load { flower: :clover, portions: 3 }) == Load { flower: :clover, portions: 2 }
  expect cell == :stored(Load { flower: :clover, portions: 4 })
}

test "an empty cell takes a whole load" (load: Load) {
  var cell = Cell.empty
  expect cell.fill(load) is none
  expect cell == :stored(load)
}

test "pollen doesn't go in with honey" {
  (honey, pollen) = (Load { flower: :clover, portions: 1 }, Load { flower: :poppy, portions: 1 })
  var cell = Cell.stored(honey)
  expect cell.fill(pollen) == pollen
  expect cell == :stored(honey)
}
