import ./bees/walker { Walker }
import ./meadow { Meadow }
import ./rules/comb
import ./rules/grid

expect of_cell(:stored(Load { flower: :poppy, portions: 3 }))
  == "A cell of poppy pollen: 3 of 4 portions."

expect of_cell(:young(:egg(68))) == "An egg, which hatches in 1 day."
expect of_cell(:young(:larva(1, 32))) == "A larva, begging for pollen."
expect of_cell(:young(:larva(1, 4))) == "A larva, who has had 1 of her 4 meals."
expect of_cell(:young(:pupa(24))) == "A pupa under her cap, who comes out in 12 days."

test "a nurse's caption tells whether she has sensed her food" {
  var bee = Nurse { id: 0, body: Walker { at: 0 }, errand: :fetching(:honey), moves_left: 9 }
  expect nurse_errand(bee, none) == "searching for honey, and senses none"
  bee.body.goal = 3
  expect nurse_errand(bee, none) == "going to the nearest honey that she senses"
}

test "a nurse who has just learned what to fetch isn't said to sense none, when it's beside her" {
  var cells = comb.bare()
  for edit content in cells { _ = content.fill(Load { flower: :clover, portions: 4 }) }
  cells[grid.middle] = :young(:larva(0, 32))
  var bees = Colony(cells, 1), field = Meadow.bare()
  while not bees.nurses.any(bee => bee.errand is :fetching(_)) { bees.step(edit field) }
  for bee in bees.nurses.filter(bee => bee.errand is :fetching(_)) {
    expect of_bee(bees, bee.id) == "This nurse is going to the nearest honey that she senses."
  }
}
