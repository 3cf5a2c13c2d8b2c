import random
import ./bees/walker { Walker }
import ./fixtures { new_world }
import ./hand { Hand }
import ./meadow { Meadow }
import ./picture/marks
import ./places { center_of }
import ./rules/comb
import ./rules/grid
import ./tools { Pace }

expect of_cell(:stored(Load { flower: :poppy, portions: 3 }))
  == "A cell of poppy pollen: 3 of 4 portions."

expect of_cell(:young(:egg(68))) == "An egg, which hatches in 1 day."
expect of_cell(:young(:larva(1, 32))) == "A larva, begging for pollen."
expect of_cell(:young(:larva(1, 4))) == "A larva, who has had 1 of her 4 meals."
expect of_cell(:young(:pupa(24))) == "A pupa under her cap, who comes out in 12 days."
expect of_cell(:young(:pupa(24)), has_starved: true).contains("stopped growing")
expect of_cell(:empty) == "An empty cell, with room for food or an egg."
expect of_cell(:empty, has_starved: true) == "An empty cell."

test "a nurse's caption tells whether she has sensed her food" {
  bee = Nurse { id: 0, body: Walker { at: grid.middle }, errand: :fetching(:honey), moves_left: 9 }
  var cells = comb.bare()
  expect nurse_errand(bee, Hive(cells)) == "searching for honey, and senses none"
  cells[grid.middle + 3] = :stored(Load { flower: :clover, portions: 1 })
  expect nurse_errand(bee, Hive(cells)) == "going to the nearest honey that she senses"
}

test "a nurse who has just learned what to fetch isn't said to sense none, when it's beside her" {
  var cells = comb.bare()
  for edit content in cells { _ = content.fill(Load { flower: :clover, portions: 4 }) }
  cells[grid.middle] = :young(:larva(0, 32))
  var bees = Colony(cells, 1), field = Meadow.bare()
  while not bees.nurses.any(bee => bee.errand is :fetching(_)) { bees.step(edit field) }
  for bee in bees.nurses.filter(bee => bee.errand is :fetching(_)) {
    expect of_bee(bees, bee.id) == "This nurse is going to the nearest honey that she senses."
  }
}

test "a followed nurse's caption and ring tell what she really does next" (
  ticks: u8,
  jumbles: Bool,
) {
  var shown = new_world(), rng = random.new(1)
  shown.advance(F64(ticks) / Pace.slow.ticks_per_second, :slow)
  if jumbles { shown.upset(:jumble) }
  before = copy shown.colony
  for bee in before.nurses {
    var home = copy before.hive
    var rested = Nurse { ..bee, body: Walker { ..bee.body, rest_ticks: 0 } }
    rested.step(edit home, before.census, edit rng)
    words = of_bee(before, bee.id)
    has_eaten = home.eaten != before.hive.eaten and home.cells == before.hive.cells
    expect words.contains("is eating") == has_eaten
    if bee.errand is :fetching(_) {
      expect words.contains("senses none") == (rested.body.goal is none)
    }

    if bee.errand is not :fetching(_) | :dining(_) or has_eaten { continue }
    shown.follow(bee.id)
    rings = marks.all(shown, Hand { tool: :poppy }).filter(mark => not mark.is_hexagon)
    expect rings.first()?.center == rested.body.goal.map(center_of)
  }
}
