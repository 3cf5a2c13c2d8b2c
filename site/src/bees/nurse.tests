import ../fixtures { hive_with }
import ../rules/food { Load }
import ../rules/grid { Heading, middle }

const honey = Load { flower: :clover, portions: 3 }
const pollen = Load { flower: :poppy, portions: 2 }

fn nurse_in_the_middle(heading: Heading, errand: Errand) -> Nurse {
  Nurse { id: 7, body: Walker { at: middle, heading }, errand, moves_left: 99 }
}

test "a nurse walks to the nearer of two cells, whichever way she was facing" {
  var home = hive_with([(-4, :stored(honey)), (1, :stored(pollen)), (5, :stored(honey))])
  var bee = nurse_in_the_middle(each(0..6), :fetching(:honey)), rng = random.new(1)
  for _ in 0..7 { bee.step(edit home, Census {}, edit rng) }
  expect bee.body.at == middle - 3 and home.loads[7] == honey
  expect home.cells == hive_with([(1, :stored(pollen)), (5, :stored(honey))]).cells
}

test "a nurse fetches what a larva begs for, though the other food is nearer" {
  (meals, wanted, other) = each((0, honey, pollen), (1, pollen, honey))
  var home = hive_with([(3, :young(:larva(meals, 32))), (1, :stored(other)), (-2, :stored(wanted))])
  var bee = nurse_in_the_middle(0, :tending), rng = random.new(1)
  for _ in 0..24 { bee.step(edit home, Census { young: 500 }, edit rng) }
  expect home.cells == hive_with([(3, :young(:larva(meals + 1, 0))), (1, :stored(other))]).cells
  expect home.loads[7] == Load { ..wanted, portions: wanted.portions - 1 }
}

test "a nurse who has honey passes a larva that wants pollen, and feeds the next" {
  var home = hive_with([(1, :young(:larva(1, 32))), (4, :young(:larva(0, 32)))])
  var bee = nurse_in_the_middle(0, :tending), rng = random.new(1)
  home.gather(7, :clover)
  for _ in 0..7 { bee.step(edit home, Census {}, edit rng) }
  expect home.cells == hive_with([(1, :young(:larva(1, 32))), (4, :young(:larva(1, 0)))]).cells
}
