import ./bees/colony { Colony, ticks_per_day }
import ./fixtures { run, wild_meadow }
import ./hand
import ./opening
import ./rules/food { Load }
import ./rules/grid { CellId, middle }
import ./rules/piece { Piece, Radius, max_radius }
import ./tools { Pace }

// Whether there's a nursery, edged with pollen and surrounded by honey.
fn is_sorted(bees: Colony) -> Bool {
  rings = measure(bees.hive.cells)
  rings[4..14].sum(ring => ring.young) / 10.0 > 0.8
    and rings[17..21].sum(ring => ring.pollen) / 4.0 > 0.55
    and rings[25..].all(ring => ring.honey > 0.9)
}

test "a bare comb sorts itself into rings, which mend after a piece is turned around" {
  set_time_limit(120s)
  var bees = Colony(comb.bare(), each(1, 2, 3))
  run(edit bees, 20, field: wild_meadow())
  expect not is_sorted(bees)
  run(edit bees, 120, field: wild_meadow())
  expect is_sorted(bees)

  for _ in 0..3 { bees.turn(Piece(middle + 16, 14)) }
  expect not is_sorted(bees)
  run(edit bees, 70, field: wild_meadow())
  expect is_sorted(bees)
}

fn days_on_fast(seconds: Int) -> Int {
  seconds * Pace.fast.ticks_per_second.to_int_clamped() / ticks_per_day
}

// Right, left, above and below, where a piece cuts across all three rings.
const cutting_places: [CellId; 4] = [
  middle + 16,
  middle - 16,
  middle - 18 * grid.columns,
  middle + 18 * grid.columns,
]

// The opening comb, once for each of those places, with a piece turned there.
fn turned_combs(radius: Radius, sixths: Int, seed: Int = 1) -> List<Colony> {
  cutting_places.map(center => {
    var bees = Colony(opening.cells(), seed)
    for _ in 0..sixths { bees.turn(Piece(center, radius)) }
    bees
  })
}

// After `days`, the notebook has to call each comb sorted for 100 days running. One look wouldn't
// do, since a large piece carries the rings off whole, and they only break as the nursery creeps
// back.
fn expect_to_mend(take colonies: List<Colony>, days: Int) {
  var looks = 0, clean_looks = 0
  for edit bees in colonies {
    var field = wild_meadow()
    for day in 1..days + 100 {
      for _ in 0..ticks_per_day { bees.step(edit field) }
      if day >= days { expect percent_sorted(bees.hive.cells) >= 90 }
      if day < days + 50 { continue }
      looks += 1
      if is_sorted(bees) { clean_looks += 1 }
    }

    expect grid.steps(middle, bees.census.warmest) <= 6
  }

  // The last stray pollen in the honey takes longer to go, and even a comb that's left alone has
  // days when it doesn't meet `is_sorted`.
  expect clean_looks > looks / 2
}

test "a piece of the usual size mends in half a minute on Fast, however far it's turned" {
  set_time_limit(120s)
  colonies = turned_combs(hand.usual_radius, each(1..6))
  expect not colonies.any(is_sorted)
  expect_to_mend(colonies, days_on_fast(30))
}

test "a larger piece that's turned halfway around mends in four minutes on Fast" {
  set_time_limit(5m)
  expect_to_mend(turned_combs(each(18, 22, 25, max_radius), 3), days_on_fast(4 * 60))
}

test "a comb whose cells have all been shuffled sorts itself again" {
  set_time_limit(120s)
  var bees = Colony(opening.cells(), 1)
  bees.jumble()
  expect 35 < percent_sorted(bees.hive.cells) < 45
  for id, content in bees.hive.cells { expect (content is not :air) == comb.is_in_outline(id) }
  run(edit bees, 150, field: wild_meadow())
  expect is_sorted(bees)
}

test "each ring has the shares of its own cells" {
  var cells = comb.bare()
  cells[middle] = :young(:egg(0))
  cells[middle + 1] = :stored(Load { flower: :poppy, portions: 1 })
  cells[middle - 2] = :stored(Load { flower: :clover, portions: 4 })
  rings = measure(cells)
  expect rings[..3] == [Ring { young: 1.0 }, Ring { pollen: 1.0 / 6.0 }, Ring { honey: 1.0 / 12.0 }]
  expect rings[3..].all(ring => ring == Ring {})
}

test "a comb is sorted in so far as each thing is in its own ring" {
  var cells = comb.bare()
  expect percent_sorted(cells) == 0
  cells[middle] = :young(:egg(0))
  for offset in [5, 18] {
    cells[middle + offset] = :stored(Load { flower: :poppy, portions: 1 })
  }

  for offset in [1, 2, 3, 30] {
    cells[middle + offset] = :stored(Load { flower: :clover, portions: 1 })
  }

  expect percent_sorted(cells) == (100 + 50 + 25) / 3
}
