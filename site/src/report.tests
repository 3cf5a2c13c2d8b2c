import shading { Vec2, vec2 }
import ./bees/colony { ticks_per_day }
import ./camera { Camera }
import ./opening
import ./rules/comb
import ./rules/food { Flower, Load }
import ./rules/grid
import ./rules/piece { Piece }
import ./places

fn field_of(left: Flower?, right: Flower?) -> Meadow {
  var field = Meadow.bare()
  field.paint(vec2(-60, 60), 15, left)
  field.paint(vec2(60, 60), 15, right)
  field
}

test "the ledger counts both foods" {
  var home = Hive(comb.bare())
  for bee, flower in [Flower.poppy, :clover, :clover] { home.gather(bee, flower) }
  home.unload(0, grid.middle)
  home.unload(1, grid.middle + 1)
  home.eat(2)
  expect Ledger.of(home) == Ledger { brought_in: 12, in_comb: 8, in_jars: 0, carried: 3, eaten: 1 }
  for id in [grid.middle, grid.middle + 1] { home.harvest(id) }
  expect Ledger.of(home) == Ledger { brought_in: 12, in_comb: 4, in_jars: 4, carried: 3, eaten: 1 }
}

test "the remark names what's missing" {
  bees = Colony(opening.cells(), 1)
  expect Report.of(bees, field_of(none, none)).remark == :no_flowers
  expect Report.of(bees, field_of(:poppy, :cornflower)).remark == :no_nectar
  expect Report.of(bees, field_of(:clover, :sunflower)).remark == :no_pollen
  expect Report.of(Colony(comb.bare(), 1), field_of(:clover, :poppy)).remark == :famine
  expect Report.of(Colony(comb.bare(), 1), field_of(:clover, none)).remark == :no_pollen
}

test "the remark notices a turned piece" {
  var bees = Colony(opening.cells(), 1)
  expect Report.of(bees, field_of(:clover, :poppy)).remark == :sorted
  for _ in 0..3 { bees.turn(Piece(grid.middle + 16, 14)) }
  expect Report.of(bees, field_of(:clover, :poppy)).remark == :jumbled
}

// A comb with this many cells of each, filled in order from the middle out.
fn colony_with(young: Int, pollen: Int, honey: Int) -> Colony {
  var cells = comb.bare()
  for rank, id in grid.around(grid.middle, 20).sorted_by(id => grid.steps(grid.middle, id)) {
    if rank < young {
      cells[id] = :young(:egg(0))
    } else if rank < young + pollen + honey {
      flower: Flower = if rank < young + pollen { :poppy } else { :clover }
      cells[id] = :stored(Load { flower, portions: 1 })
    }
  }

  Colony(cells, 1)
}

test "100 cells of each get a percentage, and with 99 of one it's named in its place" {
  field = field_of(:clover, :poppy)
  whole = Report.of(colony_with(100, 100, 100), field)

  // Only the young are where they belong.
  expect whole.percent_sorted == 33 and whole.missing_rings == []

  (young, pollen, honey, missing) = each(
    (99, 100, 100, Content.young),
    (100, 99, 100, Content.pollen),
    (100, 100, 99, Content.honey),
  )
  notes = Report.of(colony_with(young, pollen, honey), field)
  expect notes.percent_sorted is none and notes.missing_rings == [missing]
  expect notes.remark == :forming
}

test "rings that went missing under a warning are forming once it's lifted, until they're sorted" {
  (bare, blooming) = (Meadow.bare(), field_of(:clover, :poppy))
  (thin, unsorted, sorted) =
    (colony_with(100, 99, 100), colony_with(100, 100, 100), Colony(opening.cells(), 1))
  var was_forming = false
  for (bees, field, remark) in [
    (unsorted, blooming, Remark.jumbled),
    (thin, bare, Remark.no_flowers),
    (unsorted, bare, Remark.no_flowers),
    (unsorted, blooming, Remark.forming),
    (sorted, bare, Remark.no_flowers),
    (unsorted, blooming, Remark.jumbled),
    (colony_with(100, 5, 100), blooming, Remark.famine),
    (unsorted, blooming, Remark.forming),
    (sorted, blooming, Remark.sorted),
  ] {
    notes = Report.of(bees, field, was_forming: was_forming)
    expect notes.remark == remark
    was_forming = notes.is_forming
  }
}

// This many plants of clover and of poppies, mixed together as near to the comb as they'll go.
fn meadow_with(clover: Int, poppies: Int) -> Meadow {
  var field = Meadow.bare()
  field.paint(vec2(0, 0), 999, :clover)
  plots = field.planted.sorted_by(plot => meadow.place_of(plot).length())
  field = Meadow.bare()
  for rank, plot in plots[..clover + poppies].sorted_by(plot => shading.random(plot)) {
    field.paint(meadow.place_of(plot), 0, if rank < clover { :clover } else { :poppy })
  }

  field
}

test "the remark warns of a meadow that's too thin or too lopsided to keep the rings" {
  (clover, poppies, remark) =
    each((80, 224, Remark.no_nectar), (336, 80, Remark.no_pollen), (1200, 180, Remark.no_pollen))
  expect Report.of(Colony(opening.cells(), 1), meadow_with(clover, poppies)).remark == remark
}

test "a food is scarce with one plant fewer than it needs among the other kind" {
  (clover, poppies, remark) = each(
    (119, 200, Remark.no_nectar),
    (120, 200, Remark.sorted),
    (300, 159, Remark.no_pollen),
    (300, 160, Remark.sorted),
  )

  expect Report.of(Colony(opening.cells(), 1), meadow_with(clover, poppies)).remark == remark
}

// Sows a little more of whatever the notebook asks for, until it stops asking.
fn advised_meadow(bees: Colony, clover: Int, poppies: Int) -> Meadow {
  (field, more) = (meadow_with(clover, poppies), 5 + (clover + poppies) / 100)
  match Report.of(bees, field).remark {
    :no_flowers | :no_nectar => advised_meadow(bees, clover + more, poppies)
    :no_pollen => advised_meadow(bees, clover, poppies + more)
    :too_far => panic("they're as near as they'll go")
    :starved | :wintering | :light_for_winter => panic("Seasons is off")
    :famine | :forming | :jumbled | :sorted => field
  }
}

test "whatever was in the meadow, sowing what the notebook asks for is enough to keep the rings" {
  set_time_limit(5m)
  (clover, poppies) = each((0, 0), (0, 450), (0, 4000), (336, 0), (1200, 0), (4000, 0))
  var bees = Colony(opening.cells(), 1), field = advised_meadow(bees, clover, poppies)
  for _ in 0..50 {
    for _ in 0..10 * ticks_per_day { bees.step(edit field) }
    notes = Report.of(bees, field)
    expect notes.remark == :sorted and notes.counts.pollen > notes.counts.young / 3
  }
}

test "the notebook asks for nothing more in the wild meadow of any window" {
  lens = Camera(each(vec2(860, 940), vec2(390, 844), vec2(2560, 900)))
  expect Report.of(Colony(opening.cells(), 1), Meadow.wild(lens.home())).remark == :sorted
}

// From just beside the comb to a far corner of the meadow.
const sowing_places: [Vec2; 3] = [vec2(50, 50), vec2(75, 105), vec2(115, 140)]

// Grows a patch of clover on one side and of poppies on the other, until the notebook stops asking.
// When it asks for nearer flowers, it gets some of each beside the comb.
fn advised_patches(bees: Colony, clover_at: Vec2, poppies_at: Vec2) -> Meadow {
  var field = Meadow.bare(), clover_reach: F32 = 0, poppy_reach: F32 = 0, near_reach: F32 = 0
  loop {
    match Report.of(bees, field).remark {
      :no_flowers | :no_nectar => clover_reach += 0.5
      :no_pollen => poppy_reach += 0.5
      :too_far => near_reach += 0.5
      :starved | :wintering | :light_for_winter => panic("Seasons is off")
      :famine | :forming | :jumbled | :sorted => return field
    }

    field.paint(clover_at, clover_reach, :clover)
    field.paint(poppies_at * vec2(-1, 1), poppy_reach, :poppy)
    field.paint(vec2(50, 50), near_reach, :clover)
    field.paint(vec2(-50, 50), near_reach, :poppy)
  }
}

test "wherever the flowers are sown, doing what the notebook asks for is enough to keep the rings" {
  set_time_limit(20m)
  var bees = Colony(opening.cells(), 1)
  var field = advised_patches(bees, each(sowing_places), each(sowing_places))
  for _ in 0..10 {
    for _ in 0..50 * ticks_per_day { bees.step(edit field) }
    expect Report.of(bees, field).remark == :sorted
  }
}

// A patch of clover and one of poppies, whose centers are this many cells from the comb's middle.
fn patches_at(clover: F32, poppies: F32, poppy_radius: F32 = 16) -> Meadow {
  var field = Meadow.bare()
  field.paint(places.center_of(grid.middle) + vec2(0.6, 0.8) * clover, 16, :clover)
  field.paint(places.center_of(grid.middle) + vec2(-0.6, 0.8) * poppies, poppy_radius, :poppy)
  field
}

test "the flowers are too far once either food's are more than 100 cells away on average" {
  (clover, poppies, poppy_radius, remark) = each(
    (99, 99, 16, Remark.sorted),
    (101, 99, 16, Remark.too_far),
    (60, 101, 16, Remark.too_far),
    // A crowd of near poppies doesn't make up for far clover.
    (101, 70, 30, Remark.too_far),
  )

  field = patches_at(F32(clover), F32(poppies), poppy_radius: F32(poppy_radius))
  expect Report.of(Colony(opening.cells(), 1), field).remark == remark
}

test "far flowers are remarked on after the other warnings, and before the rings" {
  (far, sorted) = (patches_at(120, 120), Colony(opening.cells(), 1))
  for bees in [sorted, colony_with(100, 100, 100), colony_with(100, 99, 100)] {
    expect Report.of(bees, far).remark == :too_far
  }

  expect Report.of(Colony(comb.bare(), 1), far).remark == :famine
  expect Report.of(sorted, patches_at(120, 120, poppy_radius: 8)).remark == :no_pollen
}

test "only the plants in bloom count toward how far away the flowers are" {
  var field = patches_at(120, 120)
  field.paint(vec2(55, 50), 25, :sunflower)
  field.paint(vec2(-55, 50), 25, :cornflower)
  expect not are_too_far(field, :summer) and are_too_far(field, :spring)
}

type Side = Int where 1 <= it <= 9000

test "no window's wild meadow is too far away, in any season" (width: Side, height: Side) {
  field = Meadow.wild(Camera(vec2(F32(width), F32(height))).home())
  expect not Season.all.any(when => are_too_far(field, when))
}
