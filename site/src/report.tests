import shading { vec2 }
import ./opening
import ./rules/comb
import ./rules/food { Flower }
import ./rules/grid
import ./rules/piece { Piece }

fn field_of(left: Flower?, right: Flower?) -> Meadow {
  var field = Meadow.bare()
  field.paint(vec2(-60, 60), 15, left)
  field.paint(vec2(60, 60), 15, right)
  field
}

test "the ledger counts both foods" {
  var home = Hive(comb.bare())
  for bee, flower in [Flower.poppy, :clover, :clover] { home.gather(bee, flower) }
  home.unload(0, grid.middle)
  home.unload(1, grid.middle + 1)
  home.eat(2)
  expect Ledger.of(home) == Ledger { brought_in: 12, stored: 8, carried: 3, eaten: 1 }
}

test "the remark names what's missing" {
  bees = Colony(opening.cells(), 1)
  expect Report.of(bees, field_of(none, none)).remark == :no_flowers
  expect Report.of(bees, field_of(:poppy, :cornflower)).remark == :no_nectar
  expect Report.of(bees, field_of(:clover, :sunflower)).remark == :no_pollen
  expect Report.of(Colony(comb.bare(), 1), field_of(:clover, :poppy)).remark == :famine
  expect Report.of(Colony(comb.bare(), 1), field_of(:clover, none)).remark == :no_pollen
}

test "the remark notices a turned piece" {
  var bees = Colony(opening.cells(), 1)
  expect Report.of(bees, field_of(:clover, :poppy)).remark == :sorted
  for _ in 0..3 { bees.turn(Piece(grid.middle + 16, 14)) }
  expect Report.of(bees, field_of(:clover, :poppy)).remark == :jumbled
}
