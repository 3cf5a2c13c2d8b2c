// What's drawn of the comb, the bees and the meadow.
import shading { vec2 }
import test_tabs { wait }
import ../bees/castes { queen_id }
import ../fixtures { new_world }
import ../meadow { Meadow }
import ../places
import ./helpers/colors {
  ahead_of, is_bark, is_dark, is_from, is_gold, is_green, is_red, is_tan, is_turquoise, is_violet,
  is_white, mostly, petals, spots_with,
}
import ./helpers/pointing { Spot, color, drag }
import ./helpers/tabs { open_window, open_world, redraw }

with test_tabs

test "each cell shows what it holds" {
  set_time_limit(20m)
  (tab, start) = (open_world(), new_world())
  redraw(tab)
  expect mostly(tab, spots_with(start, c => c.portions(:honey) > 0), is_gold)
  expect mostly(tab, spots_with(start, c => is_from(c, :poppy)), is_red)
  expect mostly(tab, spots_with(start, c => is_from(c, :cornflower)), is_violet)
  expect mostly(tab, spots_with(start, c => c is :young(:pupa(_))), is_tan)
  expect mostly(tab, spots_with(start, c => c is :empty), is_dark)

  // An egg is about a pixel wide, so it only lightens the middle of its cell.
  expect mostly(tab, spots_with(start, c => c is :young(:egg(_))), c => c.b > 100)
  expect mostly(
    tab,
    spots_with(start, c => c is :young(:egg(_))).map(at => at + vec2(0.25, 0)),
    c => c.b < 100,
  )
}

test "nurses, flying foragers and the marked queen are drawn where they are" {
  set_time_limit(20m)
  (tab, start) = (open_world(), new_world())
  redraw(tab)
  fliers = start.colony.foragers.filter(bee => bee.flying_at is not none)
  expect mostly(tab, start.colony.nurses.map(bee => ahead_of(start, bee.id, 0.22)), is_dark)
  expect mostly(tab, fliers.map(bee => ahead_of(start, bee.id, 0.22)), is_dark)
  expect is_turquoise(color(tab, :scene(ahead_of(start, queen_id, 0.38))))

  laden = start.colony.foragers.filter(
    bee => bee.flying_at is none and start.colony.hive.loads[bee.id]?.flower == :cornflower
  )
  baskets = laden.map(
    bee => ahead_of(start, bee.id, -0.18) + start.pose(bee.id).facing.perpendicular() * 0.45
  )
  expect mostly(tab, baskets, is_violet)
}

test "the comb hangs from a leafy bough, over a meadow that has each kind of flower" {
  set_time_limit(20m)
  (tab, field) = (open_world(), new_world().meadow)
  redraw(tab)
  (bark, sky) = (color(tab, :scene(vec2(0, -2))), color(tab, :scene(vec2(55, 15))))
  expect is_bark(bark) and sky.b > sky.r
  expect mostly(tab, List.filled_by(12, k => vec2(F32(k) * 9 - 50, -7)), is_green)

  // One in five is in the comb's shadow or behind another flower, so twelve looks are too few.
  sunflowers = petals(field, :sunflower)
  expect mostly(tab, sunflowers, is_gold, looks: sunflowers.size)
  expect mostly(tab, petals(field, :clover), is_white)
  expect mostly(tab, petals(field, :poppy), is_red)
  expect mostly(tab, petals(field, :cornflower), is_violet)
}

test "every flower that can grow along the comb's edge can be seen" {
  set_time_limit(20m)
  tab = open_world()
  tab.click("Clover")
  arc = List.filled_by(13, k => vec2(0, 32) + shading.direction(F32(k) * 0.2618) * vec2(42, 33))
  drag(tab, arc.map(at => Spot.scene(at)))
  wait(600ms)
  redraw(tab)

  // Some are in the comb's shadow, where white clover is gray.
  var sown = Meadow.bare()
  sown.paint(vec2(0, 32), 50, :clover)
  edge = sown.heads().filter(at => places.cell_at(at.mix(vec2(0, 32), 0.04)) is not none)
  expect edge.size > 20

  // A head may be half under a cell or a bee, so this looks at its middle and just outward of it.
  expect edge.filter(
    at => [at, at.mix(vec2(0, 32), -0.004)].all(part => color(tab, :scene(part)).b < 70)
  ) == []
}

test "the bough, its leaves and the grass reach both ends of a phone that's been turned" {
  set_time_limit(20m)
  tab = open_window(390, 800)
  tab.resize(800, 390)
  wait(20ms)
  redraw(tab)
  for left in [2, 740] {
    row = List.filled_by(12, k => F32(left + k * 5))
    expect row.count(x => is_green(color(tab, :pixel(x, 1)))) >= 6
    expect row.all(x => is_green(color(tab, :pixel(x, 388))))

    // The bough bends, so it's looked for at a few heights.
    expect row.all(x => [8, 13, 18].any(y => is_bark(color(tab, :pixel(x, F32(y))))))
  }
}
