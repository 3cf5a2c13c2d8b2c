// Tells what's drawn by the colors of a few pixels.
import shading { Vec2, vec2 }
import test_tabs { BrowserTab, TestColor }
import ../../bees/castes { BeeId }
import ../../fixtures { poses }
import ../../meadow { Meadow }
import ../../places { center_of }
import ../../rules/cell { Cell }
import ../../rules/food { Flower }
import ../../rules/grid
import ../../world { World }
import ./pointing { color }

pub fn is_gold(c: TestColor) -> Bool { c.r > 190 and c.g > 110 and c.b < 80 }
pub fn is_red(c: TestColor) -> Bool { c.r > 160 and c.g < 85 and c.b < 85 }
pub fn is_violet(c: TestColor) -> Bool { c.b > 160 and c.g < 130 }
pub fn is_tan(c: TestColor) -> Bool { c.r > 140 and c.r > c.g > c.b > 55 and c.g > 100 }
pub fn is_white(c: TestColor) -> Bool { c.r > 165 and c.g > 150 and c.b > 130 }
pub fn is_bark(c: TestColor) -> Bool { 140 > c.r > c.g > c.b }
pub fn is_green(c: TestColor) -> Bool { c.g > c.r and c.g > c.b }
pub fn is_turquoise(c: TestColor) -> Bool { c.r < 130 and c.g > 190 and c.b > 190 }
pub fn is_dark(c: TestColor) -> Bool { c.r < 100 and c.g < 70 and c.b < 60 }

// Looks at some of these spots, and wants two in three. A few may have a bee in front of them.
pub fn mostly(
  tab: BrowserTab,
  spots: [Vec2],
  looks_right: fn(TestColor) -> Bool,
  looks: Int = 12,
) -> Bool {
  chosen = List.filled_by(looks, k => spots[k * spots.size / looks])
  chosen.count(at => looks_right(color(tab, :scene(at)))) * 3 >= looks * 2
}

// The centers of the wanted cells, leaving out those that a bee is standing over.
pub fn spots_with(start: World, is_wanted: fn(Cell) -> Bool) -> List<Vec2> {
  bees = poses(start).map(pose => pose.at)
  var spots = List<Vec2>()
  for id, content in start.colony.hive.cells {
    if is_wanted(content) and bees.all(at => (at - center_of(id)).length() > 1.5) {
      spots.push(center_of(id))
    }
  }

  spots
}

pub fn is_from(content: Cell, flower: Flower) -> Bool {
  content is :stored(load) and load.flower == flower
}

// The middle of the head of each of the nearer plants of one kind.
pub fn heads(field: Meadow, flower: Flower) -> List<Vec2> {
  plots = field.planted.filter(plot => field.plots[plot]?.flower == flower)
  plots[plots.size / 2..].map(meadow.place_of)
}

// A spot on a petal of each of the nearer flowers of one kind.
pub fn petals(field: Meadow, flower: Flower) -> List<Vec2> {
  heads(field, flower).map(at => at - vec2(0, if flower == :sunflower { 0.85 } else { 0.45 }))
}

// The place that's this many cells ahead of a bee's waist.
pub fn ahead_of(start: World, bee: BeeId, cells: F32) -> Vec2 {
  start.pose(bee).at + start.pose(bee).facing * cells
}

// The 19 cells within two steps of the one that's this far to the right of the middle.
pub fn patch(right: Int) -> List<Vec2> { grid.around(grid.middle + right, 2).map(center_of) }
