// The flowers outside. The ground is divided into plots, and each has room for one plant.
import random { Rng }
import shading { Vec2, noise, vec2 }
import ./places { Area, horizon }
import ./rules/food { Flower, Food }
import ./rules/grid
import ./rules/season { Season, blooms }

const plot_columns = 96
const plot_rows = 62
const plot_count = plot_columns * plot_rows
const plot_size = vec2(2.6, 1.95)
const far_edge = horizon + 2
const wild_plant_count = 560

// These two bloom in autumn, so they decide how much honey the bees have for winter.
const wild_clover_count = 94
const wild_cornflower_count = 72

// After a visit, a flower takes this long to make another load.
pub const refill_ticks = 120

pub type PlotId = Int where 0 <= it < plot_count

// `ready_at` is a tick. `sown_at` is in the viewer's seconds, so a flower opens even during a
// pause.
pub data Plant { flower: Flower, ready_at: Int = 0, sown_at: F32 = -9 }

// `planted` lists the plots that have a plant, from far to near. `in_bloom` has a list for each
// season, of those whose plant blooms then.
pub type Meadow {
  pub readonly plots: List<Plant?>,
  pub readonly planted: List<PlotId> = [],
  in_bloom: List<List<PlotId>> = Season.all.map(_ => List<PlotId>()),
}

// Each plot has the same kind of plant as before, or still has none.
pub spec fn Meadow.has_plants_of(self, before: Meadow) -> Bool {
  @planted == before.planted
    and @plots.size == before.plots.size
    and every plot in 0..@plots.size { @plots[plot]?.flower == before.plots[plot]?.flower }
}

// Where the head of a plot's flower is.
pub fn place_of(plot: PlotId) -> Vec2 {
  across = F32(plot % plot_columns - plot_columns / 2) + shading.random(2 * plot)
  down = F32(plot / plot_columns) + shading.random(2 * plot + 1)
  vec2(across * plot_size.x, far_edge + down * plot_size.y)
}

// Whether a place is on the grass that lies beside the plots, or in front of them.
pub fn is_beyond(at: Vec2) -> Bool {
  at.y > horizon
    and (at.x.abs() > plot_size.x * plot_columns / 2 or at.y > far_edge + plot_size.y * plot_rows)
}

// Nothing grows behind the comb, where the viewer couldn't see it.
fn is_open(plot: PlotId) -> Bool { places.cell_at(place_of(plot)) is none }

fn plots_where(is_wanted: fn(PlotId) -> Bool) -> List<PlotId> {
  var found = List<PlotId>()
  for plot in 0..plot_count {
    if is_wanted(plot) { found.push(plot) }
  }

  found
}

pub fn Meadow.bare() -> Meadow { Meadow { plots: List.filled(plot_count, none) } }

// Drifts of wild flowers. They're all inside `area`, so that none starts out off screen.
pub fn Meadow.wild(area: Area) -> Meadow {
  var chosen = plots_where(plot => area.has(place_of(plot)) and is_open(plot))
  chosen.sort_by(plot => drift(plot, 1) + shading.random(plot) * 0.5)
  chosen.truncate(wild_plant_count)

  // Three in five give nectar, whatever the shape of the area.
  chosen.sort_by(plot => drift(plot, 2))
  nectar_count = (chosen.size * 3).ceil_div(5)
  var meadow = Meadow.bare()
  meadow.sow_wild(chosen[..nectar_count], :sunflower, :clover, wild_clover_count)
  meadow.sow_wild(chosen[nectar_count..], :poppy, :cornflower, wild_cornflower_count)
  meadow.list_plants()
  meadow
}

// Fills these plots with the common flower, apart from drifts of the rare one.
fn Meadow.sow_wild(edit self, plots: [PlotId], common: Flower, rare: Flower, rare_count: Int) {
  for rank, plot in plots.sorted_by(plot => -drift(plot, 3)) {
    @plots[plot] = Plant { flower: if rank < rare_count { rare } else { common } }
  }
}

// A number that changes slowly across the meadow, and differently for each seed.
fn drift(plot: PlotId, seed: Int) -> F32 {
  noise(place_of(plot) * vec2(0.07, 0.12) + F32(seed) * 17) + shading.random(plot * 7 + seed) * 0.15
}

// Fills a circle with one kind of flower, or mows it if `flower` is none.
pub fn Meadow.paint(edit self, at: Vec2, radius: F32, flower: Flower?, seconds: F32 = 0) {
  under = plots_where(plot => (place_of(plot) - at).length() <= radius and is_open(plot))
  changed = under.filter(plot => @plots[plot]?.flower != flower)
  for plot in changed {
    @plots[plot] = flower.map(kind => Plant { flower: kind, sown_at: seconds })
  }

  if not changed.is_empty() { @list_plants() }
}

fn Meadow.list_plants(edit self) {
  @planted = plots_where(plot => @plots[plot] is not none)
  @in_bloom = Season.all.map(when => @planted.filter(plot => @flower_at(plot, when) is not none))
}

// It's none unless the plot has a plant that's in bloom.
pub fn Meadow.flower_at(self, plot: PlotId, when: Season) -> Flower? {
  plant = try @plots[plot]
  if blooms(plant.flower, when) { plant.flower } else { none }
}

// Where the head of each plant is.
pub fn Meadow.heads(self) -> List<Vec2> { @planted.map(place_of) }

pub fn Meadow.count(self, kind: Food) -> Int {
  @planted.count(plot => @plots[plot]?.flower.food == kind)
}

fn Meadow.plots_in_bloom(self, kind: Food, when: Season) -> List<PlotId> {
  @in_bloom[Int(when)].filter(plot => @plots[plot]?.flower.food == kind)
}

pub fn Meadow.count_in_bloom(self, kind: Food, when: Season) -> Int {
  @plots_in_bloom(kind, when).size
}

// How far this food's plants in bloom are from the middle of the comb, on average, in cells.
pub fn Meadow.mean_distance(self, kind: Food, when: Season) -> F32? {
  plots = @plots_in_bloom(kind, when)
  if plots.is_empty() { return none }
  plots.sum(plot => (place_of(plot) - places.center_of(grid.middle)).length()) / F32(plots.size)
}

// Looks at a few flowers for one that has this food ready, and keeps its load for the bee who
// asked. A plant that's out of bloom doesn't use up any of her looks.
pub fn Meadow.reserve(edit self, wanted: Food, when: Season, now: Int, edit rng: Rng) -> PlotId? {
  for _ in 0..8 {
    plot = try rng.choice(@in_bloom[Int(when)])
    if edit @plots[plot] is some(plant) and plant.flower.food == wanted and plant.ready_at <= now {
      plant.ready_at = now + refill_ticks
      return plot
    }
  }

  none
}
