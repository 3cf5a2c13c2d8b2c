// What the beekeeper's notebook says about the world at one moment.
import ./bees/census { Census }
import ./bees/colony { Colony, HoneyFlow }
import ./meadow { Meadow }
import ./rings { Ring }
import ./rules/comb { Comb }
import ./rules/food { Flower, Food }
import ./rules/hive { Hive, carried, jar_portions, stored }
import ./rules/season { Date, Season, blooms }

// Portions of both foods together. Each figure is counted by itself, and not from the others.
pub data Ledger { brought_in: Int, in_comb: Int, in_jars: Int, carried: Int, eaten: Int }

fn Ledger.of(home: Hive) -> Ledger {
  Ledger {
    brought_in: Food.all.sum(kind => home.brought_in.of(kind)),
    in_comb: Food.all.sum(kind => stored(home.cells, kind)),
    in_jars: home.jarred,
    carried: Food.all.sum(kind => carried(home.loads, kind)),
    eaten: Food.all.sum(kind => home.eaten.of(kind)),
  }
}

// The comb is light for winter with fewer jars' worth of honey than this.
const jars_for_winter = 55

// A food is scarce with fewer plants in bloom than it needs to be sure of keeping its ring. A
// forager only looks at a few flowers, so it needs one extra for every so many plants of the other
// food. The numbers come from long runs.
const least_plants = 110
const pollen_plants_per_extra = 20
const nectar_plants_per_extra = 6

// In cells. Long runs show that the rings may decay when a food's flowers are farther than this.
const farthest_flowers: F32 = 100

pub type Remark =
  | starved
  | wintering
  | light_for_winter
  | famine
  | no_flowers
  | no_nectar
  | no_pollen
  | too_far
  | forming
  | jumbled
  | sorted

fn Remark.words(self, when: Season) -> Text {
  match self {
    :starved => "The colony has starved. Only New comb brings the bees back."
    :wintering => "It's winter, and the bees are living on their stores."
    :light_for_winter => "The comb holds less than {jars_for_winter} jars of honey. That's light for winter, and clover would help."
    :famine => "Food is short, so the queen isn't laying. She needs both honey and pollen."
    :no_flowers => "Little is in bloom, so the bees may have to live on their stores."
    :no_nectar => "Nectar is scarce. Sow {flowers_for(:honey, when)} to keep the bees in honey."
    :no_pollen => "Pollen is scarce. Sow {flowers_for(:pollen, when)}, or the larvae may starve."
    :too_far =>
      "The flowers are too far away to keep the rings. Sow nearer the comb, or mow the farthest."
    :forming => "The rings are forming, a cell at a time. No bee knows what she's building."
    :jumbled => "The rings are broken. No bee knows it, but their habits are sorting it out."
    :sorted => "A nursery edged with pollen and surrounded by honey. No bee planned it."
  }
}

table plural(flower: Flower) -> Str {
  :sunflower  => "sunflowers"
  :clover     => "clover"
  :poppy      => "poppies"
  :cornflower => "cornflowers"
}

fn flowers_for(kind: Food, when: Season) -> Text {
  Flower.all
    .filter(flower => flower.food == kind and blooms(flower, when))
    .map(flower => "{plural(flower)}")
    .join(" or ")
}

// What each ring is made of.
pub type Content = young | pollen | honey

// A ring is missing while fewer cells than this hold its content.
const least_ring_cells = 100

// A comb counts as sorted from this percentage up.
const least_sorted_percent = 90

// The rings are forming from when one is missing until all are there and sorted. `jars_in_comb` is
// how many whole jars the comb's honey would fill.
pub data Report {
  day: Int,
  date: Date?,
  has_starved: Bool,
  counts: Census,
  nectar_plants: Int,
  pollen_plants: Int,
  nectar_in_bloom: Int,
  pollen_in_bloom: Int,
  profile: List<Ring>,
  missing_rings: List<Content>,
  percent_sorted: Int?,
  is_forming: Bool,
  ledger: Ledger,
  full_jars: Int,
  in_next_jar: Int,
  jars_in_comb: Int,
  last_full_day: HoneyFlow?,
  remark: Remark,
}

spec fn has_ring(cells: Comb, kind: Content) -> Bool {
  match kind {
    :young => cells.count(content => content is :young(_)) >= 100
    :pollen => cells.count(content => content.portions(:pollen) > 0) >= 100
    :honey => cells.count(content => content.portions(:honey) > 0) >= 100
  }
}

// `was_forming` is from the report before this one.
pub fn Report.of(bees: Colony, field: Meadow, was_forming: Bool = false) -> Report {
  spec home = bees.hive
  spec shown = result.ledger
  claim shown.brought_in == shown.in_comb + shown.in_jars + shown.carried + shown.eaten
  claim shown.in_comb == stored(home.cells, :honey) + stored(home.cells, :pollen)
  claim shown.in_jars == home.jarred
  claim shown.carried == carried(home.loads, :honey) + carried(home.loads, :pollen)
  claim shown.eaten == home.eaten.honey + home.eaten.pollen

  // A part-filled jar is kept, but only whole ones are counted.
  claim result.full_jars * 200 + result.in_next_jar == home.jarred and 0 <= result.in_next_jar < 200
  claim 0 <= stored(home.cells, :honey) - result.jars_in_comb * 200 < 200

  // The rings are scored just when they're all there, and never judged while one is missing.
  spec has_all_rings = every kind: Content { has_ring(home.cells, kind) }
  claim (result.percent_sorted is not none) == has_all_rings
  claim has_all_rings or result.remark is not :sorted | :jumbled
  claim every kind: Content { result.missing_rings.has(kind) != has_ring(home.cells, kind) }

  // Rings that were missing can't be called broken until they've been sorted.
  spec is_sorted = result.percent_sorted is some(percent) and percent >= 90
  claim result.is_forming == (not has_all_rings or (was_forming and not is_sorted))
  claim match result.remark {
    :forming => result.is_forming
    :jumbled => not result.is_forming and not is_sorted
    :sorted => is_sorted
    :starved | :wintering | :light_for_winter | :famine | :no_flowers | :no_nectar | :no_pollen =>
      true
    :too_far => are_too_far(field, bees.season())
  }

  // Nothing is said of the rings while the flowers are too far away to keep them.
  claim if are_too_far(field, bees.season()) { result.remark is not :forming | :jumbled | :sorted }

  // These three come before any other remark, in this order.
  spec is_light = bees.season() == :autumn and stored(home.cells, :honey) < 11_000
  claim (result.remark == :starved) == bees.has_starved
  claim (result.remark == :wintering) == (not bees.has_starved and bees.season() == :winter)
  claim (result.remark == :light_for_winter) == (not bees.has_starved and is_light)

  counts = Census.of(bees.hive.cells)
  missing_rings = Content.all.filter(kind => cells_with(kind, counts) < least_ring_cells)
  percent_sorted = if missing_rings.is_empty() {
    some(rings.percent_sorted(bees.hive.cells))
  } else {
    none
  }

  pattern = remark_on_rings(percent_sorted, was_forming)
  notes = Report {
    day: bees.day(),
    date: bees.date(),
    has_starved: bees.has_starved,
    counts,
    nectar_plants: field.count(:honey),
    pollen_plants: field.count(:pollen),
    nectar_in_bloom: field.count_in_bloom(:honey, bees.season()),
    pollen_in_bloom: field.count_in_bloom(:pollen, bees.season()),
    profile: rings.measure(bees.hive.cells),
    missing_rings,
    percent_sorted,
    is_forming: pattern == :forming,
    ledger: Ledger.of(bees.hive),
    full_jars: bees.hive.jarred / jar_portions,
    in_next_jar: bees.hive.jarred % jar_portions,
    jars_in_comb: stored(bees.hive.cells, :honey) / jar_portions,
    last_full_day: bees.last_full_day,
    remark: pattern,
  }

  // Any warning takes the place of the remark on the rings.
  remark = notes.warning(field) else pattern
  Report { ..notes, remark }
}

fn cells_with(kind: Content, counts: Census) -> Int {
  match kind {
    :young => counts.young
    :pollen => counts.pollen
    :honey => counts.honey
  }
}

fn remark_on_rings(percent_sorted: Int?, was_forming: Bool) -> Remark {
  match percent_sorted {
    none => :forming
    some(percent) if percent >= least_sorted_percent => :sorted
    some(_) => if was_forming { :forming } else { :jumbled }
  }
}

fn Report.season(self) -> Season { @date?.season else :summer }

// The first that applies.
fn Report.warning(self, field: Meadow) -> Remark? {
  if @has_starved { return :starved }
  if @season() == :winter { return :wintering }
  if @season() == :autumn and @jars_in_comb < jars_for_winter { return :light_for_winter }

  is_nectar_scarce = @nectar_in_bloom < least_plants + @pollen_in_bloom / pollen_plants_per_extra
  is_pollen_scarce = @pollen_in_bloom < least_plants + @nectar_in_bloom / nectar_plants_per_extra
  match (is_nectar_scarce, is_pollen_scarce) {
    (true, true) => :no_flowers
    (true, false) => :no_nectar
    (false, true) => :no_pollen
    _ if @counts.is_famine() => :famine
    _ if are_too_far(field, @season()) => :too_far
    _ => none
  }
}

// A forager picks among all the flowers of the food that she wants, near or far, so it's their
// average that counts. The rings need both foods.
fn are_too_far(field: Meadow, when: Season) -> Bool {
  Food.all.any(kind => field.mean_distance(kind, when) is some(cells) and cells > farthest_flowers)
}

pub fn Report.advice(self) -> Text {
  words = @remark.words(@season())
  suggests_a_jar = @full_jars > 0 and @remark is :wintering | :light_for_winter
  if suggests_a_jar { "{words} You can give a jar back." } else { words }
}
