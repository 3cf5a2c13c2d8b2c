// What the beekeeper's notebook says about the world at one moment.
import ./bees/census { Census }
import ./bees/colony { Colony, ticks_per_day }
import ./meadow { Meadow }
import ./rings { Ring }
import ./rules/comb { Comb }
import ./rules/food { Food }
import ./rules/hive { Hive, carried, stored }

// Portions of both foods together. Each figure is counted by itself, and not from the others.
pub data Ledger { brought_in: Int, stored: Int, carried: Int, eaten: Int }

fn Ledger.of(home: Hive) -> Ledger {
  Ledger {
    brought_in: Food.all.sum(kind => home.brought_in.of(kind)),
    stored: Food.all.sum(kind => stored(home.cells, kind)),
    carried: Food.all.sum(kind => carried(home.loads, kind)),
    eaten: Food.all.sum(kind => home.eaten.of(kind)),
  }
}

pub table Remark | words: Str {
  famine         | "Food is short, so the queen isn't laying. She needs both honey and pollen."
  no_flowers     | "Little is in bloom, so the bees may have to live on their stores."
  no_nectar      | "Nectar is scarce. Sow sunflowers or clover to keep the bees in honey."
  no_pollen      | "Pollen is scarce. Sow poppies or cornflowers, or the larvae may starve."
  jumbled        | "The rings are broken. No bee knows it, but their habits are sorting it out."
  sorted         | "A nursery edged with pollen and surrounded by honey. No bee planned it."
}

pub data Report {
  day: Int,
  counts: Census,
  nectar_plants: Int,
  pollen_plants: Int,
  profile: List<Ring>,
  percent_sorted: Int?,
  ledger: Ledger,
  remark: Remark,
}

spec fn has_all_rings(cells: Comb) -> Bool {
  cells.count(content => content is :young(_)) >= 100
    and cells.count(content => content.portions(:pollen) > 0) >= 100
    and cells.count(content => content.portions(:honey) > 0) >= 100
}

pub fn Report.of(bees: Colony, field: Meadow) -> Report {
  spec home = bees.hive
  spec shown = result.ledger
  claim shown.brought_in == shown.stored + shown.carried + shown.eaten
  claim shown.stored == stored(home.cells, :honey) + stored(home.cells, :pollen)
  claim shown.carried == carried(home.loads, :honey) + carried(home.loads, :pollen)
  claim shown.eaten == home.eaten.honey + home.eaten.pollen

  // The rings are scored just when they're all there, and never judged while one is missing.
  claim (result.percent_sorted is not none) == has_all_rings(home.cells)
  claim has_all_rings(home.cells) or result.remark is not :sorted | :jumbled

  (counts, percent_sorted) = (Census.of(bees.hive.cells), rings.percent_sorted(bees.hive.cells))
  Report {
    day: bees.ticks / ticks_per_day + 1,
    counts,
    nectar_plants: field.count(:honey),
    pollen_plants: field.count(:pollen),
    profile: rings.measure(bees.hive.cells),
    percent_sorted,
    ledger: Ledger.of(bees.hive),
    remark: remark_on(counts, field, percent_sorted),
  }
}

fn remark_on(counts: Census, field: Meadow, percent_sorted: Int) -> Remark {
  match (is_scarce(:honey, field), is_scarce(:pollen, field)) {
    (true, true) => :no_flowers
    (true, false) => :no_nectar
    (false, true) => :no_pollen
    _ if counts.is_famine() => :famine
    _ => if percent_sorted < 90 { :jumbled } else { :sorted }
  }
}

// Whether a food has too few plants to be sure of keeping its ring. A forager only looks at a few
// flowers, so it takes more among a crowd of the other kind. The numbers come from long runs.
fn is_scarce(kind: Food, field: Meadow) -> Bool {
  match kind {
    :honey => field.count(:honey) < 110 + field.count(:pollen) / 20
    :pollen => field.count(:pollen) < 110 + field.count(:honey) / 6
  }
}
