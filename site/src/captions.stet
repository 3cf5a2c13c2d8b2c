// Words for a beginner about one cell or one bee.
import ./bees/castes { BeeId, caste_of }
import ./bees/colony { Colony }
import ./bees/forager { Forager }
import ./bees/nurse { Nurse }
import ./rules/cell { Cell }
import ./rules/food { Load, capacity }
import ./rules/hive { Hive }
import ./rules/young { egg_hours, pupa_hours }

pub fn of_cell(content: Cell, has_starved: Bool = false) -> Text {
  if has_starved and content is :young(_) {
    return "One of the young, who stopped growing when the colony starved."
  }

  if content.craving() is some(wanted) { return "A larva, begging for {wanted.name}." }
  match content {
    :air | :empty if has_starved => "An empty cell."
    :air | :empty => "An empty cell, with room for food or an egg."
    :stored(load) =>
      "A cell of {load.flower.name} {load.food().name}: {load.portions} of {capacity} portions."
    :young(:egg(hours)) => "An egg, which hatches in {days(egg_hours - hours)}."
    :young(:larva(meals, _)) => "A larva, who has had {meals} of her 4 meals."
    :young(:pupa(hours)) => "A pupa under her cap, who comes out in {days(pupa_hours - hours)}."
  }
}

fn days(hours: Int) -> Text { hours.ceil_div(24).with_noun("day", "days") }

pub fn of_bee(bees: Colony, id: BeeId) -> Text {
  if bees.has_starved { return "This bee has starved." }
  match caste_of(id) {
    :queen => "The queen is {queen_errand(bees)}."
    :nurse => "This nurse is {nurse_errand(bees.nurses[id], bees.hive)}."
    :forager => "This forager is {forager_errand(bees.forager(id), bees.hive.loads[id])}."
  }
}

fn queen_errand(bees: Colony) -> Text {
  if bees.census.is_famine() {
    "waiting until there's enough food to lay again"
  } else if bees.queen.body.goal is none {
    "looking for a warm, empty cell near the young"
  } else {
    "laying near the young"
  }
}

fn nurse_errand(bee: Nurse, home: Hive) -> Text {
  match (bee.errand, home.loads[bee.id]) {
    (:tending, some(held)) if bee.is_due_a_break() =>
      "eating her leftover {held.food().name} before a break"
    (:tending, some(held)) => "bringing {held.food().name} to the larvae"
    (:tending, none) => "looking for a hungry larva"
    (:fetching(wanted), _) if bee.destination(home) is none =>
      "searching for {wanted.name}, and senses none"
    (:fetching(wanted), _) => "going to the nearest {wanted.name} that she senses"
    (:strolling(_), _) => "strolling off for her break"
    (:dining(wanted), none) => "looking for some {wanted.name} for herself"
    (:dining(_), some(held)) => "eating {held.food().name}"
  }
}

fn forager_errand(bee: Forager, load: Load?) -> Text {
  match (bee.errand, load) {
    (:outbound(_), _) => "flying to a flower"
    (:homeward, some(held)) => "bringing home {held.flower.name} {held.food().name}"
    (:homeward, none) => "coming home with nothing"
    (:unloading, some(held)) => "looking for any cell that has room for {held.food().name}"
    (:snacking, _) => "living on the stores"
    (:idle, _) | (:unloading, none) => "waiting for a flower"
  }
}
