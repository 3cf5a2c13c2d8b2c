// A nurse's habit: she takes food from the nearest cell that has it.
//
// Most of it goes to the larvae, who eat three times as much honey as pollen. So around the nursery
// it's the pollen that gets left. But she eats pollen herself, wherever her breaks take her, so
// farther out it's the honey that gets left.
import random { Rng }
import ../rules/cell { Cell }
import ../rules/comb { is_nearest, senses, sensing_steps }
import ../rules/food { Food }
import ../rules/grid { CellId, cell_count, steps }
import ../rules/hive { Hive, WorkerId, differs_only_at }
import ./census { Census }
import ./walker { Walker }

const mean_shift_moves = 60
const most_search_moves = 40
const handling_ticks = 3

pub type Errand = tending | fetching(food: Food) | strolling(to: CellId) | dining(food: Food)

// `moves_left` is how long it is until her next break, and `searched` is how many moves she has
// made without sensing the food that she wants.
pub data Nurse {
  id: WorkerId,
  body: Walker,
  errand: Errand = :tending,
  moves_left: Int,
  searched: Int = 0,
}

pub fn Nurse.new(id: WorkerId, body: Walker, edit rng: Rng) -> Nurse {
  Nurse { id, body, moves_left: rng.below(2 * mean_shift_moves) }
}

// The food that she'll look for on this tick, if any.
pub spec fn Nurse.sought(self, home: Hive) -> Food? {
  if @body.rest_ticks > 0 or home.loads[@id] is not none { return none }
  if @errand is :fetching(wanted) | :dining(wanted) { wanted } else { none }
}

// The cell that she's making for. When it's food that she wants, she chooses afresh on each move,
// so `body.goal` can be out of date.
pub fn Nurse.destination(self, home: Hive) -> CellId? {
  if @errand is :fetching(wanted) | :dining(wanted) and home.loads[@id] is none {
    comb.nearest_food(home.cells, @body.at, @body.heading, wanted)
  } else {
    @body.goal
  }
}

pub fn Nurse.is_due_a_break(self) -> Bool { @moves_left <= 0 }

pub fn Nurse.step(edit self, edit home: Hive, census: Census, edit rng: Rng) {
  spec before = old home.cells
  spec stood = old @body.at
  spec sought = (old self).sought(old home)

  // She makes for the nearest cell to where she stands, and finds one if she can sense any.
  claim if sought is some(wanted) {
    match @body.goal {
      some(chosen) => is_nearest(before, stood, wanted, chosen)
      none => every id in 0..cell_count { not senses(before, stood, wanted, id) }
    }
  }

  claim if sought is not none and @body.goal is some(chosen) and steps(stood, chosen) <= 1 {
    home.cells[chosen] == :empty and Cell.holding(home.loads[@id]) == before[chosen]
  }

  // She only changes a cell that she can touch, and only to take from it like that or feed a larva.
  claim every id in 0..cell_count {
    if home.cells[id] != before[id] {
      steps(stood, id) <= 1 and @body.goal == id and match before[id] {
        :young(larva) => larva.craving() is not none and home.cells[id] == :young(larva.fed())
        else => sought is not none
      }
    }
  }

  // She sets out to fetch only what a larva beside her is begging for.
  claim if @errand is :fetching(wanted) and @errand != old @errand {
    any id in 0..cell_count { steps(stood, id) <= 1 and before[id].craving() == wanted }
  }

  // Until her break, what she has fetched is eaten by nobody but a larva.
  claim if home.eaten != old home.eaten and old @errand is not :dining(_) and old @moves_left > 0 {
    @body.goal is some(fed) and before[fed] is :young(_) and home.cells[fed] != before[fed]
  }

  claim home.eaten.honey + home.eaten.pollen <= old home.eaten.honey + old home.eaten.pollen + 1
  claim steps(stood, @body.at) <= 1
  claim @id == old @id and differs_only_at(old home.loads, home.loads, @id)
  claim home.brought_in == old home.brought_in

  if @body.rests() { return }
  @body.rest_ticks = 1

  match @errand {
    :tending if @is_due_a_break() => @start_break(edit home, edit rng)
    :tending => @tend(edit home, census, edit rng)
    :fetching(wanted) => {
      @seek(wanted, edit home, edit rng)
      if home.loads[@id] is not none { @errand = :tending }
    }
    :strolling(to) => {
      @body.approach(to, home.cells)
      if @body.can_touch(to) { (@errand, @searched) = (:dining(:pollen), 0) }
    }
    :dining(wanted) if home.loads[@id] is none => @seek(wanted, edit home, edit rng)
    :dining(_) => {
      home.eat(@id)
      if home.loads[@id] is none { @errand = :tending }
    }
  }
}

// She finishes whatever she's carrying before she goes.
fn Nurse.start_break(edit self, edit home: Hive, edit rng: Rng) {
  home.eat(@id)
  if home.loads[@id] is not none { return }
  @errand = :strolling(walker.any_cell(home.cells, edit rng))
  @moves_left = rng.below(2 * mean_shift_moves)
}

// Goes to the nearest hungry larva, and feeds it or finds out what to fetch.
fn Nurse.tend(edit self, edit home: Hive, census: Census, edit rng: Rng) {
  @moves_left -= 1
  larva = @nearest_larva(home) else {
    @idle(home, census, edit rng)
    return
  }

  if not @body.can_touch(larva) {
    @body.approach(larva, home.cells)
  } else if home.loads[@id] is not none {
    @body.face(larva)
    home.feed(@id, larva)
    @body.rest_ticks = handling_ticks
  } else if home.cells[larva].craving() is some(wanted) {
    (@errand, @searched, @body.goal) = (:fetching(wanted), 0, none)
  }
}

// When there are too few young to warm the nursery, she burns honey to do it. That also makes room
// in a comb that's so full of honey that the queen has nowhere to lay.
fn Nurse.idle(edit self, home: Hive, census: Census, edit rng: Rng) {
  @body.keep_warm(census, home.cells, edit rng)
  if census.needs_heating(@body.at) { (@errand, @searched) = (:dining(:honey), 0) }
}

// With a load, she ignores the larvae who want something else.
fn Nurse.nearest_larva(self, home: Hive) -> CellId? {
  offer = home.loads[@id]?.food()
  grid.nearest(@body.at, @body.heading, sensing_steps, id => {
    home.cells[id].craving() is some(wanted) and (offer is none or offer == wanted)
  })
}

fn Nurse.seek(edit self, wanted: Food, edit home: Hive, edit rng: Rng) {
  chosen = home.take_nearest(@id, @body.at, @body.heading, wanted) else {
    @body.wander(home.cells, edit rng)
    @searched += 1
    if @searched > most_search_moves { @errand = :tending }
    return
  }

  if home.loads[@id] is none {
    @body.approach(chosen, home.cells)
  } else {
    @body.face(chosen)
    @body.rest_ticks = handling_ticks
  }
}
