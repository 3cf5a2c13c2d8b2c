// What one cell holds. The type has no way to say two kinds of content, or more than `capacity`.
import ./food { Food, Load, capacity, portions_in }
import ./young { Young }

// `air` is a place on the grid that's outside the comb's outline.
pub type Cell = air | empty | stored(Load) | young(Young)

pub fn Cell.holding(load: Load?) -> Cell {
  if load is some(held) { :stored(held) } else { :empty }
}

pub fn Cell.portions(self, food: Food) -> Int {
  claim 0 <= result <= capacity
  claim (result > 0) == (self is :stored(held) and held.flower.food == food)
  claim result == 0 or (self is :stored(held) and result == held.portions)

  if self is :stored(load) and load.food() == food { load.portions } else { 0 }
}

pub fn Cell.craving(self) -> Food? {
  if self is :young(occupant) { occupant.craving() } else { none }
}

pub fn Cell.room_for(self, food: Food) -> Int {
  claim if self is :empty or @portions(food) > 0 {
    @portions(food) + result == 4
  } else {
    result == 0
  }

  match self {
    :empty => capacity
    :stored(load) if load.food() == food => capacity - load.portions
    else => 0
  }
}

// Puts in as much of a load as there's room for, and returns the rest.
pub fn Cell.fill(edit self, load: Load) -> Load? {
  claim every food: Food {
    @portions(food) + portions_in(result, food) == old @portions(food) + portions_in(load, food)
  }

  claim result is none or @room_for(load.food()) == 0

  // Food never buries the young, or hangs in the air.
  claim if old self is :young(_) | :air { self == old self }

  poured = min(load.portions, @room_for(load.food()))
  if poured == 0 { return load }
  self = :stored(Load { flower: load.flower, portions: @portions(load.food()) + poured })
  load.less(poured)
}
