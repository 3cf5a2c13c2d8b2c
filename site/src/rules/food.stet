// What bees eat, and the flowers that it comes from.

// Nectar counts as honey from the moment that it's gathered.
pub type Food = honey | pollen

pub table Flower | food: Food {
  sunflower      | :honey
  clover         | :honey
  poppy          | :pollen
  cornflower     | :pollen
}

// The most that a cell can hold, or a bee can carry.
pub const capacity = 4

pub type Portions = Int where 1 <= it <= capacity

// Some food of one kind. If it came from several flowers, `flower` is the latest.
pub data Load { flower: Flower, portions: Portions }

pub fn Load.food(self) -> Food { @flower.food }

// What's left after some portions are taken away.
pub fn Load.less(self, portions: Portions) -> Load? {
  claim (result is none) == (portions >= @portions)
  claim if result is some(rest) {
    rest.flower == @flower and rest.portions + portions == @portions
  }

  if portions < @portions { Load { ..self, portions: @portions - portions } } else { none }
}

pub fn portions_in(load: Load?, food: Food) -> Int {
  claim (result > 0) == (load?.flower.food == food)
  claim result == 0 or result == load?.portions

  if load is some(held) and held.food() == food { held.portions } else { 0 }
}

// A count of portions of each food.
pub data Tally { honey: Int = 0, pollen: Int = 0 }

pub fn Tally.of(self, food: Food) -> Int {
  match food {
    :honey => @honey
    :pollen => @pollen
  }
}

pub fn Tally.add(edit self, food: Food, portions: Portions) {
  match food {
    :honey => @honey += portions
    :pollen => @pollen += portions
  }
}
