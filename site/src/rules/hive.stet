// Everything that holds food: the comb's cells, the bees' loads and the viewer's jars. Other
// modules can only change a Hive through these methods, so its rules hold whatever the bees and the
// viewer do.
import ./cell { Cell }
import ./comb { Comb, laying_steps, sensing_steps }
import ./food { Flower, Food, Load, Tally, capacity, portions_in }
import ./grid { CellId, Heading, cell_count, remoteness, steps }
import ./piece { Piece }

pub const worker_count = 420
pub const jar_portions = 200
const cells_per_jar = jar_portions / capacity

pub type WorkerId = Int where 0 <= it < worker_count

// `jarred` is how many portions of honey the viewer has harvested, and not given back.
pub type Hive {
  pub readonly cells: Comb,
  pub readonly loads: List<Load?>,
  pub readonly brought_in: Tally,
  pub readonly eaten: Tally = Tally {},
  pub readonly jarred: Size = 0,
} where loads.size == worker_count
  // Food brought in equals food stored, carried and eaten.
  claim @brought_in.honey
    == stored(@cells, :honey) + @jarred + carried(@loads, :honey) + @eaten.honey
  claim @brought_in.pollen == stored(@cells, :pollen) + carried(@loads, :pollen) + @eaten.pollen
  // The comb never gets a hole, or a cell outside its outline.
  claim every id in 0..cell_count { (@cells[id] is not :air) == comb.is_in_outline(id) }
  claim every method except [harvest, give_jar_back] { @jarred == old @jarred }

pub fn stored(cells: [Cell], kind: Food) -> Int { cells.sum(content => content.portions(kind)) }
pub fn carried(loads: [Load?], kind: Food) -> Int { loads.sum(load => portions_in(load, kind)) }

spec fn keeps_all_food(before: Comb, after: Comb) -> Bool {
  every id in 0..cell_count {
    every kind: Food { after[id].portions(kind) >= before[id].portions(kind) }
  }
}

// Every egg, larva and pupa is still in her cell, just as she was.
pub spec fn spares_the_young(before: Comb, after: Comb) -> Bool {
  every id in 0..cell_count {
    if before[id] is :young(_) { after[id] == before[id] }
  }
}

pub spec fn differs_only_at<T: Equal>(before: [T], after: [T], at: Int) -> Bool {
  after.size == before.size and every id in 0..before.size { id == at or after[id] == before[id] }
}

pub spec fn Hive.is_rearranged(self, before: Hive) -> Bool {
  is_permutation(@cells, before.cells)
    and @loads == before.loads
    and @brought_in == before.brought_in
    and @eaten == before.eaten
    and @jarred == before.jarred
}

// Nothing has changed but for honey, which has gone from the cells to the jars.
pub spec fn Hive.is_harvested_from(self, before: Hive) -> Bool {
  @jarred + stored(@cells, :honey) == before.jarred + stored(before.cells, :honey)
    and @loads == before.loads
    and @brought_in == before.brought_in
    and @eaten == before.eaten
    and every id in 0..cell_count {
      @cells[id] == before.cells[id]
        or (@cells[id] is :empty and before.cells[id].portions(:honey) > 0)
    }
}

pub spec fn Hive.has_jar_and_room(self) -> Bool {
  @jarred >= 200 and @cells.count(content => content is :empty) >= 50
}

// Nothing has changed but for one jar, which has filled the empty cells nearest the middle.
pub spec fn Hive.has_a_jar_back(self, before: Hive) -> Bool {
  @jarred == before.jarred - 200
    and stored(@cells, :honey) == stored(before.cells, :honey) + 200
    and @loads == before.loads
    and @brought_in == before.brought_in
    and @eaten == before.eaten
    and is_filled_from_the_middle(before.cells, @cells)
}

spec fn is_filled_from_the_middle(before: Comb, after: Comb) -> Bool {
  every id in 0..cell_count {
    if after[id] != before[id] {
      before[id] is :empty
        and after[id] == :stored(Load { flower: :sunflower, portions: 4 })
        and every other in 0..cell_count {
          if after[other] is :empty { remoteness(id) <= remoteness(other) }
        }
    }
  }
}

// Any food that's already in the cells counts as brought in.
pub fn Hive.new(take cells: Comb) -> Hive {
  require comb.is_whole(cells)
  claim result.cells == old cells and result.eaten == Tally {} and result.jarred == 0
  claim every load in result.loads { load is none }

  brought_in = Tally { honey: stored(cells, :honey), pollen: stored(cells, :pollen) }
  Hive { cells, loads: List.filled(worker_count, none), brought_in }
}

// A bee who has no load fills up at a flower. This is the only way that food comes in.
pub fn Hive.gather(edit self, bee: WorkerId, flower: Flower) {
  claim @cells == old @cells and @eaten == old @eaten
  claim differs_only_at(old @loads, @loads, bee)
  claim @loads[bee] == (old @loads[bee] else Load { flower, portions: 4 })

  if @loads[bee] is not none { return }
  @loads[bee] = Load { flower, portions: capacity }
  @brought_in.add(flower.food, capacity)
}

// A bee puts as much of her load in a cell as there's room for.
pub fn Hive.unload(edit self, bee: WorkerId, at: CellId) {
  claim @brought_in == old @brought_in and @eaten == old @eaten
  claim keeps_all_food(old @cells, @cells) and spares_the_young(old @cells, @cells)
  claim differs_only_at(old @cells, @cells, at) and differs_only_at(old @loads, @loads, bee)
  claim @cells[at] == old @cells[at] or @cells[at] is :stored(_)
  claim if @loads[bee] is some(rest) { @cells[at].room_for(rest.food()) == 0 }

  load = @loads[bee] else return
  @loads[bee] = @cells[at].fill(load)
}

// Returns the nearest cell with this food that a bee can sense. If it's within a step of her and
// she has no load, she takes what's in it. No bee gets food out of a cell in any other way.
pub fn Hive.take_nearest(
  edit self,
  bee: WorkerId,
  from: CellId,
  facing: Heading,
  wanted: Food,
) -> CellId? {
  spec before = old @cells
  claim every id in 0..cell_count {
    if before[id].portions(wanted) > 0 and steps(from, id) <= sensing_steps {
      result is some(chosen) and steps(from, chosen) <= steps(from, id)
    }
  }

  claim if result is some(chosen) {
    before[chosen] is :stored(load)
      and load.food() == wanted
      and steps(from, chosen) <= sensing_steps
  }

  claim if result is some(chosen) and steps(from, chosen) <= 1 and old @loads[bee] is none {
    Cell.holding(@loads[bee]) == before[chosen] and @cells[chosen] == :empty
  } else {
    identical(self, old self)
  }

  // Nothing else is touched.
  claim every id in 0..cell_count { result == id or @cells[id] == before[id] }
  claim differs_only_at(old @loads, @loads, bee)
  claim @brought_in == old @brought_in and @eaten == old @eaten

  chosen = try comb.nearest_food(@cells, from, facing, wanted)
  if steps(from, chosen) <= 1 and @loads[bee] is none and @cells[chosen] is :stored(load) {
    @loads[bee] = load
    @cells[chosen] = :empty
  }

  chosen
}

// Empties a cell into the jars, if it holds honey.
pub fn Hive.harvest(edit self, at: CellId) {
  claim @cells[at] == (if old @cells[at].portions(:honey) > 0 { :empty } else { old @cells[at] })
  claim @jarred == old @jarred + old @cells[at].portions(:honey)
  claim differs_only_at(old @cells, @cells, at)
  claim @loads == old @loads and @brought_in == old @brought_in and @eaten == old @eaten

  portions = @cells[at].portions(:honey)
  if portions == 0 { return }
  @cells[at] = :empty
  @jarred += portions
}

// Pours a full jar into the comb, if there's room for all of it, and returns whether it did.
pub fn Hive.give_jar_back(edit self) -> Bool {
  claim result == (old self).has_jar_and_room()
  claim if result { @has_a_jar_back(old self) } else { identical(self, old self) }

  if @jarred < jar_portions or @cells.count(content => content is :empty) < cells_per_jar {
    return false
  }

  for _ in 0..cells_per_jar {
    at = comb.innermost_empty(@cells) else panic("the empty cells were miscounted")
    @cells[at] = :stored(Load { flower: :sunflower, portions: capacity })
    @jarred -= capacity
  }

  true
}

// A bee eats one portion of her own load.
pub fn Hive.eat(edit self, bee: WorkerId) {
  claim @cells == old @cells and @brought_in == old @brought_in
  claim differs_only_at(old @loads, @loads, bee)
  claim every kind: Food {
    @eaten.of(kind) == old @eaten.of(kind) + min(portions_in(old @loads[bee], kind), 1)
  }

  load = @loads[bee] else return
  @loads[bee] = load.less(1)
  @eaten.add(load.food(), 1)
}

// A bee gives a larva one portion, if it's begging for the food that she has.
pub fn Hive.feed(edit self, bee: WorkerId, at: CellId) {
  claim keeps_all_food(old @cells, @cells) and @brought_in == old @brought_in
  claim differs_only_at(old @cells, @cells, at) and differs_only_at(old @loads, @loads, bee)
  claim match (old @loads[bee], old @cells[at]) {
    (some(meal), :young(hungry)) if hungry.craving() == meal.food() =>
      @cells[at] == :young(hungry.fed()) and @loads[bee] == meal.less(1)
    else => identical(self, old self)
  }

  load = @loads[bee] else return
  :young(larva) = @cells[at] else return
  if larva.craving() != load.food() { return }
  @cells[at] = :young(larva.fed())
  @loads[bee] = load.less(1)
  @eaten.add(load.food(), 1)
}

// Lays an egg in an empty cell that's near other young, or in any empty cell if there are no young.
pub fn Hive.lay(edit self, at: CellId) {
  spec before = old @cells
  spec is_near = any id in 0..cell_count {
    before[id] is :young(_) and steps(at, id) <= laying_steps
  }

  spec is_first = every content in before { content is not :young(_) }
  claim @cells[at]
    == (if before[at] is :empty and (is_near or is_first) { :young(:egg(0)) } else { before[at] })
  claim differs_only_at(before, @cells, at)
  claim @loads == old @loads and @brought_in == old @brought_in and @eaten == old @eaten

  if @cells[at] is not :empty { return }
  if comb.is_near_young(@cells, at) or not @cells.any(content => content is :young(_)) {
    @cells[at] = :young(:egg(0))
  }
}

// Makes the young one in a cell one step older. If she leaves it, it's empty and can be used again.
pub fn Hive.grow(edit self, at: CellId) {
  claim keeps_all_food(old @cells, @cells) and differs_only_at(old @cells, @cells, at)
  claim @loads == old @loads and @brought_in == old @brought_in and @eaten == old @eaten
  claim match (old @cells[at], @cells[at]) {
    (:young(was), :young(now)) => was.older() == now
    (:young(was), :empty) => was.is_due_to_leave()
    (was, now) => now == was
  }

  :young(occupant) = @cells[at] else return
  @cells[at] = if occupant.older() is some(older) { :young(older) } else { :empty }
}

// Turns a piece of the comb a sixth of the way around.
pub fn Hive.turn(edit self, cut: Piece) {
  claim is_permutation(@cells, old @cells)
  claim every id in 0..cell_count { cut.has(id) or @cells[id] == old @cells[id] }
  claim every id in 0..cell_count { @cells[cut.destination(id)] == old @cells[id] }
  claim @loads == old @loads and @brought_in == old @brought_in and @eaten == old @eaten

  cut.turn(edit @cells)
}

pub fn Hive.swap(edit self, one: CellId, other: CellId) {
  claim is_permutation(@cells, old @cells)
  claim every id in 0..cell_count { id == one or id == other or @cells[id] == old @cells[id] }
  claim if comb.is_in_outline(one) and comb.is_in_outline(other) {
    @cells[one] == old @cells[other] and @cells[other] == old @cells[one]
  }

  claim @loads == old @loads and @brought_in == old @brought_in and @eaten == old @eaten

  if @cells[one] is not :air and @cells[other] is not :air { @cells.swap(one, other) }
}
