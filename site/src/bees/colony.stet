// The bees and their hive, moved on one tick at a time.
import random { Rng }
import ../meadow { Meadow }
import ../rules/comb { Comb }
import ../rules/grid { CellId }
import ../rules/hive { Hive, worker_count }
import ../rules/piece { Piece }
import ../rules/season { Date, Season }
import ../rules/young
import ./castes { BeeId, caste_of, nurse_count }
import ./census { Census }
import ./forager { Forager }
import ./nurse { Nurse }
import ./queen { Queen }
import ./walker { Walker }

pub const ticks_per_day = 60
const growth_ticks = ticks_per_day * young.growth_hours / 24

// The colony starves if a winter's day ends with fewer cells of honey than this.
const least_winter_cells = 100

// Portions of honey.
pub data HoneyFlow { gathered: Int, eaten: Int }

fn HoneyFlow.so_far(home: Hive) -> HoneyFlow {
  HoneyFlow { gathered: home.brought_in.honey, eaten: home.eaten.honey }
}

// `last_full_day` is none until a day has ended. `seasons_since` is the day that Seasons was turned
// on, and is none while it's off.
pub type Colony {
  pub readonly hive: Hive,
  pub readonly census: Census,
  pub readonly queen: Queen,
  pub readonly nurses: List<Nurse>,
  pub readonly foragers: List<Forager>,
  pub readonly ticks: Size = 0,
  pub readonly last_full_day: HoneyFlow? = none,
  pub readonly seasons_since: Int? = none,
  pub readonly has_starved: Bool = false,
  before_today: HoneyFlow,
  rng: Rng,
}
  // No two bees share a load.
  claim every index, bee in @nurses { bee.id == index and index < nurse_count }
  claim every index, bee in @foragers { bee.id == nurse_count + index }
  claim if @seasons_since is some(first) { first <= @ticks / ticks_per_day + 1 }
  claim every method except [set_seasons] { @seasons_since == old @seasons_since }
  claim every pub method except [step] { @has_starved == old @has_starved and @ticks == old @ticks }

pub fn Colony.new(cells: Comb, seed: Int) -> Colony {
  var rng = random.new(seed), nurses = List<Nurse>(), foragers = List<Forager>()
  for id in 0..nurse_count {
    nurses.push(Nurse(id, Walker.anywhere(cells, edit rng), edit rng))
  }

  for id in nurse_count..worker_count {
    foragers.push(Forager { id, body: Walker.anywhere(cells, edit rng) })
  }

  home = Hive(cells)
  Colony {
    before_today: HoneyFlow.so_far(home),
    hive: home,
    census: Census.of(cells),
    queen: Queen { body: Walker { at: grid.middle } },
    nurses,
    foragers,
    rng,
  }
}

// The bee has to be a forager.
pub fn Colony.forager(self, bee: BeeId) -> read Forager { @foragers[bee - nurse_count] }

pub fn Colony.body_of(self, bee: BeeId) -> Walker {
  match caste_of(bee) {
    :queen => @queen.body
    :nurse => @nurses[bee].body
    :forager => @forager(bee).body
  }
}

pub fn Colony.day(self) -> Int { @ticks / ticks_per_day + 1 }

pub fn Colony.date(self) -> Date? { Date.after(@day() - try @seasons_since) }

// Without seasons, it's always summer.
pub fn Colony.season(self) -> Season {
  claim match @seasons_since {
    some(first) => Int(result) == (@ticks / 60 + 1 - first) / 90 % 4
    none => result == :summer
  }

  @date()?.season else :summer
}

pub fn Colony.set_seasons(edit self, is_on: Bool) {
  claim @date() == (if is_on { some(Date { season: :summer, day: 1 }) } else { none })
  claim identical(self, Colony { ..old self, seasons_since: @seasons_since })

  @seasons_since = if is_on { @day() } else { none }
}

// Each of the young is still in her cell, unless she has grown up or starved.
spec fn loses_no_young(before: Comb, after: Comb) -> Bool {
  every id in 0..grid.cell_count {
    if before[id] is :young(was) and not was.is_due_to_leave() { after[id] is :young(_) }
  }
}

spec fn honey_cells(cells: Comb) -> Int { cells.count(content => content.portions(:honey) > 0) }

pub fn Colony.step(edit self, edit field: Meadow) {
  claim loses_no_young(old @hive.cells, @hive.cells)

  // The winter rule. After that, nothing changes.
  spec ends_winter_day = (old self).season() == :winter and (old @ticks + 1) % 60 == 0
  claim @has_starved == (old @has_starved or (ends_winter_day and honey_cells(@hive.cells) < 100))
  claim @ticks == old @ticks + (if @has_starved { 0 } else { 1 })
  claim if old @has_starved { identical(self, old self) and identical(field, old field) }

  // Foragers go by today's season, and no season adds, kills or moves a plant.
  claim before Forager.step(when: told) { told == (old self).season() }
  claim if (old self).season() == :winter { @hive.brought_in == old @hive.brought_in }
  claim field.has_plants_of(old field)

  // Each bee acts from where she really is.
  claim before Queen.step(bee) { bee == old @queen }
  claim before Nurse.step(bee) { (old @nurses).get(bee.id) == bee }
  claim before Forager.step(bee) { (old @foragers).get(bee.id - nurse_count)?.body == bee.body }

  if @has_starved { return }
  when = @season()

  // The cells take turns, so that the young don't all change in the same instant.
  for id in @ticks % growth_ticks..grid.cell_count by growth_ticks {
    invariant loses_no_young(old @hive.cells, @hive.cells)
    invariant every later in id..grid.cell_count { @hive.cells[later] == old @hive.cells[later] }

    @hive.grow(id)
  }

  @queen.step(edit @hive, @census, edit @rng)
  for edit bee in @nurses { bee.step(edit @hive, @census, edit @rng) }
  for edit bee in @foragers {
    bee.step(edit @hive, edit field, @census, when, @ticks, edit @rng)
  }

  next = @ticks + 1
  if next % growth_ticks == 0 { @census = Census.of(@hive.cells) }
  if next % ticks_per_day == 0 {
    @tally_the_day()
    @apply_winter_rule()
  }

  // The calendar stops on the day that they starved, and not at the start of the next.
  if not @has_starved { @ticks = next }
}

fn Colony.tally_the_day(edit self) {
  totals = HoneyFlow.so_far(@hive)
  @last_full_day = HoneyFlow {
    gathered: totals.gathered - @before_today.gathered,
    eaten: totals.eaten - @before_today.eaten,
  }

  @before_today = totals
}

// It goes by the census, so one has to have been taken since the cells last changed.
fn Colony.apply_winter_rule(edit self) {
  proved require @census.honey == honey_cells(@hive.cells)

  if @season() != :winter or @census.honey >= least_winter_cells { return }
  @has_starved = true

  // None is left hanging in the air.
  for edit bee in @foragers { bee.flying_at = none }
}

// Turns a piece a sixth of the way around, along with the bees who are standing on it.
pub fn Colony.turn(edit self, cut: Piece) {
  claim @hive.is_rearranged(old @hive)
  claim every id in 0..grid.cell_count { @hive.cells[cut.destination(id)] == old @hive.cells[id] }
  claim @queen.body.at == cut.destination(old @queen.body.at)
  claim @nurses.size == old @nurses.size and @foragers.size == old @foragers.size
  claim every index, bee in old @nurses { @nurses[index].body.at == cut.destination(bee.body.at) }
  claim every index, bee in old @foragers {
    @foragers[index].body.at
      == (if bee.flying_at is none { cut.destination(bee.body.at) } else { bee.body.at })
  }

  @hive.turn(cut)
  @queen.body.ride(cut)
  for edit bee in @nurses { bee.body.ride(cut) }
  for edit bee in @foragers {
    if bee.flying_at is none { bee.body.ride(cut) }
  }
}

// Empties those of these cells that hold honey.
pub fn Colony.harvest(edit self, swept: [CellId]) {
  spec before = old @hive.cells
  claim every id in 0..grid.cell_count {
    @hive.cells[id]
      == (if swept.has(id) and before[id].portions(:honey) > 0 { :empty } else { before[id] })
  }

  claim @hive.is_harvested_from(old @hive)
  claim identical(self, Colony { ..old self, hive: @hive })

  for id in swept { @hive.harvest(id) }
}

pub fn Colony.give_jar_back(edit self) -> Bool {
  claim result == (old @hive).has_jar_and_room()
  claim if result { @hive.has_a_jar_back(old @hive) } else { identical(self, old self) }
  claim identical(self, Colony { ..old self, hive: @hive })

  @hive.give_jar_back()
}

pub fn Colony.jumble(edit self) {
  claim @hive.is_rearranged(old @hive)

  for id in 0..grid.cell_count { @hive.swap(id, walker.any_cell(@hive.cells, edit @rng)) }
}
