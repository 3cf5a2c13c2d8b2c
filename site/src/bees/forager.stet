// A forager's habit: she lands anywhere on the comb, and unloads wherever there's room.
import random { Rng }
import shading { Vec2, direction, noise }
import ../meadow { Meadow, PlotId }
import ../places { center_of }
import ../rules/comb { is_nearest, senses }
import ../rules/food { Food, portions_in }
import ../rules/grid { cell_count, steps }
import ../rules/hive { Hive, WorkerId, differs_only_at, spares_the_young }
import ../rules/season { Season, blooms }
import ./census { Census }
import ./walker { Walker }

// In cells for each tick.
const flying_speed: F32 = 2.1

// While she looks for room, she eats a portion of her load once in this many moves.
const moves_per_nibble = 50

// While there are no flowers for her, she eats a cell of honey once in this many moves.
const moves_per_snack = 100

pub type Errand = idle | snacking | outbound(plot: PlotId) | homeward | unloading

// While she flies, `body.at` is the cell that she left or will land on.
pub data Forager { id: WorkerId, body: Walker, errand: Errand = :idle, flying_at: Vec2? = none }

pub fn Forager.step(
  edit self,
  edit home: Hive,
  edit field: Meadow,
  census: Census,
  when: Season,
  now: Int,
  edit rng: Rng,
) {
  spec before = old home.cells
  spec stood = old @body.at

  // She doesn't choose a place for her load. Whatever fits goes in the cell that she's standing on.
  claim if old @errand is :unloading and old @body.rest_ticks == 0 {
    every kind: Food {
      home.cells[stood].portions(kind) - before[stood].portions(kind)
        == min(portions_in(old home.loads[@id], kind), before[stood].room_for(kind))
    }
  }

  // The only other cell that she changes is the nearest one of honey, for a snack.
  claim every id in 0..cell_count {
    home.cells[id] == before[id] or match old @errand {
      :unloading => id == stood
      :snacking => is_nearest(before, stood, :honey, id) and steps(stood, id) <= 1
      else => false
    }
  }

  claim if old @errand is :snacking and old @body.rest_ticks == 0 and old home.loads[@id] is none {
    match @body.goal {
      some(chosen) => is_nearest(before, stood, :honey, chosen)
      none => every id in 0..cell_count { not senses(before, stood, :honey, id) }
    }
  }

  // Food only comes in from the flower that she set out for, once she's at it, if it's still there
  // and in bloom.
  claim home.brought_in == old home.brought_in
    or (old @errand is :outbound(plot)
      and identical(@flying_at, some(meadow.place_of(plot)))
      and old field.plots[plot] is some(plant)
      and blooms(plant.flower, when)
      and home.loads[@id]?.flower == plant.flower)

  // She eats nothing on her way home, and only gets across the comb by walking.
  claim home.eaten == old home.eaten or old @errand is :unloading | :snacking
  claim steps(stood, @body.at) <= 1 or @flying_at is not none

  claim spares_the_young(before, home.cells) and field.has_plants_of(old field)
  claim @id == old @id and differs_only_at(old home.loads, home.loads, @id)

  if @body.rests() { return }

  match @errand {
    :idle => if choose_flower(edit field, census, when, now, edit rng) is some(plot) {
      @errand = :outbound(plot)
    } else {
      @loiter(home, edit rng)
    }
    :snacking => @snack(edit home)
    :outbound(plot) => if @fly_to(meadow.place_of(plot)) {
      // The flower may have faded, or been mown, while she was on her way.
      if field.flower_at(plot, when) is some(flower) { home.gather(@id, flower) }
      @body = Walker { ..Walker.anywhere(home.cells, edit rng), rest_ticks: 6 }
      @errand = :homeward
    }
    :homeward => if @fly_to(center_of(@body.at)) { (@errand, @flying_at) = (:unloading, none) }
    :unloading => @unload(edit home, edit rng)
  }
}

fn choose_flower(
  edit field: Meadow,
  census: Census,
  when: Season,
  now: Int,
  edit rng: Rng,
) -> PlotId? {
  if census.needs_pollen()
      and rng.chance(0.7)
      and field.reserve(:pollen, when, now, edit rng) is some(plot) {
    return plot
  }

  field.reserve(:honey, when, now, edit rng)
}

// Flies on a winding path for one tick, and returns whether she has arrived.
fn Forager.fly_to(edit self, goal: Vec2) -> Bool {
  from = @flying_at else center_of(@body.at)
  has_arrived = (goal - from).length() <= flying_speed
  swerve = direction((noise(from * 0.09 + F32(@id)) - 0.5) * 2)
  @flying_at = if has_arrived {
    goal
  } else {
    from + (goal - from).normalize_or_zero().rotate(swerve) * flying_speed
  }

  has_arrived
}

fn Forager.unload(edit self, edit home: Hive, edit rng: Rng) {
  @body.rest_ticks = 1
  home.unload(@id, @body.at)
  if home.loads[@id] is none {
    @errand = :idle
    return
  }

  @body.wander(home.cells, edit rng)
  if rng.below(moves_per_nibble) == 0 { home.eat(@id) }
}

fn Forager.loiter(edit self, home: Hive, edit rng: Rng) {
  @body.rest_ticks = 5
  @body.wander(home.cells, edit rng)
  if rng.below(moves_per_snack) == 0 { @errand = :snacking }
}

fn Forager.snack(edit self, edit home: Hive) {
  @body.rest_ticks = 1
  if home.loads[@id] is not none {
    home.eat(@id)
  } else if home.take_nearest(@id, @body.at, @body.heading, :honey) is some(chosen) {
    @body.approach(chosen, home.cells)
    return
  }

  if home.loads[@id] is none { (@errand, @body.goal) = (:idle, none) }
}
