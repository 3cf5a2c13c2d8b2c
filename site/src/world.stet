// The colony, its meadow and the viewer, moved on by the time between frames.
import shading { Vec2 }
import ./bees/castes { BeeId, Caste, bee_count, queen_id }
import ./bees/colony { Colony, ticks_per_day }
import ./camera { Camera, Move }
import ./cut { Cut, sixth }
import ./figure { Figure, Pose }
import ./meadow { Meadow }
import ./opening
import ./places { Area }
import ./rules/comb
import ./rules/food { Flower }
import ./rules/hive { jar_portions }
import ./rules/piece { Piece }
import ./rules/season { Date }
import ./tools { Pace, Upset, brush_radius }

// `between_ticks` is how far it is from the last tick to the next, from 0 to 1.
pub type World {
  pub readonly colony: Colony,
  pub readonly meadow: Meadow,
  pub readonly camera: Camera,
  figures: List<Figure>,
  pub readonly cut: Cut? = none,
  pub readonly followed: BeeId? = none,
  pub readonly seconds: F64 = 0.0,
  pub readonly between_ticks: F64 = 0.0,
}
  claim every method except [upset] { @colony.has_starved or not old @colony.has_starved }

// The bees get a head start, so that the first picture finds them in the middle of their errands.
pub fn World.new(window: Vec2) -> World {
  lens = Camera(window)
  bees = Colony(opening.cells(), 1)
  var started = World {
    colony: bees,
    meadow: Meadow.wild(lens.home()),
    camera: lens,
    figures: figures_of(bees),
  }

  for _ in 0..2 * ticks_per_day { started.tick() }
  started
}

fn figures_of(bees: Colony) -> List<Figure> {
  List.filled_by(bee_count, bee => Figure(bees.body_of(bee)))
}

pub fn World.pose(self, bee: BeeId) -> Pose {
  pose = @figures[bee].pose(@between_ticks)
  lifted = @cut else return pose
  if not is_riding(pose, lifted) { return pose }
  Pose { ..pose, at: lifted.carry(pose.at), facing: pose.facing.rotate(lifted.twist()) }
}

fn is_riding(pose: Pose, lifted: Cut) -> Bool { lifted.covers(pose.at) and not pose.is_flying() }

// `panels` are the parts of the window that a followed bee has to be kept out of.
pub fn World.advance(edit self, seconds: F64, pace: Pace, panels: [Area] = []) {
  @seconds += seconds
  @move_cut(F32(seconds))
  @between_ticks += seconds * pace.ticks_per_second
  while @between_ticks >= 1.0 {
    @tick()
    @between_ticks -= 1.0
  }

  match @followed {
    some(bee) => @camera.follow(@pose(bee).at, panels, seconds)
    none => @camera.glide(seconds)
  }
}

fn World.tick(edit self) {
  @colony.step(edit @meadow)
  if @colony.has_starved {
    @figures = figures_of(@colony)
    return
  }

  @figures[queen_id].follow(@colony.queen.body)
  for bee in @colony.nurses { @figures[bee.id].follow(bee.body) }
  for bee in @colony.foragers { @figures[bee.id].follow(bee.body, flying_at: bee.flying_at) }
}

// Sows along a line, or mows if `flower` is none.
pub fn World.brush(edit self, from: Vec2, to: Vec2, flower: Flower?) {
  claim identical(self, World { ..old self, meadow: @meadow })

  dabs = ((to - from).length() * 2 / brush_radius).ceil().to_int_clamped(1, 200)
  for dab in 0..=dabs {
    @meadow.paint(from.mix(to, F32(dab) / F32(dabs)), brush_radius, flower, seconds: F32(@seconds))
  }
}

// Takes the honey along a line.
pub fn World.harvest(edit self, from: Vec2, to: Vec2) {
  claim @colony.hive.is_harvested_from(old @colony.hive)
  claim identical(self, World { ..old self, colony: @colony })
  claim if @cut is not none { identical(self, old self) }

  if @cut is none { @colony.harvest(places.cells_along(from, to, brush_radius)) }
}

pub fn World.can_offer_a_jar(self) -> Bool {
  claim result == (@colony.hive.jarred >= 200 and @cut is none)

  @colony.hive.jarred >= jar_portions and @cut is none
}

// Returns whether a jar went back.
pub fn World.give_jar_back(edit self) -> Bool {
  claim result == (old @cut is none and (old @colony.hive).has_jar_and_room())
  claim if result {
    @colony.hive.has_a_jar_back(old @colony.hive)
  } else {
    identical(self, old self)
  }

  claim identical(self, World { ..old self, colony: @colony })

  @can_offer_a_jar() and @colony.give_jar_back()
}

pub fn World.set_seasons(edit self, is_on: Bool) {
  claim identical(self, World { ..old self, colony: @colony }) and @colony.hive == old @colony.hive

  @colony.set_seasons(is_on)
}

pub fn World.upset(edit self, how: Upset) {
  claim how == :new_comb or @colony.hive.is_rearranged(old @colony.hive)
  claim if how == :frost { @colony.hive == old @colony.hive }
  claim @colony.has_starved == (old @colony.has_starved and how != :new_comb)
  claim if how == :new_comb {
    @colony.hive.jarred == 0
      and @colony.date() == (old @colony).date().map(_ => Date { season: :summer, day: 1 })
  } else {
    @colony.ticks == old @colony.ticks and @colony.date() == (old @colony).date()
  }

  match how {
    :jumble => @colony.jumble()
    :frost => @meadow = Meadow.bare()
    :new_comb => {
      has_seasons = @colony.date() is not none
      @colony = Colony(comb.bare(), @colony.ticks)
      @colony.set_seasons(has_seasons)
      @meadow = Meadow.wild(@camera.home())
      (@figures, @cut) = (figures_of(@colony), none)
    }
  }
}

// ## The view

pub fn World.resize(edit self, window: Vec2) {
  claim identical(self, World { ..old self, camera: @camera })

  @camera.resize(window, @meadow)
}

pub fn World.move_camera(edit self, how: Move) {
  claim identical(self, World { ..old self, camera: @camera })

  @camera.move(how, @meadow)
}

// ## The knife

// Only one piece can be out at a time.
pub fn World.cut_out(edit self, part: Piece) {
  if @cut is none { @cut = Cut(part) }
}

pub fn World.drag_cut(edit self, from: Vec2, to: Vec2) {
  if edit @cut is some(lifted) and lifted.is_held { lifted.drag(from, to) }
}

pub fn World.put_back(edit self, more_sixths: Int = 0) {
  if edit @cut is some(lifted) { lifted.put_back(more_sixths) }
}

fn World.move_cut(edit self, seconds: F32) {
  claim @colony.hive.is_rearranged(old @colony.hive)
  claim every id, content in old @colony.hive.cells {
    @colony.hive.cells[id] == content or (old @cut is some(out) and out.piece.has(id))
  }

  var lifted = @cut else return
  for _ in 0..lifted.advance(seconds) {
    @colony.turn(lifted.piece)
    for edit rider in @figures {
      if is_riding(rider.pose(@between_ticks), lifted) { rider.turn(lifted.center(), sixth) }
    }
  }

  @cut = if lifted.is_back() { none } else { lifted }
}

// ## Following a bee

// Zooms in on a bee, or back out.
pub fn World.follow(edit self, bee: BeeId?) {
  claim identical(self, World { ..old self, camera: @camera, followed: bee })

  @followed = bee
  @camera.aim_for(if bee is none { :all_the_way_out } else { :close_up })
}

// A bee who's about to show her caste's habit.
pub fn World.example_of(self, caste: Caste) -> BeeId {
  busy: BeeId? = match caste {
    :queen => queen_id
    :nurse => @colony.nurses.first_where(
      bee => bee.errand is :fetching(_) and bee.destination(@colony.hive) is not none
    )?.id
    :forager => @colony.foragers.first_where(bee => bee.errand is :outbound(_))?.id
  }

  busy else castes.first_of(caste)
}

pub fn World.bee_nearest(self, at: Vec2) -> BeeId? {
  List.filled_by(bee_count, bee => bee).min_by(bee => (@pose(bee).at - at).length())
}
