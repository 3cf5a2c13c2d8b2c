// The page's one World, and the Hand that acts on it. No other file can change them, so this one
// has every way that they change.
import shading { Vec2 }
import extra/gestures { Motion }
import ../bees/castes { BeeId, Caste }
import ../camera { Move }
import ../hand { Device, Hand }
import ../places { Area }
import ../rules/grid
import ../rules/piece { Piece }
import ../tools { Pace, Tool, Upset }
import ../world { World }
import ./measure

var shown = World(measure.window_size())
pub var viewer = Hand { tool: :poppy }
pub var pace = Pace.normal

// Other files read the world through this, since the claims in app.stet can't name a pub var.
pub live current = @shown

pub live tool = @viewer.tool
pub live is_on_keys = @viewer.is_on_keys()
pub live is_sowing_in_vain = @viewer.is_sowing_in_vain(@shown)
pub live can_offer_a_jar = @shown.can_offer_a_jar()

// ## Time and the view

pub fn advance(seconds: F64, panels: [Area]) { @shown.advance(seconds, @pace, panels: panels) }

pub fn choose_pace(chosen: Pace) { @pace = chosen }

pub fn resize(window: Vec2) {
  // The pointer is now over some other place, so a stroke mustn't go on from there.
  forget_pointer()
  @shown.resize(window)
}

pub fn move_camera(how: Move) { @shown.move_camera(how) }

// Zooms about the middle of the window. Stet's zoom buttons and keys send 0 for Show all.
pub fn magnify(scale: F64) {
  middle = @shown.camera.window / 2
  move_camera(
    if scale == 0.0 { :show_all } else { :zoom(Motion { x: middle.x, y: middle.y, scale }) }
  )
}

pub fn follow(caste: Caste) { follow_bee(@shown.example_of(caste)) }

// One bee's errands are too quick to follow at any pace but the slowest.
pub fn follow_bee(bee: BeeId?) {
  @shown.follow(bee)
  if @pace != :paused {
    @pace = if bee is none { :normal } else { :slow }
  }
}

// ## The colony and its comb

pub fn set_seasons(is_on: Bool) { @shown.set_seasons(is_on) }

pub fn upset(how: Upset) { @shown.upset(how) }

// Returns whether a jar went back.
pub fn give_jar_back() -> Bool { @shown.give_jar_back() }

// Cuts across all three rings, for someone who isn't sure where to begin.
pub fn cut_a_piece() {
  forget_pointer()
  @shown.cut_out(Piece(grid.middle + 16, hand.usual_radius))
}

pub fn put_back(more_sixths: Int) { @shown.put_back(more_sixths: more_sixths) }

// ## The hand

pub fn choose_tool(chosen: Tool) {
  drop_stroke()
  @viewer.tool = chosen
  @shown.put_back()
  if @shown.followed is not none { follow_bee(none) }
}

pub fn press(source: Device, at: Vec2) { @viewer.press(source, at, @shown) }

pub fn move(source: Device, at: Vec2) { @viewer.move(source, at, edit @shown) }

pub fn nudge(cells: Vec2) { @viewer.nudge(cells, edit @shown) }

// A click on the comb that the tool has no use for follows the nearest bee.
pub fn finish_stroke(source: Device, is_click: Bool) {
  if not @viewer.is_pressed_by(source) { return }
  if is_click and @tool != :knife and @viewer.grip == :panning { follow_pointed_bee() }

  @viewer.finish_stroke(source, edit @shown)
}

fn follow_pointed_bee() {
  at = @viewer.place(@shown) else return
  if places.cell_at(at) is not none { follow_bee(@shown.bee_nearest(at)) }
}

pub fn drop_stroke() { @viewer.drop_stroke() }

pub fn forget_pointer() { @viewer.forget_pointer() }

pub fn forget_pointer_of(source: Device) { @viewer.forget_pointer_of(source) }
