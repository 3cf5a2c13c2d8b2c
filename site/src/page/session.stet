// The page's one World, and the ways that the viewer acts on it.
import browser
import shading { Vec2, vec2 }
import extra/gestures { Motion }
import ../captions
import ../hand { Device, Hand }
import ../picture/scene
import ../places { Area }
import ../report { Report }
import ../rules/grid
import ../rules/piece { Piece }
import ../tools { Caste, Pace, Tool, Upset }
import ../world { World }

pub var pace = Pace.normal
pub var can_zoom_in = true
pub var can_zoom_out = false
pub var is_holding_piece = false
pub var bee_caption: Text? = none
pub var cell_caption: Text? = none
pub var notes: Report? = none

var shown = World(window_size())
pub var viewer = Hand { tool: :poppy }

// Other files read the world through this, since the claims in app.stet can't name a pub var.
pub live current = @shown

pub live tool = @viewer.tool
pub live has_seasons = @notes?.date is not none
pub live has_starved = @notes?.has_starved == true
pub live is_on_keys = @viewer.is_on_keys()
pub live is_sowing_in_vain = @viewer.is_sowing_in_vain(@shown)
pub live can_offer_a_jar = @shown.can_offer_a_jar()

// Words and figures that changed on every frame would be too quick to read.
task take_notes {
  loop {
    write_report()
    @bee_caption = @shown.followed.map(bee => captions.of_bee(@shown.colony, bee))
    @cell_caption = pointed_cell().map(
      id => captions.of_cell(@shown.colony.hive.cells[id], has_starved: @shown.colony.has_starved)
    )
    await sleep(250ms)
  }
}

pub fn write_report() {
  @notes = Report.of(@shown.colony, @shown.meadow, was_forming: @notes?.is_forming == true)
}

fn pointed_cell() -> grid.CellId? { places.cell_at(try @viewer.place(@shown)) }

fn window_size() -> Vec2 {
  (width, height) = Window.size()
  vec2(F32(max(width, 1)), F32(max(height, 1)))
}

// The notebook's dialog is left out, since it's opened to be read in place of the scene.
fn measure_panels() -> List<Area> {
  document.query_selector_all(".panel:not(dialog), .zoom button")
    .map(panel => panel.get_bounding_client_rect())
    .filter(box => box.width > 0.0)
    .map(box => Area {
      top_left: vec2(F32(box.left), F32(box.top)),
      bottom_right: vec2(F32(box.right), F32(box.bottom)),
    })
}

pub fn show_frame(canvas: HTMLCanvasElement, seconds: F64) {
  if window_size() != @shown.camera.window {
    // The pointer is now over some other place, so a stroke mustn't go on from there.
    forget_pointer()
    @shown.resize(window_size())
  }

  panels = if @shown.followed is none { List<Area>() } else { measure_panels() }
  @shown.advance(seconds, @pace, panels: panels)
  @can_zoom_in = @shown.camera.can_zoom_in()
  @can_zoom_out = @shown.camera.can_zoom_out(@shown.meadow)
  @is_holding_piece = @shown.cut?.is_held == true
  scene.draw(@shown, @viewer, canvas)
}

pub fn choose_tool(chosen: Tool) {
  drop_stroke()
  @viewer.tool = chosen
  @shown.put_back()
  if @shown.followed is not none { follow_bee(none) }
}

pub fn choose_pace(chosen: Pace) { @pace = chosen }

pub fn set_seasons(is_on: Bool) {
  @shown.set_seasons(is_on)
  write_report()
}

// The report is written at once, so that a new comb never has the old one's score.
pub fn upset(how: Upset) {
  @shown.upset(how)
  write_report()
}

// Returns whether a jar went back.
pub fn give_jar_back() -> Bool { @shown.give_jar_back() }

pub fn follow(caste: Caste) { follow_bee(@shown.example_of(caste)) }

// One bee's errands are too quick to follow at any pace but the slowest.
pub fn follow_bee(bee: Int?) {
  @shown.follow(bee)
  if @pace != :paused {
    @pace = if bee is none { :normal } else { :slow }
  }
}

// Cuts across all three rings, for someone who isn't sure where to begin.
pub fn cut_a_piece() {
  forget_pointer()
  @shown.cut_out(Piece(grid.middle + 16, hand.usual_radius))
}

pub fn put_back(more_sixths: Int) { @shown.put_back(more_sixths: more_sixths) }

pub fn move_camera(motion: Motion) { @shown.move_camera(motion) }

pub fn magnify(scale: F64) {
  middle = @shown.camera.window / 2
  move_camera(Motion { x: middle.x, y: middle.y, scale })
}

// ## The hand

pub fn press(source: Device, at: Vec2) { @viewer.press(source, at, @shown) }

pub fn move(source: Device, at: Vec2) { @viewer.move(source, at, edit @shown) }

pub fn nudge(cells: Vec2) { @viewer.nudge(cells, edit @shown) }

// A click on the comb that the tool has no use for follows the nearest bee.
pub fn finish_stroke(source: Device, is_click: Bool) {
  if not @viewer.is_pressed_by(source) { return }
  if is_click and @tool != :knife and @viewer.grip == :panning { follow_pointed_bee() }

  @viewer.finish_stroke(source, edit @shown)
}

fn follow_pointed_bee() {
  at = @viewer.place(@shown) else return
  if places.cell_at(at) is not none { follow_bee(@shown.bee_nearest(at)) }
}

pub fn drop_stroke() { @viewer.drop_stroke() }

pub fn forget_pointer() { @viewer.forget_pointer() }

pub fn forget_pointer_of(source: Device) { @viewer.forget_pointer_of(source) }
