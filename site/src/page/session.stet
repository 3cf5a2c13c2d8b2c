// The page's one World, and the ways that the viewer acts on it.
import browser
import shading { Vec2, vec2 }
import extra/gestures { Motion }
import ../captions
import ../hand { Device, Hand }
import ../picture/scene
import ../places { Area }
import ../report { Report }
import ../rules/grid
import ../rules/piece { Piece }
import ../tools { Caste, Pace, Tool, Upset }
import ../world { World }

pub var pace = Pace.normal
pub var can_zoom_in = true
pub var can_zoom_out = false
pub var is_holding_piece = false
pub var bee_caption: Text? = none
pub var cell_caption: Text? = none
pub var notes: Report? = none

var shown = World(window_size())
var viewer = Hand { tool: :poppy }
var pointers = gestures.Pointers()

pub live tool = @viewer.tool
pub live has_seasons = @notes?.date is not none
pub live has_starved = @notes?.has_starved == true
pub live is_on_keys = @viewer.is_on_keys()
pub live can_offer_a_jar = @shown.can_offer_a_jar()
pub live had_no_room = tell_of_no_room.running

pub live is_on_barren_ground =
  @viewer.is_sowing_in_vain(@shown) or (@viewer.pointer is none and linger.running)

// A finger stops pointing as it lifts, so what its tap found has to stay up for a while.
action linger() {
  restart if running

  await sleep(3s)
}

// Words and figures that changed on every frame would be too quick to read.
task take_notes {
  loop {
    write_report()
    @bee_caption = @shown.followed.map(bee => captions.of_bee(@shown.colony, bee))
    @cell_caption = pointed_cell().map(
      id => captions.of_cell(@shown.colony.hive.cells[id], has_starved: @shown.colony.has_starved)
    )
    await sleep(250ms)
  }
}

fn write_report() {
  @notes = Report.of(@shown.colony, @shown.meadow, was_forming: @notes?.is_forming == true)
}

fn pointed_cell() -> grid.CellId? { places.cell_at(try @viewer.place(@shown)) }

fn window_size() -> Vec2 {
  (width, height) = Window.size()
  vec2(F32(max(width, 1)), F32(max(height, 1)))
}

// The notebook's dialog is left out, since it's opened to be read in place of the scene.
fn measure_panels() -> List<Area> {
  document.query_selector_all(".panel:not(dialog), .zoom button")
    .map(panel => panel.get_bounding_client_rect())
    .filter(box => box.width > 0.0)
    .map(box => Area {
      top_left: vec2(F32(box.left), F32(box.top)),
      bottom_right: vec2(F32(box.right), F32(box.bottom)),
    })
}

pub fn show_frame(canvas: HTMLCanvasElement, seconds: F64) {
  if window_size() != @shown.camera.window {
    // The pointer is now over some other place, so a stroke mustn't go on from there.
    @viewer.leave()
    @shown.resize(window_size())
  }

  panels = if @shown.followed is none { List<Area>() } else { measure_panels() }
  @shown.advance(seconds, @pace, panels: panels)
  @can_zoom_in = @shown.camera.can_zoom_in()
  @can_zoom_out = @shown.camera.can_zoom_out(@shown.meadow)
  @is_holding_piece = @shown.cut?.is_held == true
  scene.draw(@shown, @viewer, canvas)
}

pub fn choose_tool(chosen: Tool) {
  @viewer.cancel()
  linger.stop()
  @viewer.tool = chosen
  @shown.put_back()
  if @shown.followed is not none { follow_bee(none) }
}

pub fn choose_pace(chosen: Pace) { @pace = chosen }

pub fn set_seasons(is_on: Bool) {
  @shown.set_seasons(is_on)
  write_report()
}

// The report is written at once, so that a new comb never has the old one's score.
pub fn upset(how: Upset) {
  @shown.upset(how)
  write_report()
}

pub fn give_jar_back() {
  if not @can_offer_a_jar { return }
  if @shown.give_jar_back() { tell_of_no_room.stop() } else { tell_of_no_room() }
  write_report()
}

action tell_of_no_room() {
  restart if running

  await sleep(3s)
}

pub fn follow(caste: Caste) { follow_bee(@shown.example_of(caste)) }

// One bee's errands are too quick to follow at any pace but the slowest.
pub fn follow_bee(bee: Int?) {
  @shown.follow(bee)
  if @pace != :paused {
    @pace = if bee is none { :normal } else { :slow }
  }
}

// Cuts across all three rings, for someone who isn't sure where to begin.
pub fn cut_a_piece() {
  @viewer.leave()
  @shown.cut_out(Piece(grid.middle + 16, hand.usual_radius))
}

pub fn put_back(more_sixths: Int) { @shown.put_back(more_sixths: more_sixths) }

fn position(event: PointerEvent) -> Vec2 { vec2(F32(event.x), F32(event.y)) }

fn device(event: PointerEvent) -> Device { :pointer(event.id) }

pub fn press(event: PointerEvent) {
  if event.button != 0 { return }
  @pointers.press(event)
  if @pointers.count() == 1 {
    @viewer.press(device(event), position(event), @shown)
  } else {
    @viewer.leave()
  }
}

// A mouse sends no pointerup until all of its buttons are up.
fn is_main_button_up(event: PointerEvent) -> Bool {
  if event.touch or event.pen { return false }
  browser.event_of(event.handle)?.as<MouseEvent>() is some(mouse) and mouse.buttons % 2 == 0
}

pub fn move(event: PointerEvent) {
  if @viewer.is_pressed_by(device(event)) and is_main_button_up(event) { leave(event) }
  if @pointers.count() <= 1 { @viewer.move(device(event), position(event), edit @shown) }
  motion = @pointers.move(event) else return
  if @viewer.grip is none | some(:panning) { move_camera(motion) }
}

pub fn lift(event: PointerEvent) {
  if @viewer.is_sowing_in_vain(@shown) { linger() } else { linger.stop() }
  let_go(device(event), @pointers.lift(event))
}

fn let_go(source: Device, is_click: Bool) {
  if not @viewer.is_pressed_by(source) { return }
  if is_click and @tool != :knife and @viewer.grip == :panning { follow_pointed_bee() }

  @viewer.release(source, edit @shown)
}

fn follow_pointed_bee() {
  at = @viewer.place(@shown) else return
  if places.cell_at(at) is not none { follow_bee(@shown.bee_nearest(at)) }
}

pub fn leave(event: PointerEvent) {
  @pointers.cancel(event)
  @viewer.lose(device(event))
}

pub fn move_camera(motion: Motion) { @shown.move_camera(motion) }

pub fn magnify(scale: F64) {
  middle = @shown.camera.window / 2
  move_camera(Motion { x: middle.x, y: middle.y, scale })
}

// ## The keyboard

table way_of(key: Str) -> Vec2? {
  "ArrowLeft"  => vec2(-1, 0)
  "ArrowRight" => vec2(1, 0)
  "ArrowUp"    => vec2(0, -1)
  "ArrowDown"  => vec2(0, 1)
  else         => none
}

// In cells. The short step is short enough to miss none.
const short_step: F32 = 0.7
const long_step: F32 = 5

// The arrows move the pointer, and Space is its button.
pub fn press_key(event: KeyEvent) {
  if event.ctrl or event.alt or event.meta { return }
  size = @shown.camera.window
  if way_of(event.key) is some(way) {
    event.prevent_default()
    @viewer.nudge(way * (if event.shift { long_step } else { short_step }), edit @shown)
  } else if event.key == " " {
    event.prevent_default()
    if event.repeat { return }
    @viewer.nudge(Vec2.zero(), edit @shown)
    if @viewer.pointer is some(at) { @viewer.press(:keys, at, @shown) }
  } else if gestures.key(event, size.x, size.y) is some(motion) {
    move_camera(motion)
  }
}

pub fn lift_key(event: KeyEvent) {
  if event.key == " " { let_go(:keys, @viewer.pressed_at is not none) }
}

// A key that's let go after the focus has left is never reported.
pub fn lose_focus() {
  if @is_on_keys { @viewer.cancel() }
}

// The scene may not be told that it has lost the focus when the whole tab does.
task notice_leaving {
  loop {
    await Window.wait_for(["blur", "visibilitychange"])
    lose_focus()
  }
}
