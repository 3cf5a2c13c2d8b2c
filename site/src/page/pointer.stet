// Turns the events of a mouse, fingers or a pen into strokes, pans and zooms.
import browser
import shading { Vec2, vec2 }
import extra/gestures
import ../hand { Device }
import ./notices
import ./session

var pointers = gestures.Pointers()

fn position(event: PointerEvent) -> Vec2 { vec2(F32(event.x), F32(event.y)) }

fn device(event: PointerEvent) -> Device { :pointer(event.id) }

// A second press makes a pinch, which points at nothing.
pub fn press(event: PointerEvent) {
  if event.button != 0 { return }
  @pointers.press(event)
  if @pointers.count() == 1 {
    session.press(device(event), position(event))
  } else {
    session.forget_pointer()
  }
}

pub fn move(event: PointerEvent) {
  if session.viewer.is_pressed_by(device(event)) and is_main_button_up(event) { forget(event) }
  if @pointers.count() <= 1 { session.move(device(event), position(event)) }
  motion = @pointers.move(event) else return
  if session.viewer.grip is none | some(:panning) { session.move_camera(:drag(motion)) }
}

// A mouse sends no pointerup until all of its buttons are up.
fn is_main_button_up(event: PointerEvent) -> Bool {
  if event.touch or event.pen { return false }
  browser.event_of(event.handle)?.as<MouseEvent>() is some(mouse) and mouse.buttons % 2 == 0
}

pub fn finish_stroke(event: PointerEvent) {
  if session.is_sowing_in_vain {
    notices.linger(:nothing_grows)
  } else {
    notices.dismiss(:nothing_grows)
  }

  is_click = @pointers.lift(event)
  session.finish_stroke(device(event), is_click)
}

pub fn forget(event: PointerEvent) {
  @pointers.cancel(event)
  session.forget_pointer_of(device(event))
}

pub fn turn_wheel(event: PointerEvent) {
  session.move_camera(:zoom(gestures.wheel(event, always_zooms: true)))
}
