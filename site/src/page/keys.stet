// The scene's keys. The arrows move the pointer, Space is its button, and +, - and 0 zoom.
import shading { Vec2, vec2 }
import extra/gestures
import ./session

table way_of(key: Str) -> Vec2? {
  "ArrowLeft"  => vec2(-1, 0)
  "ArrowRight" => vec2(1, 0)
  "ArrowUp"    => vec2(0, -1)
  "ArrowDown"  => vec2(0, 1)
  else         => none
}

// In cells. The short step is short enough to miss none.
const short_step: F32 = 0.7
const long_step: F32 = 5

pub fn press(event: KeyEvent) {
  if event.ctrl or event.alt or event.meta { return }
  size = session.current.camera.window
  if way_of(event.key) is some(way) {
    event.prevent_default()
    session.nudge(way * (if event.shift { long_step } else { short_step }))
  } else if event.key == " " {
    event.prevent_default()
    if event.repeat { return }
    session.nudge(Vec2.zero())
    if session.viewer.pointer is some(at) { session.press(:keys, at) }
  } else if gestures.key(event, size.x, size.y) is some(motion) {
    session.magnify(motion.scale)
  }
}

pub fn finish_stroke(event: KeyEvent) {
  is_click = session.viewer.pressed_at is not none
  if event.key == " " { session.finish_stroke(:keys, is_click) }
}

// It's for when the focus leaves, since a key that's let go after that is never reported.
pub fn drop_stroke() {
  if session.is_on_keys { session.drop_stroke() }
}

// The scene may not be told that it has lost the focus when the whole tab does.
task drop_stroke_on_leaving {
  loop {
    await Window.wait_for(["blur", "visibilitychange"])
    drop_stroke()
  }
}
