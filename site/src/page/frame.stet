// What's done on each frame.
import browser
import ../picture/scene
import ../places { Area }
import ./measure
import ./session

// These are as of the latest frame.
pub var can_zoom_in = true
pub var can_zoom_out = false
pub var is_holding_piece = false

pub fn show(canvas: HTMLCanvasElement, seconds: F64) {
  window = measure.window_size()
  if window != session.current.camera.window { session.resize(window) }
  panels = if session.current.followed is none { List<Area>() } else { measure.panels() }
  session.advance(seconds, panels)

  shown = session.current
  @can_zoom_in = shown.camera.can_zoom_in()
  @can_zoom_out = shown.camera.can_zoom_out(shown.meadow)
  @is_holding_piece = shown.cut?.is_held == true
  scene.draw(shown, session.viewer, canvas)
}
