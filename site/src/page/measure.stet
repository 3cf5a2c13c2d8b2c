// Measures the window and its panels, in CSS pixels.
import browser
import shading { Vec2, vec2 }
import ../places { Area }

pub fn window_size() -> Vec2 {
  (width, height) = Window.size()
  vec2(F32(max(width, 1)), F32(max(height, 1)))
}

// The notebook's dialog is left out, since it's opened to be read in place of the scene.
pub fn panels() -> List<Area> {
  document.query_selector_all(".panel:not(dialog), .zoom button")
    .map(panel => panel.get_bounding_client_rect())
    .filter(box => box.width > 0.0)
    .map(box => Area {
      top_left: vec2(F32(box.left), F32(box.top)),
      bottom_right: vec2(F32(box.right), F32(box.bottom)),
    })
}
