// Points at the scene by mouse or finger, and looks at its pixels, in a window of any size.
import shading { Vec2 }
import test_tabs { BoundingBox, BrowserTab, TestColor, css, wait }

// A pixel of the window, or wherever a place in the scene is before any zooming or panning.
pub type Spot = pixel(x: F32, y: F32) | scene(Vec2)

pub fn canvas() -> Text { css("canvas") }

// The page opens with room for 86 by 94 cells, from 9 above the comb, and 15% of any spare height
// is sky. That's worked out here, and not asked of the camera, so that the tests check the camera.
pub fn pixel_of(tab: BrowserTab, spot: Spot) -> (F64, F64) {
  match spot {
    :pixel(x, y) => (F64(x), F64(y))
    :scene(at) => {
      window = tab.bounding_box(canvas())
      cell = min(window.width / 86.0, window.height / 94.0)
      sky = (window.height - 94.0 * cell) * 0.15
      (window.width / 2.0 + F64(at.x) * cell, sky + (F64(at.y) + 9.0) * cell)
    }
  }
}

pub fn color(tab: BrowserTab, spot: Spot) -> TestColor {
  (x, y) = pixel_of(tab, spot)
  tab.color_at(canvas(), x, y)
}

pub fn point(tab: BrowserTab, spot: Spot) {
  (x, y) = pixel_of(tab, spot)
  tab.point_at(canvas(), x, y)
}

// Presses the mouse at the first spot, and lets go at the last. With just one, it's a click.
pub fn drag(tab: BrowserTab, path: [Spot]) {
  point(tab, path[0])
  tab.pointer_down()
  for spot in path[1..] { point(tab, spot) }
  tab.pointer_up()
}

pub fn touch(tab: BrowserTab, spot: Spot, finger: Int = 1) {
  (x, y) = pixel_of(tab, spot)
  tab.finger_down(canvas(), x, y, finger: finger)
}

pub fn slide(tab: BrowserTab, spot: Spot, finger: Int = 1) {
  (x, y) = pixel_of(tab, spot)
  tab.finger_move(canvas(), x, y, finger: finger)
}

pub fn tap(tab: BrowserTab, spot: Spot) {
  touch(tab, spot)
  tab.finger_up()
}

pub fn lift_both_fingers(tab: BrowserTab) {
  tab.finger_up(finger: 2)
  tab.finger_up()
}

// Goes to and fro across the whole comb, in a window of 1280 by 800.
pub fn harvest_everything(tab: BrowserTab) {
  tab.click("Harvest")
  rows = List.filled_by(
    14,
    k => Spot.pixel(if k % 4 is 0 | 3 { 290 } else { 990 }, F32(90 + k / 2 * 85)),
  )
  drag(tab, [Spot.pixel(640, 90)] + rows)
  wait(250ms)
}

pub fn is_inside(box: BoundingBox, window: Vec2) -> Bool {
  0.0 <= box.x <= F64(window.x) - box.width and 0.0 <= box.y <= F64(window.y) - box.height
}
