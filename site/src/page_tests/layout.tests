// Where the panels lie.
import shading { vec2 }
import test_tabs { BoundingBox, BrowserTab, css, wait }
import ./helpers/holding { give_back }
import ./helpers/pointing { is_inside, pixel_of }
import ./helpers/tabs { open_window }

with test_tabs

const key_labels: List<Text> = ["Egg", "Larva", "Capped pupa", "Pollen", "Honey"]

// The second window is the narrowest and squarest that has panels.
test "the key shows its five samples, clear of the comb and the other panels" {
  set_time_limit(20m)
  (width, height) = each((1280, 800), (1061, 757), (1061, 481))
  tab = open_window(width, height)
  expect tab.texts(css(".key li")) == key_labels and tab.count(css(".key svg")) == 6
  (key, (comb_left, _)) = (tab.bounding_box(css(".key")), pixel_of(tab, :scene(vec2(-41, 0))))
  expect key.x + key.width < comb_left
  expect not tab.bounding_boxes(css(".panel:not(.key)")).any(panel => panel.overlaps(key))
}

test "on a phone, either way up, the key is one tap away" {
  set_time_limit(20m)
  (width, height) = each((390, 800), (800, 390))
  tab = open_window(width, height)
  expect not tab.is_visible("Capped pupa")
  tab.tap("Notebook")
  wait(500ms)
  list = "dialog [aria-label='Key to the cells']"
  expect tab.texts(css("{list} li")) == key_labels
  (key, dialog) = (tab.bounding_box(css(list)), tab.bounding_box(css("dialog")))
  expect dialog.y < key.y and key.y + key.height < dialog.y + dialog.height <= F64(height)
}

fn expect_controls_in_the_clear(tab: BrowserTab, width: Int, height: Int) {
  (left, top) = pixel_of(tab, :scene(vec2(-40, -0.6)))
  (right, bottom) = pixel_of(tab, :scene(vec2(40, 62)))
  comb = BoundingBox { x: left, y: top, width: right - left, height: bottom - top }
  for name in [".almanac", "[aria-label=Tools]"] {
    box = tab.bounding_box(css(name))
    expect is_inside(box, vec2(F32(width), F32(height)))
    others = tab.bounding_boxes(css(".panel:not({name}), .zoom button"))
    expect not box.overlaps(comb) and not others.any(other => other.overlaps(box))
  }
}

test "the calendar, the jars and the tools are in the window, clear of the comb and each other" {
  set_time_limit(20m)
  tab = open_window(390, 800)
  for (width, height) in [
    (1280, 800), (1061, 481), (561, 600), (390, 800), (360, 640), (800, 390), (667, 375),
    (640, 360), (601, 600), (681, 600),
  ] {
    tab.resize(width, height)
    expect_controls_in_the_clear(tab, width, height)
    (panel, button) = (tab.bounding_box(css(".almanac")), tab.bounding_box(give_back))
    expect panel.x <= button.x and button.x + button.width <= panel.x + panel.width
    expect panel.y <= button.y and button.y + button.height <= panel.y + panel.height
  }
}
