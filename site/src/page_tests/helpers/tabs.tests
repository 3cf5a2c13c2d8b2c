// Opens the page in a tab, and lets time pass there.
import test_tabs { BrowserTab, open_blank_tab, wait }

// It has the same window as `new_world`, where a cell is ten pixels wide.
pub fn open_world() -> BrowserTab { open_window(1400, 940) }

// The page is paused before its first tick, on day 3.
pub fn open_window(width: Int, height: Int, by_touch: Bool = false) -> BrowserTab {
  tab = open_blank_tab()
  if by_touch { tab.add_touch_screen() }
  tab.add_gpu()
  tab.resize(width, height)
  tab.set_gpu_drawing(false)
  tab.visit("/")
  tab.click("Pause")
  wait(20ms)
  tab
}

// Drawing in software is slow, so it's only turned on when a test wants to look.
pub fn redraw(tab: BrowserTab) {
  tab.set_gpu_drawing(true)
  wait(17ms)
  tab.set_gpu_drawing(false)
}

// Ten frames a second are the fewest at which the bees keep their pace.
pub fn run_days(tab: BrowserTab, days: Int) {
  tab.set_frame_rate(10)
  tab.click("Fast")
  wait(400ms * days)
  tab.click("Pause")
  wait(250ms)
}

pub fn visit_another_tab(tab: BrowserTab) {
  tab.hide()
  wait(1s)
  tab.show()
}
