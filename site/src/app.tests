// The page and the browser's GPU. Its other tests are in page_tests/, by subject.
import test_tabs { open_tab, wait }
import ./page_tests/helpers/colors { is_dark, mostly, patch }
import ./page_tests/helpers/tabs { open_world, redraw }

with test_tabs

test "a browser that has no GPU is told so" {
  expect open_tab("/").is_visible("This page needs WebGPU.")
}

test "the viewer's comb is still there after the browser takes its GPU away" {
  set_time_limit(20m)
  tab = open_world()
  tab.click("New comb")
  tab.lose_gpu(missing_for: 1s)
  wait(2100ms)
  redraw(tab)
  expect mostly(tab, patch(30), c => is_dark(c) and c.r > 30)
}
