// The tray comes up with the house, in any window and beside scrolls of any length.
import test_tabs { BrowserTab, css }
import ./helpers { open_after }

with test_tabs

fn scroll_down(tab: BrowserTab, pixels: F64) { tab.scroll_by(css("#house"), 0, pixels) }

fn is_wholly_in_view(tab: BrowserTab, target: Str, window_height: Int) -> Bool {
  box = tab.bounding_box(target)
  box.y >= 0.0 and box.y + box.height <= F64(window_height)
}

test "on a large phone held sideways, a short scroll brings in the controls" {
  tab = open_after(13)
  tab.resize(915, 412)
  scroll_down(tab, 300)
  expect is_wholly_in_view(tab, "Wait a step", 412)
}

test "on a laptop, the house and the tray are still in view at the foot of the page" {
  tab = open_after(13)
  scroll_down(tab, 5000)
  expect is_wholly_in_view(tab, css(".note:last-child"), 800)
  expect is_wholly_in_view(tab, css("#house"), 800) and is_wholly_in_view(tab, css(".tray"), 800)
}
