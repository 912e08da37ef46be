// The page fits a phone, and the tray comes up with the house in any window.
import test_tabs { BrowserTab, css }
import ./page_steps { open_after, pick_up }

with test_tabs

fn scroll_down(tab: BrowserTab, pixels: F64) { tab.scroll_by(css("html"), 0, pixels) }

fn is_wholly_in_view(tab: BrowserTab, target: Str, window_height: Int) -> Bool {
  box = tab.bounding_box(target)
  box.y >= 0.0 and box.y + box.height <= F64(window_height)
}

test "the first Sunday, with a title to bestow, fits a phone" {
  tab = open_after(6)
  tab.resize(360, 740)
  expect not tab.overflows_horizontally(css("html"))
  tab.click("Pick up the house of cards")
  expect tab.is_visible("Name it House of Thrupp")
  expect not tab.overflows_horizontally(css("html"))
}

test "the second Sunday, with its full house, fits a phone" {
  tab = open_after(13)
  tab.resize(360, 740)
  expect not tab.overflows_horizontally(css("html"))
  tab.click("Pick up the cheese")
  expect tab.is_visible("Send to the Garden")
  expect not tab.overflows_horizontally(css("html"))
}

test "the controls are in view on a small laptop" {
  tab = open_after(2)
  tab.resize(1366, 660)
  tab.click(css("[data-figure=egg]"))
  controls = tab.bounding_box(css(".controls"))
  expect controls.y + controls.height <= 660.0
}

test "on a large phone held sideways, a short scroll brings in the controls" {
  tab = open_after(13)
  tab.resize(915, 412)
  scroll_down(tab, 300)
  expect is_wholly_in_view(tab, "Wait a step", 412)
}

test "on a laptop, the house and the tray are still in view at the foot of the page" {
  tab = open_after(13)
  scroll_down(tab, 5000)
  expect is_wholly_in_view(tab, css(".note:last-child"), 800)
  expect is_wholly_in_view(tab, css("#house"), 800) and is_wholly_in_view(tab, css(".tray"), 800)
}

// The house and the tray only just fit the windows that are 604 and 520 high.
const windows: List<(Int, Int)> = [
  (390, 844), (844, 390), (896, 300), (915, 412), (915, 604), (1024, 500), (1280, 520), (1366, 660),
  (2560, 1440),
]

fn bottom_of(tab: BrowserTab, selector: Str) -> F64 {
  box = tab.bounding_box(css(selector))
  box.y + box.height
}

test "in any window the tray follows the house, and where both fit beside the scrolls they stay" {
  set_time_limit(2m)
  (days_won, is_holding) = (each(0, 13), each(false, true))
  tab = open_after(days_won)
  if is_holding { pick_up(tab, "toast") }

  for (width, height) in windows {
    tab.resize(width, height)
    scroll_down(tab, -5000)
    (house, tray) = (tab.bounding_box(css("#house")), tab.bounding_box(css(".tray")))
    scroll_down(tab, (max(0.0, bottom_of(tab, "#house") - F64(height)) + tray.height).ceil() + 1.0)
    expect bottom_of(tab, ".controls") <= F64(height)

    is_beside_scrolls = tab.bounding_box(css(".scrolls")).x > house.x + house.width
    if is_beside_scrolls and house.height + tray.height <= F64(height) {
      resting = tab.bounding_box(css("#house"))
      scroll_down(tab, 5000)

      // The page scrolls by whole pixels, though its own height has a fraction.
      expect (tab.bounding_box(css("#house")).y - resting.y).abs() < 1.0
      expect resting.y >= 0.0 and bottom_of(tab, ".controls") <= F64(height)
    }
  }
}
