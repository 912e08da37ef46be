// Steps that several files of page tests share.
import json
import test_tabs { BrowserTab, css, open_blank_tab, wait }
import ./day { Move }
import ./fortnights { save_after, winning_days }
import ./saga { Saga }

// Browsers hold saves under this name, so the tests spell it for themselves.
const save_key = "week"

// A phone has a touch screen, and is 390 pixels wide.
pub table Device | phone_height: Int? {
  laptop         | none
  phone          | 844
  short_phone    | 700
}

// Sounds need Chromium, so a muted page is quicker to test.
pub fn open_page(
  save: Str? = none,
  device: Device = :laptop,
  is_muted: Bool = false,
) -> BrowserTab {
  tab = open_blank_tab()
  if device.phone_height is some(height) {
    tab.add_touch_screen()
    tab.resize(390, height)
  }

  if save is some(text) { tab.store(:local, save_key, text) }
  if is_muted { tab.store(:local, "muted", "true") }
  tab.visit("/")
  tab
}

// Opens the page with some days won, and some moves made on the next.
pub fn open_after(
  days_won: Int,
  moves: List<Move> = [],
  fortnight: [List<Move>] = winning_days,
  device: Device = :laptop,
) -> BrowserTab {
  open_page(save: save_after(days_won, moves: moves, fortnight: fortnight), device: device)
}

pub fn save_in(tab: BrowserTab) -> Text? { tab.stored(:local, save_key) }

pub fn saga_in(tab: BrowserTab) -> Saga { json.decode<Saga>(save_in(tab) else "") }

// The page takes this for another tab's doing.
pub fn overwrite_save(tab: BrowserTab, save: Str?) { tab.store(:local, save_key, save) }

pub fn pick_up(tab: BrowserTab, figure: Str) { tab.click(css("[data-figure={figure}]")) }

// Gives a figure an order, and waits for fate's answer to be shown.
pub fn order(tab: BrowserTab, figure: Str, button: Str) {
  pick_up(tab, figure)
  tab.click(button)
  wait(1s)
}

pub fn wait_steps(tab: BrowserTab, count: Int) {
  for _ in 0..count { tab.click("Wait a step") }
}

pub fn whereabouts_of(tab: BrowserTab, figure: Str) -> Text? {
  tab.attribute(css("[data-figure={figure}]"), "aria-label")
}

// The numbers on the knots of the red thread and the gold one.
pub fn knots(tab: BrowserTab) -> List<Text> { tab.texts(css(".knot text")) }

pub fn is_drawn_in(tab: BrowserTab, selector: Str, room: Str) -> Bool {
  inner = tab.bounding_box(css(selector))
  outer = tab.bounding_box(css(".room[data-room={room}] .wallpaper"))
  (x, y) = (inner.x + inner.width / 2.0, inner.y + inner.height / 2.0)
  outer.x < x < outer.x + outer.width and outer.y < y < outer.y + outer.height
}
