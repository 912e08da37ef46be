// Steps that several files of page tests share.
import test_tabs { BrowserTab, css, open_blank_tab, wait }
import ./day { Move }
import ./fortnights { save_after, winning_days }

// Opens the page with some days won, and some moves made on the next.
pub fn open_after(
  days_won: Int,
  moves: List<Move> = [],
  fortnight: [List<Move>] = winning_days,
) -> BrowserTab {
  tab = open_blank_tab()
  tab.store(:local, "week", save_after(days_won, moves: moves, fortnight: fortnight))
  tab.visit("/")
  tab
}

// Opens the page on a phone, on the morning after some days have been won.
pub fn open_on_phone_after(days_won: Int) -> BrowserTab {
  tab = open_blank_tab()
  tab.add_touch_screen()
  tab.resize(390, 844)
  tab.store(:local, "week", save_after(days_won))
  tab.visit("/")
  tab
}

pub fn pick_up(tab: BrowserTab, figure: Str) { tab.click(css("[data-figure={figure}]")) }

// Gives a figure an order, and waits for fate's answer to be shown.
pub fn order(tab: BrowserTab, figure: Str, button: Str) {
  pick_up(tab, figure)
  tab.click(button)
  wait(1s)
}

pub fn wait_steps(tab: BrowserTab, count: Int) {
  for _ in 0..count { tab.click("Wait a step") }
}

pub fn whereabouts_of(tab: BrowserTab, figure: Str) -> Text? {
  tab.attribute(css("[data-figure={figure}]"), "aria-label")
}

// The numbers on the knots of the red thread and the gold one.
pub fn knots(tab: BrowserTab) -> List<Text> { tab.texts(css(".knot text")) }

pub fn is_drawn_in(tab: BrowserTab, selector: Str, room: Str) -> Bool {
  inner = tab.bounding_box(css(selector))
  outer = tab.bounding_box(css(".room[data-room={room}] .wallpaper"))
  (x, y) = (inner.x + inner.width / 2.0, inner.y + inner.height / 2.0)
  outer.x < x < outer.x + outer.width and outer.y < y < outer.y + outer.height
}
