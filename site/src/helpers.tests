// Steps that several files of page tests share.
import json
import test_tabs { BrowserTab, css, open_blank_tab, wait }
import ./day { Move }

// One winning way through each day of both weeks, with a duck for admiral and a cat for master.
pub const winning_days: List<List<Move>> = [
  [:chore(:toast_bread), :send(:toast, :dining), :send(:lord, :dining), :wait],
  [:honor(:figure(:duck)), :send(:heir, :bathroom), :wait, :wait, :wait],
  [
    :honor(:figure(:cat)), :wait, :send(:cat, :kitchen), :chore(:crown_egg), :send(:egg, :dining),
    :wait, :wait,
  ],
  [:honor(:room(:nursery)), :wait, :wait, :send(:heir, :nursery), :wait, :wait, :wait],
  [:send(:cat, :nursery), :wait, :wait, :wait, :chore(:peg_sock), :send(:cat, :garden), :wait],
  [
    :chore(:date_pudding), :send(:heir, :dining), :wait, :honor(:figure(:pudding)),
    :send(:egg, :dining),
  ],
  [
    :honor(:figure(:cards)), :wait, :wait, :wait, :send(:toast, :dining), :wait, :wait, :wait,
    :send(:duck, :garden), :wait, :wait,
  ],
  [:send(:pudding, :hall), :send(:cat, :hall), :send(:toast, :dining), :wait, :wait],
  [:send(:lord, :kitchen), :send(:cat, :kitchen), :wait, :send(:duck, :dining), :wait, :wait],
  [:send(:cat, :kitchen), :chore(:pierce_cheese), :send(:cheese, :kitchen), :wait],
  [:send(:toast, :nursery), :send(:duck, :attic), :send(:toast, :kitchen), :wait],
  [
    :send(:sock, :bathroom), :wait, :honor(:figure(:teapot)), :send(:teapot, :dining), :wait, :wait,
    :wait,
  ],
  [
    :wait, :send(:pudding, :kitchen), :chore(:crown_cheese), :send(:cheese, :dining),
    :send(:teapot, :dining), :wait,
  ],
  [
    :send(:teapot, :hall), :wait, :wait, :send(:cards, :dining), :wait, :send(:heir, :garden),
    :send(:toast, :garden), :wait, :wait, :wait, :wait,
  ],
]

// The same days, but it's Sir Hugo who sees the toast cut on Friday, and is left in mourning.
pub const hugos_days: List<List<Move>> = winning_days[..4] + [hugos_friday] + winning_days[5..]

const hugos_friday: List<Move> = [
  :send(:cat, :garden), :send(:toast, :nursery), :wait, :wait, :wait, :chore(:peg_sock),
  :send(:heir, :garden), :wait, :wait, :wait, :wait, :wait,
]

// Both weeks again, by other choices: a biscuit for admiral, and a goose for master.
pub const other_days: List<List<Move>> = [
  winning_days[0],
  [:honor(:figure(:biscuit)), :wait, :wait, :send(:biscuit, :dining), :wait],
  [
    :honor(:figure(:goose)), :wait, :send(:goose, :bathroom), :chore(:crown_egg),
    :send(:egg, :dining), :wait, :wait,
  ],
  [
    :honor(:room(:dining)), :chore(:sugar_souffle), :send(:souffle, :dining),
    :send(:biscuit, :dining), :wait, :wait,
  ],
  [:send(:goose, :nursery), :wait, :wait, :wait, :chore(:peg_sock), :send(:goose, :garden), :wait],
  winning_days[5],
  [
    :honor(:figure(:cards)), :wait, :wait, :wait, :wait, :wait, :send(:biscuit, :garden),
    :send(:egg, :garden), :wait,
  ],
  [:send(:toast, :dining), :send(:goose, :hall), :send(:heir, :garden), :wait, :wait, :wait],
  [:send(:lord, :kitchen), :send(:goose, :kitchen), :send(:biscuit, :kitchen), :wait, :wait],
  [:send(:goose, :attic), :chore(:snag_sock), :send(:sock, :attic), :wait],
  [:send(:toast, :dining), :send(:biscuit, :attic), :send(:toast, :kitchen), :wait],
  [:send(:sock, :bathroom), :wait, :honor(:figure(:jelly)), :send(:jelly, :nursery), :wait, :wait],
  [:send(:tortoise, :attic), :chore(:crown_cheese), :send(:cheese, :dining), :wait, :wait, :wait],
  [
    :send(:sock, :garden), :send(:heir, :garden), :wait, :wait, :wait, :send(:cards, :dining),
    :wait, :wait, :send(:toast, :garden), :wait, :wait, :wait, :wait,
  ],
]

// Opens the page with some days won, and some moves made on the next.
pub fn open_after(
  days_won: Int,
  moves: List<Move> = [],
  week: [List<Move>] = winning_days,
) -> BrowserTab {
  tab = open_blank_tab()
  tab.store(:local, "week", json.encode(week[..days_won] + [moves]))
  tab.visit("/")
  tab
}

// Opens the page on a phone, on the morning after some days have been won.
pub fn open_on_phone_after(days_won: Int) -> BrowserTab {
  tab = open_blank_tab()
  tab.add_touch_screen()
  tab.resize(390, 844)
  tab.store(:local, "week", json.encode(winning_days[..days_won] + [[]]))
  tab.visit("/")
  tab
}

pub fn pick_up(tab: BrowserTab, figure: Str) { tab.click(css("[data-figure={figure}]")) }

// Gives a figure an order, and waits for fate's answer to be shown.
pub fn order(tab: BrowserTab, figure: Str, button: Str) {
  pick_up(tab, figure)
  tab.click(button)
  wait(1s)
}

pub fn wait_steps(tab: BrowserTab, count: Int) {
  for _ in 0..count { tab.click("Wait a step") }
}

pub fn whereabouts_of(tab: BrowserTab, figure: Str) -> Text? {
  tab.attribute(css("[data-figure={figure}]"), "aria-label")
}

// The numbers on the knots of the red thread and the gold one.
pub fn knots(tab: BrowserTab) -> List<Text> { tab.texts(css(".knot text")) }

pub fn is_drawn_in(tab: BrowserTab, selector: Str, room: Str) -> Bool {
  inner = tab.bounding_box(css(selector))
  outer = tab.bounding_box(css(".room[data-room={room}] .wallpaper"))
  (x, y) = (inner.x + inner.width / 2.0, inner.y + inner.height / 2.0)
  outer.x < x < outer.x + outer.width and outer.y < y < outer.y + outer.height
}
