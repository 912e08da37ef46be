// Two taps on one spot never cost an errand, whatever the first has put under the second.
import test_tabs { BrowserTab, css, wait }
import ./fortnights { save_after }
import ./page_steps { open_after, overwrite_save, saga_in, save_in }
import ./pointer_steps { Pointer, let_go, press_at }

with test_tabs

// Taps or clicks a point of the window, which has to be on the target.
fn tap_at(tab: BrowserTab, pointer: Pointer, target: Str, x: F64, y: F64, held_for: Duration = 0s) {
  box = tab.bounding_box(target)
  press_at(tab, pointer, target, x - box.x, y - box.y)
  wait(held_for)
  let_go(tab, pointer)
}

test "two taps on Return don't tear out the fortnight, but one that comes after reading does" {
  set_time_limit(2m)
  (pointer, gap) = (each(Pointer.all), each(100ms, 350ms, 500ms, 900ms))
  (ask, agree) = ("Return to last Monday morning", "Tear out the pages")
  tab = open_after(13, device: :phone)
  tab.set_frame_rate(4)
  save = save_in(tab)
  tab.click("Chronicle")
  tab.scroll_by(css("dialog"), 0, tab.bounding_box(ask).y + 10.0 - 470.0)

  tap_at(tab, pointer, ask, 280, 470)
  wait(gap)
  tap_at(tab, pointer, agree, 280, 470)
  expect save_in(tab) == save
  expect tab.texts(css(".week, [aria-current]")) == ["Second week", "Sun"]

  tab.click("Cancel")
  tap_at(tab, pointer, ask, 280, 470)
  wait(2s)
  tap_at(tab, pointer, agree, 280, 470)
  expect save_in(tab) == "[[]]"
  expect tab.texts(css(".week, [aria-current]")) == ["First week", "Mon"]
}

// Each first button brings up a second with these words, which tears out at least the second
// Sunday.
table Way      | first: Str                      | words: Str {
  to_last_week | "Return to last Monday morning" | "Tear out the pages"
  to_this_week | "Return to Thursday morning"    | "Tear out the pages"
  by_a_doom    | "Wait a step"                   | "Begin Sunday again"
}

fn Way.second(self) -> Text { css("dialog button", text: @words) }

// Leaves the page where it is, with the first button ready to be pressed.
fn prepare(tab: BrowserTab, way: Way) {
  overwrite_save(tab, save_after(13, moves: [:wait, :wait, :wait]))
  if way != :by_a_doom and tab.count(css(".book")) == 0 { tab.click("Chronicle") }
}

// Scrolls the first button to where the second will appear, and returns a point that's on both.
fn line_up(tab: BrowserTab, way: Way) -> (F64, F64) {
  prepare(tab, way)
  tab.press_in(way.first, "enter")
  second = tab.bounding_box(way.second())
  tab.press("escape")
  prepare(tab, way)

  first = tab.bounding_box(way.first)
  y = second.y + second.height / 2.0
  tab.scroll_by(way.first, 0, first.y + first.height / 2.0 - y)
  expect tab.bounding_box(way.first).overlaps(second)
  ((max(first.x, second.x) + min(first.x + first.width, second.x + second.width)) / 2.0, y)
}

// A second tap may come late, stray a little or linger.
table Echo | gap: Duration | stray: F64 | held_for: Duration {
  quick    | 200ms         | 0.0        | 0s
  late     | 990ms         | 0.0        | 200ms
  astray   | 600ms         | 12.0       | 0s
}

test "no double tap tears out a day, and a single tap or a key still does" {
  set_time_limit(2m)
  (way, pointer, echo) = (each(Way.all), each(Pointer.all), each(Echo.all))
  tab = open_after(13, device: :phone)
  tab.set_frame_rate(4)
  (x, y) = line_up(tab, way)

  tap_at(tab, pointer, way.first, x, y)
  save = save_in(tab)
  wait(echo.gap)
  tap_at(tab, pointer, way.second(), x + echo.stray, y - echo.stray, held_for: echo.held_for)
  expect save_in(tab) == save and not saga_in(tab).today.turns.is_empty()

  if echo == :quick {
    tab.press_in(way.second(), "enter")
  } else {
    wait(1100ms)
    tap_at(tab, pointer, way.second(), x, y)
  }

  expect saga_in(tab).today.turns.is_empty()
}

test "Nanny's own Begin again takes a second tap, since there's no errand to lose" {
  (ask, begin) = ("But what exactly?", "Begin Thursday again")
  tab = open_after(3, moves: [:wait], device: :phone)
  tab.click("Ask Nanny")
  wait(2s)
  box = tab.bounding_box(ask)
  (x, y) = (box.x + box.width / 2.0, box.y + box.height / 2.0)

  pointer = each(Pointer.all)
  tap_at(tab, pointer, ask, x, y)
  wait(600ms)
  tap_at(tab, pointer, begin, x, y)
  expect save_in(tab) == save_after(3)
}
