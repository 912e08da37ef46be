// The house shows fate's own threads, except while you're pointing at a prophecy.
import test_tabs { BrowserTab, css, wait }
import ./helpers { knots, open_after, open_on_phone_after }

with test_tabs

fn second_scroll() -> Text { css(".scroll:nth-child(2) .pending") }

// Swipes down the page's margin until its top is in view.
fn swipe_to_the_top(tab: BrowserTab) {
  page = css(".game")
  while tab.bounding_box(page).y < 0.0 {
    top = -tab.bounding_box(page).y
    tab.finger_down(page, 1, top + 100.0)
    tab.finger_move(page, 1, top + 700.0)
    tab.finger_up()
  }
}

fn drag_by_finger(tab: BrowserTab, figure: Str, room: Str) {
  box = tab.bounding_box(css("[data-figure={figure}]"))
  tab.finger_down(css("[data-figure={figure}]"), box.width / 2.0, box.height / 2.0)
  tab.finger_move(css(".room[data-room={room}] .wallpaper"), 10, 10)
  tab.finger_up()
  wait(1s)
}

test "after a tap on a scroll, each drag shows fate's threads, until the scroll is tapped again" {
  tab = open_on_phone_after(13)
  expect knots(tab) == ["4", "5"]
  tab.tap(second_scroll())
  swipe_to_the_top(tab)
  expect knots(tab) == ["8", "5"]

  for (figure, room, red) in [("cards", "dining", 3), ("cat", "attic", 2), ("toast", "garden", 1)] {
    drag_by_finger(tab, figure, room)
    expect knots(tab) == ["{red}", "4"]
    expect tab.texts(css(".thread.grim.favored .numeral")) == ["I"]
  }

  tab.tap(second_scroll())
  expect knots(tab) == ["8", "5"]
}

test "a mouse that rests on a scroll shows its threads while fate runs" {
  tab = open_after(13)
  tab.click("Let fate run")
  tab.hover(second_scroll())
  wait(1s)
  expect knots(tab) == ["8", "5"]
  tab.hover(css(".dateline"))
  expect knots(tab) == ["2", "5"]
}
