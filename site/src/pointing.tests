// The house shows fate's own threads, except while you're pointing at a prophecy.
import test_tabs { BrowserTab, css, wait }
import ./fortnights { winning_days }
import ./house { Room }
import ./page_steps { knots, open_after, saga_in }
import ./pointer_steps { drag_to, lift }

with test_tabs

fn second_scroll() -> Text { css(".scroll:nth-child(2) .pending") }

// Swipes down the page's margin until its top is in view.
fn swipe_to_the_top(tab: BrowserTab) {
  page = css(".game")
  while tab.bounding_box(page).y < 0.0 {
    top = -tab.bounding_box(page).y
    tab.finger_down(page, 1, top + 100.0)
    tab.finger_move(page, 1, top + 700.0)
    tab.finger_up()
  }
}

test "pointing at a prophecy draws its own threads" {
  tab = open_after(6, moves: [:honor(:figure(:cards))])
  expect knots(tab) == ["5", "3"]
  tab.hover(css("[data-prophecy=admiral_buried] .pending"))
  expect knots(tab) == ["5", "9"]
  expect tab.attribute(css(".thread.grim"), "data-room") == "kitchen"
  expect tab.count(css(".thread.favored")) == 0
}

test "after a tap on a scroll, each drag shows fate's threads, until the scroll is tapped again" {
  tab = open_after(13, device: :phone)
  expect knots(tab) == ["4", "5"]
  tab.tap(second_scroll())
  swipe_to_the_top(tab)
  expect knots(tab) == ["8", "5"]

  drags = [("cards", Room.dining, 3), ("cat", :attic, 2), ("toast", :garden, 1)]
  for (figure, room, red) in drags {
    drag_to(tab, :finger, figure, room)
    wait(1s)
    expect knots(tab) == ["{red}", "4"]
    expect tab.texts(css(".thread.grim.favored .numeral")) == ["I"]
  }

  tab.tap(second_scroll())
  expect knots(tab) == ["8", "5"]
}

test "a mouse that rests on a scroll shows its threads while fate runs" {
  tab = open_after(13)
  tab.click("Let fate run")
  tab.hover(second_scroll())
  wait(1s)
  expect knots(tab) == ["8", "5"]
  tab.hover(css(".dateline"))
  expect knots(tab) == ["2", "5"]
}

test "a swipe that starts on one scroll doesn't undo a tap on another" {
  tab = open_after(13, device: :phone)
  tab.tap(second_scroll())
  first = css(".scroll:first-child .pending")
  bottom = tab.bounding_box(first).height - 10.0
  tab.finger_down(first, 100, bottom)
  tab.finger_move(first, 100, bottom + 200.0)
  tab.finger_up()
  expect knots(tab) == ["8", "5"]
}

type Pointing = tap | tab_key | mouse
type Play = pick_up | lift | drag | drag_to_a_verdict | wait | let_fate_run | take_back

fn point_at_third_scroll(tab: BrowserTab, pointing: Pointing) {
  scroll = css(".scroll:nth-child(3) .pending")
  match pointing {
    :tap => tab.tap(scroll)
    :tab_key => tab.press_in("How fate works", "shift+tab")
    :mouse => {
      tab.point_at(scroll, 20, 20)
      tab.point_at(scroll, 40, 20)
    }
  }
}

// These leave the mouse where it is.
fn play(tab: BrowserTab, how: Play) {
  match how {
    :pick_up => tab.press_in(css("[data-figure=sock]"), "enter")
    :lift => lift(tab, :finger, "sock", :kitchen)
    :drag | :drag_to_a_verdict => {
      drag_to(tab, :finger, "sock", :kitchen)
      wait(1s)
    }
    :wait => tab.press_in("Wait a step", "enter")
    :let_fate_run => tab.press_in("Let fate run", "enter")
    :take_back => tab.press_in("Take back", "enter")
  }
}

fn expect_fates_own_threads(tab: BrowserTab) {
  household = saga_in(tab).today.day.household
  favored = household.favored() else panic("the day isn't over")
  expect knots(tab) == household.rivals(none).map(reading => "{household.steps(reading)}")
  expect tab.texts(css(".thread.favored .knot text")) == ["{household.steps(favored)}"]
  expect tab.attribute(css(".thread.favored"), "data-room") == favored.event.mishap.room.name
}

test "however you pointed and however you play, fate's threads are back until you point afresh" {
  set_time_limit(2m)
  (pointing, how) = (each(Pointing.all), each(Play.all))
  tab = open_after(13, moves: winning_days[13][..if how == :drag_to_a_verdict { 2 } else { 1 }])
  tab.resize(1280, 1200)
  tab.set_frame_rate(4)
  point_at_third_scroll(tab, pointing)
  expect tab.texts(css(".thread .numeral")) == ["III", "III"]

  play(tab, how)

  // A verdict takes the focus and the mouse, and gives them back when it goes. A mouse that then
  // comes to be on a scroll is pointing at it afresh, so this one is moved away.
  if how == :drag_to_a_verdict {
    tab.hover(css(".verdict h2"))
    tab.press("escape")
  }

  expect_fates_own_threads(tab)
  if how == :lift { tab.cancel_touch() }
  point_at_third_scroll(tab, pointing)
  expect tab.texts(css(".thread .numeral")) == ["III", "III"]
}
