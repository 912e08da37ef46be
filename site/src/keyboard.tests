// Where the page moves the focus by itself, the next key may have been meant for the last control.
import test_tabs { BrowserTab, css, wait }
import ./day { Move }
import ./fortnights { winning_days }
import ./page_steps { open_after, save_in }

with test_tabs

fn expect_spare_presses_to_change_nothing(tab: BrowserTab, key: Str) {
  save = save_in(tab)
  for _ in 0..3 { tab.press(key) }
  wait(1s)
  expect save_in(tab) == save
}

test "a verdict stays until it's answered, and Tab reaches its buttons" {
  set_time_limit(2m)
  (days_won, key, is_neglected) = (each(0..7), each("enter", "space"), each(false, true))
  plan = winning_days[days_won]
  moves: List<Move> = if is_neglected { [] } else { plan[..plan.size - 1] }
  tab = open_after(days_won, moves: moves)
  tab.focus("Wait a step")
  while tab.count(css("dialog")) == 0 { tab.press(key) }

  expect_spare_presses_to_change_nothing(tab, key)
  expect tab.count(css(".verdict")) == 1
  tab.press("tab")
  tab.press(key)
  expect tab.count(css(".verdict")) == 0
}

test "Nanny's advice is only followed once you go to her button" {
  (admiral, key) =
    (each(Move.honor(:figure(:duck)), :honor(:figure(:goose))), each("enter", "space"))
  tab = open_after(1, moves: [admiral])
  save = save_in(tab)
  tab.press_in("Ask Nanny", key)
  tab.press_in("But what exactly?", key)
  expect_spare_presses_to_change_nothing(tab, key)
  tab.press("tab")
  tab.press(key)
  expect save_in(tab) != save
}

test "once Nanny has had the only errand taken back, a spare press doesn't begin the day again" {
  key = each("enter", "space")
  tab = open_after(3, moves: [:wait, :send(:heir, :attic)])
  for button in ["Ask Nanny", "But what exactly?", "Take back an errand"] {
    tab.press_in(button, key)
  }

  expect_spare_presses_to_change_nothing(tab, key)
  expect tab.is_visible("Begin Thursday again")
}

test "spare key presses do nothing in the chronicle, or in the question about turning back" {
  (button, key) = (each("Chronicle", "Replay Monday"), each("enter", "space"))
  tab = open_after(2, moves: [:wait])
  tab.press_in(button, key)
  expect tab.count(css("dialog")) == 1
  expect_spare_presses_to_change_nothing(tab, key)
}

test "pages can be torn out by keyboard alone, and the focus then goes back to where it was" {
  tab = open_after(3)
  tab.press_in("Chronicle", "enter")
  tab.press_in("Return to Tuesday morning", "enter")
  tab.press("tab")
  tab.press("enter")
  expect tab.texts(css("[aria-current]")) == ["Tue"] and tab.is_focused("Chronicle")
}
