import test_tabs { css, open_tab }
import ./page_steps { open_after }

with test_tabs

test "the margin lists all that you've made true, and nothing else" {
  expect open_tab("/").count(css(".bestowals li")) == 0
  expect open_after(5).texts(css(".bestowals li")) == [
    "The toast: Golden · Fallen",
    "The toy duck: Admiral",
    "The cat: Master of the House · Departed · In mourning",
    "The boiled egg: Crowned",
    "The Nursery: Foreign soil",
    "The sock: Last of the line",
  ]
}

test "the help is open on the two Mondays, and closed on every other morning" {
  days_won = each(0..14)
  tab = open_after(days_won)
  expect tab.texts(css("details.note summary")) == ["How fate works"]
  expect tab.count(css("details.note[open]")) == if days_won is 0 | 7 { 1 } else { 0 }
}
