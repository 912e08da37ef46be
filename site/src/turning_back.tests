import test_tabs { css, open_tab, wait }
import ./page_steps { knots, open_after }

with test_tabs

test "returning to an earlier morning asks first, and takes later titles with it" {
  tab = open_after(3)
  expect tab.is_disabled("Replay Friday")
  tab.click("Replay Tuesday")
  tab.click("Cancel")
  expect tab.texts(css("[aria-current]")) == ["Thu"]
  tab.click("Chronicle")
  tab.click("Return to Tuesday morning")
  tab.click("Tear out the pages")
  expect tab.texts(css("[aria-current]")) == ["Tue"] and tab.count(css("dialog")) == 0
  expect tab.count(css("[data-mark=admiral]")) == 0 and knots(tab) == ["6"]
}

test "fate doesn't run on behind the question" {
  tab = open_tab("/")
  tab.click("Let fate run")
  tab.click("Replay Monday")
  wait(10s)
  tab.click("Cancel")
  expect knots(tab) == ["5"]
}

test "Escape declines the question, and leaves the chronicle open with the focus where it was" {
  tab = open_after(8)
  tab.click("Chronicle")
  tab.click("Return to last Wednesday morning")
  expect tab.texts(css("#question")) == ["Return to last Wednesday morning?"]
  tab.press("escape")
  expect tab.count(css("#question")) == 0 and tab.count(css(".book")) == 1
  expect tab.is_focused("Return to last Wednesday morning")
  expect tab.texts(css(".week, [aria-current]")) == ["Second week", "Tue"]
}
