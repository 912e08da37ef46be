import test_tabs { css }
import ./helpers { open_after }

with test_tabs

test "one move on Sunday that can't be played again doesn't cost the six days before it" {
  tab = open_after(6, moves: [:honor(:figure(:cards)), :send(:uncle, :attic)])
  expect tab.texts(css("dialog h2")) == ["Some pages are spoiled"]
  tab.click("Go on from there")
  expect tab.texts(css("[aria-current]")) == ["Sun"] and tab.is_visible("5 errands left")
}
