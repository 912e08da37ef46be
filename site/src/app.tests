import test_tabs { css, open_tab }

test "Monday opens with everyone in their rooms" with test_tabs {
  tab = open_tab("/")
  expect tab.texts(css(".figure-name")) == ["Lord T.", "Edmund", "Dowager", "bread", "cat", "goose"]
  expect tab.attribute(css("[data-figure=heir]"), "aria-label") == "Edmund, in the Nursery"
}
