import test_tabs { BrowserTab, css, open_tab }

fn is_drawn_in(tab: BrowserTab, selector: Str, room: Str) -> Bool {
  inner = tab.bounding_box(css(selector))
  outer = tab.bounding_box(css(".room[data-room={room}] .wallpaper"))
  (x, y) = (inner.x + inner.width / 2.0, inner.y + inner.height / 2.0)
  outer.x < x < outer.x + outer.width and outer.y < y < outer.y + outer.height
}

test "figures and knots are drawn in the rooms that they're said to be in" with test_tabs {
  tab = open_tab("/")
  expect is_drawn_in(tab, "[data-figure=heir]", "nursery")
  expect is_drawn_in(tab, "[data-figure=lord]", "bathroom")
  expect is_drawn_in(tab, "[data-figure=goose]", "garden")
  expect is_drawn_in(tab, ".grim .wax", "hall")
  expect not is_drawn_in(tab, "[data-figure=heir]", "landing")
}
