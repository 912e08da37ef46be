// The page as a whole. A rule that has a file of its own is tested there.
import test_tabs { css, open_tab }
import ./page_steps { knots, open_after, order }

with test_tabs

test "Monday opens with everyone in their rooms" {
  tab = open_tab("/")
  expect tab.texts(css(".figure-name")) == ["Lord T.", "Edmund", "Dowager", "bread", "cat", "goose"]
  expect tab.attribute(css("[data-figure=heir]"), "aria-label") == "Edmund, in the Nursery"
}

test "the thread and the scroll follow the grim reading as fate takes its steps" {
  tab = open_tab("/")
  expect tab.texts(css(".phrases dt"))
    == ["A golden one", "shall fall face down", "before the master of the house"]
  expect tab.texts(css(".suspects")) == ["Edmund", "Edmund, bread", "Lord T."]
  expect tab.texts(css(".grim.favored .event"))
    == ["Edmund pitches down the great stairs, in the Hall, before Lord Thrupp."]
  expect tab.attribute(css(".thread.grim"), "data-room") == "hall"
  expect tab.texts(css(".knot text")) == ["6"]
  expect tab.count(css("[data-from=heir] .pin")) == 2 and tab.count(css(".omen")) == 1

  tab.click("Wait a step")
  expect tab.attribute(css("[data-figure=heir]"), "aria-label") == "Edmund, on the Landing"
  expect tab.texts(css(".knot text")) == ["5"] and tab.texts(css(".grim .steps")) == ["5"]
  expect tab.count(css("[data-from=heir] .pin")) == 1
    and tab.count(css("[data-from=lord] .pin")) == 2
}

test "README.md's example wins the first Monday" {
  tab = open_tab("/")
  dining_room = css(".rooms button", text: "Dining Room")
  expect knots(tab) == ["6"]
  order(tab, "toast", "Have it toasted, in the Kitchen")
  expect knots(tab) == ["5", "7"]
  order(tab, "toast", dining_room)
  expect knots(tab) == ["4", "5"]
  order(tab, "lord", dining_room)
  expect knots(tab) == ["3", "1"]
  tab.click("Wait a step")
  expect tab.texts(css("dialog h2")) == ["The prophecy is discharged"]
  tab.click(css("dialog button", text: "On to Tuesday"))
  expect tab.texts(css("[aria-current]")) == ["Tue"]
}

test "nothing that you click breaks the page" {
  set_time_limit(2m)
  open_after(each(0, 3, 6, 7, 13)).run_random_steps(60)
}
