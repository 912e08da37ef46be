import test_tabs { css, open_tab }
import ./page_steps { knots, open_after }

test "Monday opens with everyone in their rooms" with test_tabs {
  tab = open_tab("/")
  expect tab.texts(css(".figure-name")) == ["Lord T.", "Edmund", "Dowager", "bread", "cat", "goose"]
  expect tab.attribute(css("[data-figure=heir]"), "aria-label") == "Edmund, in the Nursery"
}

test "the thread and the scroll follow the grim reading as fate takes its steps" with test_tabs {
  tab = open_tab("/")
  expect tab.texts(css(".phrases dt"))
    == ["A golden one", "shall fall face down", "before the master of the house"]
  expect tab.texts(css(".suspects")) == ["Edmund", "Edmund, bread", "Lord T."]
  expect tab.texts(css(".grim.favored .event"))
    == ["Edmund pitches down the great stairs, in the Hall, before Lord Thrupp."]
  expect tab.attribute(css(".thread.grim"), "data-room") == "hall"
  expect tab.texts(css(".knot text")) == ["6"]
  expect tab.count(css("[data-from=heir] .pin")) == 2 and tab.count(css(".omen")) == 1

  tab.click("Wait a step")
  expect tab.attribute(css("[data-figure=heir]"), "aria-label") == "Edmund, on the Landing"
  expect tab.texts(css(".knot text")) == ["5"] and tab.texts(css(".grim .steps")) == ["5"]
  expect tab.count(css("[data-from=heir] .pin")) == 1
    and tab.count(css("[data-from=lord] .pin")) == 2
}

test "the margin lists all that you've made true, and nothing else" with test_tabs {
  expect open_tab("/").count(css(".bestowals li")) == 0
  expect open_after(5).texts(css(".bestowals li")) == [
    "The toast: Golden · Fallen",
    "The toy duck: Admiral",
    "The cat: Master of the House · Departed · In mourning",
    "The boiled egg: Crowned",
    "The Nursery: Foreign soil",
    "The sock: Last of the line",
  ]
}

test "pointing at a prophecy draws its own threads" with test_tabs {
  tab = open_after(6, moves: [:honor(:figure(:cards))])
  expect knots(tab) == ["5", "3"]
  tab.hover(css("[data-prophecy=admiral_buried] .pending"))
  expect knots(tab) == ["5", "9"]
  expect tab.attribute(css(".thread.grim"), "data-room") == "kitchen"
  expect tab.count(css(".thread.favored")) == 0
}

test "the busiest day fits a phone" with test_tabs {
  tab = open_after(6)
  tab.resize(360, 740)
  expect not tab.overflows_horizontally(css("html"))
  tab.click("Pick up the house of cards")
  expect tab.is_visible("Name it House of Thrupp")
  expect not tab.overflows_horizontally(css("html"))
}

test "so does the second week's" with test_tabs {
  tab = open_after(13)
  tab.resize(360, 740)
  expect not tab.overflows_horizontally(css("html"))
  tab.click("Pick up the cheese")
  expect tab.is_visible("Send to the Garden")
  expect not tab.overflows_horizontally(css("html"))
}

test "a saved week that can't be read starts afresh" with test_tabs {
  tab = open_after(0, moves: [:send(:cat, :attic)])
  tab.click("Go on from there")
  expect knots(tab) == ["6"] and tab.is_visible("4 errands left")
}

test "nothing that you click breaks the page" with test_tabs {
  set_time_limit(2m)
  open_after(each(0, 3, 6, 7, 13)).run_random_steps(60)
}

test "the sound stays off once it's muted" with test_tabs {
  tab = open_tab("/")
  tab.click("Mute")
  tab.reload()
  tab.click("Unmute")
  expect tab.is_visible("Mute")
}

test "the controls are in view on a small laptop" with test_tabs {
  tab = open_after(2)
  tab.resize(1366, 660)
  tab.click(css("[data-figure=egg]"))
  controls = tab.bounding_box(css(".controls"))
  expect controls.y + controls.height <= 660.0
}

test "when Sunday opens with two grim readings at 5, fate follows the one that's drawn"
    with test_tabs {
  tab = open_after(6)
  expect tab.texts(css(".grim .steps")) == ["5", "5", "6"]
  expect tab.count(css("[data-prophecy=ruin] .favored")) == 1
  for steps in reverse 1..=5 {
    expect tab.count(css(".reading.favored")) == 1
    expect tab.attribute(css(".thread.grim.favored"), "data-room") == "garden"
    expect tab.texts(css(".grim .knot text")) == ["{steps}"]
    tab.click("Wait a step")
  }

  expect tab.texts(css("dialog dd b"))
    == ["the cornerstone", "gives way, and the house follows", "the Garden", "the plum pudding"]
}
