// Prophecies that must go unseen, beginning with the second Monday's.
import test_tabs { BrowserTab, css }
import ./cast { Figure }
import ./fortnights { other_days, save_after, winning_days }
import ./page_steps { knots, open_after, order, pick_up, save_in, wait_steps, whereabouts_of }

with test_tabs

fn marked(tab: BrowserTab, thread: Str) -> List<Figure> {
  Figure.all.filter(
    figure => tab.count(css(".onlookers{thread} [data-onlooker={figure.name}]")) == 1
  )
}

fn alibis(tab: BrowserTab) -> List<Text> { tab.texts(css("dialog dd:last-child > *")) }

const all_in_the_hall: List<Text> = [
  "Lord Thrupp", "in the Hall", "the cat", "in the Hall", "the plum pudding", "in the Hall",
]

test "the second Monday begins with three masters in the Dining Room" {
  tab = open_after(7)
  expect tab.attribute(css(".scroll"), "aria-label")
    == "A golden one shall fall face down unseen by the master of the house."
  expect tab.count(css(".figure")) == 6
  expect ["heir", "toast", "lord", "cat", "goose", "pudding"].filter_map(
    figure => whereabouts_of(tab, figure)
  )
    == [
      "Edmund, in the Nursery", "The toast, in the Kitchen", "Lord Thrupp, in the Dining Room",
      "The cat, in the Dining Room", "The goose, in the Dining Room",
      "The plum pudding, in the Dining Room",
    ]
  expect tab.is_visible("4 errands left") and tab.count(css(".honor, .numeral")) == 0
  expect knots(tab) == ["4", "7"]
  expect tab.texts(css(".suspects")) == ["Edmund, toast", "Edmund, toast", "Lord T., cat, pudding"]
  expect tab.texts(css(".reading:not(.grim) small"))
    == ["2 doors for the toast + 3 onlookers + 1 omen + the deed"]
  expect marked(tab, ":not(.grim)") == [:lord, :cat, :pudding] and marked(tab, ".grim") == []
  expect tab.has_text(css(".primer"), "Nobody who mustn't see it can be its witness.")

  for figure in ["heir", "toast", "lord", "cat", "goose", "pudding"] {
    pick_up(tab, figure)
    expect tab.count(css(".orders .rooms")) == if figure == "lord" { 0 } else { 1 }
    expect tab.count(css(".orders .primary")) == 0
  }
}

test "after a first week with the goose as Master, it's marked in the cat's place" {
  tab = open_after(7, fortnight: other_days)
  expect knots(tab) == ["4", "7"] and marked(tab, "") == [:lord, :goose, :pudding]
}

test "the toast falls once the masters have gone, and the match says where they were" {
  tab = open_after(7)
  order(tab, "pudding", "Send to the Hall")
  expect knots(tab) == ["4", "6"]
  expect marked(tab, ".grim") == [:pudding] and marked(tab, ":not(.grim)") == [:lord, :cat]
  order(tab, "cat", "Send to the Hall")
  expect knots(tab) == ["4", "5"] and whereabouts_of(tab, "heir") == "Edmund, in the Hall"
  order(tab, "toast", "Send to the Dining Room")
  expect knots(tab) == ["5", "2"]
  expect tab.texts(css(".ticker")) == ["Fate shows Lord Thrupp out to the Hall."]

  wait_steps(tab, 2)
  expect tab.texts(css("dialog h2")) == ["The prophecy is discharged"]
  expect whereabouts_of(tab, "goose") == "The goose, in the Dining Room"
  expect tab.texts(css(".errands .count")) == ["1 errand left"]
  expect tab.texts(css("dialog dt"))[2] == "unseen by the master of the house"
  expect alibis(tab) == all_in_the_hall
  expect tab.texts(css("dialog dd small"))[0] == "you had it toasted last Monday"
}

test "Edmund falls once fate has shown the masters out of the Hall" {
  tab = open_after(7, moves: winning_days[7][..2])
  wait_steps(tab, 1)
  expect tab.texts(css(".ticker")) == ["Fate shows the cat out to the Kitchen."]
  expect knots(tab) == ["3", "5"]
  wait_steps(tab, 1)
  expect whereabouts_of(tab, "pudding") == "The plum pudding, in the Kitchen"
  wait_steps(tab, 2)
  expect tab.texts(css("dialog h2")) == ["Fate has its way"]
  expect alibis(tab) == [
    "Lord Thrupp", "in the Dining Room", "the cat", "in the Kitchen", "the plum pudding",
    "in the Kitchen",
  ]

  tab.click(css("dialog button", text: "Begin Monday again"))
  expect knots(tab) == ["4", "7"]
  expect save_in(tab) == save_after(7)
}

test "a master who comes back at the last moment holds up the deed, and the omen stays seen" {
  tab = open_after(7, moves: winning_days[7][..4])
  expect knots(tab) == ["5", "1"]
  order(tab, "cat", "Send to the Dining Room")
  expect tab.count(css("dialog")) == 0 and knots(tab) == ["5", "1"]
  expect tab.texts(css(".ticker")) == ["Fate shows the cat out to the Hall."]
  wait_steps(tab, 1)
  expect tab.texts(css("dialog h2")) == ["The prophecy is discharged"]
  expect tab.texts(css(".errands .count")) == ["0 errands left"]
}

test "the goose is no master, so it holds up nothing" {
  tab = open_after(7)
  order(tab, "goose", "Send to the Hall")
  expect knots(tab) == ["3", "7"]
  tab.reload()
  expect knots(tab) == ["3", "7"] and whereabouts_of(tab, "goose") == "The goose, in the Hall"
  tab.click("Take back")
  expect knots(tab) == ["4", "7"]
  expect save_in(tab) == save_after(7)
}

test "on a later day, the chronicle still has the masters where they were on Monday" {
  tab = open_after(8, moves: winning_days[8])
  tab.click("Chronicle")
  tab.click(css(".book section:nth-of-type(8) summary"))
  expect tab.texts(css(".book section:nth-of-type(8) dd:last-child > *")) == all_in_the_hall
}

test "the pudding is a master and the eldest, so on Tuesday it's an onlooker and no witness" {
  tab = open_after(8, moves: [:send(:pudding, :dining)])
  expect tab.attribute(css(".scroll"), "aria-label")
    == "An admiral shall be dashed upon the rocks before the master of the house unseen by the eldest."
  expect tab.texts(css(".reading:not(.grim) .event"))
    == ["The toy duck is dropped in the ice bucket, in the Dining Room, before Lord Thrupp."]
  expect tab.texts(css(".reading:not(.grim) small"))
    == ["3 doors for the toy duck + 1 door for Lord Thrupp + 2 onlookers + 1 omen + the deed"]
  expect marked(tab, ":not(.grim)") == [:dowager, :pudding]
}

test "Uncle Horatio is an admiral, but the match of his own mishap doesn't list him" {
  tab = open_after(10)
  wait_steps(tab, 1)
  order(tab, "heir", "Send to the Nursery")
  expect knots(tab)[0] == "2" and marked(tab, ".grim") == []
  wait_steps(tab, 2)
  expect tab.texts(css("dialog dt"))[2] == "unseen by an admiral"
  expect alibis(tab) == ["the toy duck", "in the Kitchen"]
}
