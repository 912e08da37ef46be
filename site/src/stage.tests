import random
import test_tabs { css, open_tab }
import ./fortnights { saga_after }
import ./page_steps { is_drawn_in, open_after }
import ./samples { likely_move }

test "figures and knots are drawn in the rooms that they're said to be in" with test_tabs {
  tab = open_tab("/")
  expect is_drawn_in(tab, "[data-figure=heir]", "nursery")
  expect is_drawn_in(tab, "[data-figure=lord]", "bathroom")
  expect is_drawn_in(tab, "[data-figure=goose]", "garden")
  expect is_drawn_in(tab, ".grim .wax", "hall")
  expect not is_drawn_in(tab, "[data-figure=heir]", "landing")
}

test "when the first Sunday opens with two grim readings at 5, fate follows the one that's drawn"
    with test_tabs {
  tab = open_after(6)
  expect tab.texts(css(".grim .steps")) == ["5", "5", "6"]
  expect tab.count(css("[data-prophecy=ruin] .favored")) == 1
  for steps in reverse 1..=5 {
    expect tab.count(css(".reading.favored")) == 1
    expect tab.attribute(css(".thread.grim.favored"), "data-room") == "garden"
    expect tab.texts(css(".grim .knot text")) == ["{steps}"]
    tab.click("Wait a step")
  }

  expect tab.texts(css("dialog dd b"))
    == ["the cornerstone", "gives way, and the house follows", "the Garden", "the plum pudding"]
}

test "whatever has been played, the favored thread shows the event that waiting brings"
    with test_tabs {
  set_time_limit(2m)
  (days_won, seed) = (each(0..14), each(0..3))
  var saga = saga_after(days_won), rng = random.new(u64(seed))

  // A day of the second week can be over in three moves.
  for _ in 0..if days_won < 7 { 3 } else { 2 } {
    _ = saga.play(likely_move(saga.today.day, edit rng))
  }

  tab = open_after(days_won, moves: saga.today.moves())

  // What comes to pass is found by waiting, and not by asking which reading is favored.
  var steps = 0, reached = copy saga.today.day
  while reached.matches == saga.today.day.matches {
    expect reached.play(:wait) is not none
    steps += 1
  }

  found = reached.matches[saga.today.day.matches.size]
  mishap = found.event.mishap
  for left in reverse 1..=steps {
    expect tab.texts(css(".thread.favored .knot text")) == ["{left}"]
    expect tab.attribute(css(".thread.favored"), "data-room") == mishap.room.name
    expect tab.count(css(".thread.favored.grim")) == if mishap.is_grim { 1 } else { 0 }
    expect tab.attribute(css(".thread.favored .strand:not(.witness)"), "data-from")
      == mishap.subject.name
    expect tab.count(css(".thread.favored .witness"))
      == if found.event.witness is none { 0 } else { 1 }
    if found.event.witness is some(witness) {
      expect tab.attribute(css(".thread.favored .witness"), "data-from") == witness.name
    }

    expect tab.texts(css("[data-prophecy={found.prophecy.name}] .favored .steps")) == ["{left}"]
    tab.click("Wait a step")
  }

  expect tab.attribute(css("dialog .tableau"), "data-subject") == mishap.subject.name
  expect tab.count(css("[data-prophecy={found.prophecy.name}] .stamp")) == 1
}
