// The numerals that say which prophecy a thread belongs to.
import test_tabs { BrowserTab, css, wait }
import ./fortnights { hugos_days, winning_days }
import ./page_steps { knots, open_after }

with test_tabs

fn on_scrolls(tab: BrowserTab) -> List<Text> { tab.texts(css(".scroll .numeral")) }

// The numerals of the red thread and the gold one.
fn on_threads(tab: BrowserTab) -> List<Text> { tab.texts(css(".thread .numeral")) }

test "on the first Sunday the red 5 is the first prophecy's, and the gold 6 the third's" {
  tab = open_after(6)
  expect on_scrolls(tab) == ["I", "II", "III"]
  expect knots(tab) == ["5", "6"] and on_threads(tab) == ["I", "III"]
  tab.hover(css(".scroll:nth-child(2) .pending"))
  expect knots(tab) == ["5", "9"] and on_threads(tab) == ["II", "II"]
}

test "a day with one prophecy has no numerals" {
  days_won = each(0, 1, 7, 8)
  tab = open_after(days_won, moves: winning_days[days_won][..1])
  expect knots(tab).size == 2 and tab.count(css(".numeral")) == 0
}

test "on a phone, the prophecies above the house are numbered as their scrolls are" {
  tab = open_after(6, moves: winning_days[6][..each(0, 4)])
  tab.resize(390, 800)
  expect tab.texts(css(".recital .numeral")) == ["I", "II", "III"]
  for place in 1..=3 {
    expect tab.texts(css(".recital:nth-child({place}) q"))
      == [tab.attribute(css(".scroll:nth-child({place})"), "aria-label") else "no scroll"]
  }

  house = tab.bounding_box(css("#house"))
  expect tab.bounding_boxes(css(".recital .numeral")).count(box => 0.0 < box.y < house.y) == 3
}

test "a scroll keeps its numeral all day, and the favored thread has the favored scroll's" {
  set_time_limit(2m)
  days_won = each(2, 3, 4, 5, 6, 9, 13)
  plan = winning_days[days_won]
  played = each(0..=plan.size)
  tab = open_after(days_won, moves: plan[..played])
  numerals: List<Text> = if days_won is 6 | 13 { ["I", "II", "III"] } else { ["I", "II"] }
  expect on_scrolls(tab) == numerals
  expect on_threads(tab).size == knots(tab).size
  expect tab.texts(css(".thread.favored .numeral"))
    == tab.texts(css(".scroll:has(.favored) .numeral"))
}

fn expect_numerals_to_hide_nothing(tab: BrowserTab) {
  wait(1s)
  numerals = tab.bounding_boxes(css(".thread .numeral rect"))
  expect not numerals.is_empty()
  for other in tab.bounding_boxes(css("#house :is(.omen, .sprite, .knot text)")) {
    expect not numerals.any(numeral => numeral.overlaps(other))
  }
}

test "a numeral hides no omen, figure or count, whichever prophecy is pointed at" {
  set_time_limit(2m)
  days_won = each(2, 3, 4, 5, 6, 9, 10, 11, 12, 13)
  fortnight = if days_won < 7 { hugos_days } else { winning_days }
  tab = open_after(days_won, moves: fortnight[days_won][..1], fortnight: fortnight)
  tab.set_reduced_motion(true)
  expect_numerals_to_hide_nothing(tab)
  for place in 1..=on_scrolls(tab).size {
    tab.hover(css(".scroll:nth-child({place}) .pending"))
    expect_numerals_to_hide_nothing(tab)
  }
}

// The Attic has the lowest ceiling, and nobody is taller than Lady Thrupp.
test "the tallest figure could stand beneath a numeral in the Attic" {
  tab = open_after(3, moves: [:honor(:room(:attic)), :chore(:flour_concertina)])
  tab.set_reduced_motion(true)
  tab.hover(css(".scroll:first-child .pending"))
  wait(1s)
  numeral = tab.bounding_box(css(".thread[data-room=attic] .numeral rect"))
  floor = tab.bounding_box(css(".room[data-room=attic] .boards"))
  lady = tab.bounding_box(css("[data-figure=lady] .sprite"))
  expect numeral.y + numeral.height < floor.y - lady.height
}
