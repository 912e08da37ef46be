// The wreaths as the page shows them.
import test_tabs { BrowserTab, css, role, wait }
import ./cast { Figure }
import ./fortnights { other_days, save_after, winning_days }
import ./page_steps {
  is_drawn_in, knots, open_after, order, overwrite_save, pick_up, wait_steps, whereabouts_of,
}
import ./pointer_steps { press_figure }

with test_tabs

// What a screen reader hears of each wreath, in the order of the cast.
fn wreaths(tab: BrowserTab) -> List<Text> {
  Figure.all.flat_map(figure => {
    wreath = css("[data-wreath={figure.name}]")
    List.filled_by(tab.count(wreath), _ => tab.name_of(wreath))
  })
}

fn open_before_last_move(days_won: Int) -> BrowserTab {
  plan = winning_days[days_won]
  open_after(days_won, moves: plan[..plan.size - 1])
}

fn open_with_candle_out() -> BrowserTab {
  tab = open_after(3)
  tab.click("Cede the Nursery")
  wait(1s)
  wait_steps(tab, 2)
  tab.click("1 prophecy to go")
  tab
}

const for_candle = "A wreath for the candle, in the Nursery"

// Whether they're in that order from left to right, with their names on one line.
fn stand_side_by_side(tab: BrowserTab, selectors: List<Text>) -> Bool {
  boxes = selectors.map(selector => tab.bounding_box(css(selector)))
  names = selectors.map(selector => tab.bounding_box(css("{selector} text")))
  every i in 1..boxes.size {
    boxes[i - 1].x + boxes[i - 1].width <= boxes[i].x and names[i].y == names[0].y
  }
}

test "the help explains wreaths" {
  expect open_after(0)
    .has_text(css(".primer"), "cleared away until morning, and a wreath marks the spot.")
}

test "Monday's toast stays in the verdict's picture, and has a wreath beside Lord Thrupp" {
  tab = open_before_last_move(0)
  expect wreaths(tab) == [] and tab.count(css(".figure")) == 6
  wait_steps(tab, 1)
  expect tab.count(css("dialog .tableau .subject .butter")) == 1
  tab.press("escape")
  for _ in 0..2 {
    expect tab.texts(css(".figure")) == ["Lord T.", "Edmund", "Dowager", "cat", "goose"]
    expect wreaths(tab) == ["A wreath for the toast, in the Dining Room"]
    expect tab.texts(css(".wreath")) == ["toast"] and is_drawn_in(tab, ".wreath", "dining")
    expect whereabouts_of(tab, "lord") == "Lord Thrupp, in the Dining Room"
    expect stand_side_by_side(tab, ["[data-figure=lord]", ".wreath"])
    tab.reload()
  }
}

test "the candle is out of reach once it's blown out, until that's taken back" {
  tab = open_with_candle_out()
  expect wreaths(tab) == [for_candle] and knots(tab) == ["5", "8"]
  expect tab.count(css("[data-figure=candle]")) == 0
  expect tab.count(role(:img, for_candle)) == 1 and tab.count(role(:button, for_candle)) == 0

  tab.focus(css("[data-figure=lady]"))
  for figure in ["lady", "uncle", "heir", "souffle", "concertina", "duck"] {
    expect tab.is_focused(css("[data-figure={figure}]"))
    tab.press("tab")
  }

  expect tab.count(css("#house :focus")) == 0 and tab.count(css("#house [tabindex]")) == 6
  tab.resize(390, 800)
  expect tab.count(css(".cast .portrait")) == 6 and not tab.is_visible("Pick up the candle")

  tab.click("Take back")
  expect wreaths(tab) == [] and whereabouts_of(tab, "candle") == "The candle, on the Landing"
  expect tab.is_visible("Pick up the candle")
}

test "clicking a wreath, or dropping someone on it, sends them to its room" {
  set_time_limit(2m)
  (tab, is_dragged) = (open_with_candle_out(), each(false, true))
  if is_dragged {
    press_figure(tab, :mouse, "heir")
    tab.point_at(css(".wreath"), 20, 8)
  } else {
    pick_up(tab, "heir")
    tab.hover(css(".wreath"))
  }

  expect tab.texts(css(".ticker"))
    == ["That would make it grim in 9, harmless in 4. Fate would follow the gold thread."]
  if is_dragged { tab.pointer_up() } else { tab.click(css(".wreath")) }
  wait(1s)
  expect whereabouts_of(tab, "heir") == "Edmund, in the Nursery" and knots(tab) == ["9", "3"]

  wait_steps(tab, 3)
  expect tab.texts(css("dialog button")) == ["On to Friday"]
  tab.press("escape")
  expect wreaths(tab) == ["A wreath for the toy duck, in the Nursery", for_candle]
  tab.reload()  // Nothing is still sliding to its place after this.
  expect stand_side_by_side(tab, [
    "[data-figure=heir]", "[data-wreath=candle]", "[data-wreath=duck]",
  ])

  tab.click("Take back")
  expect wreaths(tab) == [for_candle]
  expect whereabouts_of(tab, "duck") == "The toy duck, in the Bathroom"
}

test "a grim mishap lays no wreath, and beginning the day again leaves none" {
  tab = open_with_candle_out()
  wait_steps(tab, 5)
  expect tab.texts(css("dialog h2")) == ["Fate has its way"]
  tab.press("escape")
  expect whereabouts_of(tab, "uncle") == "Uncle Horatio, in the Garden"
  expect wreaths(tab) == [for_candle]
  tab.click("Begin Thursday again")
  expect wreaths(tab) == []
}

test "one fire that ends two prophecies lays one wreath" {
  tab = open_before_last_move(5)
  order(tab, "egg", "Send to the Dining Room")
  expect tab.texts(css("dialog h2")) == ["Two prophecies at a stroke"]
  tab.press("escape")
  expect wreaths(tab) == ["A wreath for the plum pudding, in the Dining Room"]
}

test "the first Sunday's three wreaths are gone by the second Monday" {
  tab = open_after(6, moves: winning_days[6])
  expect wreaths(tab) == [
    "A wreath for the toast, in the Dining Room",
    "A wreath for the toy duck, in the Garden",
    "A wreath for the house of cards, in the Nursery",
  ]
  tab.click("On to the second week")
  expect wreaths(tab) == [] and knots(tab) == ["4", "7"]
  expect whereabouts_of(tab, "toast") == "The toast, in the Kitchen"
}

test "the cat and the cheese leave the Kitchen with two wreaths and no figure" {
  tab = open_after(9)
  order(tab, "cat", "Send to the Kitchen")
  order(tab, "cheese", "Poke holes in it, in the Nursery")
  tab.click("1 prophecy to go")
  expect wreaths(tab) == ["A wreath for the cat, in the Kitchen"] and knots(tab) == ["4", "5"]

  order(tab, "cheese", "Send to the Kitchen")
  wait_steps(tab, 1)
  expect tab.texts(css("dialog button")) == ["On to Thursday"]
  tab.press("escape")
  expect tab.texts(css("[data-room=kitchen] .wreath")) == ["cheese", "cat"]
  expect tab.count(css(`.figure[aria-label$="in the Kitchen"]`)) == 0
}

test "Wednesday's cat can still be sent to see the egg topped, and then has its wreath" {
  tab = open_after(2, moves: [
    :honor(:figure(:cat)), :send(:cat, :kitchen), :wait, :chore(:crown_egg), :send(:egg, :dining),
  ])
  expect tab.texts(css("[data-prophecy=feet_first] .stamp")) == ["Discharged"]
  expect wreaths(tab) == []
  order(tab, "cat", "Send to the Dining Room")
  wait_steps(tab, 1)
  expect tab.texts(css("dialog dd b")).last() == "the cat"
  tab.press("escape")
  expect wreaths(tab)
    == ["A wreath for the cat, in the Kitchen", "A wreath for the boiled egg, in the Dining Room"]
}

test "after every move of both fortnights, the house shows everyone who's at home just once" {
  set_time_limit(2m)
  (fortnight, days_won) = (each(winning_days, other_days), each(0..14))
  tab = open_after(days_won, fortnight: fortnight)
  at_home = tab.texts(css(".figure-name")).size
  for count in 1..=fortnight[days_won].size {
    moves = fortnight[days_won][..count]
    overwrite_save(tab, save_after(days_won, moves: moves, fortnight: fortnight))
    names = tab.texts(css(".figure .figure-name, .wreath .figure-name"))
    expect names.size == at_home and Set.of(names).size == at_home
    expect tab.count(css(".wreath")) <= tab.count(css(".stamp"))
  }

  expect tab.count(css(".wreath")) >= 1
}

// The cat is still drawn for a beat after the errand that brings on its mishap.
test "whatever is about to be cleared away can't be picked up while fate considers" {
  tab = open_after(9, moves: [:send(:cat, :kitchen)])
  pick_up(tab, "cheese")
  tab.click("Poke holes in it, in the Nursery")
  pick_up(tab, "cat")
  wait(1s)
  tab.click("1 prophecy to go")
  expect wreaths(tab) == ["A wreath for the cat, in the Kitchen"]
  expect tab.count(css(".hand, .room.open")) == 0
}

test "a press on something that's then cleared away doesn't go on to drag it" {
  tab = open_after(3, moves: winning_days[3][..2])
  press_figure(tab, :mouse, "candle")
  tab.press_in("Wait a step", "enter")
  tab.pointer_up()
  tab.press_in("1 prophecy to go", "enter")
  tab.press_in("Take back", "enter")
  tab.point_at(css("[data-figure=heir]"), 12, 20)
  expect tab.count(css("[data-figure=candle]")) == 1 and tab.count(css(".hand, .dragged")) == 0
}
