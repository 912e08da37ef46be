import test_tabs { css, open_tab, wait }
import ./page_steps { knots, open_after, order, pick_up, whereabouts_of }

with test_tabs

test "toasting the bread offers a gold thread, which fate follows once it's the shorter" {
  tab = open_tab("/")
  order(tab, "toast", "Have it toasted, in the Kitchen")
  expect knots(tab) == ["5", "7"]
  expect tab.texts(css(".suspects"))[0] == "Edmund, toast"
  expect tab.texts(css(".ticker")) == ["Fate draws Edmund to the Landing."]

  // This makes it five steps each, and the tie goes to the grim reading.
  order(tab, "toast", "Send to the Dining Room")
  expect knots(tab) == ["4", "5"] and tab.count(css(".thread.grim.favored")) == 1

  order(tab, "lord", "Send to the Dining Room")
  expect knots(tab) == ["3", "1"] and tab.count(css(".thread.grim.favored")) == 0
  expect tab.texts(css(".favored .event"))
    == ["The toast slides off the table, butter side down, in the Dining Room, before Lord Thrupp."]
  expect tab.texts(css(".errands .count")) == ["1 errand left"]
}

test "your move is shown first, and then fate's" {
  tab = open_tab("/")
  pick_up(tab, "heir")
  tab.click(css(".room[data-room=garden]"))
  expect whereabouts_of(tab, "heir") == "Edmund, in the Garden"
  wait(1s)
  expect whereabouts_of(tab, "heir") == "Edmund, in the Dining Room"
}

test "a move is forecast before it's made" {
  tab = open_after(0, moves: [:chore(:toast_bread)])
  pick_up(tab, "toast")
  tab.hover("Send to the Dining Room")
  expect tab.texts(css(".ticker"))
    == ["That would make it grim in 5, harmless in 5. Fate would follow the red thread."]
  pick_up(tab, "heir")
  tab.hover("Send to the Attic")
  expect tab.texts(css(".ticker"))
    == ["That would make it grim in 6, harmless in 7. Fate would follow the red thread."]
  expect knots(tab) == ["5", "7"]
}

test "the cat won't be sent, and trying costs nothing" {
  tab = open_tab("/")
  pick_up(tab, "cat")
  expect tab.is_visible("Can't be sent anywhere today. It is a cat.")
  tab.click(css(".room[data-room=attic]"))
  expect whereabouts_of(tab, "cat") == "The cat, in the Kitchen"
  expect knots(tab) == ["6"] and tab.is_visible("4 errands left")
}

test "with no errands left you can only wait, or take one back" {
  tab = open_tab("/")
  for room in ["Hall", "Attic", "Hall", "Attic"] { order(tab, "goose", "Send to the {room}") }
  pick_up(tab, "lord")
  expect tab.is_visible("You have no errands left today.")
  tab.click("Take back")
  expect tab.is_visible("1 errand left")
    and whereabouts_of(tab, "goose") == "The goose, in the Hall"
}

test "once the errands are spent, the guidance says to take one back or watch" {
  tab = open_tab("/")
  for room in ["Hall", "Attic", "Hall", "Attic"] { order(tab, "goose", "Send to the {room}") }
  expect knots(tab) == ["2"]
  expect tab.texts(css(".guidance"))
    == ["Your errands are spent, and fate is on the red thread. Take one back, or watch."]
}

test "taking a move back while fate is still considering it leaves no trace" {
  tab = open_tab("/")
  pick_up(tab, "toast")
  tab.click("Have it toasted, in the Kitchen")
  tab.click("Take back")
  expect knots(tab) == ["6"]
  wait(2s)
  expect knots(tab) == ["6"] and tab.is_disabled("Take back")
}

test "fate stops running when you ask, or pick someone up" {
  tab = open_tab("/")
  tab.click("Let fate run")
  wait(1s)
  tab.click("Hold on")
  wait(5s)
  expect knots(tab) == ["4"]
  tab.click("Let fate run")
  pick_up(tab, "lord")
  wait(5s)
  expect knots(tab) == ["3"]
}

test "a title from an earlier day is still true, and says where it came from" {
  tab = open_after(3)
  pick_up(tab, "duck")
  expect tab.texts(css(".facts li")) == [
    "Admiral (you gave it a commission on Tuesday)",
    "May be trampled underfoot (is stepped on, with a squeak, in the Nursery)",
  ]
  expect tab.count(css("[data-figure=duck] [data-mark=admiral]")) == 1
  expect tab.count(css("[data-figure=biscuit]")) == 0
  tab.press("escape")
  tab.click("Cede the Nursery")
  expect tab.texts(css("[data-prophecy=pale_one] .suspects"))[2] == "Garden, Nursery"
}

test "one room can be ceded, and it's labeled as France until that's taken back" {
  tab = open_after(3)
  expect tab.texts(css(".room-name:has(.country)")) == ["Garden · Wales"]
  expect tab.count(css(".honor button:enabled")) == 7

  tab.click("Cede the Attic")
  wait(1s)
  expect tab.texts(css(".room-name:has(.country)")) == ["Garden · Wales", "Attic · France"]
  expect tab.texts(css(".grim .knot text")) == ["3"] and tab.count(css(".honor button")) == 0

  tab.click("Take back")
  expect tab.texts(css(".room[data-room=attic] .room-name")) == ["Attic"]
}

test "the bells, the ticker's color and the guidance follow the play" {
  tab = open_after(0, moves: [:chore(:toast_bread)])
  expect tab.count(css(".rung")) == 1 and tab.count(css(".answer.grim")) == 1
  expect tab.has_text(css(".guidance"), "make the gold shorter")

  order(tab, "toast", "Send to the Dining Room")
  order(tab, "lord", "Send to the Dining Room")
  expect tab.count(css(".rung")) == 3 and tab.count(css(".answer.grim")) == 0
  expect tab.has_text(css(".guidance"), "Fate is following your gold thread.")
}

test "the first Monday's guidance follows the bread from room to room" {
  tab = open_tab("/")
  opening =
    "The red thread is how fate means to do it. Offer it something else: begin by picking up"
  expect tab.texts(css(".guidance")) == ["{opening} the bread, in the Kitchen."]
  order(tab, "toast", "Send to the Dining Room")
  expect tab.texts(css(".guidance")) == ["{opening} the bread, in the Dining Room."]
  order(tab, "toast", "Send to the Landing")
  expect tab.texts(css(".guidance")) == ["{opening} the bread, on the Landing."]
  for _ in 0..2 { tab.click("Take back") }
  expect tab.texts(css(".guidance")) == ["{opening} the bread, in the Kitchen."]
}

test "omens are told in order, and each takes an eye off the thread" {
  tab = open_after(4, moves: [:wait])
  expect tab.count(css(".grim .omen")) == 2
  tab.click("Wait a step")
  expect tab.texts(css(".ticker")) == ["An omen in the Bathroom: A razor is stropped."]
  expect tab.count(css(".grim .omen")) == 1
  tab.click("Wait a step")
  expect tab.texts(css(".ticker")) == ["An omen in the Bathroom: The barber gulps his ginger beer."]
  expect tab.count(css(".grim .omen")) == 0
}

test "taking back keeps the title that was given before the last errand" {
  tab = open_after(2)
  order(tab, "cat", "Name it Master of the House")
  order(tab, "egg", "Cut it a paper crown, in the Nursery")
  expect tab.count(css(".bestowals li")) == 4
  tab.click("Take back")
  tab.reload()
  expect tab.texts(css(".bestowals li"))
    == ["The toast: Golden · Fallen", "The toy duck: Admiral", "The cat: Master of the House"]
  expect tab.is_visible("4 errands left")
}
