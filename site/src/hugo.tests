// Sir Hugo is at home on the first Sunday if the first Friday left him in mourning.
import test_tabs { css }
import ./fortnights { hugos_days, winning_days }
import ./page_steps { open_after, order, wait_steps, whereabouts_of }

with test_tabs

test "in mourning, Sir Hugo begins Sunday in the Kitchen, and the Dowager wins their ties" {
  tab = open_after(6, fortnight: hugos_days)
  expect tab.is_visible("Sir Hugo: In mourning")
  expect whereabouts_of(tab, "ghost") == "Sir Hugo, in the Kitchen"
  expect tab.texts(css("[data-prophecy=raised_up] .suspects"))[2] == "Dowager, Sir Hugo"
  expect tab.texts(css("[data-prophecy=raised_up] .steps")) == ["7", "6"]
  expect tab.texts(css("[data-prophecy=raised_up] .event")) == [
    "Uncle Horatio is in the bath when the boiler bursts, in the Bathroom, before the Dowager.",
    "The toast is raised, to the family's health, in the Dining Room, before the Dowager.",
  ]
}

test "Sir Hugo can be sent to see the toast raised, and the first week is won" {
  tab = open_after(6, fortnight: hugos_days)
  order(tab, "cards", "Name it House of Thrupp")
  wait_steps(tab, 3)
  tab.click("2 prophecies to go")
  order(tab, "ghost", "Send to the Dining Room")
  order(tab, "toast", "Send to the Dining Room")
  wait_steps(tab, 1)
  expect tab.texts(css("dialog h2")) == ["The prophecy is discharged"]
  expect tab.texts(css("dialog dt"))[2] == "before one who mourns"
  expect tab.texts(css("dialog dd b"))
    == ["the toast", "is raised, to the family's health", "Sir Hugo"]

  tab.click("1 prophecy to go")
  wait_steps(tab, 1)
  order(tab, "duck", "Send to the Garden")
  order(tab, "egg", "Send to the Garden")
  wait_steps(tab, 1)
  expect tab.texts(css("dialog button")) == ["Read the chronicle", "On to the second week"]
  expect tab.texts(css(".errands .count")) == ["1 errand left"]
}

test "Sir Hugo can be the witness of a grim reading" {
  tab = open_after(6, fortnight: hugos_days)
  order(tab, "ghost", "Send to the Bathroom")
  expect tab.texts(css(".ticker")) == ["Fate draws Uncle Horatio to the Bathroom."]
  wait_steps(tab, 3)
  expect tab.texts(css("dialog h2")) == ["Fate has its way"]
  expect tab.texts(css("dialog dd b"))
    == ["Uncle Horatio", "is in the bath when the boiler bursts", "Sir Hugo"]
}

test "if it was the cat who saw the knife, Sir Hugo stays away" {
  tab = open_after(6)
  expect tab.count(css("[data-figure=ghost]")) == 0
  expect tab.texts(css("[data-prophecy=raised_up] .suspects"))[2] == "Dowager, cat"
}

test "a Sunday that was won without Sir Hugo is still won when he's at home" {
  tab = open_after(6, moves: winning_days[6], fortnight: hugos_days)
  expect tab.count(css("dialog")) == 0 and tab.is_visible("Read the chronicle")
  expect tab.texts(css("[data-prophecy=raised_up] dd b"))
    == ["the toast", "is raised, to the family's health", "the Dowager"]
}
