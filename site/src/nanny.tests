import test_tabs { css, open_tab, wait }
import ./fortnights { save_after, winning_days }
import ./page_steps { open_after, save_in }

with test_tabs

test "Nanny names the very next move, whether it's a chore, a title, a journey or a wait" {
  (days_won, played, advice) = each(
    (0, 0, "Take the bread. Have it toasted."),
    (0, 3, "Sit on your hands, and let fate take a step."),
    (3, 0, "Cede the Nursery to France."),
    (12, 0, "Send the tortoise to the Attic."),
    (13, 0, "Send the teapot to the Hall."),
  )
  tab = open_after(days_won, moves: winning_days[days_won][..played])
  tab.click("Ask Nanny")
  tab.click("But what exactly?")
  expect tab.texts(css(".next")) == ["“{advice}”"]
}

test "Nanny says so when the title has been wasted, and has a move once it's taken back" {
  tab = open_after(1, moves: [:honor(:figure(:goose))])
  tab.click("Ask Nanny")
  expect tab.count(css(".next")) == 0
  tab.click("But what exactly?")
  expect tab.texts(css(".next"))
    == ["“I can't see a way from here, dear. I should take something back.”"]
  tab.click("Take back an errand")
  expect tab.texts(css(".next")) == ["“Name the toy duck Admiral.”"]
}

test "when you've only waited, Nanny says to begin the day again" {
  tab = open_after(3, moves: [:wait])
  tab.click("Ask Nanny")
  tab.click("But what exactly?")
  expect tab.texts(css(".next"))
    == ["“I can't see a way from here, dear. I should begin the day again.”"]
  tab.click("Begin Thursday again")
  expect tab.is_visible("5 errands left")
  expect save_in(tab) == save_after(3)
}

test "doing just as Nanny says wins both weeks" {
  set_time_limit(6m)
  tab = open_tab("/")
  for _ in 0..200 {
    if tab.count(css("dialog")) == 0 {
      for button in ["Ask Nanny", "But what exactly?", "Yes, Nanny"] { tab.click(button) }
      wait(1s)
    } else if tab.count(css(".epilogue")) == 0 {
      expect tab.texts(css("dialog h2")) != ["Fate has its way"]
      tab.click(css("dialog .primary"))
    }
  }

  expect tab.count(css(".epilogue")) == 2
}
