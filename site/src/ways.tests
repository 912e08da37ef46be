// Wherever the page offers a way out of a doomed day, it has to be one that fits what you've done.
import test_tabs { BrowserTab, css }
import ./counsel { find_plan }
import ./day { Day, Move }
import ./fortnights { saga_after, save_after }
import ./marks { Weekday }
import ./page_steps { open_after, save_in }
import ./saga { Saga }
import ./samples { all_moves }

with test_tabs

fn is_doomed_by_waiting(take day: Day) -> Bool {
  _ = day.play(:wait)
  day.outcome() == :doomed
}

// Waits, runs some errands to no purpose, and then waits until the day is one step from a doom.
fn at_the_brink(weekday: Weekday, errands: Int) -> Saga {
  // The second Thursday can be doomed in three moves, which leaves no time to wait before two
  // errands.
  opening: List<Move> = if weekday == :second_thursday and errands == 2 { [] } else { [:wait] }
  var saga = saga_after(Int(weekday), moves: opening)
  for _ in 0..errands {
    errand = all_moves().last_where(move => move is :send(_, _) and saga.today.day.permits(move))
    _ = saga.play(errand else panic("someone can be sent"))
  }

  while not is_doomed_by_waiting(saga.today.day) { expect saga.play(:wait) is not none }
  saga
}

// `button` either gives back one errand, or returns to the morning, as its words say.
fn expect_it_to_go_back(tab: BrowserTab, button: Str, saga: Saga) {
  day = saga.today.day
  words = tab.name_of(button)
  tab.click(button)
  if words.starts_with("Take back") {
    expect tab.texts(css(".errands .count"))
      == ["{(day.errands_left + 1).with_noun("errand", "errands")} left"]
  } else {
    expect words == "Begin {day.weekday.title} again"
    expect save_in(tab) == save_after(Int(day.weekday))
  }
}

test "Nanny offers to take back an errand just when you've run one today" {
  set_time_limit(5m)
  errands = each(0..3)
  var hopeless_days = 0
  for weekday in Weekday.all {
    saga = at_the_brink(weekday, errands)
    if find_plan(saga.today.day) is not none { continue }
    hopeless_days += 1

    tab = open_after(Int(weekday), moves: saga.today.moves())
    tab.click("Ask Nanny")
    tab.click("But what exactly?")
    (advice, offer) = if errands == 0 {
      ("begin the day again", "Begin {weekday.title} again")
    } else {
      ("take something back", "Take back an errand")
    }

    expect tab.texts(css(".next")) == ["“I can't see a way from here, dear. I should {advice}.”"]
    expect tab.texts(css(".advice button")) == [offer]
    expect_it_to_go_back(tab, css(".advice button"), saga)
    tab.close()
  }

  expect hopeless_days >= 5
}

test "a grim verdict offers to take back an errand just when you've run one today" {
  set_time_limit(2m)
  (weekday, errands) = (each(Weekday.all), each(0, 1))
  saga = at_the_brink(weekday, errands)
  tab = open_after(Int(weekday), moves: saga.today.moves())
  tab.click("Mute")  // Sounds need Chromium, which is slower.
  tab.click("Wait a step")
  expect tab.count(css("dialog button", text: "Take back the last errand")) == errands
  expect_it_to_go_back(tab, css("dialog button:first-child"), saga)
}
