import ./marks { Ledger, Weekday }
import ./samples { ledgers_before }

fn saves(take day: Day, plan: [Move]) -> Bool {
  plan.all(move => day.play(move) is not none) and day.outcome() == :saved
}

// Titles are for good, so this is what keeps an early choice from making a later day impossible.
test "a day can be saved however the days before it were" {
  set_time_limit(10m)
  weekday = each(Weekday.all)
  for ledger in ledgers_before(weekday) {
    day = Day(weekday, ledger)
    expect find_plan(day) is some(plan) and saves(day, plan)
  }
}

expect Weekday.all.map(weekday => ledgers_before(weekday).size) == [1, 1, 2, 12, 36, 72, 72, 216]

test "there's no plan once the title has gone to the wrong bearer" {
  var day = Day(:tuesday, Ledger())
  _ = day.play(:honor(:figure(:goose)))
  expect find_plan(day) is none
}
