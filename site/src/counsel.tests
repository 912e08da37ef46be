import ./fortnights { day_on }
import ./marks { Ledger, Week, Weekday }
import ./samples { ledgers_before, like_ledgers_before }

fn figure_of(move: Move) -> Figure? {
  match move {
    :send(figure, _) | :honor(:figure(figure)) => figure
    :chore(chore) => chore.figure
    :honor(:room(_)) | :wait => none
  }
}

// The plan may have no errand for anything that's been cleared away, since the page offers none.
fn wins(take day: Day, plan: [Move]) -> Bool {
  for move in plan {
    if figure_of(move) is some(figure) and is_cleared(figure, day) { return false }
    if day.play(move) is none { return false }
  }

  day.outcome() == :won
}

// Titles are for good, so this is what keeps an early choice from making a later day impossible.
test "a day of the first week can be won however the days before it were" {
  set_time_limit(10m)
  weekday = each(Week.first.days())
  for ledger in ledgers_before(weekday) {
    day = Day(weekday, ledger)
    expect find_plan(day) is some(plan) and wins(day, plan)
  }
}

// Nanny thinks afresh before each move.
fn moves_advised(take day: Day) -> List<Move> {
  var moves = List<Move>()
  while find_plan(day)?.first() is some(move) {
    _ = day.play(move)
    moves.push(move)
  }

  moves
}

// There are too many mornings to search from each, so a group's moves are played on all of it.
test "a day of the second week can be won from any morning, by doing just as Nanny says" {
  set_time_limit(10m)
  weekday = each(Week.second.days())
  for ledgers in like_ledgers_before(weekday) {
    moves = moves_advised(Day(weekday, ledgers[0]))
    for ledger in ledgers { expect wins(Day(weekday, ledger), moves) }
  }
}

expect Weekday.all.map(weekday => ledgers_before(weekday).size)
  == [1, 1, 2, 12, 36, 72, 72, 216, 216, 216, 648, 648, 1296, 1296]

test "there's no plan once the title has gone to the wrong bearer" {
  var day = Day(:tuesday, Ledger())
  _ = day.play(:honor(:figure(:goose)))
  expect find_plan(day) is none
}

test "Nanny doesn't think of giving the title to a sock that has been cleared away" {
  day = day_on(:second_friday, moves: [:send(:sock, :bathroom), :wait, :wait])
  expect day.household.spent == [:sock_vanishes] and day.permits(:honor(:figure(:sock)))
  expect errands(day).filter(move => move is :honor(_))
    == [:honor(:figure(:teapot)), :honor(:figure(:jelly))]
}
