// What makes the second week's days worth playing.
import ./day { Day, Move }
import ./fortnights { day_on, other_days, saga_of, winning_days }
import ./marks { Week }
import ./mishaps { Mishap }
import ./samples { all_moves }

// The second Monday only introduces "unseen by", and reuses the first Monday's mishaps.
const later_days: List<Weekday> = Week.second.days()[1..]

// Tries every errand at every moment, so unlike Nanny it can't miss a way.
fn can_be_won(take day: Day, errands: Int) -> Bool {
  while day.outcome() == :unsettled {
    if errands > 0 {
      for move in all_moves() {
        if move == :wait or not day.permits(move) { continue }
        var branch = day
        _ = branch.play(move)
        if can_be_won(branch, errands - 1) { return true }
      }
    }

    _ = day.play(:wait)
  }

  day.outcome() == :won
}

test "a full search finds that three errands will do on the first Sunday, and two won't" {
  set_time_limit(5m)
  var day = day_on(:sunday)
  expect not can_be_won(day, 2)
  _ = day.play(:honor(:figure(:cards)))
  expect can_be_won(day, 2)
}

test "each day after the second Monday needs at least three errands, and gives at most five" {
  set_time_limit(5m)
  fortnight = each(winning_days, other_days)
  day = day_on(each(later_days), fortnight: fortnight)
  expect not can_be_won(day, 2)
  expect day.errands_left <= 5
}

fn harmless_mishaps(fortnight: [List<Move>], weekday: Weekday) -> List<Mishap> {
  readings = day_on(weekday, fortnight: fortnight).household.readings()
  Set.of(readings.filter(reading => not reading.is_grim()).map(reading => reading.event.mishap))
    .keys()
}

test "the choice of Admiral decides what can be wrecked on the second Tuesday" {
  expect harmless_mishaps(winning_days, :second_tuesday) == [:duck_wrecked]
  expect harmless_mishaps(other_days, :second_tuesday) == [:biscuit_wrecked]
}

test "the choice of Master decides who can be cast out on the second Wednesday" {
  expect harmless_mishaps(winning_days, :second_wednesday) == [:cat_cast_out]
  expect harmless_mishaps(other_days, :second_wednesday) == [:goose_cast_out]
}

test "the French room decides how the toast can be turned to stone on the second Thursday" {
  expect harmless_mishaps(winning_days, :second_thursday) == [:toast_plastered, :toast_stuck]
  expect harmless_mishaps(other_days, :second_thursday) == [:toast_staled, :toast_stuck]
}

test "the usual fortnight and the other have every harmless mishap after the second Monday" {
  var happened = List<Mishap>()
  for days in [winning_days, other_days] {
    saga = saga_of(days)
    expect saga.today.completes_week() and saga.tomorrow() is none
    happened += saga.chapters().flat_map(chapter => chapter.day.household.spent)
  }

  deeds = later_days.flat_map(weekday => morning_of(weekday).prophecies.map(it => it.deed))
  harmless = Mishap.all.filter(mishap => deeds.has(mishap.deed) and not mishap.is_grim)
  expect harmless.filter(mishap => not happened.has(mishap)) == []
}
