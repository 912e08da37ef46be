import ./prophecy { Event }
import ./samples { all_moves, ledgers_before }
import ./suspects { suspects }

fn played(take day: Day, moves: [Move]) -> Day {
  for move in moves { expect day.play(move) is not none }
  day
}

fn monday_after(moves: [Move]) -> Day { played(Day(:monday, Ledger()), moves) }

test "left alone, the heir falls down the stairs in six steps" {
  expect monday_after(List.filled(5, Move.wait)).outcome() == :unsettled
  day = monday_after(List.filled(6, Move.wait))
  expect day.outcome() == :doomed
  expect day.match_for(:golden_one)?.event == Event { mishap: :heir_falls, witness: :lord }
  expect not day.permits(:wait)
}

test "toast at the table wins Monday, and is fallen ever after" {
  day = monday_after([:chore(:toast_bread), :send(:toast, :dining), :send(:lord, :dining), :wait])
  expect day.outcome() == :won
  expect day.errands_left == 1
  expect day.match_for(:golden_one)?.event == Event { mishap: :toast_falls, witness: :lord }
  expect day.household.ledger.marks_of(:figure(:toast)) == [:golden, :fallen]
}

test "bread that was never toasted doesn't win Monday" {
  day = monday_after([:send(:toast, :dining), :send(:lord, :dining), :wait, :wait, :wait])
  expect day.outcome() == :doomed
}

test "a move is refused if it's idle, impossible or one too many" {
  day = monday_after([:chore(:toast_bread)])
  expect not day.permits(:chore(:toast_bread))
  expect not day.permits(:chore(:crown_egg))
  expect not day.permits(:send(:toast, :kitchen))
  expect not day.permits(:send(:cat, :hall))
  expect not day.permits(:send(:duck, :hall))
  expect not day.permits(:honor(:figure(:goose)))

  tired = played(day, [:send(:heir, :garden), :send(:lord, :garden), :send(:heir, :attic)])
  expect not tired.permits(:send(:goose, :hall)) and tired.permits(:wait)
}

test "the day's title goes to one animal or thing" {
  day = Day(:tuesday, Ledger())
  expect day.permits(:honor(:figure(:goose)))
  expect not day.permits(:honor(:figure(:heir))) and not day.permits(:honor(:room(:hall)))
  expect not played(day, [:honor(:figure(:duck))]).permits(:honor(:figure(:goose)))
}

test "every prophecy has a grim reading, whatever you've bestowed" (weekday: Weekday) {
  day = Day(weekday, Ledger())
  for prophecy in day.prophecies {
    expect day.household.nearest(prophecy, true) is not none

    // Only the tortoise will do for a harmless one with nothing bestowed.
    expect day.household.nearest(prophecy, false)?.event.mishap
      == if prophecy == :living_tomb { some(Mishap.tortoise_entombed) } else { none }
  }
}

test "after any errands, the favored count is never too hopeful and the day ends" (
  weekday: Weekday,
  picks: List<u8>,
) {
  var day = Day(weekday, Ledger())
  for pick in picks {
    moves = all_moves().filter(move => day.permits(move))
    if not moves.is_empty() { _ = day.play(moves[Int(pick) % moves.size]) }
  }

  while day.outcome() == :unsettled {
    reading = day.household.favored() else panic("fate always has a reading")
    expect day.household.rivals(none).has(reading)
    var steps = 1
    promised = day.household.steps(reading)
    while day.play(:wait)?.step != :strike { steps += 1 }
    expect steps <= promised
  }
}

// The claims keep a title in the ledger, which is no use if its bearer isn't at home.
test "nobody is ever away when a prophecy asks for what they were given" {
  var absences = Set<(Prophecy, Bearer)>()
  for weekday in Weekday.all {
    for ledger in ledgers_before(weekday) {
      household = Day(weekday, ledger).household
      for prophecy in household.pending {
        for bearer in absentees(prophecy, household) { _ = absences.add((prophecy, bearer)) }
      }
    }
  }

  expect absences.keys() == []
}

fn absentees(prophecy: Prophecy, household: Household) -> List<Bearer> {
  prophecy.phrases().flat_map(phrase => {
    household.ledger.entries
      .filter(
        entry => phrase is :subject(mark) | :place(mark) | :witness(mark) | :unseen(mark)
          and entry.mark == mark
      )
      .map(entry => entry.bearer)
      .filter(bearer => not suspects(phrase, household).has(bearer))
  })
}

test "on the first Sunday, Sir Hugo is in the Kitchen and can be sent if he mourns, or else is away" {
  var mourning_sundays = 0
  for ledger in ledgers_before(:sunday) {
    day = Day(:sunday, ledger)
    is_mourning = ledger.is_true(:figure(:ghost), :mourner)
    expect day.household.rooms.get(:ghost) == if is_mourning { some(Room.kitchen) } else { none }
    expect day.permits(:send(:ghost, :hall)) == is_mourning
    if is_mourning { mourning_sundays += 1 }
  }

  expect mourning_sundays == 36
}
