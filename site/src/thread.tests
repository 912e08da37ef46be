import ./day { Day, Move }
import ./marks { Ledger, Weekday }

test "a thread's pins, its onlookers, its omens and its knot add up to its steps" (
  weekday: Weekday,
  moves: List<Move>,
) {
  var day = Day(weekday, Ledger())
  for move in moves { _ = day.play(move) }
  for reading in day.household.readings() {
    thread = thread_of(reading, day.household)
    expect thread.strands.sum(strand => strand.pins.size) + thread.onlookers.size + thread.omens + 1
      == thread.steps
  }
}

test "Monday's thread runs from Edmund through the nursery door and down the stairs" {
  household = Day(:monday, Ledger()).household
  thread = thread_of(household.favored() else panic("fate has a reading"), household)
  heir = thread.strands.first_where(strand => not strand.is_witness) else panic("it has a subject")
  expect heir.path_to(thread.knot) == "M148 358Q210 357 272 310Q363 397 454 420Q413 461 372 468"
}
