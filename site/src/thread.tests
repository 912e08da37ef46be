import ./day { Day, Move }
import ./marks { Ledger, Weekday }

test "a thread's pins, its onlookers, its omens and its knot add up to its steps" (
  weekday: Weekday,
  moves: List<Move>,
) {
  var day = Day(weekday, Ledger())
  for move in moves { _ = day.play(move) }
  for reading in day.household.readings() {
    thread = thread_of(reading, day)
    expect thread.strands.sum(strand => strand.pins.size) + thread.onlookers.size + thread.omens + 1
      == thread.steps
  }
}

test "Monday's thread runs from Edmund through the nursery door and down the stairs" {
  day = Day(:monday, Ledger())
  thread = thread_of(day.household.favored() else panic("fate has a reading"), day)
  heir = thread.strands.first_where(strand => not strand.is_witness) else panic("it has a subject")
  expect heir.path_to(thread.knot) == "M148 358Q210 357 272 310Q363 397 454 420Q413 461 372 468"
}

test "a thread starts where its figure is drawn, whatever room fate thinks a cleared thing is in" {
  var day = Day(:thursday, Ledger())
  moves: List<Move> = [:honor(:room(:nursery)), :wait, :wait, :send(:candle, :garden)]
  for move in moves { expect day.play(move) is not none }
  thread = thread_of(day.household.favored() else panic("fate has a reading"), day)
  heir = thread.strands.first_where(strand => strand.figure == :heir) else panic("he's the witness")

  // He has the Garden to himself, and stands in the middle of it.
  expect heir.start.x == 884
}
