import random
import ./day { Day }
import ./fortnights { day_on }
import ./samples { all_moves }

expect recital(:golden_one) == "A golden one shall fall face down before the master of the house."
expect recital(:pale_one) == "A pale one shall breathe its last on foreign soil."

test "the reckoning spells out each step that's left" {
  var day = Day(:monday, Ledger())
  stairs = Reading { prophecy: :golden_one, event: Event { mishap: :heir_falls, witness: :lord } }
  expect reckoning(stairs, day.household)
    == "2 doors for Edmund + 2 doors for Lord Thrupp + 1 omen + the deed"
  for _ in 0..3 { _ = day.play(:wait) }
  expect reckoning(stairs, day.household) == "1 door for Lord Thrupp + 1 omen + the deed"
  for _ in 0..2 { _ = day.play(:wait) }
  expect reckoning(stairs, day.household) == "only the deed is left"
}

test "a match is glossed phrase by phrase" {
  var ledger = Ledger()
  ledger.bestow(:figure(:duck), :admiral, :tuesday)
  ledger.bestow(:room(:nursery), :foreign, :thursday)
  event = Event { mishap: :duck_trodden, witness: :heir }
  found = Match.of(:admiral_trampled, event, ledger, Map()) else panic("it fits")
  lines = glosses(found, :thursday)
    .flat_map(gloss => gloss.answers.map(((answer, why)) => "{gloss.words} = {answer} ({why})"))
  expect lines == [
    "An admiral = the toy duck (you gave it a commission on Tuesday)",
    "shall be trampled underfoot = is stepped on, with a squeak (in the Nursery)",
    "on foreign soil = the Nursery (you ceded it to France on Thursday)",
    "before the youngest = Edmund (he is six and three quarters)",
  ]
}

test "whatever has been played, guidance only names a room if someone that it names is there" {
  (weekday, seed) = (each(Weekday.all), each(0..20))
  var day = day_on(weekday), rng = random.new(u64(seed))
  while day.outcome() == :unsettled {
    (words, household) = (guidance(day), day.household)
    for room in Room.all.filter(room => words.contains(room.title)) {
      expect household.rooms.any(
        (figure, here) => here == room and words.contains(name_of(figure, household.ledger))
      )
    }

    moves = all_moves().filter(move => day.permits(move))
    _ = day.play(moves[rng.below(moves.size)])
  }
}
