// Who is over and done with today. This is read off the day, and fate knows nothing of it, so a
// saved game plays just as it did before there were wreaths.
import ./cast { Figure }
import ./day { Day, Move }
import ./house { Room }
import ./mishaps { Mishap }
import ./prophecy { Prophecy }

// The room that a figure's wreath stands in, or none if it hasn't been cleared away.
pub fn wreath_for(figure: Figure, day: Day) -> Room? {
  latest =
    try day.household.spent.last_where(mishap => mishap.subject == figure and not mishap.is_grim)

  is_needed = day.prophecies.any(
    prophecy => not is_discharged(prophecy, day) and has_part_in(prophecy, figure, day)
  )

  if is_needed { none } else { latest.room }
}

pub fn is_cleared(figure: Figure, day: Day) -> Bool { wreath_for(figure, day) is not none }

// The day still permits such an errand, since an older save may have one, but the page offers none.
pub fn is_for_cleared(move: Move, day: Day) -> Bool {
  match move {
    :send(figure, _) | :honor(:figure(figure)) => is_cleared(figure, day)
    :chore(chore) => is_cleared(chore.figure, day)
    :honor(:room(_)) | :wait => false
  }
}

// A grim match doesn't count, or a doom would clear away those that its prophecy was keeping.
fn is_discharged(prophecy: Prophecy, day: Day) -> Bool {
  day.matches.any(found => found.prophecy == prophecy and not found.event.mishap.is_grim)
}

// Whether a figure could yet be a prophecy's subject, its witness or an onlooker.
fn has_part_in(prophecy: Prophecy, figure: Figure, day: Day) -> Bool {
  ledger = day.household.ledger
  if prophecy.witness is some(mark) and ledger.is_true(:figure(figure), mark) { return true }
  if prophecy.unseen is some(mark) and ledger.is_true(:figure(figure), mark) { return true }
  Mishap.all.any(mishap => {
    mishap.subject == figure
      and mishap.deed == prophecy.deed
      and (mishap.is_grim or not day.household.spent.has(mishap))
  })
}

// Where the house shows everyone who's at home, as a figure or as a wreath.
pub fn places(day: Day) -> Map<Figure, Room> {
  var rooms = day.household.rooms
  for figure, _ in day.household.rooms {
    if wreath_for(figure, day) is some(room) { rooms[figure] = room }
  }

  rooms
}
