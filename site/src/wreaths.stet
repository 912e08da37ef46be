// Who has been cleared away today. This is read off the day, and fate knows nothing of it, so a
// saved game plays just as it did before there were wreaths.
import ./cast { Figure }
import ./day { Answer, Day, Move }
import ./fate { Household, Reading, is_open, looks_on }
import ./house { Room }
import ./marks { keeps_all }
import ./mishaps { Mishap }
import ./prophecy { Prophecy }
import ./turn { is_turn }

// The room that a figure's wreath stands in, or none if it hasn't been cleared away.
pub fn wreath_for(figure: Figure, day: Day) -> Room? {
  // A wreath stands where a harmless mishap befell its figure, who is never one of the family.
  claim if result is some(room) {
    figure.kind != :family and any mishap in day.household.spent {
      mishap.subject == figure and not mishap.is_grim and mishap.room == room
    }
  }

  // No reading that fate could follow needs someone who isn't drawn, or waits for them to leave.
  claim every reading: Reading {
    if result is not none and is_open(reading, day.household) {
      not involves(reading, figure, day.household)
    }
  }

  // By the end of a day that's won, everyone has played their part.
  claim if day.outcome() == :won {
    (result is not none) == day.household.spent.any(mishap => mishap.subject == figure)
  }

  latest = try latest_harmless(figure, day.household.spent)
  if is_needed(figure, day) { none } else { latest.room }
}

spec fn involves(reading: Reading, figure: Figure, household: Household) -> Bool {
  reading.event.mishap.subject == figure
    or reading.event.witness == figure
    or looks_on(figure, reading, household)
}

// Neither the page nor Nanny offers an errand for such a figure. `Day.permits` still allows one,
// since an older save may have it.
pub fn is_cleared(figure: Figure, day: Day) -> Bool { wreath_for(figure, day) is not none }

fn latest_harmless(figure: Figure, spent: [Mishap]) -> Mishap? {
  claim if result is some(mishap) {
    spent.has(mishap) and mishap.subject == figure and not mishap.is_grim
  }

  claim if result is not none { figure.kind != :family }

  spent.last_where(mishap => mishap.subject == figure and not mishap.is_grim)
}

fn is_needed(figure: Figure, day: Day) -> Bool {
  claim every prophecy in day.household.pending {
    if has_part_in(prophecy, figure, day) { result }
  }

  day.prophecies.any(
    prophecy => not is_discharged(prophecy, day) and has_part_in(prophecy, figure, day)
  )
}

// A grim match doesn't count, or a doom would clear away those that its prophecy was keeping.
fn is_discharged(prophecy: Prophecy, day: Day) -> Bool {
  day.matches.any(found => found.prophecy == prophecy and not found.event.mishap.is_grim)
}

// Whether a figure could yet be a prophecy's subject, its witness or an onlooker.
fn has_part_in(prophecy: Prophecy, figure: Figure, day: Day) -> Bool {
  claim every reading: Reading {
    if not result and reading.prophecy == prophecy and is_open(reading, day.household) {
      not involves(reading, figure, day.household)
    }
  }

  if prophecy.is_watcher(figure, day.household.ledger) { return true }

  // A subject goes by its mishaps and not by its description, which you may have yet to bestow.
  Mishap.all.any(mishap => {
    mishap.subject == figure
      and mishap.deed == prophecy.deed
      and (mishap.is_grim or not day.household.spent.has(mishap))
  })
}

// Where the house shows everyone who's at home, as a figure or as a wreath.
pub fn places(day: Day) -> Map<Figure, Room> {
  claim every figure: Figure {
    result.get(figure)
      == day.household.rooms.get(figure).map(room => wreath_for(figure, day) else room)
  }

  var rooms = day.household.rooms
  for figure, _ in day.household.rooms {
    invariant every other: Figure {
      rooms.get(other) == day.household.rooms.get(other)
        .map(room => if _rest.has(other) { room } else { wreath_for(other, day) else room })
    }

    if wreath_for(figure, day) is some(room) { rooms[figure] = room }
  }

  rooms
}

// No errand, no step on the way and no grim mishap clears anybody away. `Day.play` is proved to
// meet these requirements.
pub proof fn only_harmless_mishaps_lay_wreaths(
  before: Day,
  move: Move,
  answer: Answer,
  after: Day,
  figure: Figure,
) {
  require is_turn(before, move, answer, after)
  require keeps_all(after.household.ledger, before.household.ledger)
  claim if is_cleared(figure, after) and (answer.step != :strike or answer.reading.is_grim()) {
    wreath_for(figure, after) == wreath_for(figure, before)
  }

  if answer.step == :strike and not answer.reading.is_grim() { return }
  prove every prophecy: Prophecy {
    if is_discharged(prophecy, after) { is_discharged(prophecy, before) }
  }

  prove every prophecy: Prophecy {
    if has_part_in(prophecy, figure, before) { has_part_in(prophecy, figure, after) }
  }

  prove if is_needed(figure, before) { is_needed(figure, after) }
  prove latest_harmless(figure, after.household.spent)
    == latest_harmless(figure, before.household.spent)
}
