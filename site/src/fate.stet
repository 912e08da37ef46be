// Fate's rules: how it may read a prophecy, which reading it favors, and what counts as one step.
// They're spec functions, which never run. The code is in fate/ and is proved to keep to them, so
// they call none of it.
import ./cast { Figure }
import ./house { Room, distance, toward }
import ./marks { Ledger }
import ./mishaps { Mishap }
import ./prophecy { Event, Prophecy, fulfills, is_onlooker }

part fate/readings, fate/ranking, fate/pursuit

// All that fate goes by.
pub data Household {
  rooms: Map<Figure, Room>,
  ledger: Ledger,
  pending: List<Prophecy>,
  // A mishap is listed here once for each of its omens that has been seen.
  omens_seen: List<Mishap> = [],
  // A mishap happens at most once a day.
  spent: List<Mishap> = [],
}

// One way to take a prophecy.
pub data Reading { prophecy: Prophecy, event: Event }

pub fn Reading.is_grim(self) -> Bool { @event.mishap.is_grim }

// `number` counts a mishap's omens from 0.
pub type Step =
  | walk(figure: Figure, to: Room)
  | show_out(figure: Figure, to: Room)
  | omen(number: Int)
  | strike

// The readings that fate may choose from.
pub spec fn is_open(reading: Reading, household: Household) -> Bool {
  event = reading.event
  household.pending.has(reading.prophecy)
    and fulfills(event, reading.prophecy, household.ledger)
    and (event.witness is none) == (reading.prophecy.witness is none)
    and not household.spent.has(event.mishap)
    and household.rooms.has(event.mishap.subject)
    and if event.witness is some(witness) { household.rooms.has(witness) }
}

// A step for each door that the subject and the witness must pass, one for each onlooker, one for
// each omen that hasn't been seen, and one for the deed.
pub spec fn steps_needed(reading: Reading, household: Household) -> Int {
  event = reading.event
  mishap = event.mishap
  seen = min(household.omens_seen.count(omen => omen == mishap), mishap.omens)
  for_subject = doors_between(mishap.subject, mishap.room, household)
  for_witness = match event.witness {
    some(witness) => doors_between(witness, mishap.room, household)
    none => 0
  }

  for_subject + for_witness + onlooker_count(reading, household) + (mishap.omens - seen) + 1
}

spec fn onlooker_count(reading: Reading, household: Household) -> Int {
  reading.prophecy.count_onlookers(reading.event.mishap, household.ledger, household.rooms)
}

pub spec fn looks_on(figure: Figure, reading: Reading, household: Household) -> Bool {
  is_onlooker(figure, reading.prophecy, reading.event.mishap, household.ledger, household.rooms)
}

spec fn doors_between(figure: Figure, room: Room, household: Household) -> Int {
  distance(household.rooms.get(figure) else room, room)
}

// The subject and the witness are both in the mishap's room, no onlooker is, and all of its omens
// have been seen.
pub spec fn is_at_hand(reading: Reading, household: Household) -> Bool {
  mishap = reading.event.mishap
  household.rooms.get(mishap.subject) == mishap.room
    and household.omens_seen.count(omen => omen == mishap) >= mishap.omens
    and every figure: Figure { not looks_on(figure, reading, household) }
    and if reading.event.witness is some(witness) { household.rooms.get(witness) == mishap.room }
}

// Fate prefers the reading that needs fewer steps, and in a tie, the grim one. After that it goes
// by the tables: the earlier prophecy, then the earlier mishap, and then the earlier witness.
pub spec fn is_preferred(one: Reading, other: Reading, household: Household) -> Bool {
  (steps, other_steps) = (steps_needed(one, household), steps_needed(other, household))
  (mishap, other_mishap) = (one.event.mishap, other.event.mishap)
  if steps != other_steps { return steps < other_steps }
  if mishap.is_grim != other_mishap.is_grim { return mishap.is_grim }
  if one.prophecy != other.prophecy { return Int(one.prophecy) < Int(other.prophecy) }
  if mishap != other_mishap { return Int(mishap) < Int(other_mishap) }
  one.event.witness is some(witness)
    and other.event.witness is some(other_witness)
    and Int(witness) < Int(other_witness)
}

// Only one reading can be preferred to all the rest, so this leaves fate no say.
pub spec fn is_fates_choice(chosen: Reading, household: Household) -> Bool {
  is_open(chosen, household) and every other: Reading {
    if is_open(other, household) and other != chosen { is_preferred(chosen, other, household) }
  }
}

// Fate has come one step nearer to a reading, and has done nothing else. Either one of its figures
// has passed through one door, or its first onlooker has been shown out once they're both there, or
// its next omen has been seen once the onlookers have gone too.
pub spec fn is_one_step(before: Household, reading: Reading, step: Step, after: Household) -> Bool {
  Event { mishap, witness } = reading.event
  are_gathered = doors_between(mishap.subject, mishap.room, before) == 0
    and if witness is some(figure) { doors_between(figure, mishap.room, before) == 0 }
  is_as_told = match step {
    :walk(figure, to) => (figure == mishap.subject or witness == figure)
      and before.rooms.get(figure) is some(from)
      and from.adjoins(to)
      and after.rooms.get(figure) == to
      and after.omens_seen == before.omens_seen
    :show_out(figure, to) => are_gathered
      and looks_on(figure, reading, before)
      and every other: Figure {
        if looks_on(other, reading, before) { Int(figure) <= Int(other) }
      }
      and to == mishap.room.way_out()
      and after.rooms.get(figure) == to
      and after.omens_seen == before.omens_seen
    :omen(number) => are_gathered
      and every figure: Figure { not looks_on(figure, reading, before) }
      and number == before.omens_seen.count(omen => omen == mishap)
      and number < mishap.omens
      and after.omens_seen == before.omens_seen + [mishap]
    :strike => false
  }

  is_as_told
    and steps_needed(reading, after) == steps_needed(reading, before) - 1
    and after.ledger == before.ledger
    and after.pending == before.pending
    and after.spent == before.spent
    and every figure: Figure {
      (step is :walk(walker, _) | :show_out(walker, _) and walker == figure)
        or after.rooms.get(figure) == before.rooms.get(figure)
    }
}
