// Mornings and moves for the tests of the rules to try.
import random { Rng }
import ./cast { Figure }
import ./day { Day, Move, legacy_left_by }
import ./house { Room }
import ./marks { Bearer, Ledger, Mark, Weekday }
import ./mornings { Chore, morning_of }
import ./prophecy { Match, Prophecy }
import ./suspects { suspects }

// Each way of spending a morning's title and chores, with no thought for whether there's time.
fn preparations(day: Day) -> List<Ledger> {
  var ledgers: List<Ledger> = [day.household.ledger]
  bearers =
    Room.all.map(room => Bearer.room(room)) + Figure.all.map(figure => Bearer.figure(figure))
  for bearer in bearers {
    if day.permits(:honor(bearer)) and day.honor is some(mark) {
      ledgers.push(adding(day.household.ledger, bearer, mark, day.weekday))
    }
  }

  for chore in morning_of(day.weekday).chores {
    ledgers += ledgers.map(ledger => adding(ledger, :figure(chore.figure), chore.mark, day.weekday))
  }

  ledgers
}

fn adding(take ledger: Ledger, bearer: Bearer, mark: Mark, weekday: Weekday) -> Ledger {
  ledger.bestow(bearer, mark, weekday)
  ledger
}

// Every ledger that a day could end with, and perhaps more. Each prophecy needs a harmless reading
// that fits, and that may leave a description behind. No harmless mishap needs its subject or its
// room to have been described by another on the same day, so their order doesn't matter.
fn endings(day: Day) -> List<Ledger> {
  var ledgers = preparations(day)
  for prophecy in day.prophecies {
    ledgers = ledgers.flat_map(ledger => after_discharge(day, ledger, prophecy))
  }

  ledgers
}

fn after_discharge(day: Day, ledger: Ledger, prophecy: Prophecy) -> List<Ledger> {
  var household = day.household, ledgers = List<Ledger>()
  household.ledger = ledger
  for reading in household.readings() {
    if reading.prophecy != prophecy or reading.is_grim() { continue }
    var after = ledger
    found = Match.of(prophecy, reading.event, ledger, Map()) else panic("a reading fits")
    if legacy_left_by(found) is some((figure, mark)) {
      after.bestow(:figure(figure), mark, day.weekday)
    }

    if not ledgers.has(after) { ledgers.push(after) }
  }

  ledgers
}

pub fn ledgers_before(weekday: Weekday) -> List<Ledger> {
  var ledgers: List<Ledger> = [Ledger()]
  for earlier in Weekday.all[..Int(weekday)] {
    ledgers = ledgers.flat_map(ledger => endings(Day(earlier, ledger)))
  }

  ledgers
}

// Those ledgers, in groups that differ in nothing that the day asks about.
pub fn like_ledgers_before(weekday: Weekday) -> List<List<Ledger>> {
  var groups = Map<(List<Figure>, List<List<Bearer>>), List<Ledger>>()
  for ledger in ledgers_before(weekday) {
    household = Day(weekday, ledger).household
    phrases = household.pending.flat_map(prophecy => prophecy.phrases())
    outlook = (household.rooms.keys(), phrases.map(phrase => suspects(phrase, household)))
    groups.get_or_insert(outlook, []).push(ledger)
  }

  groups.values()
}

pub fn all_moves() -> List<Move> {
  var moves: List<Move> = [:wait]
  moves += Chore.all.map(chore => Move.chore(chore))
  moves += Room.all.map(room => Move.honor(:room(room)))
  for figure in Figure.all {
    moves.push(:honor(:figure(figure)))
    moves += Room.all.map(room => Move.send(figure, room))
  }

  moves
}

// A permitted move. Wholly random ones would seldom get as far as a harmless match, so this leans
// toward bestowing, toward bringing a harmless reading's figures together, and toward sending
// whoever mustn't see a grim one to watch it.
pub fn likely_move(day: Day, edit rng: Rng) -> Move {
  var helpful = List<Move>()
  for reading in day.household.readings() {
    mishap = reading.event.mishap
    if reading.is_grim() {
      mark = reading.prophecy.unseen else continue
      for bearer in suspects(:unseen(mark), day.household) {
        if bearer is :figure(figure) { helpful.push(:send(figure, mishap.room)) }
      }

      continue
    }

    helpful.push(:send(mishap.subject, mishap.room))
    if reading.event.witness is some(witness) { helpful.push(:send(witness, mishap.room)) }
  }

  morning = morning_of(day.weekday)
  has_bestowals = morning.honor is not none or not morning.chores.is_empty()
  kind = match rng.below(8) {
    0 => all_moves()
    1..=3 if has_bestowals => all_moves().filter(move => move is :chore(_) | :honor(_))
    1..=6 => helpful
    else => []
  }

  moves = kind.filter(move => day.permits(move))
  if moves.is_empty() { :wait } else { moves[rng.below(moves.size)] }
}
