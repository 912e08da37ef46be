import ./day { legacy_left_by }
import ./marks { Ledger, Weekday }
import ./prophecy { Match }
import ./week { morning_of }

fn saves(take day: Day, plan: [Move]) -> Bool {
  plan.all(move => day.play(move) is not none) and day.outcome() == :saved
}

// Each way of spending a morning's title and chores, with no thought for whether there's time.
fn preparations(day: Day) -> List<Ledger> {
  var ledgers: List<Ledger> = [day.household.ledger]
  bearers =
    Room.all.map(room => Bearer.room(room)) + Figure.all.map(figure => Bearer.figure(figure))
  for bearer in bearers {
    if day.permits(:honor(bearer)) and day.honor is some(mark) {
      ledgers.push(adding(day.household.ledger, bearer, mark, day.weekday))
    }
  }

  for chore in morning_of(day.weekday).chores {
    ledgers += ledgers.map(ledger => adding(ledger, :figure(chore.figure), chore.mark, day.weekday))
  }

  ledgers
}

fn adding(take ledger: Ledger, bearer: Bearer, mark: Mark, weekday: Weekday) -> Ledger {
  ledger.bestow(bearer, mark, weekday)
  ledger
}

// Every ledger that a day could end with, and perhaps more. Each prophecy needs a harmless reading
// that fits, and that may leave a description behind. No harmless mishap needs its subject or its
// room to have been described by another on the same day, so their order doesn't matter.
fn endings(day: Day) -> List<Ledger> {
  var ledgers = preparations(day)
  for prophecy in day.prophecies {
    ledgers = ledgers.flat_map(ledger => after_discharge(day, ledger, prophecy))
  }

  ledgers
}

fn after_discharge(day: Day, ledger: Ledger, prophecy: Prophecy) -> List<Ledger> {
  var household = day.household, ledgers = List<Ledger>()
  household.ledger = ledger
  for reading in household.readings() {
    if reading.prophecy != prophecy or reading.is_grim() { continue }
    var after = ledger
    found = Match.of(prophecy, reading.event, ledger) else panic("a reading fits")
    if legacy_left_by(found) is some((figure, mark)) {
      after.bestow(:figure(figure), mark, day.weekday)
    }

    if not ledgers.has(after) { ledgers.push(after) }
  }

  ledgers
}

fn ledgers_before(weekday: Weekday) -> List<Ledger> {
  var ledgers: List<Ledger> = [Ledger()]
  for earlier in Weekday.all[..Int(weekday)] {
    ledgers = ledgers.flat_map(ledger => endings(Day(earlier, ledger)))
  }

  ledgers
}

// Titles are for good, so this is what keeps an early choice from making a later day impossible.
test "a day can be saved however the days before it were" {
  set_time_limit(10m)
  weekday = each(Weekday.all)
  for ledger in ledgers_before(weekday) {
    day = Day(weekday, ledger)
    expect find_plan(day) is some(plan) and saves(day, plan)
  }
}

expect Weekday.all.map(weekday => ledgers_before(weekday).size) == [1, 1, 2, 12, 36, 72, 72]

test "there's no plan once the title has gone to the wrong bearer" {
  var day = Day(:tuesday, Ledger())
  _ = day.play(:honor(:figure(:goose)))
  expect find_plan(day) is none
}
