const stairs = Event { mishap: :heir_falls, witness: :lord }
const table_edge = Event { mishap: :toast_falls, witness: :lord }

fn seen(event: Event) -> Reading { Reading { prophecy: :golden_one, event } }

fn unseen(mishap: Mishap) -> Reading {
  Reading { prophecy: :golden_unseen, event: Event { mishap, witness: none } }
}

fn breakfast(heir: Room, lord: Room, toast: Room) -> Household {
  var rooms = Map<Figure, Room>(), ledger = Ledger()
  rooms[:heir] = heir
  rooms[:lord] = lord
  rooms[:toast] = toast
  ledger.bestow(:figure(:toast), :golden, :monday)
  Household { rooms, ledger, pending: [:golden_one] }
}

test "a reading needs a step for each door, each omen and the mishap" {
  household = breakfast(:nursery, :bathroom, :kitchen)
  expect household.steps(seen(stairs)) == 2 + 2 + 1 + 1
  expect household.steps(seen(table_edge)) == 2 + 3 + 1 + 1
}

test "fate favors the nearer reading, and the grim one in a tie" {
  expect breakfast(:nursery, :bathroom, :kitchen).favored()?.event == stairs
  expect breakfast(:nursery, :bathroom, :dining).favored()?.event == table_edge
  expect breakfast(:landing, :bathroom, :dining).favored()?.event == stairs
}

test "fate fetches the subject, then the witness, then shows the omen" {
  var household = breakfast(:nursery, :dining, :kitchen)
  expect household.pursue(seen(stairs)) == :walk(:heir, :landing)
  expect household.pursue(seen(stairs)) == :walk(:heir, :hall)
  expect household.pursue(seen(stairs)) == :walk(:lord, :hall)
  expect household.pursue(seen(stairs)) == :omen(0)
  expect household.pursue(seen(stairs)) == :strike
}

test "a reading is ruled out if its mishap has happened or its witness is away" {
  var household = breakfast(:attic, :dining, :dining)
  household.spent.push(:toast_falls)
  expect household.readings().map(reading => reading.event) == [stairs]
  _ = household.rooms.swap_remove(:lord)
  expect household.favored() is none
}

test "of two grim readings that are as near, the earlier prophecy's wins" {
  var rooms = Map<Figure, Room>()
  rooms[:uncle] = :dining
  rooms[:heir] = :garden
  rooms[:lord] = :hall
  household = Household { rooms, ledger: Ledger(), pending: [:feet_first, :admiral_sinks] }
  expect household.readings().map(reading => household.steps(reading)) == [3, 3]
  expect household.favored()?.prophecy == :admiral_sinks
  expect household.nearest(none, true)?.prophecy == :admiral_sinks
  expect household.nearest(:feet_first, true)?.prophecy == :feet_first
}

test "of two harmless readings that are as near, the earlier mishap wins" {
  var rooms = Map<Figure, Room>(), ledger = Ledger()
  rooms[:cards] = :landing
  rooms[:lord] = :hall
  ledger.bestow(:figure(:cards), :house, :sunday)
  for room in [Room.dining, :nursery] { ledger.bestow(:room(room), :foreign, :thursday) }
  household = Household { rooms, ledger, pending: [:ruin] }
  expect household.readings().map(reading => household.steps(reading)) == [5, 5]
  expect household.favored()?.event.mishap == :cards_fall_in_nursery
  expect household.rivals(none).map(reading => reading.event.mishap) == [:cards_fall_in_nursery]
}

test "of two witnesses that are as near, the one who comes first in the cast wins" {
  var rooms = Map<Figure, Room>(), ledger = Ledger()
  for figure in [Figure.cat, :lord, :heir] { rooms[figure] = :attic }
  ledger.bestow(:figure(:cat), :master, :wednesday)
  household = Household { rooms, ledger, pending: [:golden_one] }
  expect household.favored()?.event == stairs
  expect household.rivals(none).map(reading => reading.event) == [stairs]
}

// The cat and the pudding are masters too, and are put in the house before Lord Thrupp.
fn second_breakfast(masters: Room) -> Household {
  var rooms = Map<Figure, Room>(), ledger = Ledger()
  for figure in [Figure.pudding, :goose, :cat, :lord] { rooms[figure] = masters }
  rooms[:heir] = :landing
  rooms[:toast] = :hall
  ledger.bestow(:figure(:toast), :golden, :monday)
  for figure in [Figure.pudding, :cat] { ledger.bestow(:figure(figure), :master, :saturday) }
  Household { rooms, ledger, pending: [:golden_unseen] }
}

test "each onlooker adds a step to a reading in their room, whether it's grim or harmless" {
  for (masters, grim, harmless) in [(Room.attic, 3, 3), (:hall, 6, 3), (:dining, 3, 6)] {
    household = second_breakfast(masters)
    expect household.steps(unseen(:heir_falls)) == grim
    expect household.steps(unseen(:toast_falls)) == harmless
    expect household.favored()?.is_grim() == (grim <= harmless)
  }
}

test "fate fetches the subject, shows the onlookers out in the cast's order, and then the omen" {
  (mishap, way_out) = each((Mishap.toast_falls, Room.hall), (:heir_falls, :kitchen))
  var household = second_breakfast(mishap.room)
  expect household.pursue(unseen(mishap)) == :walk(mishap.subject, mishap.room)
  for onlooker in [Figure.lord, :cat, :pudding] {
    expect household.pursue(unseen(mishap)) == :show_out(onlooker, way_out)
  }

  expect household.pursue(unseen(mishap)) == :omen(0)
  expect household.pursue(unseen(mishap)) == :strike
  expect household.rooms[:goose] == mishap.room
}

test "a subject isn't its own onlooker" {
  var household = second_breakfast(:attic)
  household.ledger.bestow(:figure(:toast), :master, :saturday)
  household.rooms[:toast] = :dining
  expect household.steps(unseen(:toast_falls)) == 2
}
