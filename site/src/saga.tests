import json

const monday: List<Move> = [
  :chore(:toast_bread), :send(:toast, :dining), :send(:lord, :dining), :wait,
]

fn saga_of(days: List<List<Move>>) -> Saga {
  Saga.from_stand_in(days) else panic("these moves are legal")
}

test "Tuesday only comes once Monday is saved, and the toast is still golden" {
  var saga = saga_of([monday[..3]])
  expect not saga.sleep()
  _ = saga.play(:wait)
  expect saga.sleep()
  expect saga.today.day.weekday == :tuesday
  expect saga.today.day.household.ledger.date_of(:figure(:toast), :golden) == :monday
}

test "taking back undoes the last errand and the waiting after it, but not yesterday" {
  var saga = saga_of([monday, [:wait, :honor(:figure(:duck)), :wait, :wait]])
  saga.take_back()
  expect saga == saga_of([monday, [:wait]])
  expect saga.today.day.honor == :admiral
  saga.take_back()
  saga.take_back()
  expect saga == saga_of([monday, []])
}

test "you can return to an earlier morning, but not skip to a later one" {
  var saga = saga_of([monday, [:wait]])
  saga.return_to(:wednesday)
  expect saga == saga_of([monday, [:wait]])
  saga.return_to(:monday)
  expect saga == Saga()
}

test "a saved week that breaks the rules isn't loaded" {
  expect Saga.from_stand_in([[:wait], []]) is none
  expect Saga.from_stand_in([[:send(:cat, :hall)]]) is none
}

test "whatever you do, the week reads back as it was saved" (moves: List<Move>) {
  var saga = saga_of([monday, []])
  for move in moves { _ = saga.play(move) }
  expect json.try_decode<Saga>(json.encode(saga)) == saga
}
