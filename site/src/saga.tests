import json
import random
import ./fortnights { saga_after, saga_of, winning_days }
import ./samples { likely_move }

const monday: List<Move> = winning_days[0]

test "Tuesday only comes once Monday is won, and the toast is still golden" {
  var saga = saga_of([monday[..3]])
  expect not saga.sleep()
  _ = saga.play(:wait)
  expect saga.sleep()
  expect saga.today.day.weekday == :tuesday
  expect saga.today.day.household.ledger.date_of(:figure(:toast), :golden) == :monday
}

test "taking back undoes the last errand and the waiting after it, but not yesterday" {
  var saga = saga_of([monday, [:wait, :honor(:figure(:duck)), :wait, :wait]])
  saga.take_back()
  expect saga == saga_of([monday, [:wait]])
  expect saga.today.day.honor == :admiral
  saga.take_back()
  saga.take_back()
  expect saga == saga_of([monday, []])
}

test "you can return to an earlier morning, but not skip to a later one" {
  var saga = saga_of([monday, [:wait]])
  saga.return_to(:wednesday)
  expect saga == saga_of([monday, [:wait]])
  saga.return_to(:monday)
  expect saga == Saga()
}

test "a save that breaks the rules isn't loaded" {
  expect Saga.from_stand_in([[:wait], []]) is none
  expect Saga.from_stand_in([[:send(:cat, :hall)]]) is none
}

test "whatever you do, the game reads back as it was saved" (moves: List<Move>) {
  var saga = saga_of([monday, []])
  for move in moves { _ = saga.play(move) }
  expect json.try_decode<Saga>(json.encode(saga)) == saga
}

test "taking back an errand keeps the title and the description that came before it" {
  before = saga_after(2, moves: winning_days[2][..4])
  var saga = saga_of(winning_days[..3])
  saga.take_back()
  expect saga == before
  expect saga.today.day.household.ledger.marks_of(:figure(:cat)) == [:master, :departed]
  expect saga.today.day.household.ledger.marks_of(:figure(:egg)) == [:crowned]
}

test "there's no morning after the last" {
  var saga = saga_of(winning_days)
  expect saga.today.completes_week() and not saga.sleep()
  expect saga == saga_of(winning_days)
  expect Saga.from_stand_in(winning_days + [[]]) is none
}

type Action = move | sleep | take_back | return_to(Weekday)

// The model keeps a copy of the game from each morning, and from before each of today's errands.
test "going back, or reloading, gives the game just as it was" (
  start: Weekday,
  seed: u64,
  actions: List<Action>,
) {
  var mornings = List.filled_by(Int(start) + 1, won => saga_after(won))
  var saga = mornings[Int(start)], before_errands = List<Saga>(), rng = random.new(seed)
  for action in actions {
    match action {
      :move => for _ in 0..4 {
        move = likely_move(saga.today.day, edit rng)
        if move != :wait { before_errands.push(saga) }
        _ = saga.play(move)
      }
      :sleep => if saga.sleep() {
        mornings.push(saga)
        before_errands.clear()
      }
      :take_back => {
        saga.take_back()
        expect saga == (before_errands.pop() else mornings[mornings.size - 1])
      }
      :return_to(weekday) => {
        expected = copy mornings.get(Int(weekday)) else saga
        saga.return_to(weekday)
        expect saga == expected
        if Int(weekday) < mornings.size { before_errands.clear() }
        mornings.truncate(Int(weekday) + 1)
      }
    }

    expect json.try_decode<Saga>(json.encode(saga)) == saga
  }
}

// This has each kind of move. The other tests write their saves with the code that reads them.
test "a save loads from the text that a browser holds" {
  text = `[[{"chore":"toast_bread"},{"send":["toast","dining"]},{"send":["lord","dining"]},"wait"],[{"honor":{"figure":"duck"}},{"send":["heir","bathroom"]},"wait","wait","wait"],[{"honor":{"figure":"cat"}},"wait",{"send":["cat","kitchen"]},{"chore":"crown_egg"},{"send":["egg","dining"]},"wait","wait"],[{"honor":{"room":"nursery"}}]]`
  expect json.try_decode<Saga>(text) == saga_after(3, moves: winning_days[3][..1])
}
