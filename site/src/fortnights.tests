// The moves of three fortnights that win every day, and the games that lie along them.
import json
import ./day { Day, Move }
import ./marks { Weekday }
import ./saga { Saga }

// The usual fortnight, with a duck for admiral and a cat for master.
pub const winning_days: List<List<Move>> = [
  [:chore(:toast_bread), :send(:toast, :dining), :send(:lord, :dining), :wait],
  [:honor(:figure(:duck)), :send(:heir, :bathroom), :wait, :wait, :wait],
  [
    :honor(:figure(:cat)), :wait, :send(:cat, :kitchen), :chore(:crown_egg), :send(:egg, :dining),
    :wait, :wait,
  ],
  [:honor(:room(:nursery)), :wait, :wait, :send(:heir, :nursery), :wait, :wait, :wait],
  [:send(:cat, :nursery), :wait, :wait, :wait, :chore(:peg_sock), :send(:cat, :garden), :wait],
  [
    :chore(:date_pudding), :send(:heir, :dining), :wait, :honor(:figure(:pudding)),
    :send(:egg, :dining),
  ],
  [
    :honor(:figure(:cards)), :wait, :wait, :wait, :send(:toast, :dining), :wait, :wait, :wait,
    :send(:duck, :garden), :wait, :wait,
  ],
  [:send(:pudding, :hall), :send(:cat, :hall), :send(:toast, :dining), :wait, :wait],
  [:send(:lord, :kitchen), :send(:cat, :kitchen), :wait, :send(:duck, :dining), :wait, :wait],
  [:send(:cat, :kitchen), :chore(:pierce_cheese), :send(:cheese, :kitchen), :wait],
  [:send(:toast, :nursery), :send(:duck, :attic), :send(:toast, :kitchen), :wait],
  [
    :send(:sock, :bathroom), :wait, :honor(:figure(:teapot)), :send(:teapot, :dining), :wait, :wait,
    :wait,
  ],
  [
    :wait, :send(:pudding, :kitchen), :chore(:crown_cheese), :send(:cheese, :dining),
    :send(:teapot, :dining), :wait,
  ],
  [
    :send(:teapot, :hall), :wait, :wait, :send(:cards, :dining), :wait, :send(:heir, :garden),
    :send(:toast, :garden), :wait, :wait, :wait, :wait,
  ],
]

// The same days, but it's Sir Hugo who sees the toast cut on Friday, and is left in mourning.
pub const hugos_days: List<List<Move>> = winning_days[..4] + [hugos_friday] + winning_days[5..]

const hugos_friday: List<Move> = [
  :send(:cat, :garden), :send(:toast, :nursery), :wait, :wait, :wait, :chore(:peg_sock),
  :send(:heir, :garden), :wait, :wait, :wait, :wait, :wait,
]

// A fortnight of other choices: a biscuit for admiral, and a goose for master.
pub const other_days: List<List<Move>> = [
  winning_days[0],
  [:honor(:figure(:biscuit)), :wait, :wait, :send(:biscuit, :dining), :wait],
  [
    :honor(:figure(:goose)), :wait, :send(:goose, :bathroom), :chore(:crown_egg),
    :send(:egg, :dining), :wait, :wait,
  ],
  [
    :honor(:room(:dining)), :chore(:sugar_souffle), :send(:souffle, :dining),
    :send(:biscuit, :dining), :wait, :wait,
  ],
  [:send(:goose, :nursery), :wait, :wait, :wait, :chore(:peg_sock), :send(:goose, :garden), :wait],
  winning_days[5],
  [
    :honor(:figure(:cards)), :wait, :wait, :wait, :wait, :wait, :send(:biscuit, :garden),
    :send(:egg, :garden), :wait,
  ],
  [:send(:toast, :dining), :send(:goose, :hall), :send(:heir, :garden), :wait, :wait, :wait],
  [:send(:lord, :kitchen), :send(:goose, :kitchen), :send(:biscuit, :kitchen), :wait, :wait],
  [:send(:goose, :attic), :chore(:snag_sock), :send(:sock, :attic), :wait],
  [:send(:toast, :dining), :send(:biscuit, :attic), :send(:toast, :kitchen), :wait],
  [:send(:sock, :bathroom), :wait, :honor(:figure(:jelly)), :send(:jelly, :nursery), :wait, :wait],
  [:send(:tortoise, :attic), :chore(:crown_cheese), :send(:cheese, :dining), :wait, :wait, :wait],
  [
    :send(:sock, :garden), :send(:heir, :garden), :wait, :wait, :wait, :send(:cards, :dining),
    :wait, :wait, :send(:toast, :garden), :wait, :wait, :wait, :wait,
  ],
]

pub fn saga_of(days: List<List<Move>>) -> Saga {
  Saga.from_stand_in(days) else panic("these moves are legal")
}

// The game with some days won, and some moves made on the next.
pub fn saga_after(
  days_won: Int,
  moves: List<Move> = [],
  fortnight: [List<Move>] = winning_days,
) -> Saga {
  saga_of(fortnight[..days_won] + [moves])
}

// The text of that game's save. The moves aren't played, so they may break the rules.
pub fn save_after(
  days_won: Int,
  moves: List<Move> = [],
  fortnight: [List<Move>] = winning_days,
) -> Text {
  json.encode(fortnight[..days_won] + [moves])
}

// One day of a fortnight, as it stands after some moves.
pub fn day_on(
  weekday: Weekday,
  moves: List<Move> = [],
  fortnight: [List<Move>] = winning_days,
) -> Day {
  saga_after(Int(weekday), moves: moves, fortnight: fortnight).today.day
}
