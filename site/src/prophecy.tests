fn matches(prophecy: Prophecy, mishap: Mishap, witness: Figure?, ledger: Ledger) -> Bool {
  Match.of(prophecy, Event { mishap, witness }, ledger, Map()) is not none
}

test "the golden one may be the heir, or toast, but not bread" {
  var ledger = Ledger()
  expect matches(:golden_one, :heir_falls, :lord, ledger)
  expect not matches(:golden_one, :toast_falls, :lord, ledger)
  ledger.bestow(:figure(:toast), :golden, :monday)
  expect matches(:golden_one, :toast_falls, :lord, ledger)
}

test "one unanswered phrase spoils a match" {
  var ledger = Ledger()
  ledger.bestow(:figure(:duck), :admiral, :tuesday)
  expect not matches(:admiral_trampled, :duck_trodden, :heir, ledger)
  ledger.bestow(:room(:nursery), :foreign, :thursday)
  expect matches(:admiral_trampled, :duck_trodden, :heir, ledger)
  expect not matches(:admiral_trampled, :duck_sinks, :heir, ledger)
  expect not matches(:admiral_trampled, :duck_trodden, :lord, ledger)
  expect not matches(:admiral_trampled, :duck_trodden, none, ledger)
}

test "nobody is the witness of their own mishap" {
  var ledger = Ledger()
  ledger.bestow(:figure(:egg), :crowned, :wednesday)
  ledger.bestow(:figure(:egg), :master, :wednesday)
  expect not matches(:crowned_head, :egg_topped, :egg, ledger)
  expect matches(:crowned_head, :egg_topped, :lord, ledger)
}

test "there's no match with an onlooker in the room, and a match says where each bearer was" {
  var rooms = Map<Figure, Room>(), ledger = Ledger()
  for figure in [Figure.pudding, :goose, :heir, :lord] { rooms[figure] = :hall }
  for figure in [Figure.pudding, :cat] { ledger.bestow(:figure(figure), :master, :saturday) }
  stairs = Event { mishap: :heir_falls, witness: none }
  rooms[:lord] = :attic
  expect Match.of(:golden_unseen, stairs, ledger, rooms) is none
  rooms[:pudding] = :kitchen
  expect Match.of(:golden_unseen, stairs, ledger, rooms)?.alibis()
    == [(Figure.lord, Room.attic), (:pudding, :kitchen)]
}

test "whoever must see it and mustn't can't be its witness" {
  var ledger = Ledger()
  ledger.bestow(:figure(:pudding), :master, :saturday)
  expect matches(:admiral_wrecked, :uncle_wrecked, :pudding, ledger)
  ledger.bestow(:figure(:pudding), :eldest, :saturday)
  expect not matches(:admiral_wrecked, :uncle_wrecked, :pudding, ledger)
  expect matches(:admiral_wrecked, :uncle_wrecked, :lord, ledger)
}
