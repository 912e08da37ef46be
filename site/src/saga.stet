// The whole week so far. It's saved as your moves, and loaded by playing them again.
import ./day { Answer, Day, Move }
import ./marks { Ledger, Weekday, keeps_all }
import ./turn { is_turn }

pub data Turn { move: Move, answer: Answer }

// A day, and the turns that have been played in it.
pub data Chapter { day: Day, turns: List<Turn> = [] }

pub type Saga { pub readonly past: List<Chapter>, pub readonly today: Chapter }
  // No day begins until the one before has been saved.
  claim every chapter in @past { chapter.day.outcome() == :saved }
  // Whatever was true at the end of a day is true on every later one.
  claim every chapter in @past {
    keeps_all(@today.day.household.ledger, chapter.day.household.ledger)
  }
  claim every later in 0..@past.size {
    every earlier in 0..later {
      keeps_all(@past[later].day.household.ledger, @past[earlier].day.household.ledger)
    }
  }

pub fn Saga.new() -> Saga {
  Saga { past: [], today: Chapter { day: Day(:monday, Ledger()) } }
}

// Returns none, and changes nothing, if the move isn't permitted.
pub fn Saga.play(edit self, move: Move) -> Answer? {
  claim keeps_all(@today.day.household.ledger, old @today.day.household.ledger)
  claim identical(@past, old @past)
  claim (result is none) == not old @today.day.permits(move)
  claim if result is some(answer) {
    is_turn(old @today.day, move, answer, @today.day)
      and @today.turns == old @today.turns + [Turn { move, answer }]
  } else {
    identical(self, old self)
  }

  answer = try @today.day.play(move)
  @today.turns.push(Turn { move, answer })
  answer
}

pub fn Saga.tomorrow(self) -> Weekday? { Weekday.all.get(Int(@today.day.weekday) + 1) }

pub fn Saga.is_complete(self) -> Bool { @today.day.outcome() == :saved and @tomorrow() is none }

// Goes on to the next morning, if today has been saved.
pub fn Saga.sleep(edit self) -> Bool {
  claim result == (old @today.day.outcome() == :saved and old @tomorrow() is not none)
  claim @today.day.household.ledger == old @today.day.household.ledger

  weekday = @tomorrow() else return false
  if @today.day.outcome() != :saved { return false }
  morning = Chapter { day: Day(weekday, @today.day.household.ledger) }
  @past.push(replace(edit @today, morning))
  true
}

// Goes back to the morning of today or an earlier day, as if nothing since had happened.
pub fn Saga.return_to(edit self, weekday: Weekday) {
  if Int(weekday) > @past.size { return }
  @past.truncate(Int(weekday))
  ledger = @past.last()?.day.household.ledger else Ledger()
  @today = Chapter { day: Day(weekday, ledger) }
}

// Takes back today's last errand, with all that fate has done since. If there was none, the day
// begins again.
pub fn Saga.take_back(edit self) {
  moves = @today.moves()
  kept = moves.find_last_where(move => move != :wait) else 0
  @return_to(@today.day.weekday)
  for move in moves[..kept] { _ = @play(move) }
}

pub fn Chapter.moves(self) -> List<Move> { @turns.map(turn => turn.move) }

pub fn Saga.chapters(self) -> List<Chapter> { @past + [@today] }

pub Saga is StandIn {
  fn stand_in(self) -> List<List<Move>> { @chapters().map(chapter => chapter.moves()) }

  fn from_stand_in(take days: List<List<Move>>) -> Saga? {
    var saga = Saga()
    for index, moves in days {
      if index > 0 and not saga.sleep() { return none }
      for move in moves { _ = try saga.play(move) }
    }

    saga
  }
}
