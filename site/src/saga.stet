// The whole week so far. It's saved as your moves, and loaded by playing them again.
import ./day { Answer, Day, Move }
import ./marks { Ledger, Weekday, keeps_all }
import ./turn { is_turn }
import ./week { morning_of }

pub data Turn { move: Move, answer: Answer }

// A day, and the turns that have been played in it.
pub data Chapter { day: Day, turns: List<Turn> = [] }

pub type Saga { pub readonly past: List<Chapter>, pub readonly today: Chapter }
  // The days come in order, from Monday.
  claim Int(@today.day.weekday) == @past.size
  claim every index, chapter in @past { Int(chapter.day.weekday) == index }
  // Today is just what its turns have made of its morning.
  claim is_outcome_of(@today.day, morning_after(@past, @today.day.weekday), @today.turns)
  // No day begins until the one before has been saved.
  claim every chapter in @past { chapter.day.outcome() == :saved }
  // Whatever was true at the end of a day is true on every later one.
  claim every chapter in @past {
    keeps_all(@today.day.household.ledger, chapter.day.household.ledger)
  }
  claim every later in 0..@past.size {
    every earlier in 0..later {
      keeps_all(@past[later].day.household.ledger, @past[earlier].day.household.ledger)
    }
  }
  // Every chore and title that's still among today's turns is still true.
  claim every turn in @today.turns { is_in_force(turn.move, @today.day) }
  // Going back is the only way to lose a title or a description.
  claim every method except [take_back, return_to] {
    keeps_all(@today.day.household.ledger, old @today.day.household.ledger)
  }

spec fn is_in_force(move: Move, day: Day) -> Bool {
  ledger = day.household.ledger
  match move {
    :chore(chore) => ledger.is_true(:figure(chore.figure), chore.mark)
    :honor(bearer) => morning_of(day.weekday).honor is some(mark) and ledger.is_true(bearer, mark)
    :send(_, _) | :wait => true
  }
}

// A morning begins with all that was true the night before, and nothing more.
spec fn morning_after(past: [Chapter], weekday: Weekday) -> Day {
  Day(weekday, past.last()?.day.household.ledger else Ledger())
}

spec fn is_outcome_of(day: Day, morning: Day, turns: [Turn]) -> Bool {
  replayed(morning, turns) is some(reached) and identical(reached, day)
}

// None if the turns couldn't have been played as they're written.
spec fn replayed(morning: Day, turns: [Turn]) -> Day? {
  last = turns.last() else return morning
  day_after(try replayed(morning, turns[..turns.size - 1]), last)
}

// Only proofs call this. It isn't a spec function because `play` edits its day.
fn day_after(before: Day, turn: Turn) -> Day? {
  var day = before
  if day.play(turn.move) == turn.answer { day } else { none }
}

proof fn every_beginning_replays(morning: Day, turns: [Turn], count: Int) {
  require replayed(morning, turns) is not none and 0 <= count <= turns.size
  claim replayed(morning, turns[..count]) is not none

  if count < turns.size {
    every_beginning_replays(morning, turns[..turns.size - 1], count)
  }
}

pub fn Saga.new() -> Saga {
  claim result.past.is_empty() and result.today.turns.is_empty()

  Saga { past: [], today: Chapter { day: Day(:monday, Ledger()) } }
}

// Returns none, and changes nothing, if the move isn't permitted.
pub fn Saga.play(edit self, move: Move) -> Answer? {
  claim identical(@past, old @past)
  claim (result is none) == not old @today.day.permits(move)
  claim if result is some(answer) {
    is_turn(old @today.day, move, answer, @today.day)
      and @today.turns == old @today.turns + [Turn { move, answer }]
  } else {
    identical(self, old self)
  }

  answer = try @today.day.play(move)
  @today.turns.push(Turn { move, answer })
  answer
}

pub fn Saga.tomorrow(self) -> Weekday? { Weekday.all.get(Int(@today.day.weekday) + 1) }

pub fn Saga.is_complete(self) -> Bool { @today.day.outcome() == :saved and @tomorrow() is none }

// Goes on to the next morning, if today has been saved.
pub fn Saga.sleep(edit self) -> Bool {
  claim result == (old @today.day.outcome() == :saved and old @tomorrow() is not none)
  claim @today.day.household.ledger == old @today.day.household.ledger
  claim if result {
    identical(@past, old @past + [old @today]) and @today.turns.is_empty()
  } else {
    identical(self, old self)
  }

  weekday = @tomorrow() else return false
  if @today.day.outcome() != :saved { return false }
  morning = Chapter { day: Day(weekday, @today.day.household.ledger) }
  @past.push(replace(edit @today, morning))
  true
}

// Goes back to the morning of today or an earlier day, as if nothing since had happened.
pub fn Saga.return_to(edit self, weekday: Weekday) {
  claim if Int(weekday) > Int(old @today.day.weekday) {
    identical(self, old self)
  } else {
    identical(@past, (old @past)[..Int(weekday)])
      and identical(@today.day, morning_after(@past, weekday))
      and @today.turns.is_empty()
  }

  if Int(weekday) > @past.size { return }
  @past.truncate(Int(weekday))
  ledger = @past.last()?.day.household.ledger else Ledger()
  @today = Chapter { day: Day(weekday, ledger) }
}

// Takes back today's last errand, with all that fate has done since. If there was none, the day
// begins again.
pub fn Saga.take_back(edit self) {
  claim identical(@past, old @past)

  // The type's claim then says that the day is as those turns left it, titles and all.
  claim is_before_last_errand(@today.turns, old @today.turns)

  moves = @today.moves()
  kept = moves.find_last_where(move => move != :wait) else 0
  @return_to(@today.day.weekday)
  for done, move in moves[..kept] {
    invariant identical(@past, old @past) and @today.turns == (old @today.turns)[..done]

    proof every_beginning_replays(
      morning_after(@past, @today.day.weekday),
      old @today.turns,
      done + 1,
    )
    _ = @play(move)
  }
}

// `kept` is every turn before the last errand, or no turns if there was no errand.
spec fn is_before_last_errand(kept: [Turn], turns: [Turn]) -> Bool {
  count = kept.size
  count <= turns.size
    and kept == turns[..count]
    and (count == 0 or (count < turns.size and turns[count].move != :wait))
    and every later in count + 1..turns.size { turns[later].move == :wait }
}

pub fn Chapter.moves(self) -> List<Move> { @turns.map(turn => turn.move) }

pub fn Saga.chapters(self) -> List<Chapter> { @past + [@today] }

pub Saga is StandIn {
  fn stand_in(self) -> List<List<Move>> { @chapters().map(chapter => chapter.moves()) }

  fn from_stand_in(take days: List<List<Move>>) -> Saga? {
    var saga = Saga()
    for index, moves in days {
      if index > 0 and not saga.sleep() { return none }
      for move in moves { _ = try saga.play(move) }
    }

    saga
  }
}
