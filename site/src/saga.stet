// The whole game so far. It's saved as your moves, and loaded by playing them again.
import ./day { Answer, Day, Move }
import ./marks { Ledger, Weekday, keeps_all }
import ./mornings { morning_of }
import ./turn { is_turn }

pub data Turn { move: Move, answer: Answer }

// A day, and the turns that have been played in it.
pub data Chapter { day: Day, turns: List<Turn> = [] }

pub type Saga { pub readonly past: List<Chapter>, pub readonly today: Chapter }
  // The days come in order, from Monday.
  claim Int(@today.day.weekday) == @past.size
  claim every index, chapter in @past { Int(chapter.day.weekday) == index }
  // Each day is just what its turns have made of its morning.
  claim every index, chapter in @past {
    is_outcome_of(chapter.day, morning_after(@past[..index], chapter.day.weekday), chapter.turns)
  }
  claim is_outcome_of(@today.day, morning_after(@past, @today.day.weekday), @today.turns)
  // No day begins until the one before has been won.
  claim every chapter in @past { chapter.day.outcome() == :won }
  // Whatever was true at the end of a day is true on every later one.
  claim every chapter in @past {
    keeps_all(@today.day.household.ledger, chapter.day.household.ledger)
  }
  claim every later in 0..@past.size {
    every earlier in 0..later {
      keeps_all(@past[later].day.household.ledger, @past[earlier].day.household.ledger)
    }
  }
  // Every chore and title that's still among today's turns is still true.
  claim every turn in @today.turns { is_in_force(turn.move, @today.day) }
  // Going back is the only way to lose a title or a description.
  claim every method except [take_back, return_to] {
    keeps_all(@today.day.household.ledger, old @today.day.household.ledger)
  }

spec fn is_in_force(move: Move, day: Day) -> Bool {
  ledger = day.household.ledger
  match move {
    :chore(chore) => ledger.is_true(:figure(chore.figure), chore.mark)
    :honor(bearer) => morning_of(day.weekday).honor is some(mark) and ledger.is_true(bearer, mark)
    :send(_, _) | :wait => true
  }
}

// A morning begins with all that was true the night before, and nothing more.
spec fn morning_after(past: [Chapter], weekday: Weekday) -> Day {
  Day(weekday, past.last()?.day.household.ledger else Ledger())
}

spec fn is_outcome_of(day: Day, morning: Day, turns: [Turn]) -> Bool {
  replayed(morning, turns) is some(reached) and identical(reached, day)
}

// None if the turns couldn't have been played as they're written.
spec fn replayed(morning: Day, turns: [Turn]) -> Day? {
  last = turns.last() else return morning
  day_after(try replayed(morning, turns[..turns.size - 1]), last)
}

// Only proofs call this. It isn't a spec function because `play` edits its day.
fn day_after(before: Day, turn: Turn) -> Day? {
  var day = before
  if day.play(turn.move) == turn.answer { day } else { none }
}

proof fn every_beginning_replays(morning: Day, turns: [Turn], count: Int) {
  require replayed(morning, turns) is not none and 0 <= count <= turns.size
  claim replayed(morning, turns[..count]) is not none

  if count < turns.size {
    every_beginning_replays(morning, turns[..turns.size - 1], count)
  }
}

pub fn Saga.new() -> Saga {
  claim result.past.is_empty() and result.today.turns.is_empty()

  Saga { past: [], today: Chapter { day: Day(:monday, Ledger()) } }
}

// Returns none, and changes nothing, if the move isn't permitted.
pub fn Saga.play(edit self, move: Move) -> Answer? {
  claim never panics
  claim identical(@past, old @past)
  claim (result is none) == not old @today.day.permits(move)
  claim if result is some(answer) {
    is_turn(old @today.day, move, answer, @today.day)
      and @today.turns == old @today.turns + [Turn { move, answer }]
  } else {
    identical(self, old self)
  }

  answer = try @today.day.play(move)
  @today.turns.push(Turn { move, answer })
  answer
}

pub fn Saga.tomorrow(self) -> Weekday? {
  claim (result is none) == (Weekday.all.last() == @today.day.weekday)

  Weekday.all.get(Int(@today.day.weekday) + 1)
}

// Goes on to the next morning, if today has been won.
pub fn Saga.sleep(edit self) -> Bool {
  claim result == (old @today.day.outcome() == :won and old @tomorrow() is not none)
  claim @today.day.household.ledger == old @today.day.household.ledger
  claim if result {
    identical(@past, old @past + [old @today]) and @today.turns.is_empty()
  } else {
    identical(self, old self)
  }

  weekday = @tomorrow() else return false
  if @today.day.outcome() != :won { return false }
  morning = Chapter { day: Day(weekday, @today.day.household.ledger) }
  @past.push(replace(edit @today, morning))
  true
}

// Today or an earlier day, as it stood before its first move.
pub fn Saga.at_dawn(self, weekday: Weekday) -> Day {
  require Int(weekday) <= @past.size
  claim identical(result, morning_after(@past[..Int(weekday)], weekday))

  Day(weekday, @past[..Int(weekday)].last()?.day.household.ledger else Ledger())
}

// Goes back to the morning of today or an earlier day, as if nothing since had happened.
pub fn Saga.return_to(edit self, weekday: Weekday) {
  claim if Int(weekday) > Int(old @today.day.weekday) {
    identical(self, old self)
  } else {
    identical(@past, (old @past)[..Int(weekday)])
      and identical(@today.day, morning_after(@past, weekday))
      and @today.turns.is_empty()
  }

  if Int(weekday) > @past.size { return }
  @today = Chapter { day: @at_dawn(weekday) }
  @past.truncate(Int(weekday))
}

// Takes back today's last errand, with all that fate has done since. If there was none, the day
// begins again.
pub fn Saga.take_back(edit self) {
  claim identical(@past, old @past)

  // The type's claim then says that the day is as those turns left it, titles and all.
  claim is_before_last_errand(@today.turns, old @today.turns)

  moves = @today.moves()
  kept = moves.find_last_where(move => move != :wait) else 0
  @return_to(@today.day.weekday)
  proof every_beginning_replays(@today.day, old @today.turns, kept)
  _ = @replay(moves[..kept])
}

// Plays a morning's moves, and returns false at the first that isn't permitted.
fn Saga.replay(edit self, moves: [Move]) -> Bool {
  proved require @today.turns.is_empty()
  claim identical(@past, old @past)

  // If the moves have been played from this morning before, fate answers them as it did then.
  claim every turns: List<Turn> {
    if are_moves_of(moves, turns) and replayed(old @today.day, turns) is not none {
      result and @today.turns == turns
    }
  }

  for done, move in moves {
    invariant every turns: List<Turn> {
      if are_moves_of(moves, turns) and replayed(old @today.day, turns) is not none {
        @today.turns == turns[..done]
      }
    }

    prove every turns: List<Turn> {
      if are_moves_of(moves, turns) and replayed(old @today.day, turns) is not none {
        day_after(@today.day, turns[done]) is not none
      }
    } by {
      every_beginning_replays(old @today.day, turns, done + 1)
    }

    if @play(move) is none { return false }
  }

  true
}

spec fn are_moves_of(moves: [Move], turns: [Turn]) -> Bool {
  moves.size == turns.size and every index, turn in turns { moves[index] == turn.move }
}

// `kept` is every turn before the last errand, or no turns if there was no errand.
spec fn is_before_last_errand(kept: [Turn], turns: [Turn]) -> Bool {
  count = kept.size
  count <= turns.size
    and kept == turns[..count]
    and (count == 0 or (count < turns.size and turns[count].move != :wait))
    and every later in count + 1..turns.size { turns[later].move == :wait }
}

pub fn Chapter.moves(self) -> List<Move> { @turns.map(turn => turn.move) }

pub fn Chapter.has_errand(self) -> Bool { @turns.any(turn => turn.move != :wait) }

pub fn Chapter.completes_week(self) -> Bool {
  @day.outcome() == :won and @day.weekday.week.days().last() == @day.weekday
}

pub fn Saga.chapters(self) -> List<Chapter> { @past + [@today] }

pub Saga is StandIn {
  fn stand_in(self) -> List<List<Move>> {
    claim is_saved_as(self, result)

    @chapters().map(chapter => chapter.moves())
  }

  fn from_stand_in(take days: List<List<Move>>) -> Saga? {
    // Any game that can be played loads just as it was saved.
    claim every original: Saga {
      if is_saved_as(original, days) { result is some(loaded) and identical(loaded, original) }
    }

    var saga = Saga()
    for index, moves in days {
      invariant if index == 0 { saga.past.is_empty() and saga.today.turns.is_empty() }
      invariant every original: Saga {
        if is_saved_as(original, days) and index > 0 { has_reached(saga, original, index - 1) }
      }

      if index > 0 and not saga.sleep() { return none }
      prove every original: Saga {
        if is_saved_as(original, days) {
          identical(saga.past, original.past[..index])
            and are_moves_of(moves, chapter_at(original, index).turns)
            and is_outcome_of(
              chapter_at(original, index).day,
              saga.today.day,
              chapter_at(original, index).turns,
            )
        }
      }

      if not saga.replay(moves) { return none }
    }

    saga
  }
}

spec fn chapter_at(saga: Saga, index: Int) -> Chapter { saga.past.get(index) else saga.today }

spec fn is_saved_as(saga: Saga, days: [List<Move>]) -> Bool {
  days.size == saga.past.size + 1
    and every index, moves in days { are_moves_of(moves, chapter_at(saga, index).turns) }
}

// Loading has got to the end of one of the original's days.
spec fn has_reached(saga: Saga, original: Saga, day: Int) -> Bool {
  0 <= day <= original.past.size
    and identical(saga.past, original.past[..day])
    and identical(saga.today, chapter_at(original, day))
}
