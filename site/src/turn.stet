// What a turn may do to a day. None of this runs: `Day.play` and `Saga.play` are proved to keep to
// it.
import ./cast { Figure }
import ./day { Answer, Day, Move }
import ./fate { Household, Reading, is_at_hand, is_fates_choice, is_one_step, is_open }
import ./marks { Bearer, Mark }
import ./mishaps { Mishap }
import ./prophecy { Match }

// A whole turn is your move, and then one step of fate's from the household as you left it.
pub spec fn is_turn(before: Day, move: Move, answer: Answer, after: Day) -> Bool {
  before.arranged(move) is some(between)
    and is_your_move(before, move, between)
    and is_fates_answer(between, answer, after)
}

// The move has done what it says and nothing else, and has cost one errand unless it was a wait.
pub spec fn is_your_move(before: Day, move: Move, after: Day) -> Bool {
  (was, now) = (before.household, after.household)
  rooms_follow = every figure: Figure {
    now.rooms.get(figure) == match move {
      :send(sent, room) if sent == figure => some(room)
      :chore(chore) if chore.figure == figure => some(chore.room)
      else => was.rooms.get(figure)
    }
  }

  ledger_follows = every bearer: Bearer {
    every mark: Mark {
      now.ledger.is_true(bearer, mark)
        == (was.ledger.is_true(bearer, mark) or bestows(before, move, bearer, mark))
    }
  }

  rooms_follow
    and ledger_follows
    and now.omens_seen == was.omens_seen
    and now.pending == was.pending
    and now.spent == was.spent
    and after.weekday == before.weekday
    and after.matches == before.matches
    and after.errands_left == before.errands_left - (if move == :wait { 0 } else { 1 })
    and after.honor == if move is :honor(_) { none } else { before.honor }
}

spec fn bestows(day: Day, move: Move, bearer: Bearer, mark: Mark) -> Bool {
  match move {
    :chore(chore) => bearer == :figure(chore.figure) and mark == chore.mark
    :honor(honored) => bearer == honored and day.honor == mark
    :send(_, _) | :wait => false
  }
}

// Fate has taken one step on the reading that it prefers. If that wasn't the last, it still prefers
// that reading, so only an errand can turn it aside.
pub spec fn is_fates_answer(before: Day, answer: Answer, after: Day) -> Bool {
  reading = answer.reading
  is_fates_choice(reading, before.household)
    and after.weekday == before.weekday
    and after.errands_left == before.errands_left
    and after.honor == before.honor
    and if answer.step == :strike {
      comes_to_pass(before, reading, after)
    } else {
      is_one_step(before.household, reading, answer.step, after.household)
        and is_fates_choice(reading, after.household)
        and after.matches == before.matches
    }
}

// The reading's own event is now its prophecy's match, and the mishap has ended every other
// prophecy that it fulfills. Each new match is of this mishap, and nobody has moved.
pub spec fn comes_to_pass(before: Day, reading: Reading, after: Day) -> Bool {
  (scene, mishap) = (before.household, reading.event.mishap)
  ends_all_that_fit = every other: Reading {
    if is_open(other, scene) and other.event.mishap == mishap and is_at_hand(other, scene) {
      not after.household.pending.has(other.prophecy)
    }
  }

  is_at_hand(reading, scene)
    and after.matches.any(
      found => found.prophecy == reading.prophecy and found.event == reading.event
    )
    and ends_all_that_fit
    and every found in before.matches { after.matches.has(found) }
    and every found in after.matches {
      before.matches.has(found) or is_of_scene(found, mishap, scene)
    }
    and identical(after.household.rooms, scene.rooms)
    and after.household.omens_seen == scene.omens_seen
    and after.household.spent == scene.spent + [mishap]
}

// The match is of what really happened, and goes by what was true and who was where at the time.
pub spec fn is_of_scene(found: Match, mishap: Mishap, scene: Household) -> Bool {
  found.event.mishap == mishap
    and is_at_hand(Reading { prophecy: found.prophecy, event: found.event }, scene)
    and found.ledger == scene.ledger
    and identical(found.rooms, scene.rooms)
}
