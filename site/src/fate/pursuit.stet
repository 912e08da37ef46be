// Takes fate's step.
part of fate

// Fate fetches the subject, then the witness, then shows the onlookers out, and then shows the
// omens. All that changes the household. The last step, the mishap itself, is left to the caller.
pub fn Household.pursue(edit self, reading: Reading) -> Step {
  proved require is_open(reading, self)
  claim (result == :strike) == (steps_needed(reading, old self) == 1)
  claim if result == :strike {
    identical(self, old self)
  } else {
    is_one_step(old self, reading, result, self)
  }

  // No step brings any reading more than one nearer, so none can happen sooner than its count says.
  claim every other: Reading {
    if has_one_part_each(other, old self) {
      steps_needed(other, self) >= steps_needed(other, old self) - 1
    }
  }

  Event { mishap, witness } = reading.event
  if @fetch(mishap.subject, mishap.room) is some(step) { return step }
  if witness is some(figure) and @fetch(figure, mishap.room) is some(step) { return step }
  if @onlookers(reading).first() is some(onlooker) {
    @move(onlooker, mishap.room.way_out())
    prove looks_on(onlooker, reading, old self) and not looks_on(onlooker, reading, self)
    prove steps_needed(reading, self) == steps_needed(reading, old self) - 1
    prove every other: Figure {
      if looks_on(other, reading, old self) { Int(onlooker) <= Int(other) }
    }

    return :show_out(onlooker, mishap.room.way_out())
  }

  left = @omens_left(mishap)
  if left == 0 { return :strike }
  @omens_seen.push(mishap)
  :omen(mishap.omens - left)
}

// The witness isn't also the subject, or someone who mustn't see. That's so of every open reading.
spec fn has_one_part_each(reading: Reading, household: Household) -> Bool {
  witness = reading.event.witness else return true
  witness != reading.event.mishap.subject
    and if reading.prophecy.unseen is some(mark) {
      not household.ledger.is_true(:figure(witness), mark)
    }
}

// Brings a figure one door nearer to a room, unless it's there already.
fn Household.fetch(edit self, figure: Figure, room: Room) -> Step? {
  claim every other: Room {
    doors_between(figure, other, self) >= doors_between(figure, other, old self) - 1
  }

  here = try @rooms.get(figure)
  if here == room { return none }
  next = toward(here, room)
  @move(figure, next)
  :walk(figure, next)
}

fn Household.move(edit self, figure: Figure, room: Room) {
  proved require @rooms.get(figure) is some(here) and here.adjoins(room)

  // Only the figure itself can become an onlooker, or stop being one.
  claim every reading: Reading {
    onlooker_count(reading, self) - Int(looks_on(figure, reading, self))
      == onlooker_count(reading, old self) - Int(looks_on(figure, reading, old self))
  }

  // So no reading comes more than one step nearer.
  claim every reading: Reading {
    if has_one_part_each(reading, old self) {
      steps_needed(reading, self) >= steps_needed(reading, old self) - 1
    }
  }

  spec before = self
  @rooms[figure] = room
  prove every reading: Reading {
    onlooker_count(reading, self) - Int(looks_on(figure, reading, self))
      == onlooker_count(reading, before) - Int(looks_on(figure, reading, before))
  } by {
    count_differs_at(
      Figure.all,
      Int(figure),
      other => is_onlooker(other, reading.prophecy, reading.event.mishap, @ledger, @rooms),
      other => is_onlooker(other, reading.prophecy, reading.event.mishap, @ledger, before.rooms),
    )
  }

  prove every other: Room {
    doors_between(figure, other, self) >= doors_between(figure, other, before) - 1
  }
}
