// Counts each reading's steps, and finds the one that fate favors and those that are drawn.
part of fate

// The doors between a figure and a room.
pub fn Household.doors(self, figure: Figure?, room: Room) -> Int {
  claim 0 <= result <= 4
  claim result == if figure is some(someone) { doors_between(someone, room, self) } else { 0 }

  if figure is some(someone) and @rooms.get(someone) is some(here) {
    distance(here, room)
  } else {
    0
  }
}

pub fn Household.omens_left(self, mishap: Mishap) -> Int {
  max(0, mishap.omens - @omens_seen.count(seen => seen == mishap))
}

pub fn Household.onlookers(self, reading: Reading) -> List<Figure> {
  reading.prophecy.onlookers(reading.event.mishap, @ledger, @rooms)
}

// There's a step for each door, each onlooker and each omen, and one for the mishap itself.
pub fn Household.steps(self, reading: Reading) -> Int {
  claim result == steps_needed(reading, self)
  claim result >= 1

  Event { mishap, witness } = reading.event
  doors = @doors(mishap.subject, mishap.room) + @doors(witness, mishap.room)
  doors + @onlookers(reading).size + @omens_left(mishap) + 1
}

// Fate, the threads and the choice of a witness all take the lowest, and no two readings have the
// same rank. So they can't break a tie in different ways.
pub fn Household.rank(self, reading: Reading) -> (Int, Bool, Int, Int, Int) {
  event = reading.event
  witness = event.witness.map(figure => Int(figure)) else -1
  (@steps(reading), not reading.is_grim(), Int(reading.prophecy), Int(event.mishap), witness)
}

pub fn Household.favored(self) -> Reading? {
  claim if result is some(chosen) { is_fates_choice(chosen, self) }
  claim (result is none) == every reading: Reading { not is_open(reading, self) }

  // This is SPEC.md's own rule, that no fitting reading needs fewer steps, with a tie going to the
  // grim one. The first claim only says that if `is_preferred` is right, so this doesn't use it.
  claim if result is some(chosen) {
    is_open(chosen, self) and every other: Reading {
      if is_open(other, self) {
        steps_needed(chosen, self) <= steps_needed(other, self)
          and if other.event.mishap.is_grim and not chosen.event.mishap.is_grim {
            steps_needed(chosen, self) < steps_needed(other, self)
          }
      }
    }
  }

  @readings().min_by(reading => @rank(reading))
}

// The nearest grim reading, or the nearest harmless one, of one prophecy or else of all.
pub fn Household.nearest(self, prophecy: Prophecy?, is_grim: Bool) -> Reading? {
  claim if result is some(chosen) {
    is_open(chosen, self) and is_sought(chosen, prophecy, is_grim)
  }

  claim every other: Reading {
    if is_open(other, self) and is_sought(other, prophecy, is_grim) {
      result is some(chosen) and (chosen == other or is_preferred(chosen, other, self))
    }
  }

  @readings()
    .filter(
      reading => reading.is_grim() == is_grim and (prophecy is none or prophecy == reading.prophecy)
    )
    .min_by(reading => @rank(reading))
}

spec fn is_sought(reading: Reading, prophecy: Prophecy?, is_grim: Bool) -> Bool {
  reading.event.mishap.is_grim == is_grim and if prophecy is some(only) { reading.prophecy == only }
}

// The nearest grim reading and then the nearest harmless one, as far as there are any.
pub fn Household.rivals(self, prophecy: Prophecy?) -> List<Reading> {
  claim every reading in result { @nearest(prophecy, reading.is_grim()) == reading }
  claim every is_grim: Bool {
    if @nearest(prophecy, is_grim) is some(reading) { result.has(reading) }
  }

  // The reading that fate would follow is one of them, unless another prophecy was asked for.
  claim every chosen: Reading {
    if is_fates_choice(chosen, self) and (prophecy is none or prophecy == chosen.prophecy) {
      result.has(chosen)
    }
  }

  [true, false].filter_map(is_grim => @nearest(prophecy, is_grim))
}
