// How fate reads a prophecy, which reading it favors, and the step that it takes next.
import ./cast { Figure }
import ./house { Room, distance, toward }
import ./marks { Ledger }
import ./mishaps { Mishap }
import ./prophecy { Event, Prophecy, fulfills, is_onlooker }

// All that fate goes by.
pub data Household {
  rooms: Map<Figure, Room>,
  ledger: Ledger,
  pending: List<Prophecy>,
  // A mishap is listed here once for each of its omens that has been seen.
  omens_seen: List<Mishap> = [],
  // A mishap happens at most once a day.
  spent: List<Mishap> = [],
}

// One way to take a prophecy.
pub data Reading { prophecy: Prophecy, event: Event }

pub fn Reading.is_grim(self) -> Bool { @event.mishap.is_grim }

// The readings that fate may choose from. This and `steps_needed` are the rule that the code below
// is held to, so they call none of that code.
pub spec fn is_open(reading: Reading, household: Household) -> Bool {
  event = reading.event
  household.pending.has(reading.prophecy)
    and fulfills(event, reading.prophecy, household.ledger)
    and (event.witness is none) == (reading.prophecy.witness is none)
    and not household.spent.has(event.mishap)
    and household.rooms.has(event.mishap.subject)
    and if event.witness is some(witness) { household.rooms.has(witness) }
}

// A step for each door that the subject and the witness must pass, one for each onlooker, one for
// each omen that hasn't been seen, and one for the deed.
pub spec fn steps_needed(reading: Reading, household: Household) -> Int {
  event = reading.event
  mishap = event.mishap
  seen = min(household.omens_seen.count(omen => omen == mishap), mishap.omens)
  for_subject = doors_between(mishap.subject, mishap.room, household)
  for_witness = match event.witness {
    some(witness) => doors_between(witness, mishap.room, household)
    none => 0
  }

  for_subject + for_witness + onlooker_count(reading, household) + (mishap.omens - seen) + 1
}

spec fn onlooker_count(reading: Reading, household: Household) -> Int {
  reading.prophecy.count_onlookers(reading.event.mishap, household.ledger, household.rooms)
}

pub spec fn looks_on(figure: Figure, reading: Reading, household: Household) -> Bool {
  is_onlooker(figure, reading.prophecy, reading.event.mishap, household.ledger, household.rooms)
}

spec fn doors_between(figure: Figure, room: Room, household: Household) -> Int {
  distance(household.rooms.get(figure) else room, room)
}

// The subject and the witness are both in the mishap's room, no onlooker is, and all of its omens
// have been seen.
pub spec fn is_at_hand(reading: Reading, household: Household) -> Bool {
  mishap = reading.event.mishap
  household.rooms.get(mishap.subject) == mishap.room
    and household.omens_seen.count(omen => omen == mishap) >= mishap.omens
    and every figure: Figure { not looks_on(figure, reading, household) }
    and if reading.event.witness is some(witness) { household.rooms.get(witness) == mishap.room }
}

// Whether a reading fits its prophecy, and everyone that it needs is at home.
pub fn Household.allows(self, reading: Reading) -> Bool {
  claim result == is_open(reading, self)

  event = reading.event
  has_witness = match event.witness {
    some(witness) => reading.prophecy.witness is not none and @rooms.has(witness)
    none => true
  }

  has_witness
    and @pending.has(reading.prophecy)
    and @rooms.has(event.mishap.subject)
    and not @spent.has(event.mishap)
    and event.fits(reading.prophecy, @ledger)
}

pub fn Household.readings(self) -> List<Reading> {
  claim every reading in result { @allows(reading) }
  claim every reading: Reading {
    if @allows(reading) { result.has(reading) }
  }

  var found = List<Reading>()
  for prophecy in @pending { found.append(@readings_of(prophecy)) }

  found
}

fn Household.readings_of(self, prophecy: Prophecy) -> List<Reading> {
  claim every reading in result { @allows(reading) and reading.prophecy == prophecy }
  claim every reading: Reading {
    if @allows(reading) and reading.prophecy == prophecy { result.has(reading) }
  }

  var found = List<Reading>()
  for done, mishap in Mishap.all {
    invariant every reading: Reading {
      if @allows(reading) and reading.prophecy == prophecy and Int(reading.event.mishap) < done {
        found.has(reading)
      }
    }

    if mishap.deed == prophecy.deed { found.append(@readings_by(prophecy, mishap)) }
  }

  found
}

// The readings of a prophecy by one mishap, which differ only in their witness.
fn Household.readings_by(self, prophecy: Prophecy, mishap: Mishap) -> List<Reading> {
  claim every reading in result { @allows(reading) and reading.prophecy == prophecy }
  claim every reading: Reading {
    if @allows(reading) and reading.prophecy == prophecy and reading.event.mishap == mishap {
      result.has(reading)
    }
  }

  // Nanny's search spends most of its time here, so this rules out all that it can before `allows`.
  if not @rooms.has(mishap.subject) { return [] }
  if not @ledger.is_true(:figure(mishap.subject), prophecy.subject) { return [] }

  var found = List<Reading>()
  alone = Reading { prophecy, event: Event { mishap, witness: none } }
  if @allows(alone) { found.push(alone) }
  mark = prophecy.witness else return found
  for witness, _ in @rooms {
    invariant every other: Figure {
      spec earlier = Reading { prophecy, event: Event { mishap, witness: other } }
      if @allows(earlier) and not _rest.has(other) { found.has(earlier) }
    }

    seen = Reading { prophecy, event: Event { mishap, witness } }
    if @ledger.is_true(:figure(witness), mark) and @allows(seen) { found.push(seen) }
  }

  found
}

// The doors between a figure and a room.
pub fn Household.doors(self, figure: Figure?, room: Room) -> Int {
  claim 0 <= result <= 4
  claim result == if figure is some(someone) { doors_between(someone, room, self) } else { 0 }

  if figure is some(someone) and @rooms.get(someone) is some(here) {
    distance(here, room)
  } else {
    0
  }
}

pub fn Household.omens_left(self, mishap: Mishap) -> Int {
  max(0, mishap.omens - @omens_seen.count(seen => seen == mishap))
}

pub fn Household.onlookers(self, reading: Reading) -> List<Figure> {
  reading.prophecy.onlookers(reading.event.mishap, @ledger, @rooms)
}

// There's a step for each door, each onlooker and each omen, and one for the mishap itself.
pub fn Household.steps(self, reading: Reading) -> Int {
  claim result == steps_needed(reading, self)
  claim result >= 1

  Event { mishap, witness } = reading.event
  doors = @doors(mishap.subject, mishap.room) + @doors(witness, mishap.room)
  doors + @onlookers(reading).size + @omens_left(mishap) + 1
}

// Fate prefers the reading that needs fewer steps, and in a tie, the grim one. After that it goes
// by the tables: the earlier prophecy, then the earlier mishap, and then the earlier witness.
pub spec fn is_preferred(one: Reading, other: Reading, household: Household) -> Bool {
  (steps, other_steps) = (steps_needed(one, household), steps_needed(other, household))
  (mishap, other_mishap) = (one.event.mishap, other.event.mishap)
  if steps != other_steps { return steps < other_steps }
  if mishap.is_grim != other_mishap.is_grim { return mishap.is_grim }
  if one.prophecy != other.prophecy { return Int(one.prophecy) < Int(other.prophecy) }
  if mishap != other_mishap { return Int(mishap) < Int(other_mishap) }
  one.event.witness is some(witness)
    and other.event.witness is some(other_witness)
    and Int(witness) < Int(other_witness)
}

// Only one reading can be preferred to all the rest, so this leaves fate no say.
pub spec fn is_fates_choice(chosen: Reading, household: Household) -> Bool {
  is_open(chosen, household) and every other: Reading {
    if is_open(other, household) and other != chosen { is_preferred(chosen, other, household) }
  }
}

// Fate, the threads and the choice of a witness all take the lowest, and no two readings have the
// same rank. So they can't break a tie in different ways.
pub fn Household.rank(self, reading: Reading) -> (Int, Bool, Int, Int, Int) {
  event = reading.event
  witness = event.witness.map(figure => Int(figure)) else -1
  (@steps(reading), not reading.is_grim(), Int(reading.prophecy), Int(event.mishap), witness)
}

pub fn Household.favored(self) -> Reading? {
  claim if result is some(chosen) { is_fates_choice(chosen, self) }
  claim (result is none) == every reading: Reading { not is_open(reading, self) }
  claim if result is some(chosen) {
    is_open(chosen, self) and every other: Reading {
      if is_open(other, self) {
        steps_needed(chosen, self) <= steps_needed(other, self)
          and if other.event.mishap.is_grim and not chosen.event.mishap.is_grim {
            steps_needed(chosen, self) < steps_needed(other, self)
          }
      }
    }
  }

  @readings().min_by(reading => @rank(reading))
}

// The nearest grim reading, or the nearest harmless one, of one prophecy or else of all.
pub fn Household.nearest(self, prophecy: Prophecy?, is_grim: Bool) -> Reading? {
  claim if result is some(chosen) {
    is_open(chosen, self) and is_sought(chosen, prophecy, is_grim)
  }

  claim every other: Reading {
    if is_open(other, self) and is_sought(other, prophecy, is_grim) {
      result is some(chosen) and (chosen == other or is_preferred(chosen, other, self))
    }
  }

  @readings()
    .filter(
      reading => reading.is_grim() == is_grim and (prophecy is none or prophecy == reading.prophecy)
    )
    .min_by(reading => @rank(reading))
}

spec fn is_sought(reading: Reading, prophecy: Prophecy?, is_grim: Bool) -> Bool {
  reading.event.mishap.is_grim == is_grim and if prophecy is some(only) { reading.prophecy == only }
}

// The nearest grim reading and then the nearest harmless one, as far as there are any.
pub fn Household.rivals(self, prophecy: Prophecy?) -> List<Reading> {
  claim every reading in result { @nearest(prophecy, reading.is_grim()) == reading }
  claim every is_grim: Bool {
    if @nearest(prophecy, is_grim) is some(reading) { result.has(reading) }
  }

  // The reading that fate would follow is one of them, unless another prophecy was asked for.
  claim every chosen: Reading {
    if is_fates_choice(chosen, self) and (prophecy is none or prophecy == chosen.prophecy) {
      result.has(chosen)
    }
  }

  [true, false].filter_map(is_grim => @nearest(prophecy, is_grim))
}

// `number` counts a mishap's omens from 0.
pub type Step =
  | walk(figure: Figure, to: Room)
  | show_out(figure: Figure, to: Room)
  | omen(number: Int)
  | strike

// Fate has come one step nearer to a reading, and has done nothing else. Either one of its figures
// has passed through one door, or its first onlooker has been shown out once they're both there, or
// its next omen has been seen once the onlookers have gone too.
pub spec fn is_one_step(before: Household, reading: Reading, step: Step, after: Household) -> Bool {
  Event { mishap, witness } = reading.event
  are_gathered = doors_between(mishap.subject, mishap.room, before) == 0
    and if witness is some(figure) { doors_between(figure, mishap.room, before) == 0 }
  is_as_told = match step {
    :walk(figure, to) => (figure == mishap.subject or witness == figure)
      and before.rooms.get(figure) is some(from)
      and from.adjoins(to)
      and after.rooms.get(figure) == to
      and after.omens_seen == before.omens_seen
    :show_out(figure, to) => are_gathered
      and looks_on(figure, reading, before)
      and every other: Figure {
        if looks_on(other, reading, before) { Int(figure) <= Int(other) }
      }
      and to == mishap.room.way_out()
      and after.rooms.get(figure) == to
      and after.omens_seen == before.omens_seen
    :omen(number) => are_gathered
      and every figure: Figure { not looks_on(figure, reading, before) }
      and number == before.omens_seen.count(omen => omen == mishap)
      and number < mishap.omens
      and after.omens_seen == before.omens_seen + [mishap]
    :strike => false
  }

  is_as_told
    and steps_needed(reading, after) == steps_needed(reading, before) - 1
    and after.ledger == before.ledger
    and after.pending == before.pending
    and after.spent == before.spent
    and every figure: Figure {
      (step is :walk(walker, _) | :show_out(walker, _) and walker == figure)
        or after.rooms.get(figure) == before.rooms.get(figure)
    }
}

// Fate fetches the subject, then the witness, then shows the onlookers out, and then shows the
// omens. All that changes the household. The last step, the mishap itself, is left to the caller.
pub fn Household.pursue(edit self, reading: Reading) -> Step {
  proved require is_open(reading, self)
  claim (result == :strike) == (steps_needed(reading, old self) == 1)
  claim if result == :strike {
    identical(self, old self)
  } else {
    is_one_step(old self, reading, result, self)
  }

  // No step brings any reading more than one nearer, so none can happen sooner than its count says.
  claim every other: Reading {
    if has_one_part_each(other, old self) {
      steps_needed(other, self) >= steps_needed(other, old self) - 1
    }
  }

  Event { mishap, witness } = reading.event
  if @fetch(mishap.subject, mishap.room) is some(step) { return step }
  if witness is some(figure) and @fetch(figure, mishap.room) is some(step) { return step }
  if @onlookers(reading).first() is some(onlooker) {
    @move(onlooker, mishap.room.way_out())
    prove looks_on(onlooker, reading, old self) and not looks_on(onlooker, reading, self)
    prove steps_needed(reading, self) == steps_needed(reading, old self) - 1
    prove every other: Figure {
      if looks_on(other, reading, old self) { Int(onlooker) <= Int(other) }
    }

    return :show_out(onlooker, mishap.room.way_out())
  }

  left = @omens_left(mishap)
  if left == 0 { return :strike }
  @omens_seen.push(mishap)
  :omen(mishap.omens - left)
}

// The witness isn't also the subject, or someone who mustn't see. That's so of every open reading.
spec fn has_one_part_each(reading: Reading, household: Household) -> Bool {
  witness = reading.event.witness else return true
  witness != reading.event.mishap.subject
    and if reading.prophecy.unseen is some(mark) {
      not household.ledger.is_true(:figure(witness), mark)
    }
}

// Brings a figure one door nearer to a room, unless it's there already.
fn Household.fetch(edit self, figure: Figure, room: Room) -> Step? {
  claim every other: Room {
    doors_between(figure, other, self) >= doors_between(figure, other, old self) - 1
  }

  here = try @rooms.get(figure)
  if here == room { return none }
  next = toward(here, room)
  @move(figure, next)
  :walk(figure, next)
}

fn Household.move(edit self, figure: Figure, room: Room) {
  proved require @rooms.get(figure) is some(here) and here.adjoins(room)

  // Only the figure itself can become an onlooker, or stop being one.
  claim every reading: Reading {
    onlooker_count(reading, self) - Int(looks_on(figure, reading, self))
      == onlooker_count(reading, old self) - Int(looks_on(figure, reading, old self))
  }

  // So no reading comes more than one step nearer.
  claim every reading: Reading {
    if has_one_part_each(reading, old self) {
      steps_needed(reading, self) >= steps_needed(reading, old self) - 1
    }
  }

  spec before = self
  @rooms[figure] = room
  prove every reading: Reading {
    onlooker_count(reading, self) - Int(looks_on(figure, reading, self))
      == onlooker_count(reading, before) - Int(looks_on(figure, reading, before))
  } by {
    count_differs_at(
      Figure.all,
      Int(figure),
      other => is_onlooker(other, reading.prophecy, reading.event.mishap, @ledger, @rooms),
      other => is_onlooker(other, reading.prophecy, reading.event.mishap, @ledger, before.rooms),
    )
  }

  prove every other: Room {
    doors_between(figure, other, self) >= doors_between(figure, other, before) - 1
  }
}
