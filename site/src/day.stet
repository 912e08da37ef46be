// One day's play: you make a move, and fate answers with a step.
import json { Json }
import ./cast { Figure }
import ./fate { Household, Reading, Step, is_at_hand, is_fates_choice, is_open, is_preferred }
import ./house { Room }
import ./marks { Bearer, Ledger, Mark, Weekday, keeps_all }
import ./mishaps { Mishap }
import ./mornings { Chore, legacy_of, morning_of, standing_threat }
import ./prophecy { Event, Match, Prophecy }
import ./turn { comes_to_pass, is_fates_answer, is_of_scene, is_turn, is_your_move }

pub type Move = send(Figure, Room) | chore(Chore) | honor(Bearer) | wait
pub Move is Json
pub type Outcome = unsettled | won | doomed

// What fate did after a move, and the reading that it was following.
pub data Answer { reading: Reading, step: Step }

pub type Day {
  pub readonly weekday: Weekday,
  pub readonly prophecies: List<Prophecy>,
  pub readonly household: Household,
  pub readonly matches: List<Match>,
  pub readonly errands_left: Size,
  // Today's title, until it has been bestowed.
  pub readonly honor: Mark?,
}
  claim @prophecies == morning_of(@weekday).prophecies
  claim @honor is none or @honor == morning_of(@weekday).honor
  // Each of the morning's prophecies is pending until there's a Match to show for it, and no
  // longer.
  claim every prophecy: Prophecy {
    @household.pending.has(prophecy)
      == (@prophecies.has(prophecy) and not @matches.any(found => found.prophecy == prophecy))
  }
  claim every found in @matches { @prophecies.has(found.prophecy) }
  claim every later in 0..@matches.size {
    every earlier in 0..later { @matches[earlier].prophecy != @matches[later].prophecy }
  }
  // The chronicle goes by the mishaps that have happened, so it misses no match.
  claim every found in @matches { @household.spent.has(found.event.mishap) }
  claim every mishap in @household.spent { @matches.any(found => found.event.mishap == mishap) }
  // Nobody leaves the house, so fate never runs out of grim readings.
  claim every (figure, _) in morning_of(@weekday).rooms { @household.rooms.has(figure) }
  claim every method {
    @weekday == old @weekday and keeps_all(@household.ledger, old @household.ledger)
  }

pub fn Day.new(weekday: Weekday, ledger: Ledger) -> Day {
  claim result.household.ledger == ledger and result.weekday == weekday
  claim result.matches.is_empty() and result.outcome() == :unsettled

  morning = morning_of(weekday)
  kept = morning.keepsakes.filter(
    ((figure, _)) => ledger.entries.any(entry => entry.bearer == :figure(figure))
  )
  rooms = Map.of(morning.rooms + kept, placed => placed)
  Day {
    weekday,
    prophecies: morning.prophecies,
    household: Household { rooms, ledger, pending: morning.prophecies },
    matches: [],
    errands_left: morning.errands,
    honor: morning.honor,
  }
}

pub fn Day.outcome(self) -> Outcome {
  // The day is only won if every prophecy has its match, and nobody was hurt.
  claim (result == :won)
    == (@household.pending.is_empty() and @matches.all(found => not found.event.mishap.is_grim))
  claim (result == :won) == every prophecy in morning_of(@weekday).prophecies {
    @matches.any(found => found.prophecy == prophecy and not found.event.mishap.is_grim)
  }

  claim (result == :doomed) == @household.spent.any(mishap => mishap.is_grim)

  if @matches.any(found => found.event.mishap.is_grim) { return :doomed }
  if @household.pending.is_empty() { :won } else { :unsettled }
}

pub fn Day.match_for(self, prophecy: Prophecy) -> Match? {
  claim if result is some(found) { @matches.has(found) and found.prophecy == prophecy }
  claim every found in @matches {
    if found.prophecy == prophecy { result == found }
  }

  @matches.first_where(found => found.prophecy == prophecy)
}

pub fn Day.is_stubborn(self, figure: Figure) -> Bool { morning_of(@weekday).stubborn.has(figure) }

pub fn Day.permits(self, move: Move) -> Bool {
  // You can always wait until the day is settled, and can do nothing after.
  claim if move == :wait { result == (@outcome() == :unsettled) }
  claim if move != :wait and result { @outcome() == :unsettled and @errands_left > 0 }

  if @outcome() != :unsettled { return false }
  if move != :wait and @errands_left == 0 { return false }
  match move {
    :send(figure, room) =>
      @household.rooms.get(figure) is some(here) and here != room and not @is_stubborn(figure)
    :chore(chore) => morning_of(@weekday).chores.has(chore)
      and not @household.ledger.is_true(:figure(chore.figure), chore.mark)
    :honor(bearer) => @honor is some(mark) and @can_bear(bearer, mark)
    :wait => true
  }
}

// Only a room can be foreign soil, and the family has titles enough.
fn Day.can_bear(self, bearer: Bearer, mark: Mark) -> Bool {
  is_suitable = match bearer {
    :room(_) => mark == :foreign
    :figure(figure) => mark != :foreign and figure.kind != :family and @household.rooms.has(figure)
  }

  is_suitable and not @household.ledger.is_true(bearer, mark)
}

// Makes a move and gives fate its step. If the move isn't permitted, nothing happens.
pub fn Day.play(edit self, move: Move) -> Answer? {
  claim never panics
  claim terminates
  claim (result is none) == not old @permits(move)
  claim if result is some(answer) {
    is_turn(old self, move, answer, self)
  } else {
    identical(self, old self)
  }

  // Fate follows one of the threads that are drawn for the household as your move left it.
  claim if result is some(answer) {
    old @arranged(move) is some(between) and between.household.rivals(none).has(answer.reading)
  }

  // What the move bestows is true from then on.
  claim if result is not none and move is :chore(chore) {
    @household.ledger.is_true(:figure(chore.figure), chore.mark)
  }

  claim if result is not none and move is :honor(bearer) and old @honor is some(mark) {
    @household.ledger.is_true(bearer, mark)
  }

  if not @permits(move) { return none }
  @arrange(move)
  @give_fate_a_step()
}

// The day as it stands after a move, before fate has answered.
pub fn Day.arranged(self, move: Move) -> Day? {
  claim (result is none) == not @permits(move)
  claim if result is some(after) { is_your_move(self, move, after) }

  if not @permits(move) { return none }
  var day = self
  day.arrange(move)
  day
}

fn Day.arrange(edit self, move: Move) {
  require @permits(move)
  claim is_your_move(old self, move, self)
  claim if move == :wait { identical(self, old self) }

  match move {
    :send(figure, room) => @household.rooms[figure] = room
    :chore(chore) => {
      @household.rooms[chore.figure] = chore.room
      @household.ledger.bestow(:figure(chore.figure), chore.mark, @weekday)
    }
    :honor(bearer) => if @honor.take() is some(mark) {
      @household.ledger.bestow(bearer, mark, @weekday)
    }
    :wait => return
  }

  @errands_left -= 1
}

fn Day.give_fate_a_step(edit self) -> Answer {
  proved require @outcome() == :unsettled
  claim is_fates_answer(old self, result, self)

  proof is_threatened(self, @household.pending[0])
  reading = @household.favored() else panic("every prophecy has a grim reading")
  step = @household.pursue(reading)
  if step == :strike { @strike(reading) }
  Answer { reading, step }
}

// Until the day is settled, every pending prophecy has a grim reading, whatever you've done.
pub proof fn is_threatened(day: Day, prophecy: Prophecy) {
  require day.outcome() == :unsettled and day.household.pending.has(prophecy)
  claim is_open(Reading { prophecy, event: standing_threat(prophecy) }, day.household)
  claim standing_threat(prophecy).mishap.is_grim
}

// A mishap discharges every prophecy that it matches, as seen by those who are in the room.
fn Day.strike(edit self, chosen: Reading) {
  proved require is_fates_choice(chosen, @household) and is_at_hand(chosen, @household)
  claim comes_to_pass(old self, chosen, self)
  claim @errands_left == old @errands_left and @honor == old @honor

  mishap = chosen.event.mishap
  scene = copy @household
  readings = scene.readings().sorted_by(reading => scene.rank(reading))

  // Fate's own reading comes first, so its witness is the one that the match names.
  prove readings.first() == chosen by {
    prove readings.has(chosen)
    prove is_open(readings[0], scene)
    prove scene.rank(readings[0]) <= scene.rank(chosen)

    // Fate's choice is preferred to every other open reading, so this leaves only itself.
    prove not is_preferred(chosen, readings[0], scene)
  }

  for done, reading in readings {
    invariant if done == 0 {
      @household.pending.has(chosen.prophecy)
    } else {
      @matches.any(found => found.prophecy == chosen.prophecy and found.event == chosen.event)
    }

    invariant every found in @matches {
      old @matches.has(found) or is_of_scene(found, mishap, scene)
    }

    invariant every earlier in readings[..done] {
      if earlier.event.mishap == mishap and is_at_hand(earlier, scene) {
        not @household.pending.has(earlier.prophecy)
      }
    }

    is_here = reading.event.mishap == mishap and scene.steps(reading) == 1
    if is_here and @household.pending.has(reading.prophecy) {
      found = Match.of(reading.prophecy, reading.event, scene.ledger, scene.rooms)
        else panic("a reading fits")
      discharge(edit @household, found, @weekday)
      @matches.push(found)
    }
  }

  @household.spent.push(mishap)
}

fn discharge(edit household: Household, found: Match, weekday: Weekday) {
  claim keeps_all(household.ledger, old household.ledger)
  claim identical(household, Household {
    ..old household,
    ledger: household.ledger,
    pending: household.pending,
  })

  claim every prophecy: Prophecy {
    household.pending.has(prophecy)
      == (old household.pending.has(prophecy) and prophecy != found.prophecy)
  }

  if legacy_left_by(found) is some((figure, mark)) {
    household.ledger.bestow(:figure(figure), mark, weekday)
  }

  household.pending.retain(prophecy => prophecy != found.prophecy)
}

// The description that a harmless event leaves behind, if it's new, and who is left with it.
pub fn legacy_left_by(found: Match) -> (Figure, Mark)? {
  if found.event.mishap.is_grim { return none }
  (figure, mark) = match try legacy_of(found.prophecy) {
    :on_subject(mark) => (found.event.mishap.subject, mark)
    :on_witness(mark) => (try found.event.witness, mark)
  }

  if found.ledger.is_true(:figure(figure), mark) { none } else { (figure, mark) }
}
