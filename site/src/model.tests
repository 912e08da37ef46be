// A slow, plain day, written from README.md. It reads the game's tables, and must never call its
// rules. A save is replayed, so if the game stops agreeing with this, saved games may change too.
import random
import ./cast { Figure }
import ./day { Day, Move, Outcome }
import ./fate { Reading }
import ./house { Room }
import ./marks { Bearer, Ledger, Mark, Weekday, birthright }
import ./mishaps { Mishap }
import ./mornings { Morning, morning_of }
import ./prophecy { Prophecy }
import ./samples { all_moves, ledgers_before, likely_move }
import ./wreaths { places, wreath_for }

const doors: List<(Room, Room)> = [
  (:kitchen, :hall), (:hall, :dining), (:dining, :garden), (:hall, :landing), (:landing, :nursery),
  (:landing, :bathroom), (:landing, :attic),
]

// The rooms that a walk enters. The house has no loops, so only one walk never turns back.
fn walk(from: Room, to: Room, behind: Room? = none) -> List<Room>? {
  if from == to { return List<Room>() }
  for next in Room.all {
    if behind == next or not (doors.has((from, next)) or doors.has((next, from))) { continue }
    if walk(next, to, behind: from) is some(rest) { return [next] + rest }
  }

  none
}

data Way { prophecy: Prophecy, mishap: Mishap, witness: Figure? }
type Task = walk(Figure, Room) | omen | deed

data Model {
  morning: Morning,
  rooms: Map<Figure, Room>,
  bestowed: Set<(Bearer, Mark)>,
  omens: List<Mishap> = [],
  matched: List<Way> = [],
  errands: List<Move> = [],
  wreaths: Map<Figure, Room> = Map(),
}

fn bestowals(ledger: Ledger) -> Set<(Bearer, Mark)> {
  Set.of(ledger.entries.map(entry => (entry.bearer, entry.mark)))
}

fn Model.new(morning: Morning, bestowed: Set<(Bearer, Mark)>) -> Model {
  var rooms = Map.of(morning.rooms, placed => placed)
  for (figure, room) in morning.keepsakes {
    if Mark.all.any(mark => bestowed.has((:figure(figure), mark))) { rooms[figure] = room }
  }

  Model { morning, rooms, bestowed }
}

fn Model.bears(self, bearer: Bearer, mark: Mark) -> Bool {
  @bestowed.has((bearer, mark)) or birthright(bearer, mark) is not none
}

fn Model.give(edit self, bearer: Bearer, mark: Mark) {
  if not @bears(bearer, mark) { _ = @bestowed.add((bearer, mark)) }
}

fn Model.is_matched(self, prophecy: Prophecy) -> Bool {
  @matched.any(way => way.prophecy == prophecy)
}

fn Model.outcome(self) -> Outcome {
  if @matched.any(way => way.mishap.is_grim) { return :doomed }
  if @matched.size == @morning.prophecies.size { :won } else { :unsettled }
}

fn Model.permits(self, move: Move) -> Bool {
  if @outcome() != :unsettled { return false }
  has_errand = @errands.size < @morning.errands
  match move {
    :wait => true
    :send(figure, room) => has_errand
      and @rooms.has(figure)
      and @rooms[figure] != room
      and not @morning.stubborn.has(figure)
    :chore(chore) =>
      has_errand and @morning.chores.has(chore) and not @bears(:figure(chore.figure), chore.mark)
    :honor(bearer) => {
      title = @morning.honor else return false
      if not has_errand or @errands.any(errand => errand is :honor(_)) { return false }
      if @bears(bearer, title) { return false }
      :figure(figure) = bearer else return title == :foreign
      title != :foreign and @rooms.has(figure) and figure.kind != :family
    }
  }
}

// Every way to read the pending prophecies, in the order that breaks ties.
fn Model.ways(self) -> List<Way> {
  var ways = List<Way>()
  for prophecy in @morning.prophecies.filter(foretold => not @is_matched(foretold)) {
    for mishap in Mishap.all {
      if mishap.deed != prophecy.deed or @matched.any(way => way.mishap == mishap) { continue }
      subject = mishap.subject
      if not @rooms.has(subject) or not @bears(:figure(subject), prophecy.subject) { continue }
      if prophecy.place is some(mark) and not @bears(:room(mishap.room), mark) { continue }
      if prophecy.witness is none { ways.push(Way { prophecy, mishap, witness: none }) }
      for witness in Figure.all {
        if witness == subject or not @rooms.has(witness) { continue }
        if prophecy.unseen is some(mark) and @bears(:figure(witness), mark) { continue }
        if prophecy.witness is some(mark) and @bears(:figure(witness), mark) {
          ways.push(Way { prophecy, mishap, witness })
        }
      }
    }
  }

  ways
}

// Every step that fate has yet to take, written out.
fn Model.agenda(self, way: Way) -> List<Task> {
  var tasks = List<Task>()
  for figure in [some(way.mishap.subject), way.witness].filter_map(walker => walker) {
    rooms = walk(@rooms[figure], way.mishap.room) else panic("every room can be reached")
    tasks += rooms.map(next => Task.walk(figure, next))
  }

  room = way.mishap.room
  for figure in Figure.all {
    if figure == way.mishap.subject or @rooms.get(figure) != room { continue }
    if way.prophecy.unseen is some(mark) and @bears(:figure(figure), mark) {
      exit = walk(room, if room == :hall { :kitchen } else { :hall })
      tasks.push(:walk(figure, exit?.first() else panic("every room has a way out")))
    }
  }

  for _ in @omens.count(seen => seen == way.mishap)..way.mishap.omens { tasks.push(:omen) }
  tasks + [:deed]
}

fn Model.play(edit self, move: Move) -> Way {
  if move != :wait { @errands.push(move) }
  if move is :send(figure, room) { @rooms[figure] = room }
  if move is :honor(bearer) and @morning.honor is some(title) { @give(bearer, title) }
  if move is :chore(chore) {
    @rooms[chore.figure] = chore.room
    @give(:figure(chore.figure), chore.mark)
  }

  ways = @ways().sorted_by(way => (@agenda(way).size, not way.mishap.is_grim))
  chosen = ways[0]
  task = @agenda(chosen)[0]
  match task {
    :walk(figure, room) => @rooms[figure] = room
    :omen => @omens.push(chosen.mishap)
    :deed => for way in ways.filter(other => @agenda(other).size == 1) {
      if way.mishap == chosen.mishap and not @is_matched(way.prophecy) { @fulfill(way) }
    }
  }

  if task == :deed and not chosen.mishap.is_grim { @lay_wreaths() }
  chosen
}

// A wreath is laid once, and nothing moves it or takes it up.
fn Model.lay_wreaths(edit self) {
  for way in reverse copy @matched {
    figure = way.mishap.subject
    if @wreaths.has(figure) or @ways().any(other => @has_part(figure, other)) { continue }
    @wreaths[figure] = way.mishap.room
  }
}

fn Model.has_part(self, figure: Figure, way: Way) -> Bool {
  may_look_on = way.prophecy.unseen is some(mark) and @bears(:figure(figure), mark)
  way.mishap.subject == figure or way.witness == figure or may_look_on
}

fn Model.fulfill(edit self, way: Way) {
  @matched.push(way)
  if way.mishap.is_grim { return }
  if way.prophecy == :golden_one { @give(:figure(way.mishap.subject), :fallen) }
  if way.prophecy == :feet_first { @give(:figure(way.mishap.subject), :departed) }
  if way.prophecy is :the_knife | :ruin and way.witness is some(witness) {
    @give(:figure(witness), :mourner)
  }
}

// Plays a day to its end in both, and returns how many harmless matches it had.
fn play_both(weekday: Weekday, ledger: Ledger, seed: u64) -> Int {
  var day = Day(weekday, ledger), model = Model(morning_of(weekday), bestowals(ledger))
  var rng = random.new(seed)
  loop {
    expect day.outcome() == model.outcome()
    expect day.household.rooms == model.rooms
    expect bestowals(day.household.ledger) == model.bestowed
    expect day.errands_left == model.morning.errands - model.errands.size
    expect day.matches.map(found => (found.prophecy, found.event.mishap, found.event.witness))
      == model.matched.map(way => (way.prophecy, way.mishap, way.witness))
    expect Figure.all.filter(figure => wreath_for(figure, day) != model.wreaths.get(figure)) == []
    expect places(day)
      == Map.of(model.rooms.keys(), it => (it, model.wreaths.get(it) else model.rooms[it]))
    expect all_moves().filter(move => day.permits(move) != model.permits(move)) == []
    if day.outcome() != :unsettled { return model.matched.count(way => not way.mishap.is_grim) }

    move = likely_move(day, edit rng)
    Reading { prophecy, event } = day.play(move)?.reading else panic("the move is permitted")
    expect Way { prophecy, mishap: event.mishap, witness: event.witness } == model.play(move)
  }
}

test "from every morning that can be reached, a day goes as the plain model says" {
  set_time_limit(2m)
  weekday = each(Weekday.all)
  ledgers = ledgers_before(weekday)
  var harmless_matches = 0
  for game in 0..max(216, ledgers.size) {
    harmless_matches += play_both(weekday, ledgers[game % ledgers.size], u64(game))
  }

  expect harmless_matches >= 10
}

test "any play goes as the plain model says" (weekday: Weekday, morning: u8, seed: u64) {
  set_time_limit(2m)
  ledgers = ledgers_before(weekday)
  _ = play_both(weekday, ledgers[Int(morning) % ledgers.size], seed)
}
