// Looks for a way to win a day. It plays by Day's own rules, so any plan that it finds works. It
// only follows the most promising lines, so it can miss one.
import ./cast { Figure }
import ./day { Day, Move }
import ./house { Room }
import ./marks { Bearer, Mark }
import ./mishaps { Mishap }
import ./mornings { Chore }
import ./prophecy { Event, Prophecy }
import ./wreaths { is_cleared }

// These are rough costs in steps: of a mark that has yet to be bestowed, and of one that can't be.
const bestowal_cost = 5
const hopeless = 100

// A grim reading that's further off than this is no worry.
const safe_distance = 7

data Line { day: Day, moves: List<Move> }

// `width` is how many lines are kept after each errand.
pub fn find_plan(day: Day, width: Size = 40) -> List<Move>? {
  var lines: List<Line> = [Line { day, moves: [] }]
  while not lines.is_empty() {
    var next = List<(Int, Line)>()
    for start in take lines {
      var line = start
      while line.day.outcome() == :unsettled {
        next.append(branches(line))
        line.extend(:wait)
      }

      if line.day.outcome() == :won { return line.moves }
    }

    lines = most_promising(next, width)
  }

  none
}

fn Line.extend(edit self, move: Move) {
  if @day.play(move) is not none { @moves.push(move) }
}

// The lines that go on by one errand and still have a hope, each with its trouble.
fn branches(line: Line) -> List<(Int, Line)> {
  errands(line.day).filter_map(move => {
    var branch = line
    branch.extend(move)
    cost = trouble(branch.day)
    if cost < hopeless { (cost, branch) } else { none }
  })
}

fn most_promising(take scored: List<(Int, Line)>, width: Size) -> List<Line> {
  scored.sort_by(((cost, _)) => cost)
  var kept = List<Line>()
  for (_, line) in take scored {
    if kept.size == width { break }
    if not kept.any(other => other.day.household == line.day.household) { kept.push(line) }
  }

  kept
}

// Every errand that the page offers, but for sending someone whom no prophecy could concern.
fn errands(day: Day) -> List<Move> {
  chores = Chore.all.filter(chore => not is_cleared(chore.figure, day))
  var moves = chores.map(chore => Move.chore(chore))
  for room in Room.all { moves.push(:honor(:room(room))) }
  for figure, _ in day.household.rooms {
    if is_cleared(figure, day) { continue }
    moves.push(:honor(:figure(figure)))
    if is_concerned(day, figure) { moves.append(Room.all.map(room => Move.send(figure, room))) }
  }

  moves.filter(move => day.permits(move))
}

// To keep the search small, a subject isn't sent anywhere until it bears its description.
// `has_part_in`, in wreaths.stet, has to count one that you may yet bestow it on.
fn is_concerned(day: Day, figure: Figure) -> Bool {
  ledger = day.household.ledger
  day.household.pending.any(prophecy => {
    ledger.is_true(:figure(figure), prophecy.subject) or prophecy.is_watcher(figure, ledger)
  })
}

// A guess at how far a day is from being won.
fn trouble(day: Day) -> Int {
  if day.outcome() == :doomed { return hopeless }
  household = day.household
  danger = household.readings()
    .filter(reading => reading.is_grim())
    .map(reading => household.steps(reading))
  work = household.pending.sum(prophecy => work_for(day, prophecy))
  work + safe_distance - min(danger.min() else safe_distance, safe_distance)
}

fn work_for(day: Day, prophecy: Prophecy) -> Int {
  household = day.household
  var least = hopeless
  for mishap in Mishap.all {
    if mishap.is_grim or mishap.deed != prophecy.deed { continue }
    if household.spent.has(mishap) or not household.rooms.has(mishap.subject) { continue }
    var work = household.doors(mishap.subject, mishap.room) + household.omens_left(mishap) + 1
    work += cost_to_mark(day, :figure(mishap.subject), prophecy.subject)
    if prophecy.place is some(mark) { work += cost_to_mark(day, :room(mishap.room), mark) }
    if prophecy.witness is not none { work += cost_to_witness(day, prophecy, mishap) }
    work += prophecy.onlookers(mishap, household.ledger, household.rooms).size
    least = min(least, work)
  }

  least
}

fn cost_to_mark(day: Day, bearer: Bearer, mark: Mark) -> Int {
  if day.household.ledger.is_true(bearer, mark) { return 0 }
  has_chore = Chore.all.any(chore => chore.mark == mark and bearer == :figure(chore.figure))
  if has_chore or day.honor == mark { bestowal_cost } else { hopeless }
}

// The doors that the nearest witness must pass. One of the family will always do, as
// `standing_threat` shows, so a witness never costs a bestowal.
fn cost_to_witness(day: Day, prophecy: Prophecy, mishap: Mishap) -> Int {
  ledger = day.household.ledger
  var least = hopeless
  for figure, _ in day.household.rooms {
    event = Event { mishap, witness: figure }
    if prophecy.witness is some(mark) and not event.answers(:witness(mark), ledger) { continue }
    if prophecy.unseen is some(mark) and not event.answers(:unseen(mark), ledger) { continue }
    least = min(least, day.household.doors(figure, mishap.room))
  }

  least
}
