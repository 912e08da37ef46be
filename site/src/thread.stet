// A reading drawn as a thread. It runs from each figure that it needs to the scene of the mishap,
// is pinned at every door on the way and marks each onlooker, so that its steps can be counted.
import ./cast { Figure }
import ./day { Day }
import ./fate { Reading, is_fates_choice, looks_on, steps_needed }
import ./floor_plan { Point, Stand, area_of, stands }
import ./house { Room, route }
import ./prophecy { Prophecy }
import ./wreaths { places }

pub data Strand { key figure: Figure, is_witness: Bool, start: Point, pins: List<Point> }

pub data Thread {
  key is_grim: Bool,
  is_favored: Bool,
  prophecy: Prophecy,
  room: Room,
  knot: Point,
  strands: List<Strand>,
  onlookers: List<Stand>,
  omens: Int,
  steps: Int,
}

pub fn thread_of(reading: Reading, day: Day) -> Thread {
  claim result.is_favored == is_fates_choice(reading, day.household)
  claim result.prophecy == reading.prophecy
  claim result.steps == steps_needed(reading, day.household)
  claim result.room == reading.event.mishap.room and result.is_grim == reading.event.mishap.is_grim
  claim every stand in result.onlookers { looks_on(stand.figure, reading, day.household) }

  household = day.household
  event = reading.event
  is_grim = reading.is_grim()
  area = area_of(event.mishap.room)
  everyone = stands(places(day))
  onlookers = household.onlookers(reading)
  var strands = List<Strand>()
  for stand in everyone {
    is_witness = event.witness == stand.figure
    if not is_witness and stand.figure != event.mishap.subject { continue }

    // Each strand has a lane of its own, since four may pass through one door.
    lane = (if is_grim { -20 } else { 8 }) + (if is_witness { 14 } else { 0 })
    rooms = route(stand.room, event.mishap.room)
    strands.push(Strand {
      figure: stand.figure,
      is_witness,
      start: Point {
        x: stand.feet.x,
        y: stand.feet.y - if stand.figure.kind == :family { 40 } else { 20 },
      },
      pins: List.filled_by(rooms.size - 1, i => doorway(rooms[i], rooms[i + 1], lane)),
    })
  }

  Thread {
    is_grim,
    is_favored: household.favored() == reading,
    prophecy: reading.prophecy,
    room: event.mishap.room,
    knot: Point {
      x: area.left + area.width / 2 + if is_grim { -24 } else { 24 },
      y: area.top + 48,
    },
    strands,
    onlookers: everyone.filter(stand => onlookers.has(stand.figure)),
    omens: household.omens_left(event.mishap),
    steps: household.steps(reading),
  }
}

fn doorway(from: Room, to: Room, lane: Int) -> Point {
  (a, b) = (area_of(from), area_of(to))
  if a.top == b.top {
    return Point { x: max(a.left, b.left), y: a.top + 100 + lane }
  }

  stairs = if from == :attic or to == :attic { 358 } else { 474 }
  Point { x: stairs + lane, y: max(a.top, b.top) }
}

// An SVG path that sags a little between each pin and the next.
pub fn Strand.path_to(self, knot: Point) -> Text {
  var path = "M{@start.x} {@start.y}", last = @start
  for next in @pins + [knot] {
    sag = 6 + (next.x - last.x).abs() / 7
    path.add("Q{(last.x + next.x) / 2} {(last.y + next.y) / 2 + sag} {next.x} {next.y}")
    last = next
  }

  path
}
