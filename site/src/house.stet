// The rooms of Nether Fretting, and the doors between them.
import json { Json }

pub table Room is Json | title: Str    | inward: Room? {
  kitchen              | "Kitchen"     | :hall
  hall                 | "Hall"        | none
  dining               | "Dining Room" | :hall
  garden               | "Garden"      | :dining
  nursery              | "Nursery"     | :landing
  landing              | "Landing"     | :hall
  bathroom             | "Bathroom"    | :landing
  attic                | "Attic"       | :landing
}

// A flight of stairs counts as a door.
pub fn Room.adjoins(self, other: Room) -> Bool {
  @inward == some(other) or other.inward == some(self)
}

// The fewest doors between two rooms.
pub fn distance(from: Room, to: Room) -> Int {
  claim 0 <= result <= 4
  claim (result == 0) == (from == to)

  distances(from)[Int(to)]
}

// Each row is in the order of the rooms' table. `distances_are_shortest` proves them right.
table distances(from: Room) -> [Int; 8] {
  :kitchen  => [0, 1, 2, 3, 3, 2, 3, 3]
  :hall     => [1, 0, 1, 2, 2, 1, 2, 2]
  :dining   => [2, 1, 0, 1, 3, 2, 3, 3]
  :garden   => [3, 2, 1, 0, 4, 3, 4, 4]
  :nursery  => [3, 2, 3, 4, 0, 1, 2, 2]
  :landing  => [2, 1, 2, 3, 1, 0, 1, 1]
  :bathroom => [3, 2, 3, 4, 2, 1, 0, 2]
  :attic    => [3, 2, 3, 4, 2, 1, 2, 0]
}

// No door brings a room more than one step nearer, so no walk is shorter than `distance` says.
// `toward` shows that there's a walk that short.
pub proof fn distances_are_shortest(from: Room, next: Room, to: Room) {
  claim if from.adjoins(next) { distance(from, to) <= distance(next, to) + 1 }
}

// The next room on the way from one room to another.
pub fn toward(from: Room, to: Room) -> Room {
  require from != to
  claim from.adjoins(result) and distance(result, to) == distance(from, to) - 1

  Room.all.first_where(next => from.adjoins(next) and distance(next, to) < distance(from, to))
    else panic("every room can be reached")
}

// Where an onlooker is shown out to.
pub fn Room.way_out(self) -> Room {
  claim @adjoins(result)
  claim if self == :hall {
    result == :kitchen
  } else {
    distance(result, :hall) < distance(self, :hall)
  }

  @inward else :kitchen
}

// Every room on the way, including both ends.
pub fn route(from: Room, to: Room) -> List<Room> {
  var rooms: List<Room> = [from], here = from
  while here != to {
    here = toward(here, to)
    rooms.push(here)
  }

  rooms
}

expect route(:attic, :garden) == [:attic, :landing, :hall, :dining, :garden]
expect route(:nursery, :bathroom) == [:nursery, :landing, :bathroom]
expect route(:hall, :hall) == [:hall]

test "a route passes as many doors as the distance says" (from: Room, to: Room) {
  expect route(from, to).size == distance(from, to) + 1
}
