// Where things go in the drawing of the house.
import ./cast { Figure }
import ./house { Room }

pub const width = 1000
pub const height = 620

// A room's box includes the floorboards, on which its occupants' names are written.
pub const board_height = 22

pub data Point { x: Int, y: Int }
pub data Area { left: Int, top: Int, width: Int = 248, height: Int = 190 }

pub table area_of(room: Room) -> Area {
  :attic    => Area { left: 248, top: 50, width: 296, height: 180 }
  :nursery  => Area { left: 24, top: 230 }
  :landing  => Area { left: 272, top: 230 }
  :bathroom => Area { left: 520, top: 230 }
  :kitchen  => Area { left: 24, top: 420 }
  :hall     => Area { left: 272, top: 420 }
  :dining   => Area { left: 520, top: 420 }
  :garden   => Area { left: 768, top: 420, width: 232 }
}

pub fn Area.floor(self) -> Int { @top + @height - board_height }

pub fn room_at(point: Point) -> Room? {
  Room.all.first_where(room => {
    area = area_of(room)
    area.left <= point.x < area.left + area.width and area.top <= point.y < area.top + area.height
  })
}

// Where a figure's feet are, and how much room it has.
pub data Stand { key figure: Figure, room: Room, feet: Point, elbow_room: Int }

// Those who share a room stand evenly along its floor.
pub fn stands(rooms: Map<Figure, Room>) -> List<Stand> {
  rooms.map((figure, room) => {
    company = rooms.keys().filter(other => rooms.get(other) == room)
    place = company.find(figure) else panic("a figure is in its own room")
    area = area_of(room)
    elbow_room = min(84, (area.width - 20) / company.size)
    x = area.left + area.width / 2 + (2 * place + 1 - company.size) * elbow_room / 2
    Stand { figure, room, feet: Point { x, y: area.floor() }, elbow_room }
  })
}

test "everyone stands in their own room, and no two in one spot" (rooms: Map<Figure, Room>) {
  placed = stands(rooms)
  expect placed.size == rooms.size
  for stand in placed {
    expect room_at(stand.feet) == rooms.get(stand.figure)
    expect placed.count(other => other.feet == stand.feet) == 1
  }
}
