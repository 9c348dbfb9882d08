// Where things are in the picture, which is a doll's house with its front off.
import ../rules/cast { Resident }
import ../rules/house { Door, Exit, Room }

pub const width = 1000.0
pub const height = 790.0
pub const room_width = 300.0

// From a room's ceiling down to its floorboards, and to the next ceiling.
pub const room_height = 188.0
const storey_height = 200.0

pub data Point { x: F64, y: F64 }

// The foot of the critic's box, which is beside the roof and clear of the open curtain.
pub const critics_box = Point { x: 128.0, y: 150.0 }

// The top left corner of a room.
pub fn corner(room: Room) -> Point {
  Point { x: 50.0 + room_width * F64(room.column), y: 170.0 + storey_height * F64(room.floor) }
}

pub fn on_floor(room: Room, across: F64) -> Point {
  Point { x: corner(room).x + across, y: corner(room).y + room_height }
}

// Each resident has their own place in every room, so nobody hides anybody else.
pub fn spot(who: Resident, room: Room) -> Point { on_floor(room, 62.0 + 51.0 * F64(Int(who))) }

// How far across its room each staircase begins and ends.
pub table stair_ends(door: Door) -> (F64, F64) {
  :nursery_hatch => (165.0, 250.0)
  :cellar_hatch  => (170.0, 85.0)
  :kitchen_hatch => (125.0, 210.0)
  else           => (140.0, 55.0)
}

// The middle of a door's sill, or of a hatch.
pub fn threshold(door: Door) -> Point {
  on_floor(door.first, if door.is_hatch() { stair_ends(door).1 } else { room_width })
}

pub fn stair_foot(door: Door) -> Point { on_floor(door.second, stair_ends(door).0) }

// The corners of a resident's walk, from their place in one room to their place in the last.
pub fn way_through(who: Resident, start: Room, steps: [Exit]) -> List<Point> {
  var points: List<Point> = [spot(who, start)]
  for step in steps {
    match step.direction {
      :up => points.extend([stair_foot(step.door), threshold(step.door)])
      :down => points.extend([threshold(step.door), stair_foot(step.door)])
      :left | :right => points.push(threshold(step.door))
    }
  }

  points.push(spot(who, steps.last()?.to else start))
  points
}
