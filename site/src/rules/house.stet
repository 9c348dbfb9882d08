// The plan of the house, which is three floors of three rooms and the doors that join them.

// Floors count down from the top, as they're drawn.
pub table Room | title: Str    | column: Int | floor: Int {
  nursery      | "nursery"     | 0           | 0
  landing      | "landing"     | 1           | 0
  study        | "study"       | 2           | 0
  hall         | "hall"        | 0           | 1
  parlour      | "parlour"     | 1           | 1
  dining_room  | "dining room" | 2           | 1
  cellar       | "cellar"      | 0           | 2
  laundry      | "laundry"     | 1           | 2
  kitchen      | "kitchen"     | 2           | 2
}

pub const tin_room = Room.parlour

// A hatch is the door at the top of a staircase. `first` is the room to the left, or above.
pub table Door  | title: Str         | first: Room  | second: Room {
  nursery_door  | "nursery door"     | :nursery     | :landing
  study_door    | "study door"       | :landing     | :study
  hall_door     | "hall door"        | :hall        | :parlour
  dining_door   | "dining room door" | :parlour     | :dining_room
  cellar_door   | "cellar door"      | :cellar      | :laundry
  kitchen_door  | "kitchen door"     | :laundry     | :kitchen
  nursery_hatch | "nursery hatch"    | :nursery     | :hall
  landing_hatch | "landing hatch"    | :landing     | :parlour
  study_hatch   | "study hatch"      | :study       | :dining_room
  cellar_hatch  | "cellar hatch"     | :hall        | :cellar
  kitchen_hatch | "kitchen hatch"    | :dining_room | :kitchen
}

pub type Direction = left | right | up | down

// One way out of a room.
pub data Exit { direction: Direction, door: Door, to: Room }

const exits_by_room: List<List<Exit>> = Room.all.map(find_exits)

pub fn Room.exits(self) -> [Exit] { exits_by_room[Int(self)] }

pub fn Door.joins(self, a: Room, b: Room) -> Bool {
  (@first == a and @second == b) or (@first == b and @second == a)
}

// A room's exits are its doors, and nothing else.
claim every room: Room {
  every exit in room.exits() { exit.door.joins(room, exit.to) }
}

claim every door: Door {
  door.first.exits().any(exit => exit.door == door)
    and door.second.exits().any(exit => exit.door == door)
}

// An arrow on a card means what it shows: the next room that way, as the house is drawn.
claim every room: Room {
  every exit in room.exits() {
    (exit.to.column - room.column, exit.to.floor - room.floor) == match exit.direction {
      :left => (-1, 0)
      :right => (1, 0)
      :up => (0, -1)
      :down => (0, 1)
    }
  }
}

fn find_exits(room: Room) -> List<Exit> {
  var exits = List<Exit>()
  for door in Door.all {
    if door.first == room {
      exits.push(Exit {
        direction: if door.is_hatch() { :down } else { :right },
        door,
        to: door.second,
      })
    } else if door.second == room {
      exits.push(Exit {
        direction: if door.is_hatch() { :up } else { :left },
        door,
        to: door.first,
      })
    }
  }

  exits
}

pub fn Door.is_hatch(self) -> Bool { @first.floor != @second.floor }

// Whether these steps lead from `start` to `end`, each through a real door.
pub spec fn is_path(start: Room, steps: [Exit], end: Room) -> Bool {
  end == room_after(start, steps, steps.size)
    and (every i in 0..steps.size {
      steps[i].door.joins(room_after(start, steps, i), steps[i].to)
    })
}

pub spec fn room_after(start: Room, steps: [Exit], count: Int) -> Room {
  if 0 < count <= steps.size { steps[count - 1].to } else { start }
}

pub spec fn passes_through(steps: [Exit], door: Door?) -> Bool {
  any step in steps { door == step.door }
}

pub fn Room.place(self) -> Text { "{if self == :landing { "on" } else { "in" }} the {@title}" }
