// How far apart two rooms are, for a sound and for a walker. The house is draughty, so at most one
// door is shut at a time, and every answer fits in a table that's worked out at build time.
import ./house { Door, Room }

pub const open_door_loss = 1
pub const shut_door_loss = 3

// This is longer than any way through the house.
const too_far = 99

const losses = all_distances(shut_door_loss)
const detours = all_distances(too_far)

// How much loudness a sound loses between two rooms, by the way that loses least.
pub fn sound_loss(from: Room, to: Room, shut: Door?) -> Int {
  losses[layout_index(shut)][Int(from)][Int(to)]
}

// The fewest doors between two rooms, for someone who won't go through `avoided`.
pub fn steps_between(from: Room, to: Room, avoided: Door?) -> Int {
  detours[layout_index(avoided)][Int(from)][Int(to)]
}

// A sound is whole in its own room. Any other room gets it from whichever neighbour passes on the
// most, which is 1 less through an open door and 3 less through a shut one.
claim every shut: Door? {
  every from: Room {
    every to: Room {
      if from == to {
        sound_loss(from, to, shut) == 0
      } else {
        sound_loss(from, to, shut)
          == to.exits()
            .map(exit => sound_loss(from, exit.to, shut) + (if shut == exit.door { 3 } else { 1 }))
            .min()
      }
    }
  }
}

// Shutting a door never makes anything louder.
claim every door: Door {
  every from: Room {
    every to: Room { sound_loss(from, to, door) >= sound_loss(from, to, none) }
  }
}

// A room is one step further from a goal than the nearest neighbour that it can be left for.
claim every avoided: Door? {
  every from: Room {
    every to: Room {
      if from == to {
        steps_between(from, to, avoided) == 0
      } else {
        steps_between(from, to, avoided)
          == from.exits()
            .filter(exit => avoided != exit.door)
            .map(exit => steps_between(exit.to, to, avoided) + 1)
            .min()
      }
    }
  }
}

fn layout_index(shut: Door?) -> Int {
  if shut is some(door) { Int(door) + 1 } else { 0 }
}

fn all_distances(shut_cost: Int) -> List<List<List<Int>>> {
  var layouts: List<Door?> = [none]
  for door in Door.all { layouts.push(door) }
  layouts.map(shut => Room.all.map(from => distances_from(from, shut, shut_cost)))
}

// This is Bellman and Ford's method.
fn distances_from(start: Room, shut: Door?, shut_cost: Int) -> List<Int> {
  var distances = Room.all.map(room => if room == start { 0 } else { too_far })
  for _ in Room.all {
    for door in Door.all {
      cost = if shut == door { shut_cost } else { open_door_loss }
      (a, b) = (Int(door.first), Int(door.second))
      distances[a] = min(distances[a], distances[b] + cost)
      distances[b] = min(distances[b], distances[a] + cost)
    }
  }

  distances
}
