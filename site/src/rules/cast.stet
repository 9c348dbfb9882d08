// The residents, their habits, and the noises that the parrot can do. The rules, the opponent and
// the cards that the player reads all take their numbers from these tables.
import ./distances { sound_loss, steps_between }
import ./house { Direction, Door, Exit, Room, is_path, room_after }

// The parrot whistles down a speaking tube, so each trick starts where the real thing would.
pub table Trick | source: Room | volume: Int {
  doorbell      | :hall        | 5
  kettle        | :kitchen     | 6
  telephone     | :study       | 6
}

pub const housekeeper_room = Room.laundry
pub const call_volume = 7

// - `hearing` is the least loudness that they notice.
// - `pace` is the most rooms that they cross in a round.
// - `haunt` is where they go when they have no errand.
//
// They walk in this order, so the dog can slip through a door that somebody has just opened.
pub table Resident | hearing: Int | pace: Int | opens_doors: Bool | haunt: Room? {
  colonel          | 4            | 2         | true              | some(:parlour)
  aunt             | 1            | 1         | true              | none
  tilly            | 2            | 3         | false             | some(:nursery)
  dog              | 1            | 2         | false             | some(:parlour)
}

// When two ways are equally short, a resident takes the one that comes first here.
pub table tie_breaks(who: Resident) -> [Direction; 4] {
  :colonel => [:left, :right, :down, :up]
  :aunt    => [:up, :down, :left, :right]
  :tilly   => [:down, :up, :right, :left]
  :dog     => [:right, :left, :down, :up]
}

pub fn Trick.loudness(self, room: Room, shut: Door?) -> Int {
  max(@volume - sound_loss(@source, room, shut), 0)
}

pub fn call_loudness(room: Room, shut: Door?) -> Int {
  max(call_volume - sound_loss(housekeeper_room, room, shut), 0)
}

// The door that this resident has to go round, if there is one.
pub fn Resident.obstacle(self, shut: Door?) -> Door? {
  if @opens_doors { none } else { shut }
}

// The way that this resident leaves a room to get to `goal`. It's none once they're there.
pub fn Resident.next_exit(self, room: Room, goal: Room, shut: Door?) -> Exit? {
  claim if result is some(exit) { exit.door.joins(room, exit.to) }
  claim if result is some(exit) { @opens_doors or shut != exit.door }
  claim if result is some(exit) { leads_nearer(exit, room, goal, @obstacle(shut)) }

  // Of the ways that lead nearer, it's the one whose arrow comes first on their card.
  claim every other in room.exits() {
    if leads_nearer(other, room, goal, @obstacle(shut)) {
      result is some(exit) and rank(self, exit.direction) <= rank(self, other.direction)
    }
  }

  avoided = @obstacle(shut)
  steps_left = steps_between(room, goal, avoided)
  for tried, direction in tie_breaks(self) {
    invariant every other in room.exits() {
      if leads_nearer(other, room, goal, avoided) { rank(self, other.direction) >= tried }
    }

    for exit in room.exits() {
      if exit.direction != direction or avoided == exit.door { continue }
      if steps_between(exit.to, goal, avoided) < steps_left { return exit }
    }
  }

  none
}

spec fn leads_nearer(exit: Exit, room: Room, goal: Room, avoided: Door?) -> Bool {
  avoided != exit.door
    and steps_between(exit.to, goal, avoided) < steps_between(room, goal, avoided)
}

spec fn rank(who: Resident, direction: Direction) -> Int {
  order = tie_breaks(who)
  if order[0] == direction {
    0
  } else if order[1] == direction {
    1
  } else if order[2] == direction {
    2
  } else {
    3
  }
}

// One round's walk toward `goal`. Opening the shut door takes the rest of the round, so the walk
// ends just past it.
pub fn Resident.route(self, start: Room, goal: Room, shut: Door?) -> List<Exit> {
  claim is_path(start, result, room_after(start, result, result.size)) and result.size <= @pace
  claim every i in 0..result.size {
    @next_exit(room_after(start, result, i), goal, shut) == result[i]
  }

  claim every step in result { @opens_doors or shut != step.door }

  var steps = List<Exit>(), room = start
  while steps.size < @pace {
    exit = @next_exit(room, goal, shut) else break
    steps.push(exit)
    room = exit.to
    if shut == exit.door { break }
  }

  steps
}
