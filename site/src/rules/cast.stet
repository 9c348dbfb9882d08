// The residents, their habits, and the noises that the parrot can do. The rules, the opponent and
// the cards that the player reads all take their numbers from these tables.
import ./distances { sound_loss, steps_between }
import ./house { Direction, Door, Exit, Room, is_path, passes_through, room_after }

// The parrot whistles down a speaking tube, so each trick starts where the real thing would.
pub table Trick | source: Room | volume: Int {
  doorbell      | :hall        | 5
  kettle        | :kitchen     | 6
  telephone     | :study       | 6
}

pub const housekeeper_room = Room.laundry
pub const call_volume = 7

// - `hearing` is the least loudness that they notice.
// - `pace` is the most rooms that they cross in a round.
// - `haunt` is where they go when they have no errand.
//
// They walk in this order, so the dog can slip through a door that somebody has just opened.
pub table Resident | hearing: Int | pace: Int | opens_doors: Bool | haunt: Room? {
  colonel          | 4            | 2         | true              | some(:parlour)
  aunt             | 1            | 1         | true              | none
  tilly            | 2            | 3         | false             | some(:nursery)
  dog              | 1            | 2         | false             | some(:parlour)
}

// When two ways are equally short, a resident takes the one that comes first here.
pub table tie_breaks(who: Resident) -> [Direction; 4] {
  :colonel => [:left, :right, :down, :up]
  :aunt    => [:up, :down, :left, :right]
  :tilly   => [:down, :up, :right, :left]
  :dog     => [:right, :left, :down, :up]
}

pub fn Trick.loudness(self, room: Room, shut: Door?) -> Int {
  max(@volume - sound_loss(@source, room, shut), 0)
}

pub fn call_loudness(room: Room, shut: Door?) -> Int {
  max(call_volume - sound_loss(housekeeper_room, room, shut), 0)
}

// The door that this resident has to go round, if there is one.
pub fn Resident.obstacle(self, shut: Door?) -> Door? {
  if @opens_doors { none } else { shut }
}

// The way that this resident leaves a room to get to `goal`. It's none once they're there.
pub fn Resident.next_exit(self, room: Room, goal: Room, shut: Door?) -> Exit? {
  claim (result is none) == (room == goal)
  claim if result is some(exit) { exit.door.joins(room, exit.to) }
  claim if result is some(exit) { @opens_doors or shut != exit.door }
  claim if result is some(exit) { is_first_choice(self, exit, room, goal, shut) }

  avoided = @obstacle(shut)
  steps_left = steps_between(room, goal, avoided)
  for tried, direction in tie_breaks(self) {
    invariant every other in room.exits() {
      if leads_nearer(other, room, goal, avoided) { rank(self, other.direction) >= tried }
    }

    for exit in room.exits() {
      if exit.direction != direction or avoided == exit.door { continue }
      if steps_between(exit.to, goal, avoided) < steps_left { return exit }
    }
  }

  none
}

// Of the ways out that lead nearer, `exit` is the one whose arrow comes first on their card.
spec fn is_first_choice(who: Resident, exit: Exit, room: Room, goal: Room, shut: Door?) -> Bool {
  avoided = if who.opens_doors { none } else { shut }
  room.exits().has(exit)
    and leads_nearer(exit, room, goal, avoided)
    and (every other in room.exits() {
      if leads_nearer(other, room, goal, avoided) {
        rank(who, exit.direction) <= rank(who, other.direction)
      }
    })
}

spec fn leads_nearer(exit: Exit, room: Room, goal: Room, avoided: Door?) -> Bool {
  avoided != exit.door
    and steps_between(exit.to, goal, avoided) < steps_between(room, goal, avoided)
}

spec fn rank(who: Resident, direction: Direction) -> Int {
  order = tie_breaks(who)
  if order[0] == direction {
    0
  } else if order[1] == direction {
    1
  } else if order[2] == direction {
    2
  } else {
    3
  }
}

// Whether these steps are a whole round's walk toward `goal`, as this resident's card has it. Only
// arriving, using up their pace or opening the shut door ends a walk, and each of those does.
pub spec fn is_by_the_card(
  who: Resident,
  start: Room,
  goal: Room,
  shut: Door?,
  steps: [Exit],
) -> Bool {
  (every i in 0..steps.size {
    is_first_choice(who, steps[i], room_after(start, steps, i), goal, shut)
  })
    and (every i in 0..steps.size - 1 { shut != steps[i].door })
    and steps.size <= who.pace
    and (room_after(start, steps, steps.size) == goal
      or steps.size == who.pace
      or passes_through(steps, shut))
}

// One round's walk toward `goal`. Opening the shut door takes the rest of the round, so the walk
// ends just past it.
pub fn Resident.route(self, start: Room, goal: Room, shut: Door?) -> List<Exit> {
  claim is_path(start, result, room_after(start, result, result.size)) and result.size <= @pace
  claim every i in 0..result.size {
    @next_exit(room_after(start, result, i), goal, shut) == result[i]
  }

  claim every step in result { @opens_doors or shut != step.door }
  claim is_by_the_card(self, start, goal, shut, result)

  var steps = List<Exit>(), room = start
  while steps.size < @pace {
    exit = @next_exit(room, goal, shut) else break
    steps.push(exit)
    room = exit.to
    if shut == exit.door { break }
  }

  steps
}
