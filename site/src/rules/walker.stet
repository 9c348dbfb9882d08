// Where one resident is, what they're doing and what they still believe. Only this file can change
// anyone's trust.
import ./cast { Resident, Trick }
import ./house { Room, tin_room }

pub const full_trust = 3

pub type Trust = Int where 0 <= it <= full_trust

// Somebody who is `idle` drifts toward their haunt.
pub type Errand = idle | answering(Trick) | called_back

pub fn Errand.goal(self, who: Resident) -> Room? {
  match self {
    :idle => who.haunt
    :answering(trick) => trick.source
    :called_back => tin_room
  }
}

// `trust` has a number for each Trick, in that table's order.
pub type Walker {
  pub readonly room: Room,
  pub readonly trust: [Trust; 3],
  pub readonly errand: Errand,
}
  // Nobody is ever on their way to a sound that they've stopped believing.
  claim if @errand is :answering(trick) { @trust[Int(trick)] > 0 }

pub fn Walker.new(room: Room, trust: [Trust; 3]) -> Walker { Walker { room, trust, errand: :idle } }

pub fn Walker.enter(edit self, room: Room) { @room = room }

pub fn Walker.turn_back(edit self) { @errand = :called_back }

// Returns whether they believe it. A new errand takes the place of an unfinished one, whose trick
// is then never discovered.
pub fn Walker.hear(edit self, trick: Trick) -> Bool {
  if @trust[Int(trick)] == 0 { return false }
  @errand = :answering(trick)
  true
}

// Ends the errand, and returns the trick that it has exposed, if any.
pub fn Walker.arrive(edit self) -> Trick? {
  errand = replace(edit @errand, :idle)
  :answering(trick) = errand else return none
  @trust[Int(trick)] -= 1
  trick
}
