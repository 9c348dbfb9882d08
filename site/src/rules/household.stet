// Everything that there is to know about the house between two rounds. Nothing is hidden from
// either side.
import ./cast { Resident, Trick, call_loudness, call_volume }
import ./distances { sound_loss }
import ./house { Door, Room, tin_room }
import ./walker { Errand, Trust, Walker }

pub type Side = parrot | housekeeper

// The housekeeper's move.
pub type Answer = wait | shut(Door) | call(Resident)

// `walkers` has one for each Resident, in that table's order.
pub data Household { walkers: [Walker; 4], calls_left: Size, rounds_left: Size, shut: Door? = none }

pub fn Side.other(self) -> Side {
  if self == :parrot { :housekeeper } else { :parrot }
}

pub fn Household.room(self, who: Resident) -> Room { @walkers[Int(who)].room }
pub fn Household.errand(self, who: Resident) -> Errand { @walkers[Int(who)].errand }

pub fn Household.trust(self, who: Resident, trick: Trick) -> Trust {
  @walkers[Int(who)].trust[Int(trick)]
}

pub fn Household.with_tea_in(self, rounds: Size) -> Household {
  // The opponent and its claims both call this, so a slip here would otherwise fool them both.
  claim result.rounds_left == rounds and Household { ..result, rounds_left: @rounds_left } == self

  Household { ..self, rounds_left: rounds }
}

pub fn Household.winner(self) -> Side? {
  // The parrot wins just when the dog is in the parlour and nobody else is, even on the stroke of
  // tea.
  claim (result == :parrot) == (every who: Resident { (@room(who) == :parlour) == (who == :dog) })
  claim if result != :parrot { (result == :housekeeper) == (@rounds_left == 0) }

  is_guarded = @room(:colonel) == tin_room or @room(:aunt) == tin_room or @room(:tilly) == tin_room
  if @room(:dog) == tin_room and not is_guarded { return :parrot }
  if @rounds_left == 0 { :housekeeper } else { none }
}

// The housekeeper's voice passes through the doors like any other sound. The dog never comes when
// he's called.
pub fn Household.allows(self, answer: Answer) -> Bool {
  // She may always wait, or shut a door that's open.
  claim if answer == :wait { result }
  claim if answer is :shut(door) { result == (@shut != door) }
  claim if answer is :call(who) {
    result
      == (who is :colonel | :aunt | :tilly
        and @calls_left >= 1
        and call_volume - sound_loss(:laundry, @room(who), @shut) >= who.hearing)
  }

  match answer {
    :wait => true
    :shut(door) => @shut != door
    :call(who) =>
      who != :dog and @calls_left > 0 and call_loudness(@room(who), @shut) >= who.hearing
  }
}

const all_answers: List<Answer> = [Answer.wait]
  + Door.all.map(door => Answer.shut(door))
  + Resident.all.map(who => Answer.call(who))

pub fn Household.answers(self) -> List<Answer> {
  // The opponent weighs every answer that a player could give, once, and no other.
  claim every answer: Answer { result.has(answer) == @allows(answer) }
  claim every answer: Answer { result.count_of(answer) <= 1 }

  all_answers.filter(answer => @allows(answer))
}
