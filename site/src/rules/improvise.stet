// Makes up new scenes, by dealing households at random until one is a close thing.
import random
import ./forcing { can_force }
import ./house { Room, tin_room }
import ./household { Household, Side }
import ./opponent { rightful_winner }
import ./scenes { Production, is_fit_to_open }
import ./walker { Trust, Walker, full_trust }

const titles: [Str; 8] = [
  "Dial P for Parrot",
  "Crumbs of Comfort",
  "For Whom the Doorbell Tolls",
  "A Fine Kettle",
  "Polly Put the Kettle On",
  "The Importance of Being Garibaldi",
  "Noises Aloft",
  "Taking the Biscuit",
]

pub fn made_up_scene(lead: Side, seed: u32) -> Production {
  claim is_fit_to_open(result.opening)

  // The side that asked for it can win.
  claim result.lead == lead and can_force(result.opening) == (lead == :parrot)

  // It's a close thing. One call isn't enough for Mrs Latch, though it gets her through three
  // rounds, and two are.
  claim can_force(Household { ..result.opening, calls_left: 1 })
  claim not can_force(Household { ..result.opening, calls_left: 1, rounds_left: 3 })
  claim not can_force(Household { ..result.opening, calls_left: 2 })

  // It can't be mistaken for one whose prize is kept.
  claim result.scene is none

  var dice = random.new(seed)
  var opening = deal(edit dice)
  while not is_close(opening) { opening = deal(edit dice) }
  if lead == :housekeeper { opening.calls_left += 1 }
  Production {
    title: titles[dice.below(titles.size)],
    blurb: "This scene has just been made up, and the {lead.name} can win it.",
    lead,
    opening,
    scene: none,
  }
}

// The parrot can win, but not quickly, and one more call would stop him.
fn is_close(house: Household) -> Bool {
  rightful_winner(Household { ..house, rounds_left: 3 }) == :housekeeper
    and rightful_winner(house) == :parrot
    and rightful_winner(Household { ..house, calls_left: house.calls_left + 1 }) == :housekeeper
}

fn deal(edit dice: random.Rng) -> Household {
  dog = Walker(some_room(edit dice), [some_trust(edit dice), 0, 0])
  walkers = [some_person(edit dice), some_person(edit dice), some_person(edit dice), dog]
  Household { walkers, calls_left: 1, rounds_left: 5 }
}

fn some_person(edit dice: random.Rng) -> Walker {
  trust = [some_trust(edit dice), some_trust(edit dice), some_trust(edit dice)]
  Walker(some_room(edit dice), trust)
}

fn some_room(edit dice: random.Rng) -> Room {
  if dice.below(3) == 0 { tin_room } else { Room.all[dice.below(Room.all.size)] }
}

fn some_trust(edit dice: random.Rng) -> Trust { 1 + dice.below(full_trust) }
