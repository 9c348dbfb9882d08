// What it means for a side to be able to win. These definitions try every line of play by
// `play_round`, and remember nothing. They're never run, but the opponent's search is proved
// against them.
import ./cast { Trick }
import ./household { Answer, Household }
import ./round { Exchange, outcome }

// Whether the parrot can win by tea, whatever the housekeeper does. If he can't, she can.
pub spec fn can_force(house: Household) -> Bool {
  decreases (house.rounds_left, 1)

  if house.winner() is some(side) { return side == :parrot }
  any trick: Trick? { is_forcing(house, trick) }
}

// Whether he can still win after this trick, however she answers it.
pub spec fn is_forcing(house: Household, trick: Trick?) -> Bool {
  require house.rounds_left > 0
  decreases (house.rounds_left, 0)

  every answer: Answer {
    if house.allows(answer) { can_force(outcome(house, Exchange { trick, answer }).1) }
  }
}

// Whether this is an answer that she may give, and after which she can hold out until tea.
pub spec fn holds_out(house: Household, trick: Trick?, answer: Answer) -> Bool {
  require house.rounds_left > 0

  house.allows(answer) and not can_force(outcome(house, Exchange { trick, answer }).1)
}

// How many of her legal answers to this trick would let him force a win.
pub spec fn losing_answers(house: Household, trick: Trick?) -> Int {
  require house.rounds_left > 0

  house.answers().count(answer => not holds_out(house, trick, answer))
}

// Nobody hears or walks any differently for the time that's on the clock.
pub proof fn clock_changes_nothing(house: Household, exchange: Exchange, rounds: Size) {
  require house.rounds_left > 0 and rounds > 0 and house.allows(exchange.answer)
  claim outcome(house.with_tea_in(rounds), exchange).1
    == outcome(house, exchange).1.with_tea_in(rounds - 1)
}

// A parrot who can win by tea could still win if tea were later.
pub proof fn time_helps_the_parrot(house: Household, rounds: Size) {
  require rounds >= house.rounds_left
  decreases (house.rounds_left, 1)
  claim if can_force(house) { can_force(house.with_tea_in(rounds)) }

  if house.winner() is none {
    prove every trick: Trick? {
      if is_forcing(house, trick) { is_forcing(house.with_tea_in(rounds), trick) }
    } by {
      time_helps_a_trick(house, trick, rounds)
    }
  }
}

pub proof fn time_helps_a_trick(house: Household, trick: Trick?, rounds: Size) {
  require rounds >= house.rounds_left > 0
  decreases (house.rounds_left, 0)
  claim if is_forcing(house, trick) { is_forcing(house.with_tea_in(rounds), trick) }

  prove every answer: Answer {
    if holds_out(house.with_tea_in(rounds), trick, answer) { holds_out(house, trick, answer) }
  } by {
    // The round goes the same way, and leaves him more time than he needed.
    clock_changes_nothing(house, Exchange { trick, answer }, rounds)
    time_helps_the_parrot(outcome(house, Exchange { trick, answer }).1, rounds - 1)
  }
}
