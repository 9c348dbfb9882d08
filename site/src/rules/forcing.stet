// What it means for a side to be able to win. These definitions try every line of play by
// `play_round`, and remember nothing. They're never run, but the opponent's search is proved
// against them.
import ./cast { Trick }
import ./household { Answer, Household }
import ./round { Move, outcome }

// Whether the parrot can win by tea, whatever the housekeeper does. If he can't, she can.
pub spec fn can_force(house: Household) -> Bool {
  decreases (house.rounds_left, 1)

  if house.winner() is some(side) { return side == :parrot }
  any trick: Trick? { is_forcing(house, trick) }
}

// Whether he can still win after this trick, however she answers it.
pub spec fn is_forcing(house: Household, trick: Trick?) -> Bool {
  require house.rounds_left > 0
  decreases (house.rounds_left, 0)

  every answer: Answer {
    if house.allows(answer) { can_force(outcome(house, Move { trick, answer }).1) }
  }
}

// Whether this is an answer that she may give, and after which she can hold out until tea.
pub spec fn holds_out(house: Household, trick: Trick?, answer: Answer) -> Bool {
  require house.rounds_left > 0

  house.allows(answer) and not can_force(outcome(house, Move { trick, answer }).1)
}
