// A move for whichever side has the turn.
import ./cast { Trick }
import ./contest { Turn, rehearse }
import ./household { Answer, Household }
import ./opponent { Skill, choose_answer, choose_trick, rightful_winner }
import ./round { Move }

pub type Choice = ring(Trick?) | answer(Answer)

pub fn best_choice(house: Household, turn: Turn, level: Skill) -> Choice {
  if turn is :housekeeper(trick) { return :answer(choose_answer(house, trick, level)) }
  :ring(choose_trick(house, level))
}

// The best move, and whether it wins against any defence.
pub fn advice(house: Household, turn: Turn) -> (Choice, Bool) {
  choice = best_choice(house, turn, :flawless)
  position = match (turn, choice) {
    (:housekeeper(trick), :answer(answer)) => rehearse(house, Move { trick, answer }).after
    else => house
  }

  (choice, turn.side() == rightful_winner(position))
}
