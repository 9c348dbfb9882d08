// A move for whichever side has the turn.
import ./cast { Trick }
import ./contest { Turn, rehearse }
import ./forcing { holds_out, is_forcing, losing_answers }
import ./household { Answer, Household, Side }
import ./opponent { Skill, choose_answer, choose_trick, rightful_winner }
import ./round { Exchange }
import ./scenes { longest_scene }

pub type Choice = ring(Trick?) | answer(Answer)

pub fn Choice.side(self) -> Side {
  if self is :ring(_) { :parrot } else { :housekeeper }
}

pub fn best_choice(house: Household, turn: Turn, level: Skill) -> Choice {
  require house.rounds_left > 0

  spec seen = house.with_tea_in(min(level.foresight, house.rounds_left))
  claim (result is :answer(_)) == (turn is :housekeeper(_))
  claim if result is :answer(answer) { house.allows(answer) }
  claim every other: Choice {
    if is_winning(seen, turn, other) { is_winning(seen, turn, result) }
  }

  // The same goes for any earlier tea, so no move wins sooner or holds out longer.
  claim every rounds in 1..=seen.rounds_left {
    every other: Choice {
      if is_winning(house.with_tea_in(rounds), turn, other) {
        is_winning(house.with_tea_in(rounds), turn, result)
      }
    }
  }

  // A parrot that sees no sure win leaves Mrs Latch the most ways to go wrong.
  claim if result is :ring(rung) and not (any trick: Trick? { is_forcing(seen, trick) }) {
    every other: Trick? { losing_answers(seen, other) <= losing_answers(seen, rung) }
  }

  if turn is :housekeeper(trick) { return :answer(choose_answer(house, trick, level)) }
  :ring(choose_trick(house, level))
}

// The best move, and whether it wins against any defence.
pub fn advice(house: Household, turn: Turn) -> (Choice, Bool) {
  require house.winner() is none and turn is not :over(_)

  // The prompter never promises a win that can slip away, and never gives up on one that's there.
  claim if house.rounds_left <= longest_scene {
    result.1 == is_winning(house, turn, result.0)
      and (every other: Choice { result.1 or not is_winning(house, turn, other) })
  }

  choice = best_choice(house, turn, :flawless)
  position = match (turn, choice) {
    (:housekeeper(trick), :answer(answer)) => rehearse(house, Exchange { trick, answer }).after
    else => house
  }

  (choice, turn.side() == rightful_winner(position))
}

// Whether the side that has the turn may make this move, and can then win against any defence.
pub spec fn is_winning(house: Household, turn: Turn, choice: Choice) -> Bool {
  require house.rounds_left > 0

  match (turn, choice) {
    (:parrot, :ring(trick)) => is_forcing(house, trick)
    (:housekeeper(trick), :answer(answer)) => holds_out(house, trick, answer)
    else => false
  }
}
