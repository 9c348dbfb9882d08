// The page's play, for either side. It knows nothing about how people hear or walk, and finds out
// what an exchange would do only by calling `play_round` on a copy of the house.
import ./cast { Resident, Trick }
import ./distances { steps_between }
import ./forcing {
  can_force, clock_changes_nothing, holds_out, is_forcing, losing_answers, time_helps_a_trick,
  time_helps_the_parrot,
}
import ./house { tin_room }
import ./household { Answer, Household, Side }
import ./round { Exchange, outcome, play_round }
import ./scenes { longest_scene }

// `foresight` is how many rounds it looks ahead, and `biscuits` is the prize for beating it.
pub table Skill | title: Str | foresight: Size | biscuits: Size {
  dozy          | "Dozy"     | 1               | 1
  wily          | "Wily"     | 3               | 2
  flawless      | "Flawless" | 6               | 3
}

// The house rules promise one round, three, and all the way to tea.
claim Skill.dozy.foresight == 1 and Skill.wily.foresight == 3
claim Skill.flawless.foresight >= longest_scene

pub const parrot_moves: List<Trick?> = [some(:telephone), some(:kettle), some(:doorbell), none]

// The parrot takes the quickest win that it can force. If there's none, it plays the trick to which
// the most answers would lose, and then the one that leaves the tin least guarded.
pub fn choose_trick(house: Household, skill: Skill) -> Trick? {
  require house.rounds_left > 0

  // If any trick is sure to win within as many rounds as it can see, or fewer, so is this one.
  claim every rounds in 1..=min(skill.foresight, house.rounds_left) {
    every other: Trick? {
      if is_forcing(house.with_tea_in(rounds), other) {
        is_forcing(house.with_tea_in(rounds), result)
      }
    }
  }

  // If none is, no trick has more answers that lose, as far ahead as it can see.
  spec in_sight = house.with_tea_in(min(skill.foresight, house.rounds_left))
  claim if not (any trick: Trick? { is_forcing(in_sight, trick) }) {
    every other: Trick? {
      losing_answers(in_sight, other) <= losing_answers(in_sight, result)
    }
  }

  var search = Search {}
  horizon = min(skill.foresight, house.rounds_left)
  for rounds in 1..horizon + 1 {
    invariant every fewer in 1..rounds {
      every other: Trick? { not is_forcing(house.with_tea_in(fewer), other) }
    }

    for tried, trick in parrot_moves {
      invariant every other in parrot_moves[..tried] {
        not is_forcing(house.with_tea_in(rounds), other)
      }

      if not search.trick_wins(house.with_tea_in(rounds), trick) { continue }
      prove every more in rounds..=horizon { is_forcing(house.with_tea_in(more), trick) } by {
        time_helps_a_trick(house.with_tea_in(rounds), trick, more)
      }

      return trick
    }
  }

  seen = house.with_tea_in(horizon)
  var best: Trick? = none, best_score = (-1, 0)
  for tried, trick in parrot_moves {
    invariant best_score.0 == (if tried == 0 { -1 } else { losing_answers(seen, best) })
    invariant every other in parrot_moves[..tried] { losing_answers(seen, other) <= best_score.0 }

    var traps = 0
    for answer in seen.answers() {
      if search.parrot_wins(after(seen, trick, answer)) { traps += 1 }
    }

    score = (traps, danger(after(seen, trick, :wait)))
    if score > best_score {
      best = trick
      best_score = score
    }
  }

  best
}

// The housekeeper holds out for as long as she can. After that she prefers to save her breath, and
// then to keep the tin well guarded.
pub fn choose_answer(house: Household, trick: Trick?, skill: Skill) -> Answer {
  require house.rounds_left > 0
  claim house.allows(result)

  // If any answer is sure to last for as many rounds as she can see, or fewer, so is this one.
  claim every rounds in 1..=min(skill.foresight, house.rounds_left) {
    every other: Answer {
      if holds_out(house.with_tea_in(rounds), trick, other) {
        holds_out(house.with_tea_in(rounds), trick, result)
      }
    }
  }

  var search = Search {}
  seen = house.with_tea_in(min(skill.foresight, house.rounds_left))
  var best = Answer.wait, best_score = (-1, 0, 0)
  answers = house.answers()
  for tried, answer in answers {
    invariant every rounds in 1..=seen.rounds_left {
      if rounds <= best_score.0 {
        holds_out(house.with_tea_in(rounds), trick, best)
      } else {
        every other in answers[..tried] { not holds_out(house.with_tea_in(rounds), trick, other) }
      }
    }

    next = after(seen, trick, answer)
    score = (search.rounds_survived(next), Int(next.calls_left), -danger(next))
    prove every rounds in 1..=seen.rounds_left {
      holds_out(house.with_tea_in(rounds), trick, answer) == (rounds <= score.0)
    } by {
      clock_changes_nothing(seen, Exchange { trick, answer }, rounds)
    }

    if score > best_score {
      best = answer
      best_score = score
    }
  }

  best
}

// Who wins from here, if neither side makes a mistake.
pub fn rightful_winner(house: Household) -> Side {
  claim (result == :parrot) == can_force(house)

  var search = Search {}
  if search.parrot_wins(house) { :parrot } else { :housekeeper }
}

// Many lines of play meet in the same position, so each position's verdict is kept.
pub type Search { verdicts: Map<Household, Bool> = Map() }
  claim every house, wins in @verdicts { wins == can_force(house) }

pub fn Search.new() -> Search { Search {} }

fn Search.parrot_wins(edit self, house: Household) -> Bool {
  claim result == can_force(house)

  if house.winner() is some(side) { return side == :parrot }
  if @verdicts.get(house) is some(known) { return known }
  var wins = false
  for trick in parrot_moves {
    wins = @trick_wins(house, trick)
    if wins { break }
  }

  @verdicts[house] = wins
  wins
}

pub fn Search.trick_wins(edit self, house: Household, trick: Trick?) -> Bool {
  proved require house.rounds_left > 0
  claim result == is_forcing(house, trick)

  answers = house.answers()
  for tried, answer in answers {
    invariant every earlier in answers[..tried] { not holds_out(house, trick, earlier) }

    if not @parrot_wins(after(house, trick, answer)) { return false }
  }

  true
}

pub fn Search.answer_holds(edit self, house: Household, trick: Trick?, answer: Answer) -> Bool {
  proved require house.rounds_left > 0
  claim result == holds_out(house, trick, answer)

  house.allows(answer) and not @parrot_wins(after(house, trick, answer))
}

// How many more rounds the parrot needs. It's more than there are if the housekeeper can hold out.
fn Search.rounds_survived(edit self, house: Household) -> Int {
  claim every rounds in 0..=house.rounds_left {
    can_force(house.with_tea_in(rounds)) == (rounds >= result)
  }

  for rounds in 0..house.rounds_left + 1 {
    if not @parrot_wins(house.with_tea_in(rounds)) { continue }
    prove every more in rounds..=house.rounds_left { can_force(house.with_tea_in(more)) } by {
      time_helps_the_parrot(house.with_tea_in(rounds), more)
    }

    return rounds
  }

  house.rounds_left + 1
}

fn after(take house: Household, trick: Trick?, answer: Answer) -> Household {
  proved require house.rounds_left > 0 and house.allows(answer)
  claim result == outcome(house, Exchange { trick, answer }).1

  _ = play_round(edit house, Exchange { trick, answer })
  house
}

// This only settles ties. It grows as the people get further from the tin, and the dog nearer.
fn danger(house: Household) -> Int {
  Resident.all.sum(who => {
    steps = steps_between(house.room(who), tin_room, who.obstacle(house.shut))
    if who == :dog { -2 * steps } else { steps }
  })
}
