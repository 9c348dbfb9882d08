// The critic's marks for the moves of a match.
import ./cast { Resident, Trick }
import ./choices { Choice, is_winning }
import ./contest { Contest, Turn }
import ./forcing { can_force, holds_out, is_forcing }
import ./house { Door }
import ./household { Answer, Household, Side }
import ./opponent { Search }

pub type Mark = on_course | blunder(better: List<Choice>) | no_hope

// A move, and the house and the turn as they stood before it.
pub data Notice { house: Household, turn: Turn, choice: Choice, mark: Mark }

pub fn Notice.side(self) -> Side { @choice.side() }

// Better moves are listed in this order.
const every_choice: List<Choice> = Trick.all.map(trick => Choice.ring(trick))
  + [Choice.ring(none)]
  + Resident.all.map(who => Choice.answer(:call(who)))
  + [Choice.answer(:wait)]
  + Door.all.map(door => Choice.answer(:shut(door)))

// Whether this notice is of that move, and marks it as the house rules say.
spec fn is_right(notice: Notice, house: Household, turn: Turn, choice: Choice) -> Bool {
  notice.house == house
    and notice.turn == turn
    and notice.choice == choice
    and house.rounds_left > 0
    and match notice.mark {
      :on_course => is_winning(house, turn, choice)
      :no_hope => every other: Choice { not is_winning(house, turn, other) }
      :blunder(better) => not is_winning(house, turn, choice)
        and not better.is_empty()
        and (every other: Choice { better.has(other) == is_winning(house, turn, other) })
    }
}

pub type Review { contest: Contest, pub readonly notices: List<Notice> }
  // The critic is never wrong, and misses no move of any round.
  claim @notices.size == 2 * @contest.rounds.size
  claim every i, round in @contest.rounds {
    is_right(@notices[2 * i], round.before, :parrot, :ring(round.exchange.trick))
      and is_right(
        @notices[2 * i + 1],
        round.before,
        :housekeeper(round.exchange.trick),
        :answer(round.exchange.answer),
      )
  }

pub fn Review.new(contest: Contest) -> Review {
  claim result.contest == contest

  // One search serves for all the moves, since their lines of play overlap.
  var search = Search(), notices = List<Notice>()
  for round in contest.rounds {
    (house, trick) = (round.before, round.exchange.trick)
    notices.push(judge(edit search, house, :parrot, :ring(trick)))
    notices.push(judge(edit search, house, :housekeeper(trick), :answer(round.exchange.answer)))
  }

  Review { contest, notices }
}

pub fn Review.is_about(self, contest: Contest) -> Bool { @contest == contest }

// The place of the last blunder among the moves.
pub fn Review.turning_point(self) -> Int? {
  claim if result is some(at) { 0 <= at < @notices.size and @notices[at].mark is :blunder(_) }
  claim every i, notice in @notices {
    if notice.mark is :blunder(_) { result is some(at) and i <= at }
  }

  @notices.find_last_where(notice => notice.mark is :blunder(_))
}

// The turning point is never laid at the winner's door. With no blunder, the winner had the win
// from the start.
pub proof fn blames_the_loser(review: Review, winner: Side) {
  require review.contest.turn == :over(winner)
  claim if review.turning_point() is some(at) {
    review.notices[at].side() != winner
  } else {
    can_force(review.contest.opening()) == (winner == :parrot)
  }

  if review.turning_point() is some(at) {
    follows_the_win(review, at / 2)
    keeps_the_win(review, winner, at / 2 + 1)
  } else {
    keeps_the_win(review, winner, 0)
  }
}

// If nobody blunders from this round on, the winner already has the win as it begins.
proof fn keeps_the_win(review: Review, winner: Side, round: Size) {
  require review.contest.turn == :over(winner) and round <= review.contest.rounds.size
  require every i in 2 * round..review.notices.size { review.notices[i].mark is not :blunder(_) }
  decreases review.contest.rounds.size - round
  claim can_force(review.contest.rounds.get(round)?.before else review.contest.house)
    == (winner == :parrot)

  if round < review.contest.rounds.size {
    follows_the_win(review, round)
    keeps_the_win(review, winner, round + 1)
  }
}

// A round's marks, by who has the win before it, after its ring, and after its answer.
proof fn follows_the_win(review: Review, place: Size) {
  require place < review.contest.rounds.size

  spec round = review.contest.rounds[place]
  spec before = can_force(round.before)
  spec between = is_forcing(round.before, round.exchange.trick)
  spec after = can_force(round.after)
  claim if between { before and after }
  claim is_marked(review.notices[2 * place], :parrot, before, between)
  claim is_marked(review.notices[2 * place + 1], :housekeeper, not between, not after)

  a_winning_move_exists(round.before, round.exchange.trick)
}

// The side that's to move has the win just when it has a winning move.
proof fn a_winning_move_exists(house: Household, rung: Trick?) {
  require house.winner() is none
  claim can_force(house) == (any choice: Choice { is_winning(house, :parrot, choice) })
  claim is_forcing(house, rung)
    != (any choice: Choice { is_winning(house, :housekeeper(rung), choice) })

  prove every trick: Trick? {
    is_forcing(house, trick) == is_winning(house, :parrot, :ring(trick))
  }

  prove every answer: Answer {
    holds_out(house, rung, answer) == is_winning(house, :housekeeper(rung), :answer(answer))
  }
}

spec fn is_marked(notice: Notice, side: Side, had_the_win: Bool, has_the_win: Bool) -> Bool {
  notice.side() == side and match notice.mark {
    :on_course => had_the_win and has_the_win
    :blunder(_) => had_the_win and not has_the_win
    :no_hope => not had_the_win
  }
}

fn judge(edit search: Search, house: Household, turn: Turn, choice: Choice) -> Notice {
  proved require house.rounds_left > 0
  claim is_right(result, house, turn, choice)

  if wins(edit search, house, turn, choice) {
    return Notice { house, turn, choice, mark: :on_course }
  }

  var better = List<Choice>()
  for other in every_choice {
    if wins(edit search, house, turn, other) { better.push(other) }
  }

  Notice { house, turn, choice, mark: if better.is_empty() { :no_hope } else { :blunder(better) } }
}

fn wins(edit search: Search, house: Household, turn: Turn, choice: Choice) -> Bool {
  proved require house.rounds_left > 0
  claim result == is_winning(house, turn, choice)

  match (turn, choice) {
    (:parrot, :ring(trick)) => search.trick_wins(house, trick)
    (:housekeeper(trick), :answer(answer)) => search.answer_holds(house, trick, answer)
    else => false
  }
}
