// The critic's marks for the moves of a match.
import ./cast { Resident, Trick }
import ./choices { Choice, is_winning }
import ./contest { Contest, Turn }
import ./house { Door }
import ./household { Household, Side }
import ./opponent { Search }

pub type Mark = on_course | blunder(better: List<Choice>) | no_hope

// A move, and the house and the turn as they stood before it.
pub data Notice { house: Household, turn: Turn, choice: Choice, mark: Mark }

pub fn Notice.side(self) -> Side {
  if @choice is :ring(_) { :parrot } else { :housekeeper }
}

// Better moves are listed in this order.
const every_choice: List<Choice> = Trick.all.map(trick => Choice.ring(trick))
  + [Choice.ring(none)]
  + Resident.all.map(who => Choice.answer(:call(who)))
  + [Choice.answer(:wait)]
  + Door.all.map(door => Choice.answer(:shut(door)))

// Whether this notice is of that move, and marks it as the house rules say.
spec fn is_right(notice: Notice, house: Household, turn: Turn, choice: Choice) -> Bool {
  notice.house == house
    and notice.turn == turn
    and notice.choice == choice
    and house.rounds_left > 0
    and match notice.mark {
      :on_course => is_winning(house, turn, choice)
      :no_hope => every other: Choice { not is_winning(house, turn, other) }
      :blunder(better) => not is_winning(house, turn, choice)
        and not better.is_empty()
        and (every other: Choice { better.has(other) == is_winning(house, turn, other) })
    }
}

pub type Review { contest: Contest, pub readonly notices: List<Notice> }
  // The critic is never wrong, and misses no move of any round.
  claim @notices.size == 2 * @contest.rounds.size
  claim every i, round in @contest.rounds {
    is_right(@notices[2 * i], round.before, :parrot, :ring(round.move.trick))
      and is_right(
        @notices[2 * i + 1],
        round.before,
        :housekeeper(round.move.trick),
        :answer(round.move.answer),
      )
  }

pub fn Review.new(contest: Contest) -> Review {
  claim result.contest == contest

  // One search serves for all the moves, since their lines of play overlap.
  var search = Search(), notices = List<Notice>()
  for round in contest.rounds {
    (house, trick) = (round.before, round.move.trick)
    notices.push(judge(edit search, house, :parrot, :ring(trick)))
    notices.push(judge(edit search, house, :housekeeper(trick), :answer(round.move.answer)))
  }

  Review { contest, notices }
}

pub fn Review.is_about(self, contest: Contest) -> Bool { @contest == contest }

// The place of the last blunder among the moves.
pub fn Review.turning_point(self) -> Int? {
  claim if result is some(at) { 0 <= at < @notices.size and @notices[at].mark is :blunder(_) }
  claim every i, notice in @notices {
    if notice.mark is :blunder(_) { result is some(at) and i <= at }
  }

  @notices.find_last_where(notice => notice.mark is :blunder(_))
}

fn judge(edit search: Search, house: Household, turn: Turn, choice: Choice) -> Notice {
  proved require house.rounds_left > 0
  claim is_right(result, house, turn, choice)

  if wins(edit search, house, turn, choice) {
    return Notice { house, turn, choice, mark: :on_course }
  }

  var better = List<Choice>()
  for other in every_choice {
    if wins(edit search, house, turn, other) { better.push(other) }
  }

  Notice { house, turn, choice, mark: if better.is_empty() { :no_hope } else { :blunder(better) } }
}

fn wins(edit search: Search, house: Household, turn: Turn, choice: Choice) -> Bool {
  proved require house.rounds_left > 0
  claim result == is_winning(house, turn, choice)

  match (turn, choice) {
    (:parrot, :ring(trick)) => search.trick_wins(house, trick)
    (:housekeeper(trick), :answer(answer)) => search.answer_holds(house, trick, answer)
    else => false
  }
}
