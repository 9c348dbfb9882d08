// A match, from the opening of a scene: whose turn it is, and every round so far.
import ./cast { Trick }
import ./house { Door }
import ./household { Answer, Household, Side }
import ./round { Exchange, Report, outcome, play_round }

pub data Round { before: Household, exchange: Exchange, report: Report, after: Household }

pub fn Round.shut_for_second_ring(self) -> Door? {
  if @exchange.answer is :shut(door) { door } else { @before.shut }
}

// Whether the match was still open, the answer was legal, and all went as `play_round` says.
spec fn is_fair(round: Round) -> Bool {
  round.before.winner() is none
    and round.before.allows(round.exchange.answer)
    and (round.report, round.after) == outcome(round.before, round.exchange)
}

// What an exchange would do. The player's forecast is made by this, and so is the real round.
pub fn rehearse(before: Household, exchange: Exchange) -> Round {
  require before.rounds_left > 0 and before.allows(exchange.answer)
  claim result.before == before and result.exchange == exchange
  claim (result.report, result.after) == outcome(before, exchange)

  var after = copy before
  report = play_round(edit after, exchange)
  Round { before, exchange, report, after }
}

// The housekeeper has heard the first ring, so her turn holds the trick that she has to answer.
pub type Turn = parrot | housekeeper(Trick?) | over(winner: Side)

pub type Contest {
  pub readonly house: Household,
  pub readonly rounds: List<Round>,
  pub readonly turn: Turn,
}
  // The match is over just when somebody has won.
  claim every side: Side { (@turn == :over(side)) == (@house.winner() == side) }
  // The record has no gaps, so a replay ends where the match did.
  claim every i in 1..@rounds.size { @rounds[i].before == @rounds[i - 1].after }
  claim if @rounds.last() is some(last) { last.after == @house }
  claim every round in @rounds { is_fair(round) }

pub fn Contest.new(opening: Household) -> Contest {
  claim result.house == opening and result.rounds.is_empty()
  claim result.turn is not :housekeeper(_)

  Contest { house: opening, rounds: [], turn: turn_between_rounds(opening) }
}

pub fn Contest.opening(self) -> Household { @rounds.first()?.before else @house }

pub fn Turn.side(self) -> Side? {
  match self {
    :parrot => :parrot
    :housekeeper(_) => :housekeeper
    :over(_) => none
  }
}

// The first ring. It's ignored if it's out of turn.
pub fn Contest.ring(edit self, trick: Trick?) {
  // The parrot never moves a piece directly.
  claim @house == old @house and @rounds == old @rounds
  claim @turn == (if old @turn == :parrot { Turn.housekeeper(trick) } else { old @turn })

  if @turn == :parrot { @turn = :housekeeper(trick) }
}

// The housekeeper's answer, and the rest of the round. It's ignored if it isn't allowed.
pub fn Contest.answer(edit self, answer: Answer) {
  // The record gains one round, which has the noise and the answer that were chosen.
  claim if old @turn is :housekeeper(rung) and old @house.allows(answer) {
    @rounds.last() is some(last)
      and @rounds == old @rounds + [last]
      and last.before == old @house
      and last.exchange == Exchange { trick: rung, answer }
      and @turn is not :housekeeper(_)
  } else {
    identical(self, old self)
  }

  :housekeeper(trick) = @turn else return
  if not @house.allows(answer) { return }
  round = rehearse(@house, Exchange { trick, answer })
  @turn = turn_between_rounds(round.after)
  @house = round.after
  @rounds.push(round)
}

// A ring and an answer are one move each.
pub fn Contest.move_count(self) -> Int {
  2 * @rounds.size + (if @turn is :housekeeper(_) { 1 } else { 0 })
}

pub fn Contest.has_moved(self, side: Side) -> Bool {
  not @rounds.is_empty() or (side == :parrot and @turn is :housekeeper(_))
}

// Goes back to just before this side's latest move.
pub fn Contest.take_back(edit self, side: Side) {
  claim if side == :parrot and old @turn is :housekeeper(_) {
    @turn == :parrot and @house == old @house and @rounds == old @rounds
  } else if (old @rounds).last() is some(undone) {
    @rounds + [undone] == old @rounds
      and @house == undone.before
      and @turn == (if side == :parrot { Turn.parrot } else { :housekeeper(undone.exchange.trick) })
  } else {
    identical(self, old self)
  }

  // There's something to take back just when `has_moved` says so.
  claim (self != old self) == old @has_moved(side)

  if side == :parrot and @turn is :housekeeper(_) {
    @turn = :parrot
    return
  }

  last = @rounds.pop() else return
  @house = last.before
  @turn = turn_between_rounds(last.before)
  if side == :housekeeper { @ring(last.exchange.trick) }
}

fn turn_between_rounds(house: Household) -> Turn {
  if house.winner() is some(side) { :over(side) } else { :parrot }
}
