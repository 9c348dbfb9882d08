// A whole match, which keeps its record in step with all that is done in it.
import ./choices { Choice }
import ./contest { Contest }
import ./household { Side }
import ./opening_ring { was_left_to_the_page }
import ./opponent { Skill }
import ./parts { Casting, only, plays }
import ./prize { prize_for }
import ./record { Entry, Record, Settings, Source }
import ./scenes { Production, is_fit_to_open, longest_scene }

pub type Match {
  pub readonly record: Record,
  pub readonly production: Production,
  pub readonly contest: Contest,
}
  // Play began at the scene's own opening. A Contest has only legal rounds from there on.
  claim @production == @record.source.production() and @contest.opening() == @production.opening
  claim is_fit_to_open(@production.opening)
  // The record has just the moves that were made.
  claim @record.moves.size == @contest.move_count()
  claim every i, round in @contest.rounds {
    @record.moves[2 * i].choice == :ring(round.exchange.trick)
      and @record.moves[2 * i + 1].choice == :answer(round.exchange.answer)
  }
  claim if @contest.turn is :housekeeper(trick) {
    @record.moves[2 * @contest.rounds.size].choice == :ring(trick)
  }

// The player has the leading part.
pub fn Match.new(source: Source) -> Match {
  claim result.record.source == source and result.record.moves.is_empty()

  production = source.production()
  settings = Settings { casting: only(production.lead), skill: :wily }
  contest = Contest(production.opening)
  Match { record: Record { source, settings, moves: [] }, production, contest }
}

// The same play, under a record that may differ in its settings and in what came by link.
pub fn Match.with_record(take self, record: Record) -> Match {
  proved require @record.is_start_of(record) and record.moves.size == @record.moves.size
  claim result.record == record and result.production == @production and result.contest == @contest

  Match { ..self, record }
}

pub fn Match.allows(self, choice: Choice) -> Bool {
  match choice {
    :ring(_) => @contest.turn == :parrot
    :answer(answer) => @contest.turn is :housekeeper(_) and @contest.house.allows(answer)
  }
}

pub fn Match.play(edit self, choice: Choice) {
  require @allows(choice)

  // No move changes the prize, so the one that's shown is the one that a win pays.
  claim prize_for(self) == prize_for(old self)

  spec is_players_move =
    old @contest.turn.side() is some(side) and plays(old @record.settings.casting, side)
  claim @record == Record {
    ..old @record,
    moves: old @record.moves + [Entry { choice, settings: @record.settings }],
    is_unplayed_link: old @record.is_unplayed_link and not is_players_move,
  }

  match choice {
    :ring(trick) => @contest.ring(trick)
    :answer(answer) => @contest.answer(answer)
  }

  @record.moves.push(Entry { choice, settings: @record.settings })
  if plays(@record.settings.casting, choice.side()) { @record.is_unplayed_link = false }
}

pub fn Match.take_back(edit self, side: Side) {
  // The moves that stand keep the settings at which they were made.
  claim @record == Record { ..old @record, moves: (old @record.moves)[..@contest.move_count()] }

  @contest.take_back(side)
  @record.moves.truncate(@contest.move_count())
}

pub fn Match.restarted(self) -> Match {
  claim result.record == Record { ..@record, moves: [] }

  record = Record { ..@record, moves: [] }
  Match { record, production: @production, contest: Contest(@production.opening) }
}

// The match as it stood after this many moves, but at the present settings.
pub fn Match.rewound(self, moves: Size) -> Match {
  require moves <= @record.moves.size
  claim result.record == Record { ..@record, moves: @record.moves[..moves] }

  var earlier = copy self
  while earlier.record.moves.size > moves {
    earlier.take_back(if earlier.contest.turn is :housekeeper(_) { :parrot } else { :housekeeper })
  }

  earlier
}

pub fn Match.recast(edit self, casting: Casting) {
  claim @record == Record { ..old @record, settings: Settings { ..old @record.settings, casting } }

  @record.settings.casting = casting
}

// The page rings before Mrs Latch's player has had time to choose its skill, so a new skill
// withdraws that ring.
pub fn Match.set_skill(edit self, skill: Skill) {
  spec is_withdrawn = skill != old @record.settings.skill
    and old @record.settings.casting == :housekeeper
    and old @record.moves.size == 1
    and old @record.moves[0].settings.casting is :housekeeper | :neither
  claim @record == Record {
    ..old @record,
    settings: Settings { ..old @record.settings, skill },
    moves: if is_withdrawn { [] } else { old @record.moves },
  }

  // A player who has only ever had the leading part, and hasn't moved, plays for the whole prize.
  claim if skill != old @record.settings.skill
      and prize_for(old self) > 0
      and not old @contest.has_moved(@production.lead) {
    prize_for(self) == skill.biscuits
  }

  if skill == @record.settings.skill { return }
  @record.settings.skill = skill
  [opening] = @record.moves else return
  if @record.settings.casting == :housekeeper and was_left_to_the_page(opening) {
    @take_back(:parrot)
  }
}

// Each round brings tea nearer.
pub proof fn is_short(whole: Match) {
  claim whole.record.moves.size <= 2 * longest_scene

  prove every i, round in whole.contest.rounds {
    round.after.rounds_left == whole.production.opening.rounds_left - i - 1
  }
}
