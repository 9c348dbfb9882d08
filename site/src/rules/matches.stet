// A whole match, which keeps its record in step with all that is done in it.
import ./choices { Choice, best_choice }
import ./contest { Contest }
import ./household { Side }
import ./opponent { Skill }
import ./parts { Casting, only, plays }
import ./record { Entry, Record, Settings, Source }
import ./scenes { Production, is_fit_to_open, longest_scene }

pub const most_biscuits = 3

pub type Match {
  pub readonly record: Record,
  pub readonly production: Production,
  pub readonly contest: Contest,
}
  // Play began at the scene's own opening. A Contest has only legal rounds from there on.
  claim @production == @record.source.production() and @contest.opening() == @production.opening
  claim is_fit_to_open(@production.opening)
  // The record has just the moves that were made.
  claim @record.moves.size == @contest.move_count()
  claim every i, round in @contest.rounds {
    @record.moves[2 * i].choice == :ring(round.exchange.trick)
      and @record.moves[2 * i + 1].choice == :answer(round.exchange.answer)
  }
  claim if @contest.turn is :housekeeper(trick) {
    @record.moves[2 * @contest.rounds.size].choice == :ring(trick)
  }

// The player has the leading part.
pub fn Match.new(source: Source) -> Match {
  claim result.record.source == source and result.record.moves.is_empty()

  production = source.production()
  settings = Settings { casting: only(production.lead), skill: :wily }
  contest = Contest(production.opening)
  Match { record: Record { source, settings, moves: [] }, production, contest }
}

pub fn Match.allows(self, choice: Choice) -> Bool {
  match choice {
    :ring(_) => @contest.turn == :parrot
    :answer(answer) => @contest.turn is :housekeeper(_) and @contest.house.allows(answer)
  }
}

// The biscuits that a win earns. While the match is open there's a move still to make, so the
// present settings count as well as those of the moves that stand.
pub fn Match.prize(self) -> Int {
  claim 0 <= result <= most_biscuits
  claim every biscuits in 1..=most_biscuits {
    (result >= biscuits)
      == ((every entry in @record.moves { earns(entry.settings, @production.lead, biscuits) })
        and (every entry in @record.moves { not entry.is_linked })
        and (@contest.turn is :over(_) or earns(@record.settings, @production.lead, biscuits)))
  }

  if @has_linked_move() { return 0 }
  var prize = if @contest.turn is :over(_) { most_biscuits } else { @stake(@record.settings) }
  for entry in @record.moves { prize = min(prize, @stake(entry.settings)) }
  prize
}

pub fn Match.has_linked_move(self) -> Bool { @record.moves.any(entry => entry.is_linked) }

fn Match.stake(self, settings: Settings) -> Int {
  if settings.casting == only(@production.lead) { settings.skill.biscuits } else { 0 }
}

// Whether the player has the leading part alone, against a page that pays at least this much.
spec fn earns(settings: Settings, lead: Side, biscuits: Int) -> Bool {
  plays(settings.casting, lead)
    and not plays(settings.casting, lead.other())
    and settings.skill.biscuits >= biscuits
}

pub fn Match.play(edit self, choice: Choice) {
  require @allows(choice)

  // No move changes the prize, so the one that's shown is the one that a win pays.
  claim @prize() == old @prize()

  spec is_players_move =
    old @contest.turn.side() is some(side) and plays(old @record.settings.casting, side)
  claim @record == Record {
    ..old @record,
    moves: old @record.moves + [Entry { choice, settings: @record.settings }],
    is_unplayed_link: old @record.is_unplayed_link and not is_players_move,
  }

  match choice {
    :ring(trick) => @contest.ring(trick)
    :answer(answer) => @contest.answer(answer)
  }

  @record.moves.push(Entry { choice, settings: @record.settings })
  if plays(@record.settings.casting, choice.side()) { @record.is_unplayed_link = false }
}

pub fn Match.take_back(edit self, side: Side) {
  // The moves that stand keep the settings at which they were made.
  claim @record == Record { ..old @record, moves: (old @record.moves)[..@contest.move_count()] }

  @contest.take_back(side)
  @record.moves.truncate(@contest.move_count())
}

pub fn Match.restarted(self) -> Match {
  claim result.record == Record { ..@record, moves: [] }

  record = Record { ..@record, moves: [] }
  Match { record, production: @production, contest: Contest(@production.opening) }
}

// The match as it stood after this many moves, but at the present settings.
pub fn Match.rewound(self, moves: Size) -> Match {
  require moves <= @record.moves.size
  claim result.record == Record { ..@record, moves: @record.moves[..moves] }

  var earlier = copy self
  while earlier.record.moves.size > moves {
    earlier.take_back(if earlier.contest.turn is :housekeeper(_) { :parrot } else { :housekeeper })
  }

  earlier
}

// The match as it is for someone who's been sent it. Anyone can write a link, so its word isn't
// taken for who made a move. Only the page's opening ring can stand without a move of the leading
// part's, so that's the one move that's worth checking.
pub fn Match.handed_over(self) -> Match {
  claim result.production == @production and result.contest == @contest
  claim result.unmarked().record == @unmarked().record and result.record.is_unplayed_link

  // Nobody is paid for another's moves, and the ring that the page would choose costs nothing.
  spec is_free = not @contest.has_moved(@production.lead)
    and (every ring in @record.moves {
      ring.choice == best_choice(@production.opening, :parrot, ring.settings.skill)
    })

  claim result.prize() == (if is_free { @unmarked().prize() } else { 0 })

  var moves = @record.moves.map(entry => Entry { ..entry, is_linked: true })
  if @opens_with_pages_ring() { moves[0].is_linked = false }
  Match { ..self, record: Record { ..@record, moves, is_unplayed_link: true } }
}

// Whether the first move is the ring that the page makes, at that move's skill, against someone
// who has just the leading part.
fn Match.opens_with_pages_ring(self) -> Bool {
  ring = @record.moves.first() else return false
  @production.lead == :housekeeper
    and ring.settings.casting == :housekeeper
    and ring.choice == best_choice(@production.opening, :parrot, ring.settings.skill)
}

// The match with nothing to say that any of it came by link.
pub spec fn Match.unmarked(self) -> Match {
  moves = @record.moves.map(entry => Entry { ..entry, is_linked: false })
  Match { ..self, record: Record { ..@record, moves, is_unplayed_link: false } }
}

pub fn Match.recast(edit self, casting: Casting) {
  claim @record == Record { ..old @record, settings: Settings { ..old @record.settings, casting } }

  @record.settings.casting = casting
}

// The page rings before Mrs Latch's player has had time to choose its skill, so a new skill
// withdraws that ring.
pub fn Match.set_skill(edit self, skill: Skill) {
  spec is_withdrawn = skill != old @record.settings.skill
    and old @record.settings.casting == :housekeeper
    and old @record.moves.size == 1
    and old @record.moves[0].settings.casting is :housekeeper | :neither
  claim @record == Record {
    ..old @record,
    settings: Settings { ..old @record.settings, skill },
    moves: if is_withdrawn { [] } else { old @record.moves },
  }

  // A player who has only ever had the leading part, and hasn't moved, plays for the whole prize.
  claim if skill != old @record.settings.skill
      and old @prize() > 0
      and not old @contest.has_moved(@production.lead) {
    @prize() == skill.biscuits
  }

  if skill == @record.settings.skill { return }
  @record.settings.skill = skill
  [opening] = @record.moves else return
  if @record.settings.casting == :housekeeper and not plays(opening.settings.casting, :parrot) {
    @take_back(:parrot)
  }
}

// Plays a record through from its scene's opening. It's none if any move breaks the rules.
pub fn restore(record: Record) -> Match? {
  claim if result is some(restored) { restored.record == record }

  // Whatever match the record was taken from, that very match comes back.
  claim every left: Match {
    if left.record == record { result == left }
  }

  var restored = Match(record.source)
  for played, entry in record.moves {
    invariant restored.record.moves == record.moves[..played]

    prove every left: Match {
      if left.record == record { restored.allows(entry.choice) }
    } by {
      if left.record == record { retraces(restored, left, restored.contest.rounds.size) }
    }

    if not restored.allows(entry.choice) { return none }
    restored.play(entry.choice)
    restored.record.moves[played] = entry
  }

  restored.record = record
  prove every left: Match {
    if left.record == record { restored == left }
  } by {
    if left.record == record { retraces(restored, left, restored.contest.rounds.size) }
  }

  restored
}

// Biscuits are only for leading moves that the player made, against moves that the page chose.
// So whatever is sent, and whatever is then played or taken back, the only linked move that can
// stand with a prize is the opening ring that the page would have chosen at that move's skill.
pub proof fn pays_for_no_other_play(sent: Match, later: Match, standing: Size) {
  require later.record.source == sent.record.source and later.prize() > 0
  require 1 <= standing <= min(sent.record.moves.size, later.record.moves.size)
  require later.record.moves[..standing] == sent.handed_over().record.moves[..standing]
  claim standing == 1 and later.production.lead == :housekeeper
  claim later.record.moves[0].choice
    == best_choice(later.production.opening, :parrot, later.record.moves[0].settings.skill)
}

// A match that's sent on is checked afresh.
pub proof fn ignores_marks(sent: Match) {
  claim sent.unmarked().handed_over() == sent.handed_over()
}

// Each round brings tea nearer.
pub proof fn is_short(whole: Match) {
  claim whole.record.moves.size <= 2 * longest_scene

  prove every i, round in whole.contest.rounds {
    round.after.rounds_left == whole.production.opening.rounds_left - i - 1
  }
}

// The same moves in the same scene give the same rounds.
proof fn retraces(early: Match, late: Match, rounds: Size) {
  require early.record.source == late.record.source and rounds <= early.contest.rounds.size
  require early.record.moves.size <= late.record.moves.size
  require early.record.moves == late.record.moves[..early.record.moves.size]
  decreases rounds
  claim every i in 0..rounds { early.contest.rounds[i] == late.contest.rounds[i] }

  if rounds > 0 { retraces(early, late, rounds - 1) }
}
