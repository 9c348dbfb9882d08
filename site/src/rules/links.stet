// What a link means to whoever opens it, and the code that it ends with. A code is a match's record
// in hex, and its bytes are:
//
//     the number of moves, the scene, the settings, four of seed, one for each move, four of CRC-32
//
// People keep links, so these numbers have to stay, and so does the order of the tables behind
// them.
import codec
import crc
import ./cast { Resident, Trick }
import ./choices { Choice, best_choice }
import ./house { Door }
import ./household { Side }
import ./matches { Match, is_short }
import ./opening_ring { is_the_pages_choice }
import ./opponent { Skill }
import ./parts { Casting }
import ./prize { prize_for }
import ./record { Entry, Record, Settings, Source }
import ./restoring { restore }
import ./scenes { Scene, longest_scene }

const most_moves = 2 * longest_scene
const header_size = 7
const checksum_size = 4
const kinds_of_settings = Casting.all.size * Skill.all.size

// It's none if the code has been cut short or damaged, or if its moves break the rules.
pub fn match_in(code: Str) -> Match? {
  sent = try restore(try record_in(code))
  handed_over(sent)
}

// The match as it is for someone who's been sent it. Anyone can write a link, so its word isn't
// taken for who made a move. Only the page's opening ring can stand without a move of the leading
// part's, so that's the one move that's worth checking.
fn handed_over(sent: Match) -> Match {
  claim result.production == sent.production and result.contest == sent.contest
  claim as_if_played_here(result).record == as_if_played_here(sent).record
    and result.record.is_unplayed_link

  // Nobody is paid for another's moves, and the ring that the page would choose costs nothing.
  spec is_free = not sent.contest.has_moved(sent.production.lead)
    and (every ring in sent.record.moves {
      ring.choice == best_choice(sent.production.opening, :parrot, ring.settings.skill)
    })

  claim prize_for(result) == (if is_free { prize_for(as_if_played_here(sent)) } else { 0 })

  var moves = sent.record.moves.map(entry => Entry { ..entry, is_linked: true })
  if sent.record.moves.first() is some(ring) and is_the_pages_choice(ring, sent.production) {
    moves[0].is_linked = false
  }

  sent.with_record(Record { ..sent.record, moves, is_unplayed_link: true })
}

// The match with nothing to say that any of it came by link.
spec fn as_if_played_here(whole: Match) -> Match {
  moves = whole.record.moves.map(entry => Entry { ..entry, is_linked: false })
  whole.with_record(Record { ..whole.record, moves, is_unplayed_link: false })
}

// Biscuits are only for leading moves that the player made, against moves that the page chose.
// So whatever is sent, and whatever is then played or taken back, the only linked move that can
// stand with a prize is the opening ring that the page would have chosen at that move's skill.
pub proof fn pays_for_no_other_play(sent: Match, later: Match, standing: Size) {
  require later.record.source == sent.record.source and prize_for(later) > 0
  require 1 <= standing <= min(sent.record.moves.size, later.record.moves.size)
  require later.record.moves[..standing] == handed_over(sent).record.moves[..standing]
  claim standing == 1 and later.production.lead == :housekeeper
  claim later.record.moves[0].choice
    == best_choice(later.production.opening, :parrot, later.record.moves[0].settings.skill)
}

// A match that's sent on is checked afresh, whatever it says came by link.
pub proof fn is_checked_afresh(sent: Match) {
  claim handed_over(as_if_played_here(sent)) == handed_over(sent)
}

pub fn code_for(record: Record) -> Text {
  require record.moves.size <= most_moves

  (scene, seed) = numbers_for_source(record.source)
  var bytes: List<u8> = [u8(record.moves.size), scene, byte_for_settings(record.settings)]
  bytes.put_be32(seed)
  bytes.extend(record.moves.map(byte_for_move))
  bytes.put_be32(crc.crc32(0, bytes))
  codec.hex(bytes)
}

fn record_in(code: Str) -> Record? {
  claim never panics  // Anything at all can be typed into an address.

  bytes = try codec.from_hex(code)
  end = header_size + Int(try bytes.first())
  if bytes.size != end + checksum_size or bytes.be32(end) != crc.crc32(0, bytes[..end]) {
    return none
  }

  var moves = List<Entry>()
  for byte in bytes[header_size..end] { moves.push(try move_from(byte)) }
  Record {
    source: try source_from(bytes[1], try bytes.be32(3)),
    settings: try settings_from(bytes[2]),
    moves,
  }
}

// Every match has a code that fits in 100 characters with its "#", and that gives the match back.
pub proof fn arrives(sent: Match) {
  claim sent.record.moves.size <= most_moves
  claim code_for(sent.record).size < 100
  claim match_in(code_for(sent.record)) == handed_over(sent)

  is_short(sent)
  reads_back(sent)
  is_checked_afresh(sent)
}

// A code doesn't say what came by link, since whoever opens it works that out afresh.
proof fn reads_back(sent: Match) {
  require sent.record.moves.size <= most_moves
  claim record_in(code_for(sent.record)) == as_if_played_here(sent).record

  prove every entry: Entry {
    move_from(byte_for_move(entry)) == Entry { ..entry, is_linked: false }
  }

  // Without this step, the proof takes a long search.
  if record_in(code_for(sent.record)) is some(found) {
    prove every i, entry in sent.record.moves {
      found.moves[i] == Entry { ..entry, is_linked: false }
    }
  }
}

// A link that's been cut short is never taken for an earlier position, or for any other.
pub proof fn cannot_be_cut(record: Record, start: Str) {
  require record.moves.size <= most_moves
  require code_for(record).starts_with(start) and start != code_for(record)
  claim match_in(start) is none

  code = code_for(record)
  if codec.from_hex(start) is some(bytes) and bytes.size > 0 {
    prove start[0] == code[0] and start[1] == code[1]
    prove bytes[0] == record.moves.size
  }
}

fn numbers_for_source(source: Source) -> (u8, u32) {
  match source {
    :made_up(lead, seed) => (u8(Int(lead)), seed)
    :scene(scene) => (u8(Side.all.size + Int(scene)), 0)
  }
}

fn source_from(scene: Int, seed: u32) -> Source? {
  if Side.all.get(scene) is some(lead) { return :made_up(lead, seed) }
  :scene(try Scene.all.get(scene - Side.all.size))
}

fn byte_for_settings(settings: Settings) -> u8 {
  u8(Int(settings.casting) * Skill.all.size + Int(settings.skill))
}

fn settings_from(byte: u8) -> Settings? {
  casting = try Casting.all.get(Int(byte) / Skill.all.size)
  Settings { casting, skill: Skill.all[Int(byte) % Skill.all.size] }
}

fn byte_for_move(entry: Entry) -> u8 {
  u8(number_for_choice(entry.choice) * kinds_of_settings + byte_for_settings(entry.settings))
}

fn move_from(byte: u8) -> Entry? {
  Entry {
    choice: try choice_from(Int(byte) / kinds_of_settings),
    settings: try settings_from(u8(Int(byte) % kinds_of_settings)),
  }
}

fn number_for_choice(choice: Choice) -> Int {
  match choice {
    :ring(none) => 0
    :ring(some(trick)) => 1 + Int(trick)
    :answer(:wait) => 4
    :answer(:call(who)) => 5 + Int(who)
    :answer(:shut(door)) => 9 + Int(door)
  }
}

fn choice_from(number: Int) -> Choice? {
  match number {
    0 => :ring(none)
    1..=3 => :ring(Trick.all[number - 1])
    4 => :answer(:wait)
    5..=8 => :answer(:call(Resident.all[number - 5]))
    else => :answer(:shut(try Door.all.get(number - 9)))
  }
}
