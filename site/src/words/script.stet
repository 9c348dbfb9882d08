// Turns the record of a match into a farce. The script only ever grows at its end as a match goes
// on, so the same one serves for the live action and, with the critic's heckles, for the replay.
import ../rules/cast { Resident, Trick }
import ../rules/contest { Contest, Round }
import ../rules/house { Exit }
import ../rules/household { Answer, Household, Side }
import ../rules/review { Notice }
import ./lines
import ./moves { move_name }
import ./names { name }

pub type Speaker = parrot | housekeeper | resident(Resident) | critic

pub type Act =
  | overture
  | first_ring(Trick?)
  | answer(Answer)
  | second_ring(Trick)
  | remark
  | walk(who: Resident, steps: List<Exit>)
  | discovery(Resident)
  | heckle
  | finale(winner: Side)

// `house` is what the audience sees as the beat begins.
pub data Beat { act: Act, speaker: Speaker, words: Text, direction: Text, house: Household }

pub fn Speaker.title(self) -> Str {
  match self {
    :parrot => "The Parrot"
    :housekeeper => "Mrs Latch"
    :resident(who) => name(who)
    :critic => "The Critic"
  }
}

pub fn script_of(contest: Contest) -> List<Beat> {
  var draft = Draft { house: contest.opening() }
  draft.add(
    :overture,
    :parrot,
    "Who's a clever boy, then?",
    "The curtain rises on a respectable household.",
  )
  for round in contest.rounds { draft.add_round(round) }
  match contest.turn {
    :parrot => {}
    :housekeeper(trick) => draft.add_first_ring(trick)
    :over(:parrot) => draft.add(
      :finale(:parrot),
      :housekeeper,
      "MY CUSTARD CREAMS!",
      "Garibaldi is alone with the biscuits. Curtain.",
    )
    :over(:housekeeper) => draft.add(
      :finale(:housekeeper),
      :parrot,
      "Curses! Awk!",
      "The clock strikes four, and the tin is full. Curtain.",
    )
  }

  draft.beats
}

// `notices` has one for each move in the script.
pub fn with_heckles(script: [Beat], notices: [Notice]) -> List<Beat> {
  var beats = List<Beat>(), moves = 0
  for beat in script {
    beats.push(beat)
    if beat.act is not (:first_ring(_) | :answer(_)) { continue }
    notice = notices[moves]
    moves += 1
    :blunder(better) = notice.mark else continue
    beats.push(Beat {
      act: :heckle,
      speaker: :critic,
      words: lines.heckling(notice.side())[notice.house.rounds_left - 1],
      direction: "The critic heckles from his seat. He recommends {move_name(better[0])}.",
      house: beat.house,
    })
  }

  beats
}

pub fn printed(title: Str, beats: [Beat]) -> Text {
  speeches =
    beats.map(beat => "[{beat.direction}]\n{beat.speaker.title().upper_ascii()}: {beat.words}")
  "{title.upper_ascii()}\nA farce in one act\n\n{speeches.join("\n\n")}\n"
}

// `house` catches up with the round a little at a time, as each thing is shown.
type Draft { house: Household, beats: List<Beat> = [] }

fn Draft.add(edit self, take act: Act, speaker: Speaker, words: Str, direction: Str) {
  @beats.push(Beat { act, speaker, words, direction, house: @house })
}

// The clock chooses, so that no line is said in two rounds running.
fn Draft.one_of(self, choices: [Str]) -> Text { choices[@house.rounds_left % choices.size] }

fn Draft.add_round(edit self, round: Round) {
  @add_first_ring(round.exchange.trick)
  @house.shut = round.shut_for_second_ring()
  @house.calls_left = round.after.calls_left
  @add_answer(round)
  if round.exchange.trick is some(trick) {
    @add(
      :second_ring(trick),
      :parrot,
      lines.imitation(trick).upper_ascii(),
      "The parrot rings twice.",
    )
  }

  for who in Resident.all {
    walk = round.report.walks[Int(who)]
    if walk.steps.is_empty() { @add_remark(round, who) } else { @add_walk(round, who) }
    @house.walkers[Int(who)] = round.after.walkers[Int(who)]
    if walk.opened_door { @house.shut = none }
    if walk.discovered is some(trick) { @add_discovery(who, trick) }
  }

  @house.rounds_left = round.after.rounds_left
}

fn Draft.add_first_ring(edit self, rung: Trick?) {
  if rung is some(trick) {
    @add(:first_ring(trick), :parrot, lines.imitation(trick), "The parrot does the {trick.name}.")
  } else {
    @add(:first_ring(none), :parrot, @one_of(lines.plotting), "The parrot keeps quiet.")
  }
}

fn Draft.add_answer(edit self, round: Round) {
  act = Act.answer(round.exchange.answer)
  match round.exchange.answer {
    :wait =>
      @add(act, :housekeeper, @one_of(lines.scrubbing), "Mrs Latch gets on with the washing.")
    :call(who) => @add(act, :housekeeper, lines.calling(who), "Mrs Latch calls {name(who)} back.")
    :shut(door) => {
      draught = round.before.shut.map(other => ", and the {other.title} blows open") else ""
      @add(act, :housekeeper, @one_of(lines.slamming), "Mrs Latch slams the {door.title}{draught}.")
    }
  }
}

// Somebody who stays where they are may still have something to say.
fn Draft.add_remark(edit self, round: Round, who: Resident) {
  speaker = Speaker.resident(who)
  match (round.report.reactions[Int(who)], round.exchange.trick) {
    (:obeys_call, _) => @add(:remark, speaker, lines.obeying(who), "{name(who)} stays by the tin.")
    (:disbelieves, some(trick)) if who != :dog or trick == :doorbell => {
      @add(
        :remark,
        speaker,
        @one_of(lines.scoffing(who)),
        "{name(who)} doesn't believe the {trick.name}.",
      )
    }
    (:hears_nothing, some(trick)) if who == :colonel => {
      @add(:remark, speaker, @one_of(lines.mishearing), "{name(who)} can't hear the {trick.name}.")
    }
    else => {}
  }
}

fn Draft.add_walk(edit self, round: Round, who: Resident) {
  words: Text = match (round.report.reactions[Int(who)], round.exchange.trick) {
    (:believes, some(trick)) => lines.setting_off(who, trick, @house.trust(who, trick))
    (:obeys_call, _) => lines.obeying(who)
    _ if @house.errand(who) == :idle => @one_of(lines.drifting(who))
    else => @one_of(lines.pressing_on(who))
  }

  steps = round.report.walks[Int(who)].steps
  direction = "{name(who)} {gait(who)} to the {round.after.room(who).title}."
  @add(:walk(who, steps), :resident(who), words, direction)
}

fn Draft.add_discovery(edit self, who: Resident, trick: Trick) {
  trust = @house.trust(who, trick)
  direction = "{name(who)}'s trust in the {trick.name} falls to {trust}."
  @add(:discovery(who), :resident(who), lines.finding_out(who, trick, trust), direction)
}

table gait(who: Resident) -> Str {
  :colonel => "marches"
  :aunt    => "glides"
  :tilly   => "hurtles"
  :dog     => "trots"
}
