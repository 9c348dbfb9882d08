import ../rules/contest { sample_matches }
import ../rules/review { Review }
import ../rules/scenes { Scene }

test "a round is told in the order that it happened" {
  var contest = Contest(Scene.wrong_number.opening())
  contest.ring(:telephone)
  contest.answer(:shut(:study_door))
  expect script_of(contest).map(beat => beat.direction) == [
    "The curtain rises on a respectable household.",
    "The parrot does the telephone.",
    "Mrs Latch slams the study door.",
    "The parrot rings twice.",
    "Colonel Bourbon marches to the study.",
    "Colonel Bourbon's trust in the telephone falls to 2.",
    "Aunt Maud glides to the study.",
    "Aunt Maud's trust in the telephone falls to 1.",
    "Tilly hurtles to the study.",
    "Tilly's trust in the telephone falls to 2.",
    "Garibaldi is alone with the biscuits. Curtain.",
  ]
}

test "a script only grows at its end, and keeps up with the match" (
  scene: Scene,
  exchanges: List<(Trick?, Answer)>,
) {
  var contest = Contest(scene.opening())
  for (trick, answer) in exchanges {
    contest.ring(trick)
    earlier = script_of(contest)
    expect earlier.last()?.house == contest.house
    contest.answer(answer)
    expect script_of(contest)[..earlier.size] == earlier
  }
}

// What follows is a witness's account of a match. It works out who heard and believed what from the
// house and the exchange, and not from the reactions in the round's report.
data Told { act: Act, speaker: Speaker, lines: List<Text>, direction: Text }

fn told(take act: Act, speaker: Speaker, possible: [Str], direction: Str) -> Told {
  Told { act, speaker, lines: possible.map(line => Text(line)), direction }
}

fn witness_moves(round: Round) -> List<Told> {
  act = Act.answer(round.exchange.answer)
  answer = match (round.exchange.answer, round.before.shut) {
    (:wait, _) => told(act, :housekeeper, lines.scrubbing, "Mrs Latch gets on with the washing.")
    (:call(who), _) =>
      told(act, :housekeeper, [lines.calling(who)], "Mrs Latch calls {name(who)} back.")
    (:shut(door), none) =>
      told(act, :housekeeper, lines.slamming, "Mrs Latch slams the {door.title}.")
    (:shut(door), some(other)) => {
      direction = "Mrs Latch slams the {door.title}, and the {other.title} blows open."
      told(act, :housekeeper, lines.slamming, direction)
    }
  }

  trick = round.exchange.trick else return [
    told(:first_ring(none), :parrot, lines.plotting, "The parrot keeps quiet."),
    answer,
  ]

  noise = ["Ding-dong!", "Pheeeeeee!", "Brring-brring!"][Int(trick)]
  [
    told(:first_ring(trick), :parrot, [noise], "The parrot does the {trick.name}."),
    answer,
    told(:second_ring(trick), :parrot, [noise.upper_ascii()], "The parrot rings twice."),
  ]
}

fn witness_resident(round: Round, who: Resident) -> List<Told> {
  (before, after, speaker) = (round.before, round.after, Speaker.resident(who))
  is_called = round.exchange.answer == :call(who)
  is_heard = round.exchange.trick is some(trick)
    and trick.loudness(before.room(who), round.shut_for_second_ring()) >= who.hearing

  var account = List<Told>()
  if after.room(who) != before.room(who) {
    act = Act.walk(who, round.report.walks[Int(who)].steps)
    direction = "{name(who)} {gait(who)} to the {after.room(who).title}."
    account.push(match round.exchange.trick {
      _ if is_called => told(act, speaker, [lines.obeying(who)], direction)
      some(trick) if is_heard and before.trust(who, trick) > 0 =>
        told(act, speaker, [lines.setting_off(who, trick, before.trust(who, trick))], direction)
      _ if before.errand(who) == :idle => told(act, speaker, lines.drifting(who), direction)
      else => told(act, speaker, lines.pressing_on(who), direction)
    })
  } else if is_called {
    account.push(told(:remark, speaker, [lines.obeying(who)], "{name(who)} stays by the tin."))
  } else if round.exchange.trick is some(trick) {
    // Only the Colonel's deafness is remarked on, and the dog has no views on kettles or
    // telephones.
    if not is_heard and who == :colonel {
      account.push(
        told(:remark, speaker, lines.mishearing, "{name(who)} can't hear the {trick.name}.")
      )
    } else if is_heard and before.trust(who, trick) == 0 and (who != :dog or trick == :doorbell) {
      direction = "{name(who)} doesn't believe the {trick.name}."
      account.push(told(:remark, speaker, lines.scoffing(who), direction))
    }
  }

  for trick in Trick.all {
    left = after.trust(who, trick)
    if left == before.trust(who, trick) { continue }
    direction = "{name(who)}'s trust in the {trick.name} falls to {left}."
    account.push(told(:discovery(who), speaker, [lines.finding_out(who, trick, left)], direction))
  }

  account
}

test "a farce tells all that happened in its match, and nothing else" {
  for contest in sample_matches() {
    account = contest.rounds.flat_map(round => {
      witness_moves(round) + Resident.all.flat_map(who => witness_resident(round, who))
    })

    beats = script_of(contest)
    expect beats[1..beats.size - 1].map(beat => beat.direction) == account.map(it => it.direction)
    for i, expected in account {
      beat = beats[i + 1]
      expect beat.act == expected.act and beat.speaker == expected.speaker
      expect expected.lines.has(beat.words)
    }

    finale = beats[beats.size - 1]
    winner = contest.house.winner() else panic("the match is over")
    expect finale.act == :finale(winner) and finale.house == contest.house
    expect finale.direction.contains("the tin is full") == (winner == :housekeeper)
  }
}

test "the stage changes only as the beats say" {
  for contest in sample_matches() {
    opening = contest.rounds[0].before
    var rooms = opening.walkers.map(walker => walker.room), shut = opening.shut
    var trust = opening.walkers.map(walker => walker.trust.sum(n => Int(n)))
    var calls_left = opening.calls_left
    for beat in script_of(contest) {
      match beat.act {
        :answer(:shut(door)) => shut = door
        :answer(:call(_)) => calls_left -= 1
        :discovery(who) => trust[Int(who)] -= 1
        else => {}
      }

      expect beat.house.shut == shut and beat.house.calls_left == calls_left
      expect beat.house.walkers.map(walker => walker.room) == rooms
      expect beat.house.walkers.map(walker => walker.trust.sum(n => Int(n))) == trust
      :walk(who, steps) = beat.act else continue
      for step in steps {
        rooms[Int(who)] = step.to
        if shut == step.door { shut = none }
      }
    }
  }
}

test "the Colonel can't hear a muffled kettle, and doesn't believe a fourth doorbell" {
  var contest = Contest(Scene.full_house.opening())
  contest.ring(:kettle)
  contest.answer(:shut(:kitchen_hatch))
  for answer in [Answer.wait, :call(:aunt), :wait, :wait] {
    contest.ring(:doorbell)
    contest.answer(answer)
  }

  remarks =
    script_of(contest).filter(beat => beat.act == :remark and beat.speaker == :resident(:colonel))
  expect remarks.map(beat => beat.direction)
    == ["Colonel Bourbon can't hear the kettle.", "Colonel Bourbon doesn't believe the doorbell."]
}

test "a heckle follows each blunder and nothing else, and leaves the other lines as they were" {
  set_time_limit(2m)
  for contest in sample_matches() {
    (script, notices) = (script_of(contest), Review(contest).notices)
    beats = with_heckles(script, notices)
    expect beats.filter(beat => beat.speaker != :critic) == script

    heckles = List.filled_by(beats.size, i => i).filter(i => beats[i].speaker == :critic)
    blunders = notices.filter(notice => notice.mark is :blunder(_))
    expect heckles.size == blunders.size
    for i, blunder in blunders {
      (line, heckle) = (beats[heckles[i] - 1], beats[heckles[i]])
      expect line.house.rounds_left == blunder.house.rounds_left and heckle.house == line.house
      expect line.act == match blunder.choice {
        :ring(trick) => Act.first_ring(trick)
        :answer(answer) => Act.answer(answer)
      }

      expect blunder.mark is :blunder(better)
        and heckle.direction.ends_with(" {move_name(better[0])}.")
      expect beats.count(beat => beat.words == heckle.words) == 1
    }
  }
}

test "no heckle would repeat, even if every move of the longest scene were a blunder" {
  heckles = Side.all.flat_map(side => lines.heckling(side).map(line => Text(line)))
  expect Set.of(heckles).size == 12
}
