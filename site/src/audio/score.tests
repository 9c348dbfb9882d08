import ../rules/cast { Trick }
import ../rules/contest { Contest, sample_matches }
import ../rules/review { Review }
import ../rules/scenes { Scene }
import ../stage/blocking { seconds_for }
import ../words/script { Speaker, script_of, with_heckles }
import ./music { accompaniment }
import ./synth { render, sample_rate, strength }

fn short_farce() -> List<Beat> {
  var contest = Contest(Scene.wrong_number.opening())
  contest.ring(:doorbell)
  contest.answer(:call(:colonel))
  contest.ring(:kettle)
  contest.answer(:shut(:hall_door))
  for _ in 0..2 {
    contest.ring(:telephone)
    contest.answer(:wait)
  }

  farce_of(contest)
}

fn farce_of(contest: Contest) -> List<Beat> {
  with_heckles(script_of(contest), Review(contest).notices)
}

fn peak(samples: [F32]) -> F32 {
  var highest: F32 = 0.0
  for sample in samples { highest = max(highest, sample.abs()) }
  highest
}

test "every beat of a farce can be heard, isn't overdriven, and dies away soon after it ends" {
  expect short_farce().any(beat => beat.act == :heckle)
  for beat in short_farce() {
    seconds = seconds_for(beat)
    samples = render(score(beat, seconds) + accompaniment(beat, seconds))
    expect 0.1 < peak(samples) < 0.95
    expect F64(samples.size) / sample_rate < seconds + 1.5
  }
}

// Names a noise from its samples, by the pitch that stands out as it begins.
fn recognize(samples: [F32]) -> Trick? {
  strengths = [659.0, 1475.0, 1290.0].map(pitch => strength(samples, pitch, 0.0, 0.3))
  Trick.all.first_where(trick => strengths[Int(trick)] > 0.75 * strengths.sum())
}

test "both rings sound like the noise that was chosen" {
  trick = each(Trick.doorbell, :kettle, :telephone)
  var contest = Contest(Scene.wrong_number.opening())
  contest.ring(trick)
  contest.answer(:wait)
  rings = script_of(contest).filter(beat => beat.act is :first_ring(_) | :second_ring(_))
  expect rings.map(beat => recognize(render(score(beat, 1.0)))) == [some(trick), some(trick)]
}

fn has_effect(notes: [Note], effect: [Note]) -> Bool {
  effect.all(wanted => notes.any(note => Note { ..note, at: wanted.at } == wanted))
}

test "each effect is heard when its cause is on the stage, and at no other time" {
  for beat in sample_matches().flat_map(farce_of) {
    notes = score(beat, seconds_for(beat))
    for trick in Trick.all {
      is_rung = beat.act == :first_ring(trick) or beat.act == :second_ring(trick)
      expect has_effect(notes, effects.imitation(trick)) == is_rung
    }

    opens_door = beat.act is :walk(_, steps) and steps.any(step => beat.house.shut == step.door)
    expect has_effect(notes, effects.creak()) == opens_door
    expect (notes.count(note => note.timbre == :thud) > 1) == (beat.act is :walk(_, _))
    expect has_effect(notes, effects.slam()) == (beat.act is :answer(:shut(_)))
    expect has_effect(notes, effects.washboard()) == (beat.act == :answer(:wait))
    expect has_effect(notes, effects.letdown()) == (beat.act is :discovery(_))
    expect has_effect(notes, effects.feast()) == (beat.act == :finale(:parrot))
    expect has_effect(notes, effects.four_chimes()) == (beat.act == :finale(:housekeeper))
  }
}

test "each line is spoken in its speaker's voice" {
  for beat in sample_matches().flat_map(farce_of) {
    if beat.act is :first_ring(some(_)) | :second_ring(_) { continue }
    notes = score(beat, seconds_for(beat))
    line = speech(beat.speaker, beat.words, 1.0)
    expect line.is_empty() == beat.words.starts_with("(")
    expect line.all(
      said => notes.any(note => note.timbre == said.timbre and note.pitch == said.pitch)
    )
  }
}

test "the voices can be told apart, from the Colonel's up to the parrot's" {
  company = [
    Speaker.resident(:colonel), :critic, :housekeeper, :resident(:dog), :resident(:aunt),
    :resident(:tilly), :parrot,
  ]
  pitches = company.map(speaker => speech(speaker, "Ah", 1.0)[0].pitch)
  for i in 1..pitches.size { expect pitches[i] > 1.1 * pitches[i - 1] }
}
