import ../rules/contest { Contest }
import ../rules/scenes { Scene }
import ../stage/blocking { seconds_for }
import ../words/script { script_of }
import ./music { accompaniment }
import ./synth { render, sample_rate }

fn short_farce() -> List<Beat> {
  var contest = Contest(Scene.wrong_number.opening())
  contest.ring(:doorbell)
  contest.answer(:call(:colonel))
  contest.ring(:kettle)
  contest.answer(:shut(:hall_door))
  for _ in 0..2 {
    contest.ring(:telephone)
    contest.answer(:wait)
  }

  script_of(contest)
}

fn peak(samples: [F32]) -> F32 {
  var highest: F32 = 0.0
  for sample in samples { highest = max(highest, sample.abs()) }
  highest
}

test "every beat of a farce can be heard, isn't overdriven, and dies away soon after it ends" {
  for beat in short_farce() {
    seconds = seconds_for(beat)
    samples = render(score(beat, seconds) + accompaniment(beat, seconds))
    expect 0.1 < peak(samples) < 0.95
    expect F64(samples.size) / sample_rate < seconds + 1.5
  }
}
