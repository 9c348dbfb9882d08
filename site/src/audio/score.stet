// What each beat of the script sounds like.
import ../rules/cast { Resident }
import ../stage/blocking { door_opens_at, speaking_share }
import ../words/script { Beat }
import ./effects
import ./synth { Note, delayed }
import ./voices { speech }

// The seconds between steps, and their pitch.
table tread(who: Resident) -> (F64, F64) {
  :colonel => (0.2, 110.0)
  :aunt    => (0.24, 420.0)
  :tilly   => (0.1, 260.0)
  :dog     => (0.075, 900.0)
}

pub fn score(beat: Beat, seconds: F64) -> List<Note> {
  said = speech(beat.speaker, beat.words, 0.65 * seconds)
  match beat.act {
    :overture => delayed(said, 0.6 * seconds)
    :first_ring(none) | :remark | :heckle | :answer(:call(_)) => said
    // The first ring is a rehearsal, and he can't help squawking after it.
    :first_ring(some(trick)) =>
      effects.imitation(trick) + delayed(speech(:parrot, "Awk!", 1.0), 1.0)
    :second_ring(trick) => effects.imitation(trick)
    :answer(:wait) => said + effects.washboard()
    :answer(:shut(_)) => effects.slam() + delayed(said, 0.3)
    :walk(who, _) => said + walking(beat, who, seconds)
    :discovery(_) => effects.letdown() + delayed(said, 0.3)
    :finale(:parrot) => effects.feast() + delayed(said, 0.6)
    :finale(:housekeeper) => effects.four_chimes() + delayed(said, 0.9)
  }
}

fn walking(beat: Beat, who: Resident, seconds: F64) -> List<Note> {
  (gap, pitch) = tread(who)
  start = speaking_share * seconds
  steps = delayed(effects.footsteps(seconds - start, gap, pitch), start)
  moment = door_opens_at(beat) else return steps
  steps + delayed(effects.creak(), moment * seconds)
}
