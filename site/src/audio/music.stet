// The pianist and the audience, who come only for the replay.
import ../rules/cast { Resident }
import ../words/script { Beat }
import ./synth { Note, delayed }

// Tunes are in semitones from middle C.
const overture = [7, 6, 7, 12, 16, 12, 9, 8, 9, 14, 17, 14, 11, 7, 9, 11, 12, 7, 12]
const triumph = [0, 4, 7, 12, 7, 12, 16, 12, 16, 19, 17, 14, 11, 7, 11, 14, 12, 19, 24]
const teatime = [16, 12, 14, 7, 7, 14, 16, 12]
const tiptoe = [0, 3, 6, 7]
const suspense = [6, 9, 6, 9, 6, 9, 6, 9, 7, 10, 7, 10, 7, 10, 7, 10]

// Each resident walks to a tune of their own: a march, a hymn, a playground taunt and a prowl.
table theme(who: Resident) -> List<Int> {
  :colonel => [-5, 0, 0, 4, 0, 4, 7, 7, 4, 0]
  :aunt    => [12, 11, 9, 7, 5, 9, 7]
  :tilly   => [19, 19, 16, 21, 19, 16, 19, 19, 16, 21, 19, 16, 17, 16, 14, 12]
  :dog     => [-12, -10, -9, -5, -6, -5, -1, 0]
}

pub fn accompaniment(beat: Beat, seconds: F64) -> List<Note> {
  match beat.act {
    :overture => piano(overture, 0.7 * seconds) + applause(2.0)
    :first_ring(_) | :answer(:wait) => piano(tiptoe, seconds)
    :answer(_) => piano(suspense, seconds)
    :second_ring(_) => []
    :walk(who, _) => piano(theme(who), seconds)
    :remark => delayed(laughter(2), 0.6 * seconds)
    :heckle => delayed(laughter(4), 0.6 * seconds)
    :discovery(_) => delayed(laughter(7), 0.6 * seconds)
    :finale(:parrot) => piano(triumph, 0.8 * seconds) + delayed(applause(3.5), 0.5 * seconds)
    :finale(:housekeeper) => piano(teatime, 0.8 * seconds) + delayed(applause(3.5), 0.5 * seconds)
  }
}

// The left hand goes oom-pah under every other note of the tune.
fn piano(tune: [Int], seconds: F64) -> List<Note> {
  gap = seconds / F64(tune.size)
  var notes = List<Note>()
  for i, semitones in tune {
    notes.push(piano_key(semitones, gap * F64(i)))
    if i % 2 == 0 {
      notes.push(piano_key(if i % 4 == 0 { -12 } else { -17 }, gap * F64(i)))
    }
  }

  notes
}

fn piano_key(semitones: Int, at: F64) -> Note {
  pitch = 261.63 * 2.0.pow(F64(semitones) / 12.0)
  Note { timbre: :piano, at, seconds: 0.45, pitch, volume: 0.08 }
}

fn laughter(people: Int) -> List<Note> {
  var notes = List<Note>()
  for person in 0..people {
    for ha in 0..5 {
      notes.push(Note {
        timbre: :voice(750.0, 1250.0),
        at: 0.25 * scatter(person) + F64(ha) * (0.13 + 0.01 * F64(person)),
        seconds: 0.1,
        pitch: (140.0 + 37.0 * F64(person)) * (1.0 - 0.04 * F64(ha)),
        volume: 0.07 - 0.011 * F64(ha),
        bend: 0.88,
      })
    }
  }

  notes
}

fn applause(seconds: F64) -> List<Note> {
  claps = 140
  List.filled_by(claps, i => {
    share = F64(i) / F64(claps)
    at = share * seconds + 0.1 * scatter(i * i)
    Note {
      timbre: :hiss,
      at,
      seconds: 0.05,
      pitch: 900.0 + 1500.0 * scatter(i),
      volume: 0.3 * (1.0 - share),
    }
  })
}

// Multiples of the golden ratio fall all over 0 to 1, which is random enough for an audience.
fn scatter(n: Int) -> F64 {
  turns = F64(n) * 0.618034
  turns - turns.floor()
}
