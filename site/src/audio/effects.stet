// The noises of the house.
import ../rules/cast { Trick }
import ./synth { Note }

pub fn imitation(trick: Trick) -> List<Note> {
  match trick {
    :doorbell => [
      Note { timbre: :bell, at: 0.0, seconds: 1.1, pitch: 659.0, volume: 0.35 },
      Note { timbre: :bell, at: 0.38, seconds: 1.4, pitch: 523.0, volume: 0.35 },
    ]
    :kettle => [
      Note { timbre: :hiss, at: 0.0, seconds: 1.3, pitch: 2600.0, volume: 0.1 },
      Note { timbre: :whistle, at: 0.0, seconds: 1.1, pitch: 1400.0, volume: 0.14, bend: 1.4 },
    ]
    :telephone => trill(0.0) + trill(0.55)
  }
}

// A clapper rattles between two gongs.
fn trill(start: F64) -> List<Note> {
  List.filled_by(14, i => {
    pitch = if i % 2 == 0 { 1080.0 } else { 1290.0 }
    Note { timbre: :bell, at: start + 0.026 * F64(i), seconds: 0.13, pitch, volume: 0.2 }
  })
}

pub fn slam() -> List<Note> {
  [
    Note { timbre: :thud, at: 0.0, seconds: 0.35, pitch: 120.0, volume: 0.9, bend: 0.35 },
    Note { timbre: :hiss, at: 0.0, seconds: 0.2, pitch: 450.0, volume: 0.8 },
    Note { timbre: :hiss, at: 0.09, seconds: 0.04, pitch: 2800.0, volume: 0.3 },
  ]
}

// A hinge is a voice that's so low that each pulse can be heard.
pub fn creak() -> List<Note> {
  [
    Note {
      timbre: :voice(1100.0, 2300.0),
      at: 0.0,
      seconds: 0.45,
      pitch: 28.0,
      volume: 0.6,
      bend: 4.0,
    },
  ]
}

pub fn footsteps(seconds: F64, gap: F64, pitch: F64) -> List<Note> {
  List.filled_by((seconds / gap).to_int_clamped(0, 100), i => {
    foot = if i % 2 == 0 { 1.0 } else { 1.2 }
    Note {
      timbre: :thud,
      at: gap * F64(i),
      seconds: 0.07,
      pitch: pitch * foot,
      volume: 0.25,
      bend: 0.7,
    }
  })
}

pub fn washboard() -> List<Note> { rasps(6, 0.16, 1500.0, 0.12) }

// The lid hits the floor, and the crunching begins.
pub fn feast() -> List<Note> {
  clatter = [0.0, 0.16, 0.27, 0.34].map(at => Note {
    timbre: :bell,
    at,
    seconds: 0.25,
    pitch: 830.0,
    volume: 0.25,
  })

  clatter + rasps(16, 0.19, 900.0, 0.4)
}

fn rasps(count: Size, gap: F64, pitch: F64, volume: F64) -> List<Note> {
  List.filled_by(count, i => {
    Note {
      timbre: :hiss,
      at: gap * F64(i),
      seconds: 0.14,
      pitch: pitch + 400.0 * F64(i % 2),
      volume,
    }
  })
}

pub fn four_chimes() -> List<Note> {
  List.filled_by(4, i => Note {
    timbre: :bell,
    at: 0.6 * F64(i),
    seconds: 1.8,
    pitch: 262.0,
    volume: 0.35,
  })
}

// A swanee whistle, for a hope that's dashed.
pub fn letdown() -> List<Note> {
  [Note { timbre: :whistle, at: 0.0, seconds: 0.35, pitch: 950.0, volume: 0.13, bend: 0.35 }]
}
