// A small synthesizer. Every sound on the page is worked out here, a sample at a time.
import math { tau }

pub const sample_rate = 32000.0

// A `voice` is a buzz that's shaped by a mouth, whose two resonances make the vowel.
pub type Timbre = bell | whistle | piano | thud | hiss | voice(low: F64, high: F64)

// Times are in seconds, and pitches in hertz. The pitch slides to `bend` times where it began.
pub data Note { timbre: Timbre, at: F64, seconds: F64, pitch: F64, volume: F64, bend: F64 = 1.0 }

pub fn render(notes: [Note]) -> List<F32> {
  var mix = List<F64>()
  for note in notes { add_note(edit mix, note) }

  // However many notes pile up, this curve keeps them from clipping.
  mix.map(sample => F32(sample / (1.0 + sample * sample).sqrt()))
}

pub fn delayed(notes: [Note], seconds: F64) -> List<Note> {
  notes.map(note => Note { ..note, at: note.at + seconds })
}

fn sample_count(seconds: F64) -> Int {
  (seconds * sample_rate).round().to_int() else panic("a note's time isn't a number")
}

fn add_note(edit mix: List<F64>, note: Note) {
  (start, count) = (sample_count(note.at), sample_count(note.seconds))
  if mix.size < start + count { mix.grow_by(start + count - mix.size, 0.0) }
  var source = Source(note, u32.wrap(start))
  for i in 0..count {
    share = F64(i) / F64(count)
    source.cycles += note.pitch * (1.0 + (note.bend - 1.0) * share) / sample_rate
    mix[start + i] += note.volume * envelope(note, share) * source.next(note.timbre, share)
  }
}

// Every note starts and ends at nothing, or it would click.
fn envelope(note: Note, share: F64) -> F64 {
  left = 1.0 - share
  match note.timbre {
    :whistle => min(share * 3.0, 1.0) * min(left * 8.0, 1.0)
    :voice(_, _) => min(share * 8.0, 1.0) * min(left * 3.0, 1.0)
    else => min(share * note.seconds / 0.003, 1.0) * left * left * left
  }
}

type Source { cycles: F64, noise: u32, low: Resonator, high: Resonator }

fn Source.new(note: Note, seed: u32) -> Source {
  (low, high) = if note.timbre is :voice(a, b) { (a, b) } else { (note.pitch, note.pitch * 1.7) }
  Source { cycles: 0.0, noise: seed, low: Resonator(low), high: Resonator(high) }
}

fn Source.next(edit self, timbre: Timbre, share: F64) -> F64 {
  angle = tau * @cycles
  brightness = (1.0 - share) * (1.0 - share)
  match timbre {
    // A struck bar's overtones aren't whole multiples of its pitch.
    :bell => angle.sin() + brightness * (0.5 * (angle * 2.76).sin() + 0.2 * (angle * 5.4).sin())
    :whistle => angle.sin() + 0.3 * (angle * 1.012).sin()
    // The second string is a little out of tune, as it is in any music hall.
    :piano => (angle + 1.6 * brightness * angle.sin()).sin() + 0.5 * (angle * 1.006).sin()
    :thud => angle.sin() + 0.25 * brightness * brightness * @next_noise()
    :hiss => 3.0 * @filtered(@next_noise())
    :voice(_, _) => 3.0 * @filtered(2.0 * (@cycles - @cycles.floor()) - 1.0)
  }
}

fn Source.filtered(edit self, input: F64) -> F64 { @low.next(input) + @high.next(input) }

fn Source.next_noise(edit self) -> F64 {
  @noise = @noise *% 1664525 +% 1013904223
  F64(@noise) / 2147483648.0 - 1.0
}

// A band-pass filter, of the state-variable kind. It's stable up to a quarter of the sample rate.
type Resonator { step: F64, band: F64 = 0.0, below: F64 = 0.0 }

fn Resonator.new(pitch: F64) -> Resonator {
  Resonator { step: 2.0 * (tau / 2.0 * min(pitch / sample_rate, 0.25)).sin() }
}

fn Resonator.next(edit self, input: F64) -> F64 {
  damping = 0.25
  @below += @step * @band
  @band += @step * (input - @below - damping * @band)
  @band * damping
}
