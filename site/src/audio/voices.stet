// The actors speak gibberish that has the vowels, the rhythm and the tune of their real lines.
import ../words/script { Speaker }
import ./synth { Note, Timbre }

// `mouth` scales the vowels' resonances, `syllable` is in seconds, and each one slides by `bend`.
data Voice { pitch: F64, mouth: F64, syllable: F64, bend: F64 }

table voice_of(speaker: Speaker) -> Voice {
  :parrot             => Voice { pitch: 620.0, mouth: 1.7, syllable: 0.14, bend: 1.35 }
  :housekeeper        => Voice { pitch: 215.0, mouth: 1.1, syllable: 0.14, bend: 0.93 }
  :resident(:colonel) => Voice { pitch: 105.0, mouth: 0.9, syllable: 0.15, bend: 0.85 }
  :resident(:aunt)    => Voice { pitch: 330.0, mouth: 1.15, syllable: 0.17, bend: 1.12 }
  :resident(:tilly)   => Voice { pitch: 470.0, mouth: 1.4, syllable: 0.11, bend: 1.05 }
  :resident(:dog)     => Voice { pitch: 290.0, mouth: 1.2, syllable: 0.22, bend: 0.45 }
  :critic             => Voice { pitch: 150.0, mouth: 1.3, syllable: 0.19, bend: 0.7 }
}

// These are the first two formants of each vowel, in hertz.
table formants(letter: u8) -> (F64, F64)? {
  'a'        => (760.0, 1300.0)
  'e'        => (530.0, 1840.0)
  'i' or 'y' => (360.0, 2200.0)
  'o'        => (520.0, 880.0)
  'u'        => (380.0, 950.0)
  else       => none
}

// A long line is gabbled, so that it's over `within` this many seconds.
pub fn speech(speaker: Speaker, line: Str, within: F64) -> List<Note> {
  (aloud, _) = line.cut('(')
  vowels = syllables(aloud)
  voice = voice_of(speaker)
  gap = min(voice.syllable, within / F64(max(vowels.size, 1)))
  var notes = List<Note>()
  for i, (low, high) in vowels {
    // A bright vowel is said a little higher, which gives each line a tune of its own.
    lilt = 0.85 + high / 10000.0
    ending = if i == vowels.size - 1 { inflection(aloud.trim()) } else { 1.0 }
    notes.push(Note {
      timbre: Timbre.voice(low * voice.mouth, high * voice.mouth),
      at: gap * F64(i),
      seconds: gap * 0.85,
      pitch: voice.pitch * lilt * ending,
      volume: 0.25,
      bend: voice.bend * ending,
    })
  }

  notes
}

fn inflection(line: Str) -> F64 {
  if line.ends_with("?") { 1.3 } else if line.ends_with("!") { 1.15 } else { 0.85 }
}

// Each run of vowels counts as a syllable, and sounds like its first.
fn syllables(line: Str) -> List<(F64, F64)> {
  var found = List<(F64, F64)>(), is_in_vowel = false
  for letter in line.lower_ascii().bytes {
    vowel = formants(letter)
    if vowel is some(pair) and not is_in_vowel { found.push(pair) }
    is_in_vowel = vowel is not none
  }

  // A grunt has no vowel in its spelling, but it has to be heard.
  if found.is_empty() and not line.is_blank() { return syllables("uh") }
  found
}

expect speech(:resident(:dog), "Woof! Woof! Woof!", 1.0).size == 3
expect speech(:resident(:dog), "Hrmph. (There is no postman.)", 1.0).size == 1
expect speech(:resident(:dog), "(Thinks only of biscuits.)", 1.0).is_empty()
