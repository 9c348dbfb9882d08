// The performance. A move changes the match at once, and the stage then catches up a beat at a
// time.
import storage
import ./audio/music { accompaniment }
import ./audio/output { Loudspeaker }
import ./audio/score { score }
import ./critic
import ./shelf
import ./stage/blocking { seconds_for }
import ./words/script { Beat, script_of, with_heckles }

live script = script_of(shelf.current.contest)

// The critic speaks only in the replay.
pub live beats = if @is_replay and critic.review is some(review) {
  with_heckles(@script, review.notices)
} else {
  @script
}

// Nothing is acted as the page opens. Even the overture is kept for the replay.
pub var cue = @script.size
pub var progress = 0.0
pub var is_replay = false
pub var is_paused = false

// The farce has been asked for, and the curtain is being held for the critic.
pub var is_awaited = false

// This changes even when a beat is begun again, which `cue` doesn't.
var beats_begun = 0

pub live beat: Beat? = @beats.get(@cue)
pub live is_acting = @cue < @beats.size

// The farce has been played to the end of its last line.
live has_ended = @is_replay and @cue == @beats.size - 1 and @progress >= 1.0

// The house as the audience has seen it so far, or as it stood before a move in the notices.
pub live house = @beat?.house else critic.notice?.house else shelf.current.contest.house

pub live is_muted = @muted.value
live muted = storage.slot("muted", false)

// The live action is brisker than the replay, since someone is waiting to move.
live tempo = if @is_replay { 1.0 } else { 1.4 }

pub fn catch_up() {
  Loudspeaker.hush()
  @is_replay = false
  @is_paused = false
  @is_awaited = false
  go_to(@script.size)
}

pub fn replay() {
  if shelf.current.contest.turn is not :over(_) { return }
  @is_awaited = critic.review is none
  if @is_awaited { return }
  @is_replay = true
  seek(0)
}

task raise_the_curtain {
  run while @is_awaited and critic.review is not none

  replay()
}

pub fn seek(index: Int) {
  Loudspeaker.hush()
  go_to(index)
}

// A line that was interrupted is said again from its start, and so is a farce that has ended.
pub fn toggle_pause() {
  Loudspeaker.hush()
  @is_paused = not @is_paused
  if not @is_paused {
    go_to(if @has_ended { 0 } else { @cue })
  }
}

pub fn toggle_sound() {
  Loudspeaker.hush()
  @muted.set(not @is_muted)
}

fn go_to(index: Int) {
  @cue = index
  @progress = 0.0
  @beats_begun += 1
}

fn sound_out(current: Beat, seconds: F64) {
  if @is_muted { return }
  var notes = score(current, seconds)
  if @is_replay { notes.append(accompaniment(current, seconds)) }
  Loudspeaker.play(notes)
}

task perform {
  run while @is_acting and not @is_paused
  restart on @beats_begun

  current = @beat else return
  seconds = seconds_for(current) / @tempo
  sound_out(current, seconds)
  var last_frame = await Window.next_frame()
  while @progress < 1.0 {
    now = await Window.next_frame()

    // A hidden tab gets no frames, so a long gap counts as a short one.
    @progress = min(@progress + min(now - last_frame, 250.0) / 1000.0 / seconds, 1.0)
    last_frame = now
  }

  // Only the player leaves the theatre, so that no control changes under their hand.
  if @has_ended { @is_paused = true } else { go_to(@cue + 1) }
}
