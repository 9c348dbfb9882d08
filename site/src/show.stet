// The performance. A move changes the match at once, and the stage then catches up a beat at a
// time.
import storage
import ./audio/output { Loudspeaker }
import ./audio/score { score }
import ./game
import ./stage/blocking { seconds_for }
import ./words/script { Beat, script_of }

// A match begins just after the overture, which is kept for the replay.
pub var cue = 1
pub var progress = 0.0

pub live beats = script_of(game.contest)
pub live beat: Beat? = @beats.get(@cue)
pub live is_acting = @cue < @beats.size

// The house as the audience has seen it so far.
pub live house = @beat?.house else game.contest.house

pub live is_muted = @muted.value
live muted = storage.slot("muted", false)

const tempo = 1.4

pub fn catch_up() {
  Loudspeaker.hush()
  go_to(@beats.size)
}

pub fn toggle_sound() {
  Loudspeaker.hush()
  @muted.set(not @is_muted)
}

fn go_to(index: Int) {
  @cue = index
  @progress = 0.0
}

task perform {
  run while @is_acting
  restart on @cue

  current = @beat else return
  seconds = seconds_for(current) / tempo
  if not @is_muted { Loudspeaker.play(score(current, seconds)) }
  var last_frame = await Window.next_frame()
  while @progress < 1.0 {
    now = await Window.next_frame()

    // A hidden tab gets no frames, so a long gap counts as a short one.
    @progress = min(@progress + min(now - last_frame, 250.0) / 1000.0 / seconds, 1.0)
    last_frame = now
  }

  go_to(@cue + 1)
}
