// The Parrot Rings Twice: a game of false alarms for a parrot and a housekeeper.
import icons { Icon }
import site
import widgets/tooltips
import ./audio/output { Loudspeaker, WebAudio }
import ./game { Casting }
import ./panels/cast_list { CastList }
import ./panels/replay { Script }
import ./panels/turn { Tally, TurnPanel }
import ./rules/opponent { Skill }
import ./rules/scenes { blurb }
import ./show
import ./stage/stage { Stage }
import ./words/names { clock_time }
import ./words/outlook { tin_report }

with Loudspeaker = WebAudio {}

const config = site.Config { base: "./" }

view Page() {
  <div class="theatre light" on.click={Loudspeaker.wake()} on.keyup={Loudspeaker.wake()}>
    <Marquee/>
    <main>
      <div class="boards">
        <Stage/>
        <p class="caption" role="status">{caption()}</p>
      </div>
      <div class="wings">
        <section class="desk" aria-label="Your move" tabindex="-1">
          <Tally house={show.house}/>
          <div class="turn"><TurnPanel/></div>
          <Tools/>
        </section>
        if show.is_replay {
          <Script/>
        } else {
          <CastList house={show.house} forecast={game.forecast}/>
        }
      </div>
    </main>
    <tooltips.Tooltips/>
  </div>
}

fn caption() -> Text {
  if show.beat is some(beat) { return beat.direction }
  if game.contest.rounds.is_empty() { return blurb(game.scene) }
  "It's {clock_time(show.house.rounds_left)}, and {tin_report(show.house)}."
}

view Marquee() {
  <header class="marquee">
    <h1>"The Parrot Rings Twice"</h1>
    <label>
      "You play"
      <select value={game.casting} on.change={game.recast(value)}>
        for casting in Casting.all { <option value={casting.name}>{casting.title}</option> }
      </select>
    </label>
    <label>
      "The page is"
      <select value={game.skill} on.change={game.set_skill(value)}>
        for skill in Skill.all { <option value={skill.name}>{skill.title}</option> }
      </select>
    </label>
    <button
      class="icon"
      aria-label="Sound"
      data-tip="Sound"
      aria-pressed={not show.is_muted}
      on.click={show.toggle_sound()}
    >
      <Icon name={if show.is_muted { icons.volume_off } else { icons.volume_2 }}/>
    </button>
  </header>
}

view Tools() {
  <div class="tools">
    <button class="ghost small" disabled={not game.can_take_back} on.click={game.take_back()}>
      <Icon name={icons.undo_2}/>"Take back"
    </button>
    <button class="ghost small" on.click={game.restart()}>
      <Icon name={icons.rotate_ccw}/>"Start again"
    </button>
  </div>
}
