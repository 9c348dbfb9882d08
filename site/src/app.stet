// The Parrot Rings Twice: a game of false alarms for a parrot and a housekeeper.
import icons { Icon }
import site
import widgets/shortcuts
import widgets/toasts
import widgets/tooltips
import ./audio/output { Loudspeaker, WebAudio }
import ./game
import ./keys
import ./panels/cast_list { CastList }
import ./panels/marquee { Marquee }
import ./panels/replay { Script }
import ./panels/turn { Tally, TurnPanel }
import ./show
import ./stage/stage { Stage }
import ./words/names { clock_time }
import ./words/outlook { tin_report }

with Loudspeaker = WebAudio {}

const config = site.Config { base: "./" }

view Page() {
  var listener = shortcuts.Listener()

  <div
    class="theatre light"
    role="presentation"
    on.click={Loudspeaker.wake()}
    on.keydown={if @listener.press(event, keys.commands) is some(key) { keys.run(key) }}
    on.keyup={Loudspeaker.wake()}
  >
    <Marquee/>
    <main>
      <div class="boards">
        <Stage/>
        <p class="caption" role="status">{caption()}</p>
      </div>
      <div class="wings">
        <section class="desk" aria-label="Your move" tabindex="-1">
          <Tally house={show.house}/>
          <div class="turn"><TurnPanel/></div>
          <Tools/>
        </section>
        if show.is_replay {
          <Script/>
        } else {
          <CastList house={show.house} forecast={game.forecast}/>
        }
      </div>
    </main>
    <toasts.ToastList/>
    <tooltips.Tooltips/>
  </div>
}

fn caption() -> Text {
  if game.make_up_scene.running { return "The playwright is scribbling…" }
  if show.beat is some(beat) { return beat.direction }
  if game.is_underdog and game.contest.rounds.is_empty() {
    return "This scene favours the {game.production.lead.name}. For a fair chance, pick another from the programme."
  }

  if game.contest.rounds.is_empty() { return game.production.blurb }
  "It's {clock_time(show.house.rounds_left)}, and {tin_report(show.house)}."
}

view Tools() {
  <div class="tools">
    <button class="ghost small" disabled={not game.can_take_back} on.click={game.take_back()}>
      <Icon name={icons.undo_2}/>"Take back"
    </button>
    <button
      class="ghost small"
      disabled={not game.is_players_turn}
      aria-busy={game.prompt.running}
      on.click={game.prompt()}
    >
      <Icon name={icons.lightbulb}/>"Prompt me"
    </button>
    <button class="ghost small" on.click={game.restart()}>
      <Icon name={icons.rotate_ccw}/>"Start again"
    </button>
  </div>
}
