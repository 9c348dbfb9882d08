// The controls for the replay, and its script.
import browser
import icons { Icon }
import ../game
import ../show
import ../words/script { printed }

pub view ReplayControls() {
  <h2>"{game.production.title}: a farce"</h2>
  <p class="narration">"Your match, as performed by the company, with Miss Nice at the piano."</p>
  <input
    type="range"
    aria-label="Place in the farce"
    min="0"
    max={show.beats.size - 1}
    value={show.cue}
    on.input={show.seek(value)}
  />
  <div class="button-row">
    <button on.click={show.catch_up()}><Icon name={icons.door_open}/>"Leave the theatre"</button>
    <button on.click={save_script()}><Icon name={icons.download}/>"Save the script"</button>
  </div>
  <button class="primary" autofocus on.click={show.toggle_pause()}>
    if show.is_paused { <Icon name={icons.play}/>"Play" } else { <Icon name={icons.pause}/>"Pause" }
  </button>
}

fn save_script() {
  Files.download(File([printed(game.production.title, show.beats)], "{game.production.title}.txt"))
}

pub view Script() {
  <ol class="script" id="script" aria-label="The script">
    for i, beat in show.beats key i {
      <li>
        <button class="plain" aria-current={i == show.cue} on.click={show.seek(i)}>
          <i>{beat.direction}</i>
          <span><b>"{beat.speaker.title()}: "</b>{beat.words}</span>
        </button>
        if i == show.cue { <span class="bookmark" on.mount={follow(element)}></span> }
      </li>
    }
  </ol>
}

// Only the list scrolls. On a phone, scrolling the page would take the stage out of sight.
fn follow(bookmark: HTMLElement) {
  list = document.element("ol#script")
  list.scroll_top = F64(bookmark.offset_top - list.client_height / 2)
}
