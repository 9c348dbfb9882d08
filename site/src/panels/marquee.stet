// The title, and the settings beside it.
import icons { Icon }
import ../game
import ../rules/opponent { Skill }
import ../rules/parts { Casting }
import ../sharing
import ../show
import ./house_rules { HouseRules }
import ./programme { Programme }

pub view Marquee() {
  var shows_programme = false
  var shows_rules = false

  // Nothing is left in front of a match that a link has just put on.
  task close_dialogs {
    restart on sharing.opened

    @shows_programme = false
    @shows_rules = false
  }

  <header class="marquee">
    <h1>"The Parrot Rings Twice"</h1>
    <button class="scene" data-tip="Open the programme" on.click={@shows_programme = true}>
      <Icon name={icons.ticket}/>
      <span class="wide-only">"Programme:"</span>
      <i>{game.production.title}</i>
    </button>
    <label>
      "You play"
      <select value={game.casting} on.change={game.recast(value)}>
        for casting in Casting.all { <option value={casting.name}>{casting.title}</option> }
      </select>
    </label>
    <label>
      "The page is"
      <select value={game.skill} on.change={game.set_skill(value)}>
        for skill in Skill.all { <option value={skill.name}>{skill.title}</option> }
      </select>
    </label>
    <button
      class="icon"
      aria-label="Sound"
      data-tip="Sound"
      aria-pressed={not show.is_muted}
      on.click={show.toggle_sound()}
    >
      <Icon name={if show.is_muted { icons.volume_off } else { icons.volume_2 }}/>
    </button>
    <button on.click={@shows_rules = true}><Icon name={icons.book_open}/>"Rules"</button>
  </header>
  if @shows_rules { <HouseRules on.close={@shows_rules = false}/> }
  if @shows_programme { <Programme on.close={@shows_programme = false}/> }
}
