// The end of a match.
import icons { Icon }
import ../critic
import ../game
import ../rules/household { Side }
import ../rules/scenes { Scene }
import ../show
import ../words/criticism { summing_up }
import ../words/names { clock_time }
import ./biscuits { Biscuits }

pub view Verdict(winner: Side) {
  if winner == :parrot {
    <h2 class="verdict">"The parrot wins"</h2>
    <p class="narration">
      "At {clock_time(show.house.rounds_left)}, Garibaldi was left alone with the biscuits. There were no survivors."
    </p>
  } else {
    <h2 class="verdict">"The housekeeper wins"</h2>
    <p class="narration">
      "Tea is served, with every biscuit present. The cloth goes over the cage."
    </p>
  }
  <p class="summing-up" role="status">
    if critic.review is some(review) {
      {summing_up(review, game.production.lead)}
    } else {
      "The critic is writing…"
    }
  </p>
  <div class="button-row">
    <button id="read-notices" disabled={critic.review is none} on.click={critic.open()}>
      <Icon name={icons.newspaper}/>"Read the notices"
    </button>
  </div>
  <div class="button-row">
    if winner == game.production.lead and game.prize > 0 { <Biscuits count={game.prize}/> }
    if game.production.scene is some(scene) and Scene.all.get(Int(scene) + 1) is some(next) {
      <button on.click={game.begin(next)}>"Next: {next.title}"</button>
    } else {
      <button
        aria-busy={game.make_up_scene.running}
        on.click={game.make_up_scene(game.production.lead)}
      >
        "Make up a new scene"
      </button>
    }
  </div>
  <button class="primary" aria-busy={show.is_awaited} on.click={show.replay()}>
    <Icon name={icons.drama}/>"Watch the farce"
  </button>
}
