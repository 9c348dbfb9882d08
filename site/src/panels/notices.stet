// The critic's notices, which go over a finished match move by move.
import icons { Icon }
import ../critic
import ../game
import ../rules/choices { Choice }
import ../rules/parts { plays }
import ../rules/review { Review }
import ../words/criticism { mark_title, side_title }
import ../words/moves { move_name }
import ../words/names { clock_time }
import ./prospect { Prospect }

pub view Notices(review: Review) {
  <h2>"The notices"</h2>
  <ol
    class="notices"
    aria-label="Every move, with its mark"
    on.mount={bring_into_sight(critic.first_pick(review))}
  >
    for at, notice in review.notices key at {
      <li id="notice-{at}" class.blunder={notice.mark is :blunder(_)}>
        <MoveButton id="move-{at}" class="plain notice" at={at} choice={notice.choice}>
          <b>{clock_time(notice.house.rounds_left)}</b>
          <span>"{side_title(notice.side())}: {move_name(notice.choice)}"</span>
          <span class="mark">
            if notice.mark is :blunder(_) { <Icon name={icons.triangle_alert}/> }
            {mark_title(notice.mark)}
          </span>
        </MoveButton>
        if notice.mark is :blunder(better) {
          <div class="better" role="group" aria-label="Better than {move_name(notice.choice)}">
            <i>"Better:"</i>
            for i, choice in better key i {
              <MoveButton class="small" at={at} choice={choice}>{move_name(choice)}</MoveButton>
            }
          </div>
          if plays(game.casting, notice.side()) {
            <button class="small try-again" on.click={game.try_again(at)}>
              <Icon name={icons.history}/>"Try again from here"
            </button>
          }
        }
      </li>
    }
  </ol>
  if game.forecast is some(round) and critic.notice is some(shown) {
    <div role="status"><Prospect round={round} turn={shown.turn}/></div>
  }
  <button
    class="primary"
    on.click={
      critic.close()
      Window.focus("read-notices")
    }
  >
    "Close the notices"
  </button>
}

// Each scroll goes only as far as it has to, so where they don't all fit, the later ones win. The
// focus comes last, since the browser would centre a button that's out of sight.
fn bring_into_sight(at: Int) {
  Window.scroll_into_view("notice-{at}")
  Window.scroll_into_view("house")
  Window.scroll_into_view("move-{at}")
  Window.focus("move-{at}")
}

view MoveButton(at: Int, choice: Choice, children: view(), ...button) {
  <button aria-pressed={critic.picked == (at, choice)} on.click={critic.pick(at, choice)} ...>
    children()
  </button>
}
