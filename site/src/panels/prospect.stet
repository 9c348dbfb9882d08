// How the move that's being forecast would leave the tin.
import ../game
import ../rules/contest { Round, Turn }
import ../rules/parts { plays }
import ../words/outlook { tin_report }

pub view Prospect(round: Round, turn: Turn) {
  condition = if round.exchange.answer != :wait {
    "After that"
  } else if turn is :housekeeper(_) and plays(game.casting, :housekeeper) {
    "If you do nothing"
  } else {
    "If Mrs Latch does nothing"
  }

  <p class="prospect" class.raid={round.after.winner() == :parrot}>
    "{condition}, {tin_report(round.after)}."
  </p>
}
