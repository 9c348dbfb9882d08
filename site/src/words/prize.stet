// Says what the player is playing for.
import ../rules/matches { Match }
import ../rules/parts { only }
import ../rules/prize { prize_for }

const amounts: [Str; 4] = ["No biscuits", "One biscuit", "Two biscuits", "Three biscuits"]

pub fn prize_on_offer(playing: Match) -> Text {
  offer = "{amounts[prize_for(playing)]} to be won."
  if why_fewer(playing) is some(reason) { "{offer} {reason}" } else { offer }
}

// It's none if a win would earn all that the chosen skill pays.
fn why_fewer(playing: Match) -> Text? {
  (prize, settings, lead) = (prize_for(playing), playing.record.settings, playing.production.lead)
  if prize >= settings.skill.biscuits { return none }

  // Only an easier page lowers the prize without taking all of it.
  skills = playing.record.moves.map(entry => entry.settings.skill)
  if prize > 0 and skills.min_by(skill => skill.biscuits) is some(lowest) {
    return "A move was made against {lowest.title}."
  }

  if settings.casting != only(lead) { return "They're for playing just the {lead.name}." }
  if playing.record.has_linked_move() { return "A move came by link." }
  "You haven't played just the {lead.name}."
}
