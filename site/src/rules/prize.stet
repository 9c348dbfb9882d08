// The biscuits that a match is being played for.
import ./household { Side }
import ./matches { Match }
import ./parts { only, plays }
import ./record { Settings }

pub const most_biscuits = 3

// The biscuits that a win earns. While the match is open there's a move still to make, so the
// present settings count as well as those of the moves that stand.
pub fn prize_for(playing: Match) -> Int {
  spec lead = playing.production.lead
  claim 0 <= result <= most_biscuits
  claim every biscuits in 1..=most_biscuits {
    (result >= biscuits)
      == ((every entry in playing.record.moves { earns(entry.settings, lead, biscuits) })
        and (every entry in playing.record.moves { not entry.is_linked })
        and (playing.contest.turn is :over(_) or earns(playing.record.settings, lead, biscuits)))
  }

  if playing.record.has_linked_move() { return 0 }
  is_over = playing.contest.turn is :over(_)
  var prize = if is_over { most_biscuits } else { stake(playing, playing.record.settings) }
  for entry in playing.record.moves { prize = min(prize, stake(playing, entry.settings)) }
  prize
}

fn stake(playing: Match, settings: Settings) -> Int {
  if settings.casting == only(playing.production.lead) { settings.skill.biscuits } else { 0 }
}

// Whether the player has the leading part alone, against a page that pays at least this much.
spec fn earns(settings: Settings, lead: Side, biscuits: Int) -> Bool {
  plays(settings.casting, lead)
    and not plays(settings.casting, lead.other())
    and settings.skill.biscuits >= biscuits
}
