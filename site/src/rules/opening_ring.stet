// Whether a match's first move is the page's own. That's asked for two reasons, and the answers
// differ on purpose: a ring in a hand-made link may be withdrawn as the page's, and still not pay.
import ./choices { best_choice }
import ./parts { plays }
import ./record { Entry }
import ./scenes { Production }

// A change of skill withdraws such a ring. The record's word is enough for that, since a ring
// that's withdrawn wins nobody anything.
pub fn was_left_to_the_page(ring: Entry) -> Bool { not plays(ring.settings.casting, :parrot) }

// Such a ring costs no biscuits when it comes by link. Anyone can write a link, so this works the
// ring out afresh, at its own skill, and against someone who has just the leading part.
pub fn is_the_pages_choice(ring: Entry, production: Production) -> Bool {
  production.lead == :housekeeper
    and ring.settings.casting == :housekeeper
    and ring.choice == best_choice(production.opening, :parrot, ring.settings.skill)
}
