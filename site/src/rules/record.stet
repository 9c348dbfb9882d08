// What's kept of a match: its scene, its settings and the moves that stand. Everything else about
// it follows from those. Browsers keep a Record as JSON, so its names have to stay.
import json { Json }
import ./choices { Choice }
import ./forcing { can_force }
import ./household { Side }
import ./improvise { made_up_scene }
import ./opponent { Skill }
import ./parts { Casting }
import ./scenes { Production, Scene }

// A made-up scene is known by its seed, so no record can have an opening of its own invention.
pub type Source = scene(Scene) | made_up(lead: Side, seed: u32)

pub fn Source.production(self) -> Production {
  // Match's claims take a scene's opening from here, so a slip here would otherwise fool them.
  claim result.scene == (if self is :scene(scene) { some(scene) } else { none })
  claim match self {
    :scene(scene) => result.lead == scene.lead and result.opening == scene.opening()
    :made_up(lead, _) => result.lead == lead and can_force(result.opening) == (lead == :parrot)
  }

  match self {
    :scene(scene) => scene.production()
    :made_up(lead, seed) => made_up_scene(lead, seed)
  }
}

pub data Settings { casting: Casting, skill: Skill }

// A move, and the settings at which it was made. One that came by link rules out the prize, and
// `is_linked` says so. An opening ring that the page would have chosen counts as the page's own.
pub data Entry { choice: Choice, settings: Settings, is_linked: Bool = false }

pub data Record {
  source: Source,
  settings: Settings,
  moves: List<Entry>,
  // It came by link, and the player has made no move in it, not even one that's been taken back.
  is_unplayed_link: Bool = false,
}

Record is Json

pub fn Record.has_linked_move(self) -> Bool { @moves.any(entry => entry.is_linked) }

// Whether the other has the same scene, and begins with the same choices.
pub spec fn Record.is_start_of(self, other: Record) -> Bool {
  @source == other.source
    and @moves.size <= other.moves.size
    and (every i, entry in @moves { entry.choice == other.moves[i].choice })
}

// Nothing is lost in the text that the browser keeps.
pub proof fn survives_as_json(record: Record?) {
  claim json.try_decode<Record?>(json.encode(record)) == some(record)
}
