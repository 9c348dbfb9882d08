// This tab's match. The browser keeps its record, which is read only as the page opens, so another
// tab can't change a match that's under way.
import storage
import ./rules/matches { Match, Record, restore }

live kept = storage.slot<Record?>("match", none)

pub var current = restored(@kept.value) else Match(:scene(:wrong_number))

// The match changes only through this, so no change goes unkept.
pub fn change(make_change: fn(edit Match)) {
  make_change(edit @current)
  @kept.set(@current.record)
}

fn restored(record: Record?) -> Match? { restore(try record) }
