// This tab's match, and the one that it has set aside. The browser keeps their records, which are
// read only as the page opens, so another tab can't change either.
import storage
import ./rules/matches { Match }
import ./rules/record { Record }
import ./rules/restoring { restore }

// They're kept apart, so that a move in one tab doesn't erase what another has set aside.
live kept = storage.slot<Record?>("match", none)
live kept_aside = storage.slot<Record?>("set-aside", none)

pub var current = restored(@kept.value) else Match(:scene(:wrong_number))
pub var set_aside = restored(@kept_aside.value)

// The match changes only through this, so no change goes unkept.
pub fn change(make_change: fn(edit Match)) {
  make_change(edit @current)
  @kept.set(@current.record)
}

pub fn put_on(next: Match) {
  if not @current.contest.rounds.is_empty() { set_current_aside() }
  change(it => it = copy next)
}

// An unplayed link can be opened again, so it pushes out no match, whether this tab or another has
// set that aside.
fn set_current_aside() {
  record = @current.record
  if record.is_unplayed_link and @set_aside is not none { return }
  @set_aside = @current
  @kept_aside.change(it => if not record.is_unplayed_link or restored(it) is none {
    it = copy record
  })
}

pub fn take_set_aside() -> Match? {
  earlier = try @set_aside.take()

  // Another tab may have set a match aside since, and that one stays.
  @kept_aside.change(it => if it == earlier.record { it = none })
  earlier
}

fn restored(record: Record?) -> Match? { restore(try record) }
