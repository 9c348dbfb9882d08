// What the critic has to say about this tab's match. Nothing here changes a match.
import ./background { in_background }
import ./rules/choices { Choice }
import ./rules/review { Notice, Review }
import ./shelf

var written: Review? = none

// It's none while he's writing. What he wrote about any other match is never given out.
pub live review: Review? = if @written is some(it) and it.is_about(shelf.current.contest) {
  it
} else {
  none
}

// While the notices are open, this is the place of a move among them, and then that move or a
// better one.
pub var picked: (Int, Choice)? = none

pub live notice: Notice? = if @review is some(it) and @picked is some((at, _)) {
  it.notices[at]
} else {
  none
}

pub fn first_pick(of: Review) -> Int { of.turning_point() else 0 }

pub fn open() {
  if @review is some(it) { pick(first_pick(it), it.notices[first_pick(it)].choice) }
}

pub fn pick(at: Int, choice: Choice) { @picked = (at, choice) }
pub fn close() { @picked = none }

// He begins as the last move is made, and so has usually finished before it has been acted.
task write {
  run while shelf.current.contest.turn is :over(_) and @review is none
  restart on shelf.current.contest

  contest = shelf.current.contest
  @written = await in_background(() => Review(contest))
}
