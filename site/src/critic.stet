// What the critic has to say about this tab's match. Nothing here changes a match.
import worker
import ./rules/review { Review }
import ./shelf

var written: Review? = none

// It's none while he's writing. What he wrote about any other match is never given out.
pub live review: Review? = if @written is some(it) and it.is_about(shelf.current.contest) {
  it
} else {
  none
}

// He begins as the last move is made, and so has usually finished before it has been acted.
task write {
  run while shelf.current.contest.turn is :over(_) and @review is none
  restart on shelf.current.contest

  contest = shelf.current.contest
  @written = await worker.run(() => Review(contest)) else Review(contest)
}
