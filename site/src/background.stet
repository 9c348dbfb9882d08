// Slow work, which is done in a worker so that the page goes on answering.
import worker

// If the worker's script can't be loaded, the page pauses to do the work itself, which is better
// than not playing.
pub fn in_background<R: Owned + Copy>(work: pure fn() -> R uses nothing) -> R {
  await worker.run(work) else work()
}
