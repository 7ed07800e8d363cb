// Keeps heavy lookups off the serving thread, which leaves it free for ordinary single ones.
import cores
import tasks
import server/listener
import server/slots

// Each has its own line, so a single lookup is never queued behind bulk lists.
pub type Lane = bulk | wide_circles

// Waits for its turn, and runs `work` on another thread. A lane uses all but one of the cores.
pub fn run<R: Copy + Owned>(lane: Lane, work: pure fn() -> R) -> R {
  width = max(cores.count() - 1, 1)
  outcome = slots.run_when_free(lane.name, () => width, forever, () => {
    // Everything else that's ready goes first. The turn is held meanwhile, or each busy connection
    // would get some work done between one single lookup and the next.
    _ = tasks.sleep(0s)
    cores.compute(work)
  })

  // There's no answer only if a shutdown cancels the wait or the work.
  some(some(answer)) = outcome else fail listener.EndReason.aborted
  answer
}
