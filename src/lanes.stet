// Keeps heavy lookups off the serving thread, which leaves it free for ordinary single ones.
import cores
import tasks
import server/listener
import server/slots
import ./state { Edition }

// Each has its own line, so a single lookup is never queued behind bulk lists.
pub type Lane = bulk | slow_finds

// How many lookups a lane runs at once: all but one of the cores.
pub fn width() -> Int { max(cores.count() - 1, 1) }

// Waits for its turn, and runs `work` on another thread. It only fetches the edition then, so that
// those who are in line keep none in memory.
pub fn run<R: Copy + Owned>(lane: Lane, fetch: fn() -> Edition?, work: pure fn(Edition) -> R) -> R {
  turns = width()
  outcome = slots.run_when_free(lane.name, () => turns, forever, () => {
    // Everything else that's ready goes first. The turn is held meanwhile, or each busy connection
    // would get some work done between one single lookup and the next.
    _ = tasks.sleep(0s)
    edition = try fetch()
    cores.compute(() => work(edition))
  })

  // There's no answer only if a shutdown, or the end of a bulk call, stops the wait or the work.
  some(some(answer)) = outcome else fail listener.EndReason.aborted
  answer
}

// Call this between a connection's lines, so that one that sends many doesn't keep others waiting.
// Returns false if the task is canceled.
pub fn give_way() -> Bool {
  began = Clock.monotonic()
  if not tasks.yield_now() { return false }  // It only yields after a millisecond of work.
  if Clock.monotonic() - began < 1ms { return true }

  // Others are busy too. Such connections go on one at a time, so that hundreds of them take no
  // more of the thread from a load than one does.
  slots.run_when_free("busy_connections", () => 1, forever, () => tasks.sleep(0s)) is not none
}
