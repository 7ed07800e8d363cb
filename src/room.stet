// Finds the memory for staff's changes. They come ahead of bulk calls on old editions.
import runtime
import tasks
import server/config
import server/listener
import ./calls { Calls }
import ./draft
import ./protocol { Rejection }
import ./state { database }

// The most that a load could be given, if there's a limit.
pub fn most() -> Int? { runtime.read(:memory_limit).map(limit => limit / 10 * 7) }

// Makes room for `bytes` more, for a change that will need `in_all` by the time that it's saved. If
// that plainly can't fit beside the latest edition, it fails without ending any call.
pub fn make(bytes: Int, in_all: Int) {
  if is_ample(in_all) { return }

  is_hopeless = most() is some(limit) and in_all + least_for_map() > limit
  if is_hopeless and not config.has_memory_for_growth(in_all) { fail Rejection.busy }

  end_old_calls_for(bytes)
  if not config.has_memory_for_growth(bytes) { fail Rejection.busy }
}

// As `make`, for an amendment or a rename. However short it is, it builds a new index, and may save
// any boundary again. Few need all of the room for that, so none is refused for the lack of it.
pub fn make_for_rewriting(bytes: Int) {
  make(bytes, bytes)
  end_old_calls_for(least_for_map())
}

// A map keeps over a third of the memory that loading it takes.
fn least_for_map() -> Int {
  map = state.current()?.atlas else return 0
  draft.memory_for(map.areas.size, map.corner_count) / 3
}

// `has_memory_for_growth` leaves out what connections hold, though that can get a change stopped.
fn is_ample(bytes: Int) -> Bool {
  if most() is some(limit) and runtime.read(:memory) is some(used) and used + bytes > limit {
    return false
  }

  config.has_memory_for_growth(bytes)
}

fn end_old_calls_for(bytes: Int) {
  while not is_ample(bytes) and Calls.end_oldest(database.state().edition) {
    // Their batches have to stop, and the runtime only measures its memory every 10 ms.
    if tasks.sleep(15ms) is not :woke { fail listener.EndReason.aborted }
  }
}
