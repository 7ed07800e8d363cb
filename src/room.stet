// Finds the memory for staff's changes. They come ahead of bulk calls on old editions.
import runtime
import tasks
import server/config
import server/listener
import ./calls { Calls }
import ./memory { MapSize }
import ./protocol { Rejection }
import ./staff { Staff }
import ./state { database }

// The most that a load could be given, if there's a limit.
pub fn usable_memory() -> Int? {
  runtime.read(:memory_limit).map(limit => memory.usable(limit))
}

// Makes room for `bytes` more, for a change that will need `in_all` by the time that it's saved. If
// that plainly can't fit beside the latest edition, it fails without ending any call. A load also
// has a last resort, since a large change record mustn't keep it out.
pub fn make(bytes: Int, in_all: Int, loader: Staff? = none) {
  if is_ample(in_all) { return }

  is_hopeless = usable_memory() is some(limit) and in_all + least_for_map() > limit
  if is_hopeless and not config.has_memory_for_growth(in_all) { fail Rejection.busy }

  end_old_calls_for(bytes)
  if config.has_memory_for_growth(bytes) { return }

  record = memory.for_record(database.state().record_size())
  if loader is some(staff) and config.has_memory_for_growth(bytes - record) { drop_record(staff) }

  if not config.has_memory_for_growth(bytes) { fail Rejection.busy }
}

// As `make`, for a load that has passed its checks. The change record is about to be of no
// use, so it goes ahead of any call.
pub fn make_for_publishing(bytes: Int, staff: Staff) {
  if not is_ample(bytes) and is_ample(bytes - memory.for_record(database.state().record_size())) {
    drop_record(staff)
  }

  make(bytes, bytes, staff)
}

// As `make`, for an amendment or a rename. However short it is, it builds a new index, and may save
// any boundary again. Few need all of the room for that, so none is refused for the lack of it.
pub fn make_for_rewriting(bytes: Int) {
  make(bytes, bytes)
  end_old_calls_for(least_for_map())
}

// A map keeps over a third of the memory that loading it takes.
fn least_for_map() -> Int {
  map = state.current()?.atlas else return 0
  memory.to_keep(MapSize { boundaries: map.areas.size, corners: map.corner_count })
}

// `has_memory_for_growth` leaves out what connections hold, though that can get a change stopped.
fn is_ample(bytes: Int) -> Bool {
  if usable_memory() is some(limit)
      and runtime.read(:memory) is some(used)
      and used + bytes > limit {
    return false
  }

  config.has_memory_for_growth(bytes)
}

fn end_old_calls_for(bytes: Int) {
  while not is_ample(bytes) and Calls.end_oldest(database.state().edition) { let_memory_settle() }
}

fn drop_record(staff: Staff) {
  Log.line("forgetting which districts have changed, to make room for a load")
  state.drop_record(staff)
  let_memory_settle()
}

// Ended calls' batches have to stop, and the runtime only measures its memory every 10 ms.
fn let_memory_settle() {
  if tasks.sleep(15ms) is not :woke { fail listener.EndReason.aborted }
}
