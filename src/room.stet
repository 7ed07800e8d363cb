// Finds the memory for staff's changes, or fails with `busy`. A change asks after each of its
// lines, for the room to check them, and once they've passed, for the room to save them.
//
// Two things can give way: bulk calls on old editions, and for a load, the change record.
//
//   To                   | what gives way, in order
//   check an amendment   | old calls
//   save an amendment    | old calls
//   save a rename        | old calls
//   check a load         | old calls, and then the record
//   save a load          | the record if that spares every call, old calls, and then the record
//
// They give way until `is_ample` is true, but a change is only refused if even `fits` is false.
import runtime
import tasks
import server/config
import server/listener
import ./calls { Calls }
import ./memory { MapSize }
import ./protocol { Rejection }
import ./staff { Staff }
import ./state { database }

// ## What each change asks for

pub fn make_to_check_amendment(size: MapSize) {
  if is_ample(memory.to_save(size)) { return }

  refuse_if_hopeless(size)
  end_old_calls_for(memory.to_check(size))
  refuse_unless_it_fits(memory.to_check(size))
}

pub fn make_to_save_amendment(size: MapSize) {
  refuse_if_hopeless(size)
  end_old_calls_for(memory.to_save(size))
  refuse_unless_it_fits(memory.to_save(size))

  // However short it is, it builds a new index, and may save any boundary again. Few need all of
  // the room for that, so none is refused for the lack of it.
  end_old_calls_for(memory_for_latest_map())
}

// A rename rewrites the map as an amendment does, but brings no boundaries of its own. So it's only
// refused if memory is full already.
pub fn make_to_save_rename() {
  make_to_save_amendment(MapSize { boundaries: 0, corners: 0 })
}

// The load may yet prove faulty, so the record is kept unless there's no other way to go on.
pub fn make_to_check_load(size: MapSize, staff: Staff) {
  if is_ample(memory.to_save(size)) { return }

  refuse_if_hopeless(size)
  end_old_calls_for(memory.to_check(size))
  drop_record_or_refuse(memory.to_check(size), staff)
}

pub fn make_to_save_load(size: MapSize, staff: Staff) {
  bytes = memory.to_save(size)
  if is_ample(bytes) { return }

  // The load is about to make the record useless, so it's a smaller loss than any call.
  if is_ample(bytes - memory_for_record()) { drop_record(staff) }
  refuse_if_hopeless(size)
  end_old_calls_for(bytes)
  drop_record_or_refuse(bytes, staff)
}

// ## The steps

// No call is ended for a change that plainly can't be saved beside the latest edition.
fn refuse_if_hopeless(size: MapSize) {
  bytes = memory.to_save(size)
  if usable_memory() is some(most) and bytes + memory_for_latest_map() > most {
    refuse_unless_it_fits(bytes)
  }
}

fn end_old_calls_for(bytes: Int) {
  while not is_ample(bytes) and Calls.end_oldest(database.state().edition) { let_memory_settle() }
}

// However large the record has grown, it mustn't keep a load out. It's only dropped if that's
// enough.
fn drop_record_or_refuse(bytes: Int, staff: Staff) {
  if fits(bytes) { return }

  if fits(bytes - memory_for_record()) { drop_record(staff) }
  refuse_unless_it_fits(bytes)
}

fn refuse_unless_it_fits(bytes: Int) {
  if not fits(bytes) { fail Rejection.busy }
}

fn drop_record(staff: Staff) {
  Log.line("forgetting which districts have changed, to make room for a load")
  state.drop_record(staff)
  let_memory_settle()
}

// Ended calls' batches have to stop, and the runtime only measures its memory every 10 ms.
fn let_memory_settle() {
  if tasks.sleep(15ms) is not :woke { fail listener.EndReason.aborted }
}

// ## How much there is

// Whether there's room beside what's long-lived, such as editions and the record. It leaves out
// what connections hold, so that strangers can't get a change refused just by not reading their
// replies.
fn fits(bytes: Int) -> Bool { config.has_memory_for_growth(bytes) }

// Whether there's room beside what connections hold too. If not, a change that fits may still be
// stopped by the runtime, so it's worth ending calls for.
fn is_ample(bytes: Int) -> Bool {
  if usable_memory() is some(most) and runtime.read(:memory) is some(used) and used + bytes > most {
    return false
  }

  fits(bytes)
}

// The most that a change could be given, if there's a limit.
pub fn usable_memory() -> Int? {
  runtime.read(:memory_limit).map(limit => memory.usable(limit))
}

fn memory_for_record() -> Int { memory.for_record(database.state().record_size()) }

fn memory_for_latest_map() -> Int {
  map = state.current()?.atlas else return 0
  memory.to_keep(MapSize { boundaries: map.areas.size, corners: map.corner_count })
}
