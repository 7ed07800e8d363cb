// Carries out a LOAD: it reads the lines up to COMMIT, indexes and saves them, and replies.
import cores
import error
import tasks
import server/config
import server/listener
import ./atlas { Atlas }
import ./boundaries { Boundary }
import ./draft { Draft, Fault }
import ./protocol { Rejection }
import ./staff { Staff }
import ./state

const max_line_size = 64 << 10

pub fn receive(edit connection: listener.Connection, staff: Staff) {
  // What's saved is the whole of a draft that passed its checks.
  claim before state.publish(_, saved, _) {
    any Draft.finish(_) returned checked { saved == checked }
  }

  // A load is only confirmed once it's saved.
  claim before confirm(_, number, _) { state.publish returned number }

  boundaries = read_draft(edit connection).finish() catch Fault(fault) {
    return connection.send("ERR {fault.reason.name} {fault.place}\n")
  }

  atlas = build_index(boundaries)
  edition = state.publish(staff, boundaries, atlas) catch error.Error(failure) {
    Log.line("can't save a load: {failure}")
    fail if failure.had_no_effect() { Rejection.unsaved } else { Rejection.unsure }
  }

  Log.line("{staff.owner()} loaded edition {edition}, with {boundaries.size} boundaries")
  confirm(edit connection, edition, boundaries.size)
}

fn confirm(edit connection: listener.Connection, edition: Int, count: Size) {
  connection.send("LOADED {edition} {count}\n")
  connection.flush()
}

// It's built on another thread, while lookups go on with the old one.
fn build_index(boundaries: [Boundary]) -> Frozen<Atlas> {
  claim if succeeds { result.is_index_of(boundaries) }

  cores.compute(() => Frozen.of(Atlas.of(boundaries))) else fail Rejection.busy
}

// It reads on past a fault, since a client that's still sending wouldn't see a reply.
fn read_draft(edit connection: listener.Connection) -> Draft {
  var lines = Draft()
  loop {
    is_last = lines.add_line(next_line(edit connection))
    if not config.has_memory_for_growth(lines.memory_to_publish()) {
      if not is_last { skip_rest_of_load(edit connection) }
      fail Rejection.busy
    }

    if is_last { return lines }
  }
}

fn skip_rest_of_load(edit connection: listener.Connection) {
  loop {
    if next_line(edit connection) is some(line) and protocol.ends_load(line) { return }
  }
}

// Returns none if the line is too long.
fn next_line(edit connection: listener.Connection) -> List<u8>? {
  if not tasks.yield_now() { fail listener.EndReason.aborted }

  connection.mark_idle()  // A shutdown drops a load that hasn't all arrived.
  connection.read_line(max_line_size) catch :too_long {
    connection.skip_line()
    none
  }
}
