// Receives a LOAD or an AMEND: it reads the lines up to COMMIT, hands them to `loading` or
// `amending`, and replies.
import queue
import tasks
import server/listener
import ./amending
import ./draft { Draft }
import ./loading
import ./memory
import ./protocol { Fault }
import ./room
import ./saving
import ./staff { Staff }
import ./state { Saved }

const max_line_size = 64 << 10
const chunk_size = 32 << 10

// Some of the lines. One that was too long to read is none.
type Chunk = List<List<u8>?>

shared port Chunks = queue.Queue<Chunk> { handle }

fn chunks(take request: queue.Request<Chunk>) -> queue.Response<Chunk> { Chunks.handle(request) }

pub type Job = load | amend(worked_from: Int)

// When memory runs out, the runtime stops a task that holds a lot. So the connection's own task
// only passes the lines on, and is left to say so.
pub fn receive(edit connection: listener.Connection, staff: Staff, job: Job) {
  // What's saved is the whole of a draft that passed its checks.
  claim before state.publish(_, saved, _) {
    any Draft.finish(_) returned checked { saved == checked.filter_map(item => item.boundary()) }
  }

  claim before state.amend(_, amendment, saved, _, _) {
    any Draft.finish(_) returned checked {
      amendment.targets == checked.map(item => item.target())
        and saved == checked.filter_map(item => item.boundary())
    }
  }

  // It's only confirmed once it's saved.
  claim before confirm(_, _, number, _) {
    state.publish returned number
      or any amending.carry_out(_, _, _) returned saved { saved.edition == number }
  }

  with Chunks = queue.Queue<Chunk>.new(1) {
    (_, saved) = tasks.all(
      () => pass_lines_on(edit connection),
      () => carry_out_or_skip(staff, job),
    ) catch Fault(fault) {
      return connection.send(fault.reply())
    }

    verb: Literal = if job is :load { "loaded" } else { "amended to" }
    Log.line("{staff.owner()} {verb} edition {saved.edition}, with {saved.count} boundaries")
    confirm(edit connection, job, saved.edition, saved.count)
  }
}

fn confirm(edit connection: listener.Connection, job: Job, edition: Int, count: Size) {
  word = if job is :load { "LOADED" } else { "AMENDED" }
  connection.send("{word} {edition} {count}\n")
  connection.flush()
}

fn carry_out_or_skip(staff: Staff, job: Job) -> Saved {
  saving.in_isolation(() => carry_out(staff, job)) catch failure {
    // A client that's still sending wouldn't see the reply, so the rest is read first.
    while queue.pop(chunks) is :ok(_) {}
    fail failure
  }
}

fn carry_out(staff: Staff, job: Job) -> Saved {
  lines = read_draft(staff, job)
  match job {
    :load => loading.carry_out(staff, lines)
    :amend(worked_from) => amending.carry_out(staff, lines, worked_from)
  }
}

fn read_draft(staff: Staff, job: Job) -> Draft {
  var lines = Draft(is_amendment: job is :amend(_))
  loop {
    :ok(chunk) = queue.pop(chunks) else fail listener.EndReason.aborted
    for line in chunk {
      is_last = lines.add_line(line)
      match job {
        :load => room.make_to_check_load(lines.size(), staff)
        :amend(_) => room.make_to_check_amendment(lines.size())
      }

      if is_last { return lines }
    }
  }
}

fn pass_lines_on(edit connection: listener.Connection) {
  var chunk: Chunk = [], size = 0
  loop {
    line = next_line(edit connection)
    is_last = line is some(text) and protocol.ends_load(text)
    size += memory.for_line(line?.size else 0)
    chunk.push(line)
    if is_last or size >= chunk_size {
      if not queue.put(chunks, replace(edit chunk, [])) { fail listener.EndReason.aborted }
      size = 0
    }

    if is_last { return queue.close(chunks) }
  }
}

// Returns none if the line is too long.
fn next_line(edit connection: listener.Connection) -> List<u8>? {
  if not tasks.yield_now() { fail listener.EndReason.aborted }

  connection.mark_idle()  // A shutdown drops a load that hasn't all arrived.
  connection.read_line(max_line_size) catch :too_long {
    connection.skip_line()
    none
  }
}
