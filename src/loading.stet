// Carries out a LOAD or an AMEND: it reads the lines up to COMMIT, has them saved, and replies.
import cores
import error
import queue
import tasks
import server/listener
import ./amending
import ./amendment { Amendment }
import ./atlas { Area, Atlas }
import ./boundaries { Boundary, are_in_order }
import ./draft { Draft }
import ./memory { MapSize }
import ./protocol { Fault, Rejection }
import ./room
import ./saving
import ./staff { Staff }
import ./state { Saved }

const max_line_size = 64 << 10
const chunk_size = 32 << 10

// Some of a load's lines. One that was too long to read is none.
type Chunk = List<List<u8>?>

shared port Chunks = queue.Queue<Chunk> { handle }

fn chunks(take request: queue.Request<Chunk>) -> queue.Response<Chunk> { Chunks.handle(request) }

pub type Job = load | amend(worked_from: Int)

// When memory runs out, the runtime stops a task that holds a lot. So the connection's own task
// only passes the lines on, and is left to say so.
pub fn receive(edit connection: listener.Connection, staff: Staff, job: Job) {
  // What's saved is the whole of a draft that passed its checks.
  claim before state.publish(_, saved, _) {
    any Draft.finish(_) returned checked { saved == checked.filter_map(item => item.boundary()) }
  }

  claim before state.amend(_, amendment, saved, _, _) {
    any Draft.finish(_) returned checked {
      amendment.targets == checked.map(item => item.target())
        and saved == checked.filter_map(item => item.boundary())
    }
  }

  // It's only confirmed once it's saved.
  claim before confirm(_, _, number, _) {
    state.publish returned number
      or any amending.vet_and_save(_, _, _, _) returned saved { saved.edition == number }
  }

  with Chunks = queue.Queue<Chunk>.new(1) {
    (_, saved) = tasks.all(
      () => pass_lines_on(edit connection),
      () => load_or_skip(staff, job),
    ) catch Fault(fault) {
      return connection.send(fault.reply())
    }

    verb: Literal = if job is :load { "loaded" } else { "amended to" }
    Log.line("{staff.owner()} {verb} edition {saved.edition}, with {saved.count} boundaries")
    confirm(edit connection, job, saved.edition, saved.count)
  }
}

fn confirm(edit connection: listener.Connection, job: Job, edition: Int, count: Size) {
  word = if job is :load { "LOADED" } else { "AMENDED" }
  connection.send("{word} {edition} {count}\n")
  connection.flush()
}

fn load_or_skip(staff: Staff, job: Job) -> Saved {
  saving.in_isolation(() => carry_out(staff, job)) catch failure {
    // A client that's still sending wouldn't see the reply, so the rest is read first.
    while queue.pop(chunks) is :ok(_) {}
    fail failure
  }
}

fn carry_out(staff: Staff, job: Job) -> Saved {
  match job {
    :load => load(staff)
    :amend(worked_from) => amend(staff, worked_from)
  }
}

fn load(staff: Staff) -> Saved {
  lines = read_draft(Draft(), size => room.make_to_check_load(size, staff))
  size = lines.size()
  boundaries = draft.boundaries_of(lines.finish())
  check_rings(boundaries)
  room.make_to_save_load(size, staff)
  atlas = build_index(boundaries)
  Saved { edition: state.publish(staff, boundaries, atlas), count: boundaries.size }
}

fn amend(staff: Staff, worked_from: Int) -> Saved {
  lines = read_draft(Draft(is_amendment: true), size => room.make_to_check_amendment(size))
  size = lines.size()
  items = lines.finish()
  targets = draft.targets_of(items)
  boundaries = draft.boundaries_of(items)
  check_rings(boundaries)
  room.make_to_save_amendment(size)
  amendment = Amendment.of(targets, build_areas(boundaries))
  amending.vet_and_save(staff, amendment, boundaries, worked_from)
}

fn check_rings(boundaries: [Boundary]) {
  claim if succeeds {
    every boundary in boundaries { not boundary.repeats_a_ring() }
  }

  some(found) = cores.compute(() => draft.find_repeated_ring(boundaries)) else fail Rejection.busy
  if found is some(fault) { fail fault }
}

// It's built on another thread, while lookups go on with the old one.
fn build_index(boundaries: [Boundary]) -> Frozen<Atlas> {
  claim if succeeds { result.is_index_of(boundaries) }
  claim if succeeds and are_in_order(boundaries) { result.is_in_order() }

  cores.compute(() => Frozen.of(Atlas.of(boundaries))) else fail Rejection.busy
}

fn build_areas(boundaries: [Boundary]) -> List<Frozen<Area>> {
  claim if succeeds { atlas.are_areas_of(result, boundaries) }

  cores.compute(() => atlas.areas_of(boundaries)) else fail Rejection.busy
}

fn read_draft(
  take lines: Draft,
  make_room: fn(MapSize) fails Rejection | listener.EndReason | error.Error,
) -> Draft {
  loop {
    :ok(chunk) = queue.pop(chunks) else fail listener.EndReason.aborted
    for line in chunk {
      is_last = lines.add_line(line)
      make_room(lines.size())
      if is_last { return lines }
    }
  }
}

fn pass_lines_on(edit connection: listener.Connection) {
  var chunk: Chunk = [], size = 0
  loop {
    line = next_line(edit connection)
    is_last = line is some(text) and protocol.ends_load(text)
    size += memory.for_line(line?.size else 0)
    chunk.push(line)
    if is_last or size >= chunk_size {
      if not queue.put(chunks, replace(edit chunk, [])) { fail listener.EndReason.aborted }
      size = 0
    }

    if is_last { return queue.close(chunks) }
  }
}

// Returns none if the line is too long.
fn next_line(edit connection: listener.Connection) -> List<u8>? {
  if not tasks.yield_now() { fail listener.EndReason.aborted }

  connection.mark_idle()  // A shutdown drops a load that hasn't all arrived.
  connection.read_line(max_line_size) catch :too_long {
    connection.skip_line()
    none
  }
}
