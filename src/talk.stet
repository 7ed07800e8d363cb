// Handles one connection: it reads each line, carries it out, and sends the reply.
import net
import tasks
import server/config
import server/listener
import ./atlas { Query }
import ./auditor { Reports }
import ./lanes
import ./loading
import ./protocol { Command, Rejection }
import ./staff { Staff }
import ./state { database, Edition }
import ./stream { Stream }

const max_line_size = 512
const max_areas_for_quick_find = 256  // A circle that's near more is worked out on another thread.
const memory_per_match = 512

pub const options: listener.Options = listener.Options {
  request_read_timeout: 30s,
  shutdown_timeout: 4s,
  files_per_connection: 0,
  memory_per_connection: 512 << 10,  // a bulk call's input, its points and a batch of rows

  // Bulk lists can keep the server busy for good, and a new caller mustn't wait for them to end.
  queues_new_callers: false,
}

type Session { staff: Staff? = none, stream: Stream = Stream() }

pub fn handle_connection(edit connection: listener.Connection, tokens: config.Tokens) {
  // Until it has signed in itself, a connection can't load boundaries or read an audit.
  claim before state.publish(_, _, _) { staff.sign_in returned _ }
  claim before Reports.outcome_for(_) { staff.sign_in returned _ }

  var session = Session {}
  loop {
    invariant session.staff is none or staff.sign_in returned _

    session.take_turn(edit connection, tokens) catch Rejection(reason) {
      connection.send("ERR {reason.name}\n")
      if reason.ends_connection() { return }
    }

    // A client that sends many lines at once mustn't keep the others waiting.
    if not tasks.yield_now() { return }
  }
}

// Every line that has arrived is handled before any more of a bulk list, so that a FIND overtakes
// the points that were sent before it.
fn Session.take_turn(edit self, edit connection: listener.Connection, tokens: config.Tokens) {
  @stream.check_age()
  if @stream.has_work() and not has_line_arrived(edit connection) {
    return @stream.send_batch(edit connection)
  }

  connection.mark_idle()  // A shutdown doesn't wait for a connection that is between requests.
  line = connection.read_line(max_line_size)
  @run(edit connection, protocol.parse_command(line), tokens)
}

const no_news = tasks.Notify.new()

// Takes in what the client has sent, without waiting for more.
fn has_line_arrived(edit connection: listener.Connection) -> Bool {
  if not connection.buffered().has('\n') { _ = connection.wait_for(no_news, 0s, () => false) }
  connection.buffered().has('\n')
}

fn Session.run(
  edit self,
  edit connection: listener.Connection,
  command: Command,
  tokens: config.Tokens,
) {
  match command {
    :find(query) => answer_find(edit connection, query)
    :bulk(line) => @stream.handle(edit connection, line)
    :status => {
      saved = database.state()
      connection.send("STATUS {saved.edition} {saved.boundaries.size()}\n")
    }
    :auth(token) => {
      @staff = staff.sign_in(connection.socket, token, tokens)
      connection.send("OK\n")
    }
    :load => loading.receive(edit connection, @staff else fail Rejection.denied)
    :audit => auditor.send_report(edit connection, @staff else fail Rejection.denied)
  }
}

fn answer_find(edit connection: listener.Connection, query: Query) {
  // A single lookup never joins the bulk lists' line.
  claim before lanes.run(lane, _) { lane is not :bulk }

  // In either lane, the reply is the latest edition's answer to this query.
  claim before found_line(used, asked) {
    asked == query and any state.current() returned latest { identical(latest, some(used)) }
  }

  claim before listener.Connection.send(_, bytes) {
    any found_line(_, _) returned line { bytes == line.bytes }
  }

  edition = state.current() else fail Rejection.unloaded
  nearby = edition.atlas.count_near(query.circle.zone())
  if nearby <= max_areas_for_quick_find { return connection.send(found_line(edition, query)) }

  connection.flush()
  connection.reserve_memory(nearby * memory_per_match)
  connection.send(lanes.run(:wide_circles, () => found_line(edition, query)))
}

fn found_line(edition: Edition, query: Query) -> Text {
  "FOUND {edition.number}{protocol.describe(edition.atlas.look_up(query))}\n"
}

// The listener calls this whenever a connection ends, unless handle_connection returned normally.
pub fn send_goodbye(socket: net.Conn, reason: listener.EndReason) {
  match reason {
    :full => _ = Net.write(socket, "ERR busy\n")
    :too_long => _ = Net.write(socket, "ERR too_long\n")
    :draining | :idle | :stopped(_) | :closed | :aborted => {}
  }
}
