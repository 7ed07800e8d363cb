// Handles one connection: it reads each line, carries it out, and sends the reply.
import net
import tasks
import server/config
import server/listener
import ./atlas { Query }
import ./auditor { Reports }
import ./bell { Bell }
import ./bulk { Batch }
import ./lanes
import ./protocol { Command, Rejection }
import ./receiving
import ./renaming
import ./showing
import ./staff { Staff }
import ./state { database, Edition }
import ./stream { Stream }

const max_line_size = 512

pub const options: listener.Options = listener.Options {
  request_read_timeout: 30s,
  shutdown_timeout: 4s,
  files_per_connection: 0,
  memory_per_connection: 512 << 10,  // a bulk call's input, its points and a batch of rows

  // Bulk lists can keep the server busy for good, and a new caller mustn't wait for them to end.
  queues_new_callers: false,
}

type Session { staff: Staff? = none, stream: Stream = Stream() }

pub fn handle_connection(edit connection: listener.Connection, tokens: config.Tokens) {
  // Until it has signed in itself, a connection can't change boundaries, or read them or an audit.
  claim before state.publish(_, _, _) { staff.sign_in returned _ }
  claim before state.drop_record(_) { staff.sign_in returned _ }
  claim before state.amend(_, _, _, _, _) { staff.sign_in returned _ }
  claim before state.rename(_, _) { staff.sign_in returned _ }
  claim before showing.send_district(_, _, _) { staff.sign_in returned _ }
  claim before Reports.outcome_for(_) { staff.sign_in returned _ }

  var session = Session {}
  loop {
    invariant session.staff is none or staff.sign_in returned _

    session.take_turn(edit connection, tokens) catch Rejection(reason) {
      return send_error(edit connection, reason)
    }

    if not lanes.give_way() { return }
  }
}

fn send_error(edit connection: listener.Connection, reason: Rejection) {
  connection.send("ERR {reason.name}\n")
}

// Every line that has arrived is handled before any more of a bulk list, so that a FIND overtakes
// the points that were sent before it.
fn Session.take_turn(edit self, edit connection: listener.Connection, tokens: config.Tokens) {
  @check_call(edit connection)
  if @stream.has_work() and not has_line_arrived(edit connection) {
    @serve_batch(edit connection, tokens)
  } else {
    while @stream.is_open() and not has_line_buffered(connection) {
      @stream.wait_for_input(edit connection)
    }

    @handle_line(edit connection, tokens)
  }
}

fn Session.check_call(self, edit connection: listener.Connection) {
  connection.write_timeout = none  // An expired call has no longer than anyone to read its error.
  @stream.check_expiry()
  connection.write_timeout = @stream.write_timeout()
}

// A batch may be in line behind many other lists, so the client's lines are handled meanwhile.
fn Session.serve_batch(edit self, edit connection: listener.Connection, tokens: config.Tokens) {
  // The rows that are sent were worked out from the call's own edition.
  claim before Stream.send_batch(_, _, batch) { stream.work_out returned batch }

  progress = @stream.progress()
  key = tasks.Notify.new()
  with Bell = bell.Chime() {
    (_, outcome) = tasks.all(
      () => {
        while wait_for_line(edit connection, key) {
          invariant @stream.extends(progress)

          @handle_line(edit connection, tokens)
          if not @stream.has_work() { return tasks.cancel_siblings() }  // The line was CANCEL.
          if not lanes.give_way() { return }
        }
      },
      () => {
        batch: Batch? = stream.work_out(progress) catch :aborted { none }
        Bell.ring(key)
        batch
      },
    )

    @check_call(edit connection)
    if @stream.has_work() {
      @stream.send_batch(edit connection, outcome else fail listener.EndReason.aborted)
    }
  }
}

// Returns false once the batch is ready, or the client has sent all that it's going to.
fn wait_for_line(edit connection: listener.Connection, key: tasks.Notify) -> Bool {
  while not Bell.has_rung() {
    if has_line_buffered(connection) { return true }
    _ = connection.wait_for_more_input_or(key, forever, () => Bell.has_rung()) catch :closed {
      return false
    }
  }

  false
}

const no_news = tasks.Notify.new()

// Takes in what the client has sent, without waiting for more.
fn has_line_arrived(edit connection: listener.Connection) -> Bool {
  if not has_line_buffered(connection) { _ = connection.wait_for(no_news, 0s, () => false) }
  has_line_buffered(connection)
}

// Whether reading a line would end without a wait, even if that's because it's too long.
fn has_line_buffered(connection: listener.Connection) -> Bool {
  connection.buffered().has('\n') or connection.buffered_size() >= max_line_size + "\r\n".size
}

// It only fails with a Rejection that ends the connection.
fn Session.handle_line(edit self, edit connection: listener.Connection, tokens: config.Tokens) {
  connection.mark_idle()  // A shutdown doesn't wait for a connection that is between requests.
  line = connection.read_line(max_line_size)
  @run(edit connection, protocol.parse_command(line), tokens) catch Rejection(reason) {
    if reason.ends_connection() { fail reason }
    send_error(edit connection, reason)
  }
}

fn Session.run(
  edit self,
  edit connection: listener.Connection,
  command: Command,
  tokens: config.Tokens,
) {
  match command {
    :find(query) => answer_find(edit connection, query)
    :bulk(line) => @stream.handle(edit connection, line)
    :status => connection.send(status_line())
    :auth(token) => {
      @staff = staff.sign_in(connection.socket, token, tokens)
      connection.send("OK\n")
    }
    :load => receiving.receive(edit connection, @staff else fail Rejection.denied, :load)
    :amend(edition) =>
      receiving.receive(edit connection, @staff else fail Rejection.denied, :amend(edition))
    :rename(rename) =>
      renaming.carry_out(edit connection, @staff else fail Rejection.denied, rename)
    :show(district) =>
      showing.send_district(edit connection, @staff else fail Rejection.denied, district)
    :audit => auditor.send_report(edit connection, @staff else fail Rejection.denied)
  }
}

// This and `quick_answer` return before their reply is sent. A client that doesn't read can make
// that take long, and mustn't keep an edition in memory meanwhile.
fn status_line() -> Text {
  saved = database.state()
  "STATUS {saved.edition} {saved.boundaries.size()}\n"
}

fn answer_find(edit connection: listener.Connection, query: Query) {
  // A single lookup never joins the bulk lists' line.
  claim before lanes.run(lane, _, _) { lane is not :bulk }

  // In either lane, the reply is the latest edition's answer to this query.
  claim before found_line(used, asked) {
    asked == query and any state.current() returned latest { identical(latest, some(used)) }
  }

  claim before listener.Connection.send(_, bytes) {
    any found_line(_, _) returned line { bytes == line.bytes }
  }

  if quick_answer(query) is some(line) { return connection.send(line) }

  connection.flush()
  connection.send(
    lanes.run(:slow_finds, () => state.current(), latest => found_line(latest, query))
  )
}

// It's none if the lookup would hold up the serving thread.
fn quick_answer(query: Query) -> Text? {
  edition = state.current() else fail Rejection.unloaded
  if edition.atlas.is_quick(query) { found_line(edition, query) } else { none }
}

fn found_line(edition: Edition, query: Query) -> Text {
  matches = edition.atlas.look_up(query) else return protocol.too_wide
  "FOUND {edition.number}{protocol.describe(matches)}\n"
}

// The listener calls this whenever a connection ends, unless handle_connection returned normally.
pub fn send_goodbye(socket: net.Conn, reason: listener.EndReason) {
  match reason {
    :full => _ = Net.write(socket, "ERR busy\n")
    :too_long => _ = Net.write(socket, "ERR too_long\n")
    :draining | :idle | :stopped(_) | :closed | :aborted => {}
  }
}
