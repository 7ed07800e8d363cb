// Handles one connection: it reads each line, carries it out, and sends the reply.
import net
import server/config
import server/listener
import ./loading
import ./protocol { Command, Rejection }
import ./staff { Staff }
import ./state { database }

const max_line_size = 512

pub const options: listener.Options = listener.Options {
  request_read_timeout: 30s,
  shutdown_timeout: 4s,
}

type Session { staff: Staff? = none }

pub fn handle_connection(edit connection: listener.Connection, tokens: config.Tokens) {
  var session = Session {}
  loop {
    connection.mark_idle()  // A shutdown doesn't wait for a connection that is between requests.
    line = connection.read_line(max_line_size)
    session.run(edit connection, protocol.parse_command(line), tokens) catch Rejection(reason) {
      connection.send("ERR {reason.name}\n")

      // The client may be speaking another protocol, or guessing at tokens.
      if reason is :unknown | :denied { return }
    }
  }
}

fn Session.run(
  edit self,
  edit connection: listener.Connection,
  command: Command,
  tokens: config.Tokens,
) {
  match command {
    :find(query) => {
      edition = state.current() else fail Rejection.unloaded
      connection.send("FOUND {edition.number}{protocol.describe(edition.atlas.look_up(query))}\n")
    }
    :status => {
      saved = database.state()
      connection.send("STATUS {saved.edition} {saved.boundaries.size()}\n")
    }
    :auth(token) => {
      @staff = staff.sign_in(connection.socket, token, tokens)
      connection.send("OK\n")
    }
    :load => loading.receive(edit connection, @staff else fail Rejection.denied)
  }
}

// The listener calls this whenever a connection ends, unless handle_connection returned normally.
pub fn send_goodbye(socket: net.Conn, reason: listener.EndReason) {
  match reason {
    :full => _ = Net.write(socket, "ERR busy\n")
    :too_long => _ = Net.write(socket, "ERR too_long\n")
    :draining | :idle | :stopped(_) | :closed | :aborted => {}
  }
}
