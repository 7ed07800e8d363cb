// Handles one connection: it reads each line, carries it out, and sends the reply.
import net
import server/listener
import ./state { database }

const max_line_size = 512

pub const options: listener.Options = listener.Options {
  request_read_timeout: 30s,
  shutdown_timeout: 4s,
}

pub fn handle_connection(edit connection: listener.Connection) {
  loop {
    connection.mark_idle()  // A shutdown doesn't wait for a connection that is between requests.
    line = connection.read_line(max_line_size)

    // The client may be speaking another protocol, so its later lines mustn't run as commands.
    if line != "STATUS" { return connection.send("ERR unknown\n") }

    saved = database.state()
    connection.send("STATUS {saved.edition} {saved.boundaries.size()}\n")
  }
}

// The listener calls this whenever a connection ends, unless handle_connection returned normally.
pub fn send_goodbye(socket: net.Conn, reason: listener.EndReason) {
  match reason {
    :full => _ = Net.write(socket, "ERR busy\n")
    :too_long => _ = Net.write(socket, "ERR too_long\n")
    :draining | :idle | :stopped(_) | :closed | :aborted => {}
  }
}
