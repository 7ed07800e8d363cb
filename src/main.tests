// These tests run the real main on a simulated network, disk and clock.
import server/scenarios { checkpoint, send_sigterm, write_bytes }

with scenarios

fn with_server(scenario: fn()) {
  scenarios.run(main, settings: ["--listen", "127.0.0.1:8090"], scenario)
}

// Sends lines on the named connection, which stays open, and returns the lines that come back.
fn send(connection: Str, lines: Str) -> Text {
  write_bytes(connection, "{lines}\n", 5s).bytes().utf8_lossy().trim_end()
}

// Sends lines on a new connection, and expects the server to reply and then close it.
fn last_words(connection: Str, lines: Str) -> Text {
  reply = write_bytes(connection, "{lines}\n", 5s)
  expect reply.is_closed()
  reply.bytes().utf8_lossy().trim_end()
}

// ## Connections

test "a new server has no boundaries" {
  with_server(() => { expect send("client", "STATUS") == "STATUS 0 0" })
}

test "a line that isn't a command closes the connection, and the lines after it aren't run" {
  with_server(() => {
    expect last_words("stranger", "HELLO\nSTATUS") == "ERR unknown"
    expect last_words("rambler", "x".repeat(600)) == "ERR too_long"
  })
}

test "a shutdown doesn't wait for an idle client" {
  with_server(() => {
    expect send("client", "STATUS") == "STATUS 0 0"
    since = checkpoint()
    send_sigterm()
    expect since.exit_codes() == [0]
    expect checkpoint().at - since.at < 1000
  })
}
