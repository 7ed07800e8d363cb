// These tests run the real main on a simulated network, disk and clock.
import tasks
import server/scenarios {
  checkpoint, close, power_loss, send_sigterm, set_disk_fault, start, write_bytes,
}

with scenarios

const token = "a-token-made-up-for-tests"

fn with_server(scenario: fn()) {
  scenarios.run(main, settings: ["--listen", "127.0.0.1:8090", "TOKENS=clerk:{token}"], scenario)
}

// Sends lines on the named connection, which stays open, and returns the lines that come back.
fn send(connection: Str, lines: Str) -> Text {
  write_bytes(connection, "{lines}\n", 5s).bytes().utf8_lossy().trim_end()
}

// Sends lines on a new connection, and expects the server to reply and then close it.
fn last_words(connection: Str, lines: Str) -> Text {
  reply = write_bytes(connection, "{lines}\n", 5s)
  expect reply.is_closed()
  reply.bytes().utf8_lossy().trim_end()
}

// The lines for a district that's 100 wide and 100 high, and whose southwest corner is (west, 0).
fn block(district: Str, west: Int, dates: Str = "2020-01-01 -") -> Text {
  "BOUNDARY {district} {dates}\nRING {west} 0 {west + 100} 0 {west + 100} 100 {west} 100\n"
}

fn two_councils() -> Text { block("council west", 0) + block("council east", 100) }

// Signs in, sends a load, and returns the reply to it.
fn load(lines: Str, connection: Str = "staff") -> Text {
  _ = send(connection, "AUTH {token}")
  send(connection, "LOAD\n{lines}COMMIT")
}

// ## Connections

test "a new server has no boundaries" {
  with_server(() => { expect send("client", "STATUS") == "STATUS 0 0" })
}

test "a line that isn't a command closes the connection, and the lines after it aren't run" {
  with_server(() => {
    expect last_words("stranger", "HELLO\nSTATUS") == "ERR unknown"
    expect last_words("rambler", "x".repeat(600)) == "ERR too_long"
  })
}

test "a shutdown doesn't wait for an idle client" {
  with_server(() => {
    expect send("client", "STATUS") == "STATUS 0 0"
    since = checkpoint()
    send_sigterm()
    expect since.exit_codes() == [0]
    expect checkpoint().at - since.at < 1000
  })
}

// ## Loads

test "only staff may load" {
  with_server(() => {
    expect last_words("stranger", "LOAD\n{two_councils()}COMMIT") == "ERR denied"
    expect last_words("guesser", "AUTH guess\nLOAD\n{two_councils()}COMMIT") == "ERR denied"
    expect send("client", "STATUS") == "STATUS 0 0"

    expect load(two_councils()) == "LOADED 1 2"
    expect last_words("client", "LOAD\n{block("council all", 0)}COMMIT") == "ERR denied"
  })
}

test "a load replaces every boundary, and survives a power failure" {
  with_server(() => {
    expect load(two_councils()) == "LOADED 1 2"
    expect load(block("school one", 0)) == "LOADED 2 1"

    power_loss()
    start([])
    expect send("after", "STATUS") == "STATUS 2 1"
  })
}

test "a load that's faulty, dropped or not saved changes nothing" {
  with_server(() => {
    expect load(block("school one", 0)) == "LOADED 1 1"
    expect load("{two_councils()}RING 1 2\nSTATUS\n") == "ERR bad 5"
    expect load("{two_councils()}MORE{" 1".repeat(40_000)}\n") == "ERR too_long 5"
    expect load(two_councils() + two_councils()) == "ERR clash council/east"

    expect send("staff", "LOAD\n{two_councils().trim_end()}") == ""
    close("staff")

    set_disk_fault(:full)
    expect load(two_councils()) == "ERR unsaved"
    set_disk_fault(:ok)
    expect send("client", "STATUS") == "STATUS 1 1"
  })
}
