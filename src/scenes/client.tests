// What a client does in a scene.
import tasks
import server/scenarios { write_bytes }

pub const token = "a-token-made-up-for-tests"

// Sends lines on the named connection, which stays open, and returns the lines that come back.
pub fn send(connection: Str, lines: Str) -> Text {
  write_bytes(connection, "{lines}\n", 5s).bytes().utf8_lossy().trim_end()
}

// Returns the lines that have come on the named connection since it was last used.
pub fn listen(connection: Str) -> Text {
  write_bytes(connection, "", 5s).bytes().utf8_lossy().trim_end()
}

// Sends lines on a new connection, and expects the server to reply and then close it.
pub fn last_words(connection: Str, lines: Str) -> Text {
  reply = write_bytes(connection, "{lines}\n", 5s)
  expect reply.is_closed()
  reply.bytes().utf8_lossy().trim_end()
}

// Signs in, sends a load, and returns the reply to it.
pub fn load(lines: Str, connection: Str = "staff") -> Text {
  _ = send(connection, "AUTH {token}")
  send(connection, "LOAD\n{lines}COMMIT")
}

// Signs in, sends an amendment, and returns the reply to it.
pub fn amend(worked_from: Int, lines: Str, connection: Str = "staff") -> Text {
  _ = send(connection, "AUTH {token}")
  send(connection, "AMEND {worked_from}\n{lines}COMMIT")
}

// Sends each request on a staff connection of its own, all at the same moment. It adds the COMMIT
// of a load or an amendment.
pub fn race(requests: [Text]) -> List<Text> {
  for i in 0..requests.size { expect send("clerk-{i}", "AUTH {token}") == "OK" }

  simulate(only: [], () => tasks.map_index(requests.size, i => {
    send("clerk-{i}", requests[i] + if requests[i].starts_with("RENAME") { "" } else { "COMMIT" })
  }))
}
