// Lines, their limits, and when a connection is closed.
import server/scenarios { checkpoint, send_sigterm, write_bytes }
import ../main { with_server }
import ./client { last_words, load, send }
import ./maps { in_west, two_councils }

with scenarios

// The line, with spaces after its first word to bring it to this size.
fn padded(line: Str, size: Int) -> Text {
  (first, rest) = line.cut(' ')
  "{first}{" ".repeat(size - line.size)} {rest else ""}"
}

test "a new server has no boundaries" {
  with_server(() => { expect send("client", "STATUS") == "STATUS 0 0" })
}

test "a line that isn't a command closes the connection, and the lines after it aren't run" {
  with_server(() => {
    expect last_words("stranger", "HELLO\nSTATUS") == "ERR unknown"
    expect last_words("rambler", "x".repeat(600)) == "ERR too_long"
  })
}

test "a command may have 512 bytes, and no more" {
  with_server(() => {
    expect load(two_councils()) == "LOADED 1 2"
    find = "FIND 5 5 2027-01-09 0"
    ending = each("", "\r")
    expect send("client", padded(find, 512) + ending) == "FOUND 1 certain:council/west"
    expect last_words("client", padded(find, 513) + ending) == "ERR too_long"
  })
}

test "a load's line may have 64 KB, and no more" {
  with_server(() => {
    expect load("{two_councils()}{padded("MORE 100 50", 65_536)}\n") == "LOADED 1 2"
    expect load("{two_councils()}{padded("MORE 100 50", 65_537)}\n") == "ERR too_long 5"
  })
}

test "a connection is closed after a minute of silence" {
  with_server(() => {
    expect send("client", "STATUS") == "STATUS 0 0"
    expect not write_bytes("client", "", 59s).is_closed()
    expect write_bytes("client", "", 2s).is_closed()
  })
}

test "a line has 30 seconds to arrive, however it's drawn out" {
  with_server(() => {
    if each(false, true) {
      expect load(two_councils()) == "LOADED 1 2"
      expect send("client", each("BULK", "BULK\n{in_west}END")) == "READY 1 1024"
    }

    expect not write_bytes("client", "STA", 20s).is_closed()
    expect not write_bytes("client", "T", 9s).is_closed()
    expect write_bytes("client", "U", 2s).is_closed()
  })
}

test "a shutdown doesn't wait for an idle client" {
  with_server(() => {
    expect send("client", "STATUS") == "STATUS 0 0"
    since = checkpoint()
    send_sigterm()
    expect since.exit_codes() == [0]
    expect checkpoint().at - since.at < 1000
  })
}
