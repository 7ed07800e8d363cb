// Credit, the edition that a call keeps, and how a call ends.
import tasks
import server/scenarios { checkpoint, send_sigterm, wait, write_bytes, write_bytes_until }
import ../main { with_server }
import ./client { last_words, load, send }
import ./maps { all_possible, block, in_east, in_west, row_of_offices, two_councils }

with scenarios

test "rows wait for credit, and each gives the client credit for another point" {
  with_server(() => {
    expect send("client", "BULK") == "ERR unloaded"
    expect load(two_councils()) == "LOADED 1 2"

    expect send("client", "BULK\n{in_west}POINT nowhere\n{in_east}CREDIT 0") == "READY 1 1024"
    expect send("client", "CREDIT 2") == "ROW 1 certain:council/west\nROW 2 ERR bad\nCREDIT 2"
    expect send("client", "POINT 900 0 2027-01-09 0\nEND") == ""
    expect send("client", "CREDIT 5") == "ROW 3 certain:council/east\nROW 4\nDONE 4"

    // Neither spare credit nor late credit carries over to the next call.
    expect send("client", "CREDIT 5\nCANCEL\nBULK\n{in_west}END") == "READY 1 1024"
    expect send("client", "CANCEL\nBULK\nEND") == "CANCELED 0\nREADY 1 1024\nDONE 0"
  })
}

test "a point that's written in Latin-1 spoils only its own row" {
  with_server(() => {
    expect load(two_councils()) == "LOADED 1 2"
    degrees = concat(["POINT 50", [0xb0], " 50 2027-01-09 0\n"])
    lines = concat(["BULK\nCREDIT 3\n{in_west}", degrees, "{in_east}END\n"])
    expect write_bytes("client", lines, 5s).bytes().utf8_lossy()
      == "READY 1 1024\nROW 1 certain:council/west\nROW 2 ERR bad\nROW 3 certain:council/east\nDONE 3\n"
  })
}

test "a canceled call says how many rows were sent, and sends no more" {
  with_server(() => {
    expect load(two_councils()) == "LOADED 1 2"
    expect send("client", "BULK\n{in_west.repeat(5)}CREDIT 2")
      == "READY 1 1024\nROW 1 certain:council/west\nROW 2 certain:council/west\nCREDIT 2"

    // This credit is never used, so it isn't counted.
    expect send("client", "CREDIT 9\nCANCEL") == "CANCELED 2"
    expect send("client", "CREDIT 9\nCANCEL\nBULK\nCREDIT 1\n{in_east}END")
      == "READY 1 1024\nROW 1 certain:council/east\nDONE 1"
  })
}

test "a client gets back one point of credit for each row, over several batches" {
  with_server(() => {
    expect load(two_councils()) == "LOADED 1 2"
    expect send("client", "BULK\n{in_west.repeat(1024)}CREDIT 0") == "READY 1 1024"
    credits = send("client", "CREDIT 600").lines().filter(line => not line.starts_with("ROW"))
    expect credits == ["CREDIT 256", "CREDIT 256", "CREDIT 88"]

    expect send("client", "{in_west.repeat(600)}STATUS") == "STATUS 1 2"
    expect last_words("client", in_west.trim_end()) == "ERR overrun"
  })
}

test "a single lookup overtakes a bulk list, on its own connection too" {
  with_server(() => {
    expect load(two_councils()) == "LOADED 1 2"
    lines = "BULK\nCREDIT 1024\n{in_west.repeat(1024)}END\nFIND 150 50 2027-01-09 0"
    replies = send("client", lines).lines()
    expect replies[..2] == ["READY 1 1024", "FOUND 1 certain:council/east"]
    expect replies[2..].filter(line => not line.starts_with("CREDIT")).join("\n")
      == "{List.filled_by(1024, i => "ROW {i + 1} certain:council/west\n").join("")}DONE 1024"
  })
}

test "a bulk call keeps its boundaries while others are loaded" {
  with_server(() => {
    expect load(two_councils()) == "LOADED 1 2"
    expect send("client", "BULK\nCREDIT 9\n{in_west.trim_end()}")
      == "READY 1 1024\nROW 1 certain:council/west\nCREDIT 1"

    expect load(block("council merged", 0)) == "LOADED 2 1"
    expect send("client", "FIND 50 50 2027-01-09 0") == "FOUND 2 certain:council/merged"
    expect send("client", "{in_west}END") == "ROW 2 certain:council/west\nDONE 2"
    expect send("client", "BULK\nCREDIT 1\n{in_west}END")
      == "READY 2 1024\nROW 1 certain:council/merged\nDONE 1"
  })
}

test "bulk calls that race with a load each use the edition that they name" {
  with_server(() => {
    expect load(block("council c1", 0)) == "LOADED 1 1"
    replies = simulate(only: [], () => tasks.map_index(4, i => {
      if i == 0 { return send("staff", "LOAD\n{block("council c2", 0)}COMMIT") }
      opening = send("client-{i}", "BULK\n{in_west}{in_west}END\nCREDIT 1")
      "{opening}\n{send("client-{i}", "CREDIT 1")}"
    }))

    expect replies[0] == "LOADED 2 1"
    whole_calls = [1, 2].map(n => {
      "READY {n} 1024\nROW 1 certain:council/c{n}\nROW 2 certain:council/c{n}\nDONE 2"
    })

    for reply in replies[1..] { expect whole_calls.has(reply) }
  })
}

test "a client that's out of step is disconnected" {
  with_server(() => {
    expect load(two_councils()) == "LOADED 1 2"
    expect last_words("a", "BULK\n{in_west.repeat(1025)}END") == "READY 1 1024\nERR overrun"
    expect last_words("b", "{in_west}END") == "ERR order"
    expect last_words("c", "BULK\nBULK") == "READY 1 1024\nERR order"
    expect last_words("d", "BULK\n{in_west}END\n{in_west}END") == "READY 1 1024\nERR order"
    expect last_words("twice", "BULK\n{in_west}END\nEND") == "READY 1 1024\nERR order"
    expect last_words("early", "END") == "ERR order"
    expect last_words("e", "BULK\nCREDIT -1") == "READY 1 1024\nERR unknown"
    expect last_words("f", "BULK\nCREDIT {1 << 56}\nCREDIT 1") == "READY 1 1024\nERR overrun"
  })
}

test "a caller who holds back credit keeps its list, while a silent connection is closed" {
  with_server(() => {
    expect load(block("council w", 0)) == "LOADED 1 1"
    expect send("pauser", "BULK\n{in_west}END") == "READY 1 1024"
    expect write_bytes("silent", "", 90s).is_closed()
    wait(30s)
    expect send("pauser", "CREDIT 1") == "ROW 1 certain:council/w\nDONE 1"
  })
}

test "silence ends a call after its hour if a point waits for credit, and else after a minute" {
  with_server(() => {
    expect load(two_councils()) == "LOADED 1 2"
    (points, credit, has_ended) = (each(0..3), each(0..3), each(false, true))
    opened = checkpoint().at
    expect send("client", "BULK") == "READY 1 1024"
    wait(40s)
    _ = send(
      "client",
      "{in_west.repeat(points)}{if has_ended { "END\n" } else { "" }}CREDIT {credit}",
    )

    silent_since = checkpoint().at
    reply = write_bytes_until("client", "", 2h, it => it.is_closed())
    expect reply.is_closed()
    if points > credit {
      expect reply.bytes() == "ERR expired\n" and (checkpoint().at - opened) / 1000 == 3600
    } else {
      expect reply.bytes() == "" and 54_000 < checkpoint().at - silent_since < 61_000
    }
  })
}

// The rows that it has credit for are more than the network holds, so the server is stuck on them.
test "a caller with a point that waits for credit may pause its reading too" {
  with_server(() => {
    expect load(row_of_offices(300)) == "LOADED 1 300"
    expect send("client", "BULK\n{"POINT 0 0 2027-01-09 30000\n".repeat(100)}END") == "READY 1 1024"
    _ = write_bytes("client", "CREDIT 99\n", 0s)
    wait(59m)
    expect send("client", "CREDIT 1").ends_with("ROW 100{all_possible(300)}\nDONE 100")
  })
}

test "a bulk call can't hold its edition for more than an hour" {
  with_server(() => {
    expect load(two_councils()) == "LOADED 1 2"
    expect send("client", "BULK") == "READY 1 1024"
    for _ in 0..65 {
      wait(55s)
      expect send("client", "STATUS") == "STATUS 1 2"
    }

    wait(55s)
    expect last_words("client", "STATUS") == "STATUS 1 2\nERR expired"
  })
}

test "a shutdown doesn't wait for an open call" {
  with_server(() => {
    expect load(two_councils()) == "LOADED 1 2"
    expect send("client", each("BULK", "BULK\n{in_west}END")) == "READY 1 1024"
    since = checkpoint()
    send_sigterm()
    expect since.exit_codes() == [0]
    expect checkpoint().at - since.at < 1000
  })
}
