// Who waits, and who goes on, while slow lookups fill a lane.
import random
import server/scenarios { wait, write_bytes }
import ../main { with_full_lane }
import ./client { listen, load, send }
import ./maps { all_possible, block, in_east, in_west, row_of_offices, two_councils }

with scenarios

// A client's bulk call while no batch can be worked out.
data HeldCall { points: Int = 0, credit: Int = 0, has_ended: Bool = false }

// A line that the client may send next, and its reply.
fn next_move(edit call: HeldCall?, edit rng: random.Rng) -> (Text, Text) {
  edit open = call else {
    call = HeldCall {}
    return ("BULK", "READY 1 1024\n")
  }

  match rng.below(10) {
    0 => ("STATUS", "STATUS 1 300\n")
    1 => ("FIND nowhere", "ERR bad\n")
    2 => ("FIND 0 0 2027-01-09 30000", "FOUND 1{all_possible(300)}\n")
    3 => {
      call = none
      ("CANCEL", "CANCELED 0\n")
    }
    4 if open.points > 0 and not open.has_ended => {
      open.has_ended = true
      ("END", "")
    }
    5..=7 if not open.has_ended => {
      open.points += 1
      ("POINT {open.points * 100} 50 2027-01-09 0", "")
    }
    else => {
      open.credit += 1
      ("CREDIT 1", "")
    }
  }
}

// The lines for an office with this many corners, which zigzag between two places.
fn zigzag(name: Str, count: Size, from: (Int, Int), to: (Int, Int)) -> Text {
  pair = " {from.0} {from.1} {to.0} {to.1}"
  "BOUNDARY office {name} 2020-01-01 -\nRING{pair.repeat(2)}\n"
    + "MORE{pair.repeat(50)}\n".repeat(count / 100)
}

test "no single lookup waits for the bulk lists' lane, however wide its circle" {
  with_full_lane(:bulk, () => {
    expect load(row_of_offices(300)) == "LOADED 1 300"
    expect send("lister", "BULK\nCREDIT 1\n{in_west}END") == "READY 1 1024"
    expect send("narrow", "FIND 50 50 2027-01-09 0") == "FOUND 1 certain:office/000"
    expect send("wide", "FIND 0 0 2027-01-09 30000") == "FOUND 1{all_possible(300)}"
    expect listen("lister") == ""

    wait(30s)
    expect listen("lister") == "ROW 1 certain:office/000\nDONE 1"
  })
}

test "a single lookup doesn't wait while its own connection's batch is in line" {
  with_full_lane(:bulk, () => {
    expect load(two_councils()) == "LOADED 1 2"
    expect send("client", "BULK\nCREDIT 1\n{in_west}END") == "READY 1 1024"
    expect send("client", "FIND 150 50 2027-01-09 0") == "FOUND 1 certain:council/east"

    wait(30s)
    expect listen("client") == "ROW 1 certain:council/west\nDONE 1"
  })
}

test "a client isn't timed out while it waits for its batch" {
  with_full_lane(:bulk, 200s, () => {
    expect load(two_councils()) == "LOADED 1 2"
    expect send("silent", "BULK\nCREDIT 9\n{in_west.trim_end()}") == "READY 1 1024"

    // Each of this one's writes ends partway through a line, and none gets a reply.
    expect write_bytes("steady", "BULK\nCREDIT 1\n{in_west}CRED", 1s).bytes() == "READY 1 1024\n"
    for _ in 0..9 {
      expect not write_bytes("steady", "IT 0\nCRED", 20s).is_closed()
    }

    expect send("steady", "IT 0\nEND") == ""
    wait(30s)
    expect listen("steady") == "ROW 1 certain:council/west\nDONE 1"
    expect listen("silent") == "ROW 1 certain:council/west\nCREDIT 1"
    expect send("silent", "{in_east}END") == "ROW 2 certain:council/east\nDONE 2"
  })
}

test "part of a line doesn't hold up a batch, and an endless one isn't kept" {
  with_full_lane(:bulk, 10s, () => {
    expect load(two_councils()) == "LOADED 1 2"
    for name in ["halting", "rambler"] {
      expect send(name, "BULK\nCREDIT 1\n{in_west}END") == "READY 1 1024"
    }

    expect write_bytes("rambler", "x".repeat(600), 1s).bytes() == "ERR too_long\n"
    expect write_bytes("halting", "STA", 20s).bytes() == "ROW 1 certain:council/west\nDONE 1\n"
    expect send("halting", "TUS") == "STATUS 1 2"
  })
}

test "whatever a connection has sent, only its rows wait for the bulk lists' lane" (seed: u16) {
  set_time_limit(120s)
  with_full_lane(:bulk, () => {
    expect load(row_of_offices(300)) == "LOADED 1 300"
    var rng = random.new(seed), call: HeldCall? = none
    for _ in 0..20 {
      (line, reply) = next_move(edit call, edit rng)
      expect send("client", "{line}\nFIND 50 50 2027-01-09 0")
        == "{reply}FOUND 1 certain:office/000"
    }

    // Once the lane is free, the open call gets its rows, and a canceled one gets none.
    wait(30s)
    last = call else HeldCall {}
    count = min(last.points, last.credit)
    rows = List.filled_by(count, i => "ROW {i + 1} certain:office/{(i + 1).zero_pad(3)}")
    ending: List<Text> = if last.has_ended and count == last.points { ["DONE {count}"] } else { [] }
    expect listen("client").lines().filter(line => not line.starts_with("CREDIT")).join("\n")
      == (rows + ending).join("\n")
  })
}

test "a wide circle holds up neither an ordinary lookup nor a bulk list" {
  with_full_lane(:slow_finds, () => {
    expect load(row_of_offices(300)) == "LOADED 1 300"
    expect send("wide", "STATUS\nFIND 0 0 2027-01-09 30000") == "STATUS 1 300"
    expect send("narrow", "FIND 50 50 2027-01-09 0") == "FOUND 1 certain:office/000"
    expect send("lister", "BULK\nCREDIT 1\n{in_west}END")
      == "READY 1 1024\nROW 1 certain:office/000\nDONE 1"

    wait(30s)
    expect listen("wide") == "FOUND 1{all_possible(300)}"
  })
}

// Work takes no time in a scene, but a lookup that waits for a lane isn't on the serving thread.
test "a lookup that takes tens of thousands of edges is never worked out on the serving thread" {
  set_time_limit(120s)
  with_full_lane(:slow_finds, () => {
    (from, to, radius) = each(
      ((-9, 0), (9, 0), 0),       // It's on these edges.
      ((-9, -9), (900, 9), 0),    // They're to its east.
      ((-9, -9), (900, 9), 3),    // They're to its east, and its circle misses them.
      ((-90, 1), (90, 900), 50),  // Its circle meets only their rectangles.
    )

    count = each(1, 10, 200)
    offices = List.filled_by(count, i => zigzag("z{i}", 40_000 / count, from, to)).join("")
    expect load(offices + block("council far", 5000)) == "LOADED 1 {count + 1}"
    expect send("costly", "FIND 0 0 2027-01-09 {radius}") == ""
    expect send("ordinary", "FIND 5050 50 2027-01-09 9") == "FOUND 1 certain:council/far"
    expect send("early", "FIND 0 0 2019-01-09 {radius}") == "FOUND 1"

    wait(30s)
    expect listen("costly") == "FOUND 1"
  })
}

test "a lookup that waits for its lane keeps no edition, and is answered from the latest" {
  with_full_lane(:slow_finds, () => {
    expect load(row_of_offices(300)) == "LOADED 1 300"
    expect send("wide", "FIND 0 0 2027-01-09 30000") == ""
    expect load(row_of_offices(2)) == "LOADED 2 2"

    wait(30s)
    expect listen("wide") == "FOUND 2{all_possible(2)}"
  })
}
