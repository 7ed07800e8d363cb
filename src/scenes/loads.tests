// Signing in, loading, and reading a district back.
import tasks
import server/scenarios { checkpoint, close, kill, power_loss, send_sigterm, set_disk_fault, start }
import ../main { with_server, with_token }
import ./client { last_words, load, send, token }
import ./maps { block, schools_and_shire, two_councils }

with scenarios

fn corners(from: Int, until: Int) -> Text {
  List.filled_by(until - from, i => " {from + i} {i % 2 - 1_000_000_000}").join("")
}

test "only staff may load" {
  with_server(() => {
    expect last_words("stranger", "LOAD\n{two_councils()}COMMIT") == "ERR denied"
    expect last_words("guesser", "AUTH guess\nLOAD\n{two_councils()}COMMIT") == "ERR denied"
    expect send("client", "STATUS") == "STATUS 0 0"

    expect load(two_councils()) == "LOADED 1 2"
    expect last_words("client", "LOAD\n{block("council all", 0)}COMMIT") == "ERR denied"
  })
}

// The replies are spelled out, so they can't depend on the token or on what an audit found.
test "a stranger learns nothing of the token or the audit" {
  secret = each("a-secret-of-one-server", "a-secret-that-another-has")
  overlap = each("", block("council rival", 50))
  with_token(secret, () => {
    expect last_words("early", "AUDIT") == "ERR denied"
    expect send("staff", "AUTH {secret}\nLOAD\n{two_councils()}{overlap}COMMIT")
      .starts_with("OK\nLOADED 1")

    for i, line in [
      "AUDIT",
      "LOAD",
      "AMEND 1",
      "RENAME council west east",
      "RENAME council rival new",
      "SHOW council west",
      "AUTH clerk",
      "AUTH a-secret-",
      "AUTH a-secret-of-one-serve",
      "AUTH a-secret-of-one-server-",
      "AUTH A-SECRET-OF-ONE-SERVER",
      "AUTH clerk:a-secret-of-one-server",
    ] {
      expect last_words("stranger-{i}", line) == "ERR denied"
    }
  })
}

test "a token is never logged, saved or sent back, even from a mistyped line" {
  with_server(() => {
    since = checkpoint()
    expect load(two_councils()) == "LOADED 1 2"
    expect load("AUTH {token}\n") == "ERR unknown 1"
    expect send("a", "AUTH {token} please") == "ERR bad"
    expect last_words("b", "auth {token}") == "ERR unknown"
    expect last_words("c", "AUTH {token}x") == "ERR denied"

    expect since.places_reached("clerk") == [:log]
    expect since.places_reached(token) == []
    expect not since.output().contains(token)
    expect scenarios.count_files_containing(token) == 0
  })
}

test "wrong guesses never sign in, and don't lock staff out" {
  with_server(() => {
    for i in 0..40 {
      expect last_words("guesser-{i}", "AUTH guess-{i}") == "ERR denied"
    }

    expect load(two_councils()) == "LOADED 1 2"
  })
}

test "a load replaces every boundary, and survives a power failure" {
  with_server(() => {
    expect load(two_councils()) == "LOADED 1 2"
    expect load(block("school one", 0)) == "LOADED 2 1"

    power_loss()
    start([])
    expect send("after", "STATUS") == "STATUS 2 1"
    expect send("after", "FIND 5 5 2027-01-09 0") == "FOUND 2 certain:school/one"
  })
}

test "holes, islands, added corners and dates all survive a restart" {
  with_server(() => {
    shire = """
      BOUNDARY council shire 2020-01-01 2030-01-01
      RING 0 0 90 0 90 90
      MORE 0 90
      RING 30 30 60 30 60 60 30 60
      RING 40 40 50 40 50 50 40 50
      RING 200 0 209 0 209 9 200 9

      """
    expect load(shire + block("office far", 900)) == "LOADED 1 2"

    stop = each(0..3)
    if stop == 1 { kill() }
    if stop == 2 { power_loss() }
    start([])
    for (query, districts) in [
      ("5 80 2027-01-09", " certain:council/shire"),   // It takes the corner from MORE.
      ("35 35 2027-01-09", ""),                        // the hole
      ("45 45 2027-01-09", " certain:council/shire"),  // the island in the hole
      ("205 5 2027-01-09", " certain:council/shire"),  // the island offshore
      ("5 80 2019-12-31", ""),
      ("5 80 2030-01-01", ""),
      ("905 5 2030-01-01", " certain:office/far"),
    ] {
      expect send("after", "FIND {query} 0") == "FOUND 1{districts}"
    }

    expect load(two_councils(), "after") == "LOADED 2 2"
  })
}

test "a load whose sync fails isn't confirmed, and the old boundaries are still served" {
  with_server(() => {
    expect load(block("school one", 0)) == "LOADED 1 1"
    set_disk_fault(:error)
    expect load(two_councils()) == "ERR unsure"
    expect send("client", "FIND 5 5 2027-01-09 0") == "FOUND 1 certain:school/one"
  })
}

test "a load that's faulty, dropped or not saved changes nothing" {
  with_server(() => {
    expect load(block("school one", 0)) == "LOADED 1 1"
    expect load("{two_councils()}RING 1 2\nSTATUS\n") == "ERR bad 5"
    expect load("{two_councils()}MORE{" 1".repeat(40_000)}\n") == "ERR too_long 5"
    expect load(two_councils() + two_councils()) == "ERR clash council/east"

    expect send("staff", "LOAD\n{two_councils().trim_end()}") == ""
    close("staff")

    set_disk_fault(:full)
    expect load(two_councils()) == "ERR unsaved"
    set_disk_fault(:ok)
    expect send("client", "STATUS") == "STATUS 1 1"
  })
}

test "a load that gives a boundary the same ring twice is refused, but two may share one" {
  with_server(() => {
    expect load(schools_and_shire()) == "LOADED 1 1002"
    expect load("{block("council west", 0)}RING 0 0 100 0 100 100 0 100\n")
      == "ERR repeated council/west"

    reordered = "RING 200 0 300 0 300 100\nRING 100 100 100 0 0 0\nMORE 0 100 100 100\n"
    expect load(block("council west", 0) + reordered) == "ERR repeated council/west"
    expect send("staff", "STATUS") == "STATUS 1 1002"

    hole = "RING 40 40 60 40 60 60 40 60\n"
    expect load("{block("council shire", 0)}{hole}BOUNDARY council town 2020-01-01 -\n{hole}")
      == "LOADED 2 2"
    expect send("client", "FIND 50 50 2027-01-09 5") == "FOUND 2 certain:council/town"
  })
}

test "a shutdown drops a load that hasn't all arrived, and doesn't wait for it" {
  with_server(() => {
    expect load(block("school one", 0)) == "LOADED 1 1"
    expect send("staff", "LOAD\n{two_councils().trim_end()}") == ""
    since = checkpoint()
    send_sigterm()
    expect since.exit_codes() == [0]
    expect checkpoint().at - since.at < 1000

    start([])
    expect send("after", "STATUS") == "STATUS 1 1"
  })
}

test "a server whose disk is full still starts, and answers lookups" {
  with_server(() => {
    expect load(two_councils()) == "LOADED 1 2"
    set_disk_fault(:full)
    start([])
    expect send("client", "FIND 5 5 2027-01-09 0") == "FOUND 1 certain:council/west"
  })
}

test "whatever fails, a load happens whole or not at all, and a confirmed one is kept" {
  with_server(() => {
    expect load(block("council all", 0)) == "LOADED 1 1"
    reply = simulate(() => send("staff", "LOAD\n{two_councils()}COMMIT"))

    answer = send("reader", "FIND 100 50 2027-01-09 1")
    was_saved = answer == "FOUND 2 possible:council/east possible:council/west"
    was_dropped = answer == "FOUND 1 possible:council/all"
    if reply == "LOADED 2 2" { expect was_saved }
    if reply == "ERR unsaved" { expect was_dropped }
    expect was_saved or was_dropped
  })
}

test "loads at the same time get different editions, and the later one is served" {
  with_server(() => {
    replies = simulate(only: [], () => {
      tasks.map_index(3, i => load(block("office o{i}", 0), "staff-{i}"))
    })

    expect replies.sorted() == ["LOADED 1 1", "LOADED 2 1", "LOADED 3 1"]

    last = replies.find("LOADED 3 1") else panic("it's in the list")
    expect send("reader", "FIND 5 5 2027-01-09 0") == "FOUND 3 certain:office/o{last}"
  })
}

test "staff read back one district, in date order and with its corners as they were sent" {
  with_server(() => {
    expect send("staff", "AUTH {token}\nSHOW council west") == "OK\nERR unloaded"

    late = "BOUNDARY council west 2020-01-01 -\nRING 9 9 9 9 -5 0 0 9\nRING 1 1 3 1 2 2\n"
    early = block("council west", 0, "2001-02-03 2010-01-01")
    others = block("council wes", 0) + block("council west2", 0) + block("school west", 0)
    expect load(late + others + early) == "LOADED 1 5"
    expect send("staff", "SHOW council west") == "SHOWN 1 5\n{early}{late.trim_end()}"
    for unknown in ["council a", "council wesa", "office west"] {
      expect send("staff", "SHOW {unknown}") == "SHOWN 1 0"
    }

    expect last_words("stranger", "SHOW council west") == "ERR denied"
  })
}

test "a ring is shown with 1,000 corners to a line, however it was sent" {
  with_server(() => {
    heading = "BOUNDARY office long 2020-01-01 -\n"
    sent = "RING{corners(0, 4)}\nMORE{corners(4, 2001)}\nRING{corners(0, 1000)}\n"
    expect load(heading + sent) == "LOADED 1 1"

    long_ring = "RING{corners(0, 1000)}\nMORE{corners(1000, 2000)}\nMORE{corners(2000, 2001)}\n"
    expect send("staff", "SHOW office long\nSTATUS")
      == "SHOWN 1 5\n{heading}{long_ring}RING{corners(0, 1000)}\nSTATUS 1 1"
  })
}
