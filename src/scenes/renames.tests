// Renames that are refused, that race, and that meet a failure.
import server/scenarios { power_loss, set_disk_fault, start, wait, write_bytes }
import ../main { with_full_lane, with_server }
import ./client { amend, listen, load, race, send, token }
import ./maps { block, in_west, narrower_east, two_councils, west_from_2030, wider_west }

with scenarios

test "a rename gets the first refusal that applies, and the connection stays open" {
  with_server(() => {
    too_long = "x".repeat(101)
    expect send("staff", "AUTH {token}\nRENAME office a {too_long}") == "OK\nERR bad"
    expect send("staff", "RENAME office a b") == "ERR unloaded"

    expect load(two_councils()) == "LOADED 1 2"
    expect send("staff", "RENAME council wets {too_long}") == "ERR bad"
    expect send("staff", "RENAME council wets east") == "ERR missing council/wets"

    in_latin_1 = concat(["RENAME council west C", [0xf4], "te\n"])
    expect write_bytes("staff", in_latin_1, 5s).bytes() == "ERR bad\n"
    expect send("staff", "RENAME council west {"ô".repeat(50)}") == "RENAMED 2 2"
  })
}

test "an amendment from before a rename can neither undo it nor overwrite the renamed district" {
  with_server(() => {
    expect load(two_councils()) == "LOADED 1 2"
    expect send("staff", "RENAME council west Quay") == "RENAMED 2 2"
    if each(false, true) { start([]) }

    for name in ["west", "Quay"] {
      expect amend(1, block("council {name}", 500), "colleague") == "ERR stale"
      expect amend(1, "DROP council {name} 2030-01-01 -\n", "colleague") == "ERR stale"
    }

    expect amend(1, narrower_east + block("school west", 0), "colleague") == "AMENDED 3 4"
    expect amend(2, block("council west", 500), "colleague") == "AMENDED 4 5"
  })
}

test "a rename is answered during the connection's own bulk call, which keeps the old name" {
  with_full_lane(:bulk, () => {
    expect load(two_councils()) == "LOADED 1 2"
    expect send("staff", "BULK\nCREDIT 1\n{in_west}END") == "READY 1 1024"
    expect send("staff", "RENAME council west Quay") == "RENAMED 2 2"

    wait(30s)
    expect listen("staff") == "ROW 1 certain:council/west\nDONE 1"
  })
}

test "a rename that isn't saved changes nothing, and makes nobody stale" {
  with_server(() => {
    expect load(two_councils()) == "LOADED 1 2"
    set_disk_fault(:full)
    expect send("staff", "RENAME council west Quay") == "ERR unsaved"
    expect send("staff", "RENAME council west east") == "ERR taken council/east"
    set_disk_fault(:ok)
    wait(30s)
    expect amend(1, west_from_2030) == "AMENDED 2 2"

    set_disk_fault(:error)
    expect send("staff", "RENAME council west Quay") == "ERR unsure"
    expect send("client", "FIND 50 50 2027-01-09 0") == "FOUND 2 certain:council/west"
    expect send("staff", "RENAME council west east") == "ERR taken council/east"
    expect send("staff", "RENAME council east Quay") == "ERR unsaved"
  })
}

test "whatever fails, a rename happens whole or not at all, and a confirmed one is kept" {
  with_server(() => {
    early = block("council west", 0, "2020-01-01 2027-04-01")
    expect load(early + wider_west) == "LOADED 1 2"
    reply = simulate(() => send("staff", "RENAME council west Quay"))

    finds = "FIND 50 50 2027-03-31 0\nFIND 50 50 2027-04-01 0"
    answers = send("reader", finds)
    was_saved = answers == "FOUND 2 certain:council/Quay\nFOUND 2 certain:council/Quay"
    was_dropped = answers == "FOUND 1 certain:council/west\nFOUND 1 certain:council/west"
    if reply == "RENAMED 2 2" { expect was_saved }
    if reply == "ERR unsaved" { expect was_dropped }
    expect was_saved or was_dropped

    power_loss()
    start([])
    if was_saved {
      expect send("after", finds) == answers
      expect amend(1, west_from_2030, "after") == "ERR stale"
    }
  })
}

test "a rename and an amendment that both want a name never both get it" {
  with_server(() => {
    expect load(two_councils()) == "LOADED 1 2"
    replies = race(["RENAME council west Quay", "AMEND 1\n{block("council Quay", 500)}"])
    expect replies == ["RENAMED 2 2", "ERR stale"]
      or replies == ["ERR taken council/Quay", "AMENDED 2 3"]
  })
}

test "a rename that races with a load is made to one whole map or the other" {
  with_server(() => {
    expect load(two_councils()) == "LOADED 1 2"
    replies = race(["RENAME council west Quay", "LOAD\n{block("council west", 500)}"])
    expect replies == ["RENAMED 2 2", "LOADED 3 1"] or replies == ["RENAMED 3 1", "LOADED 2 1"]

    name = if replies[1] == "LOADED 3 1" { "west" } else { "Quay" }
    expect send("client", "FIND 550 50 2027-01-09 0\nFIND 50 50 2027-01-09 0")
      == "FOUND 3 certain:council/{name}\nFOUND 3"
  })
}
