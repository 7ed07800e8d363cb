// Amendments that are refused, that race, and that meet a failure.
import server/scenarios { power_loss, set_disk_fault, start, wait }
import ../main { with_server }
import ./client { amend, load, race, send }
import ./maps { all_possible, block, narrower_east, two_councils, vale, west_from_2030, wider_west }

with scenarios

test "an amendment gets the first refusal that applies, and the connection stays open" {
  with_server(() => {
    twice = "{block("office a", 0)}RING 0 0 100 0 100 100 0 100\n"
    expect amend(9, "{twice}DROP office z 2020-01-01 -\n".repeat(2)) == "ERR clash office/a"
    expect amend(9, twice) == "ERR repeated office/a"
    expect amend(0, west_from_2030) == "ERR unloaded"

    expect load(two_councils()) == "LOADED 1 2"
    expect amend(1, "") == "ERR empty 1"
    expect load(west_from_2030) == "ERR unknown 1"

    all_gone = "DROP council west 2020-01-01 -\nDROP council east 2000-01-01 -\n"
    unknown = "DROP office z 2020-01-01 -\n"
    for edition in [-1, 0, 2] { expect amend(edition, all_gone + unknown) == "ERR stale" }

    expect amend(1, all_gone + unknown) == "ERR missing office/z"
    expect amend(1, wider_west + unknown) == "ERR missing office/z"
    expect amend(1, all_gone) == "ERR empty"
    expect send("staff", "STATUS") == "STATUS 1 2"
  })
}

test "clerks who amend different districts at the same moment all succeed" {
  with_server(() => {
    expect load(two_councils()) == "LOADED 1 2"
    replies = race(List.filled_by(4, i => "AMEND 1\n{block("office {i.zero_pad(3)}", i * 100)}"))
    expect replies.sorted() == ["AMENDED 2 3", "AMENDED 3 4", "AMENDED 4 5", "AMENDED 5 6"]
    expect send("client", "FIND 0 0 2027-01-09 999")
      == "FOUND 5 possible:council/east possible:council/west{all_possible(4)}"
  })
}

test "of clerks who amend one district at the same moment, only one succeeds" {
  with_server(() => {
    expect load(two_councils()) == "LOADED 1 2"
    orders = List.filled_by(3, i => block("office a", i, "{2020 + i}-01-01 {2021 + i}-01-01"))
    replies = race(orders.map(lines => "AMEND 1\n{lines}"))
    expect replies.sorted() == ["AMENDED 2 3", "ERR stale", "ERR stale"]

    winner = replies.find("AMENDED 2 3") else panic("it's in the list")
    expect send("staff", "SHOW office a") == "SHOWN 2 2\n{orders[winner].trim_end()}"
  })
}

test "two amendments at the same moment can't empty the map between them" {
  with_server(() => {
    expect load(two_councils()) == "LOADED 1 2"
    replies = race(["east", "west"].map(name => "AMEND 1\nDROP council {name} 2020-01-01 -\n"))
    expect replies.sorted() == ["AMENDED 2 1", "ERR empty"]
  })
}

test "an amendment that races with a load never lands on top of it" {
  with_server(() => {
    expect load(two_councils()) == "LOADED 1 2"
    replies = race(["AMEND 1\n{block("office a", 0)}", "LOAD\n{vale}"])
    expect replies == ["AMENDED 2 3", "LOADED 3 1"] or replies == ["ERR stale", "LOADED 2 1"]
    expect send("client", "FIND 5 5 2027-01-09 0").words().list()[2..] == ["certain:school/vale"]
  })
}

test "an amendment that isn't saved changes nothing, and makes nobody stale" {
  with_server(() => {
    expect load(two_councils()) == "LOADED 1 2"
    set_disk_fault(:full)
    expect amend(1, west_from_2030) == "ERR unsaved"
    set_disk_fault(:ok)
    wait(30s)
    expect amend(1, wider_west + narrower_east) == "AMENDED 2 4"

    set_disk_fault(:error)
    expect amend(2, west_from_2030) == "ERR unsure"
    expect send("client", "FIND 110 50 2030-01-01 0") == "FOUND 2 certain:council/west"
    expect amend(2, vale, "colleague") == "ERR unsaved"
  })
}

test "whatever fails, an amendment happens whole or not at all, and a confirmed one is kept" {
  with_server(() => {
    expect load(two_councils()) == "LOADED 1 2"
    reply = simulate(() => send("staff", "AMEND 1\n{wider_west}{narrower_east}COMMIT"))

    answers = send("reader", "FIND 110 50 2027-04-01 0\nFIND 110 50 2027-03-31 0")
    was_saved = answers == "FOUND 2 certain:council/west\nFOUND 2 certain:council/east"
    was_dropped = answers == "FOUND 1 certain:council/east\nFOUND 1 certain:council/east"
    if reply == "AMENDED 2 4" { expect was_saved }
    if reply == "ERR unsaved" { expect was_dropped }
    expect was_saved or was_dropped

    power_loss()
    start([])
    if was_saved { expect amend(1, west_from_2030, "after") == "ERR stale" }
  })
}
