// Long scenes, in which each step goes on from the map that the one before it left.
import tasks
import server/scenarios { kill, start, write_bytes }
import ../main { with_server }
import ./client { amend, last_words, load, race, send, token }
import ./maps { block, narrower_east, two_councils, vale, west_from_2030, wider_west }

with scenarios

// ## Amendments

// Whether it names the pair and the date, and a point with x in this range and y from 0 to 99.
fn is_overlap(reply: Str, pair: Str, first_x: Int, last_x: Int, date: Str) -> Bool {
  ["ERR", "overlap", first, second, x, y, day] = reply.words().list() else return false
  "{first} {second}" == pair
    and day == date
    and x.to_int() is some(column)
    and y.to_int() is some(row)
    and first_x <= column <= last_x
    and 0 <= row <= 99
}

fn rival_offices() -> List<Text> {
  [block("office a", 0), block("office b", 50, "2020-01-01 2025-01-01")]
}

fn move_a_border() {
  reply = amend(1, wider_west)
  expect is_overlap(reply, "council/east council/west", 100, 119, "2027-04-01")
  expect send("staff", "STATUS") == "STATUS 1 3"
  expect last_words("stranger", "AMEND 1") == "ERR denied"
  expect last_words("another", "SHOW council west") == "ERR denied"

  expect send("lister", "BULK") == "READY 1 1024"
  expect amend(1, wider_west + narrower_east) == "AMENDED 2 5"
  expect send("client", "FIND 110 50 2027-04-01 0")
    == "FOUND 2 certain:council/west certain:school/vale"
  expect send("client", "FIND 110 50 2027-03-31 0")
    == "FOUND 2 certain:council/east certain:school/vale"
  expect send("lister", "CREDIT 1\nPOINT 110 50 2027-04-01 0\nEND")
    == "ROW 1 certain:council/east certain:school/vale\nDONE 1"
  expect send("staff", "SHOW council west")
    == "SHOWN 2 4\n{block("council west", 0, "2020-01-01 2027-04-01")}{wider_west.trim_end()}"
}

fn drop_some_dates() {
  expect amend(1, "DROP school vale 2028-01-01 2029-01-01\n") == "AMENDED 3 6"
  expect send("client", "FIND 50 50 2028-12-31 0") == "FOUND 3 certain:council/west"
  expect send("client", "FIND 50 50 2029-01-01 0")
    == "FOUND 3 certain:council/west certain:school/vale"

  expect amend(3, "DROP council wets 2030-01-01 -\n") == "ERR missing council/wets"
  expect amend(3, "{west_from_2030}DROP council west 2031-01-01 2032-01-01\n")
    == "ERR clash council/west"
  expect amend(3, "{west_from_2030}RING 0 0 9 0 9 9\n") == "ERR order 2"
  expect send("staff", "STATUS") == "STATUS 3 6"
}

fn stay_stale_through_a_restart() {
  expect amend(3, "DROP school vale 2020-01-01 -\n") == "AMENDED 4 4"
  start([])
  expect send("after", "AUTH {token}\nSHOW school vale") == "OK\nSHOWN 4 0"
  expect amend(3, "BOUNDARY school vale 2040-01-01 -\nRING 0 0 9 0 9 9\n", "after") == "ERR stale"
  for edition in [1, 5] {
    expect amend(edition, west_from_2030, "after") == "ERR stale"
  }
}

fn commit_rivals_together() {
  for i, lines in rival_offices() {
    expect send("clerk-{i}", "AUTH {token}\nAMEND 4\n{lines.trim_end()}") == "OK"
  }

  replies = simulate(only: [], () => tasks.map_index(2, i => send("clerk-{i}", "COMMIT"))).sorted()
  expect replies[0] == "AMENDED 5 5"
  expect is_overlap(replies[1], "office/a office/b", 50, 99, "2020-01-01")
}

fn keep_an_old_overlap() {
  expect load(rival_offices().join(""), "after") == "LOADED 6 2"
  expect amend(5, "BOUNDARY school new 2020-01-01 -\nRING 0 0 9 0 9 9\n", "after") == "ERR stale"

  ring = "RING 90 0 150 0 150 100 90 100\n"
  reply = amend(6, "BOUNDARY office b 2024-01-01 2026-01-01\n{ring}", "after")
  expect is_overlap(reply, "office/a office/b", 90, 99, "2025-01-01")
  expect amend(6, "BOUNDARY office b 2024-01-01 2025-01-01\n{ring}", "after") == "AMENDED 7 3"
  expect send("after", "AUDIT").starts_with("AUDIT 7 complete 2\n")
}

test "clerks amend a map, one order after another" {
  with_server(() => {
    expect load(two_councils() + vale) == "LOADED 1 3"
    move_a_border()
    drop_some_dates()
    stay_stale_through_a_restart()
    commit_rivals_together()
    keep_an_old_overlap()
  })
}

// ## Renames

fn give_an_office_two_boundaries() {
  expect load(rival_offices().join("")) == "LOADED 1 2"
  expect amend(1, "BOUNDARY office b 2024-01-01 2025-01-01\nRING 90 0 150 0 150 100 90 100\n")
    == "AMENDED 2 3"
}

fn refuse_some_renames() {
  expect send("staff", "RENAME office b") == "ERR bad"
  expect send("staff", "RENAME parish b c") == "ERR bad"
  expect send("staff", "RENAME school b c") == "ERR missing school/b"
  expect send("staff", "RENAME office b a") == "ERR taken office/a"
  expect send("staff", "RENAME office b b") == "ERR taken office/b"
  expect last_words("stranger", "RENAME office b c") == "ERR denied"
  expect send("staff", "STATUS") == "STATUS 2 3"
}

fn rename_a_district_that_overlaps() {
  expect send("lister", "BULK") == "READY 2 1024"
  expect send("staff", "RENAME office b Quay") == "RENAMED 3 3"
  expect send("client", "FIND 95 50 2024-06-01 0") == "FOUND 3 certain:office/Quay certain:office/a"
  expect send("lister", "CREDIT 1\nPOINT 95 50 2024-06-01 0\nEND")
    == "ROW 1 certain:office/a certain:office/b\nDONE 1"
  expect send("staff", "AUDIT").lines() == [
    "AUDIT 3 complete 2",
    "OVERLAP office/Quay office/a 50 0 2020-01-01 2024-01-01",
    "OVERLAP office/Quay office/a 90 0 2024-01-01 2025-01-01",
  ]
  expect send("staff", "SHOW office b") == "SHOWN 3 0"
  expect send("staff", "SHOW office Quay").lines() == [
    "SHOWN 3 4",
    "BOUNDARY office Quay 2020-01-01 2024-01-01",
    "RING 50 0 150 0 150 100 50 100",
    "BOUNDARY office Quay 2024-01-01 2025-01-01",
    "RING 90 0 150 0 150 100 90 100",
  ]
}

fn keep_names_through_a_kill() {
  expect amend(2, vale) == "AMENDED 4 4"
  expect send("staff", "RENAME school vale a") == "RENAMED 5 4"
  kill()
  start([])
  expect send("after", "FIND 95 50 2024-06-01 0")
    == "FOUND 5 certain:school/a certain:office/Quay certain:office/a"
}

fn use_the_old_name_again() {
  narrower = "BOUNDARY office Quay 2024-01-01 2025-01-01\nRING 95 0 150 0 150 100 95 100\n"
  expect amend(5, narrower, "after") == "AMENDED 6 4"
  expect amend(6, "BOUNDARY office b 2030-01-01 -\nRING 300 0 400 0 400 100\n", "after")
    == "AMENDED 7 5"
  expect send("after", "RENAME office Quay b") == "ERR taken office/b"
}

test "clerks correct districts' names, one after another and then two at once" {
  with_server(() => {
    give_an_office_two_boundaries()
    refuse_some_renames()
    rename_a_district_that_overlaps()
    keep_names_through_a_kill()
    use_the_old_name_again()
    expect race(["RENAME office Quay c", "RENAME office b c"]).sorted()
      == ["ERR taken office/c", "RENAMED 8 5"]
  })
}

// ## One server, from its first load on

fn refuse_strangers() {
  expect last_words("stranger", "SHOW parish w\nAMEND latest\nSTATUS\nSHOW council w")
    == "ERR bad\nERR bad\nSTATUS 1 2\nERR denied"
  expect last_words("forgetful", "AUTH {token}\nAUTH wrong") == "OK\nERR denied"

  reply = write_bytes("garbled", concat(["AUTH {token}\nSHOW council ", [0xff], "\n"]), 5s)
  expect reply.bytes() == "OK\nERR unknown\n" and reply.is_closed()
}

fn drop_a_leap_day_during_a_call() {
  expect send("staff", "BULK\nPOINT 50 50 2028-02-29 0\nEND") == "READY 1 1024"
  expect amend(1, "DROP council w 2028-02-29 2028-03-01\n") == "AMENDED 2 3"

  pieces = block("council w", 0, "2020-01-01 2028-02-29") + block("council w", 0, "2028-03-01 -")
  expect send("staff", "SHOW council w") == "SHOWN 2 4\n{pieces.trim_end()}"
  expect send("staff", "FIND 50 50 2028-02-29 0") == "FOUND 2"
  expect send("staff", "CREDIT 1") == "ROW 1 certain:council/w\nDONE 1"
}

fn swap_two_names() {
  expect send("staff", "RENAME council w t\nRENAME council e w\nRENAME council t e")
    == "RENAMED 3 3\nRENAMED 4 3\nRENAMED 5 3"
  kill()
  start([])
  expect send("after", "FIND 50 50 2027-01-09 0") == "FOUND 5 certain:council/e"
  expect amend(3, "DROP council w 2030-01-01 -\n", "after") == "ERR stale"
  expect amend(4, "DROP council w 2030-01-01 -\n", "after") == "AMENDED 6 3"
}

fn give_names_that_look_alike() {
  expect send("after", "RENAME council e Caf\u{e9}") == "RENAMED 7 3"
  expect send("after", "RENAME council w Cafe\u{301}") == "RENAMED 8 3"
  expect send("after", "FIND 100 50 2027-01-09 1")
    == "FOUND 8 possible:council/Cafe\u{301} possible:council/Caf\u{e9}"
}

fn load_rings_that_overlap() {
  expect load(block("council w", 0) + "RING 50 0 150 0 150 100 50 100\n", "after") == "LOADED 9 1"
  expect send("after", "AUDIT") == "AUDIT 9 complete 0"
  for (x, districts) in [(25, " certain:council/w"), (75, ""), (100, " possible:council/w")] {
    expect send("after", "FIND {x} 50 2027-01-09 5") == "FOUND 9{districts}"
  }
}

fn enlarge_an_old_overlap() {
  loaded =
    "BOUNDARY council w 2020-01-01 -\nRING 0 0 101 0 101 100 0 100\n" + block("council e", 100)
  expect load(loaded, "after") == "LOADED 10 2"
  expect amend(10, "BOUNDARY council w 2020-01-01 -\nRING 0 0 200 0 200 100 0 100\n", "after")
    == "AMENDED 11 2"
  expect send("after", "FIND 150 50 2027-01-09 5") == "FOUND 11 certain:council/e certain:council/w"
  expect amend(11, loaded.replace("2020-01-01", "2019-12-31"), "after")
    == "ERR overlap council/e council/w 100 0 2019-12-31"
}

test "one server goes through strangers, a leap day, swapped names and overlaps" {
  with_server(() => {
    expect load(block("council w", 0) + block("council e", 100)) == "LOADED 1 2"
    refuse_strangers()
    drop_a_leap_day_during_a_call()
    swap_two_names()
    give_names_that_look_alike()
    load_rings_that_overlap()
    enlarge_an_old_overlap()
  })
}
