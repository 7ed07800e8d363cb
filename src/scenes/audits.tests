// The audit of each edition, and its report.
import server/scenarios { start }
import ../main { with_server }
import ./client { last_words, load, send, token }
import ./maps { block, two_councils }

with scenarios

// This many districts of one kind in one place, so that each two of them overlap.
fn pile(kind: Str, count: Size, west: Int) -> Text {
  List.filled_by(count, i => block("{kind} {west}-{i.zero_pad(3)}", west)).join("")
}

// Asks for the report, checks that it has as many different lines as it says, and returns its
// heading.
fn audit_heading() -> Text {
  reply = send("staff", "AUDIT")
  lines = reply.lines()
  expect lines[1..].all(line => line.starts_with("OVERLAP "))
  expect lines[0].ends_with(" {lines.size - 1}")
    and Set.of(lines.map(line => "{line}")).size == lines.size
  lines[0]
}

test "each load is audited, and so are the saved boundaries after a restart" {
  with_server(() => {
    expect send("staff", "AUTH {token}\nAUDIT") == "OK\nERR unloaded"
    expect load(two_councils()) == "LOADED 1 2"
    expect send("staff", "AUDIT") == "AUDIT 1 complete 0"
    expect last_words("stranger", "AUDIT") == "ERR denied"

    expect load(two_councils() + block("council new", 199, "2028-01-01 -")) == "LOADED 2 3"
    report = "AUDIT 2 complete 1\nOVERLAP council/east council/new 199 0 2028-01-01 -"
    expect send("staff", "AUDIT") == report
    expect send("client", "FIND 199 0 2028-01-01 0")
      == "FOUND 2 certain:council/east certain:council/new"

    start([])
    expect send("after", "AUTH {token}") == "OK"
    expect send("after", "AUDIT") == report
  })
}

test "a report is complete with 10,000 overlaps, and partial with one more" {
  set_time_limit(120s)
  with_server(() => {
    // These have 9,870, 120 and 10 pairs.
    piles = pile("council", 141, 0) + pile("school", 16, 0) + pile("office", 5, 0)
    expect load(piles) == "LOADED 1 162"
    expect audit_heading() == "AUDIT 1 complete 10000"

    expect load(piles + pile("office", 2, 500)) == "LOADED 2 164"
    expect audit_heading() == "AUDIT 2 partial 10000"
  })
}

test "an overlap is reported with the dates that the two share" {
  with_server(() => {
    early = block("school early", 0, "2020-01-01 2024-06-01")
    expect load(early + block("school late", 70, "2023-02-01 2030-01-01")) == "LOADED 1 2"
    expect send("staff", "AUDIT")
      == "AUDIT 1 complete 1\nOVERLAP school/early school/late 70 0 2023-02-01 2024-06-01"
  })
}

test "an edition is never given the report of the one before it" {
  with_server(() => {
    expect load(two_councils()) == "LOADED 1 2"
    twins = "LOAD\n{block("office a", 0)}{block("office b", 0)}COMMIT"
    replies = simulate(only: [], () => send("staff", "{twins}\n{twins}\nAUDIT"))

    report = "AUDIT 3 complete 1\nOVERLAP office/a office/b 0 0 2020-01-01 -"
    loaded = "LOADED 2 2\nLOADED 3 2\n"
    expect replies == "{loaded}AUDIT 3 running 0" or replies == "{loaded}{report}"
    expect send("staff", "AUDIT") == report
  })
}
