// What becomes of bulk calls on old editions when a change is short of memory.
import runtime
import server/scenarios { wait }
import ../main { with_full_lane, with_server }
import ./client { last_words, listen, load, send }
import ./maps { in_west, two_councils, vale }

with scenarios

// Each kind of change, to `two_councils`.
fn any_change(edition: Int) -> Text {
  each("LOAD\n{vale}COMMIT", "AMEND {edition}\n{vale}COMMIT", "RENAME council west Quay")
}

test "a change that's short of room ends the calls on old editions, whatever they're waiting for" {
  with_full_lane(:bulk, () => {
    expect load(two_councils()) == "LOADED 1 2"
    calls = ["BULK", "BULK\n{in_west}END", "BULK\nCREDIT 1\n{in_west}END"]
    for i, lines in calls { expect send("old-{i}", lines) == "READY 1 1024" }

    expect load(two_councils()) == "LOADED 2 2"
    expect send("latest", "BULK\nCREDIT 1\n{in_west}END") == "READY 2 1024"

    // This shortage lasts, so the change has no room even without them.
    runtime.simulate_memory_shortage(true)
    expect send("staff", any_change(2)) == "ERR busy"
    runtime.simulate_memory_shortage(false)
    for i in 0..calls.size { expect listen("old-{i}") == "ERR expired" }

    wait(30s)
    expect listen("latest") == "ROW 1 certain:council/west\nDONE 1"
  })
}

test "a clerk's own old call is only ended once the change has its reply" {
  with_server(() => {
    expect load(two_councils()) == "LOADED 1 2"
    expect send("staff", "BULK") == "READY 1 1024"
    expect load(two_councils()) == "LOADED 2 2"
    runtime.simulate_memory_shortage(true)
    expect last_words("staff", any_change(2)) == "ERR busy\nERR expired"
  })
}
