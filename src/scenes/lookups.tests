// Single lookups, and the limit on how many districts an answer names.
import server/scenarios
import ../main { with_server }
import ./client { load, send }
import ./maps { all_possible, block, row_of_offices, schools_and_shire, two_councils }

with scenarios

fn possible_schools(count: Size) -> Text {
  List.filled_by(count, i => " possible:school/s{i.zero_pad(4)}").join("")
}

test "a lookup names each kind of district, for its own date" {
  with_server(() => {
    expect send("client", "FIND 5 5 2027-01-09 0") == "ERR unloaded"

    schools =
      block("school elm", 50, "2020-01-01 2027-09-01") + block("school oak", 50, "2027-09-01 -")
    expect load(schools + two_councils()) == "LOADED 1 4"
    expect send("client", "FIND 100 50 2027-08-31 0")
      == "FOUND 1 certain:council/east certain:school/elm"
    expect send("client", "FIND 100 50 2027-09-01 5")
      == "FOUND 1 possible:council/east possible:council/west certain:school/oak"
    expect send("client", "FIND -1000000000 1000000000 2027-09-01 1000000000") == "FOUND 1"
  })
}

test "a circle over hundreds of districts names them all" {
  with_server(() => {
    expect load(row_of_offices(300)) == "LOADED 1 300"
    expect send("client", "FIND 0 0 2027-01-09 30000\nSTATUS")
      == "FOUND 1{all_possible(300)}\nSTATUS 1 300"
  })
}

test "a lookup with a bad argument is refused, and the connection stays open" {
  with_server(() => {
    for arguments in [
      "5 5 2027-01-09",
      "5 5 2027-01-09 -1",
      "5 5 2027-01-09 1000000001",
      "5.5 5 2027-01-09 0",
      "5 99999999999999999999 2027-01-09 0",
      "5 5 2027-02-29 0",
    ] {
      expect send("client", "FIND {arguments}") == "ERR bad"
    }
  })
}

test "an answer names up to 1,000 districts, of all kinds together, that are in force on its date" {
  with_server(() => {
    expect load(schools_and_shire()) == "LOADED 1 1002"
    expect send("client", "FIND 0 5 2027-01-09 9999") == "FOUND 1{possible_schools(1000)}"
    expect send("client", "FIND 0 5 2027-01-09 10000") == "ERR too_wide"
    expect send("client", "STATUS") == "STATUS 1 1002"

    expect send("client", "FIND 0 5 2030-01-01 1000000000") == "FOUND 1{possible_schools(1000)}"
    expect send("client", "FIND 0 5 2029-12-31 1000000000") == "ERR too_wide"

    expect send("client", "FIND 0 5 2028-06-01 9999") == "ERR too_wide"
    expect send("client", "FIND 0 5 2028-06-01 9989")
      == "FOUND 1 certain:council/shire{possible_schools(999)}"
  })
}

test "a point that's too wide uses one row of credit, and the list goes on" {
  with_server(() => {
    expect load(schools_and_shire()) == "LOADED 1 1002"
    points = "POINT 5 5 2027-01-09 0\nPOINT 0 5 2027-01-09 10000\nPOINT 15 5 2027-01-09 0\n"
    expect send("client", "BULK\n{points}END\nCREDIT 2")
      == "READY 1 1024\nROW 1 certain:school/s0000\nROW 2 ERR too_wide"
    expect send("client", "CREDIT 1") == "ROW 3 certain:school/s0001\nDONE 3"
  })
}
