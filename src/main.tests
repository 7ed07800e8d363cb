// Runs the real main on a simulated network, disk and clock, for the tests in scenes/.
import random
import tasks
import server/scenarios {
  checkpoint, power_loss, send_sigterm, start, wait, write_bytes, write_bytes_until,
}
import server/slots
import ./lanes { Lane }
import ./model { Ask, NewName, Plot }
import ./scenes/client { amend, last_words, load, race, send, token }
import ./scenes/maps { all_possible, block, in_east, in_west, row_of_offices, two_councils }

with scenarios

const server_settings: [Str] = ["--listen", "127.0.0.1:8090", "TOKENS=clerk:{token}"]

pub fn with_server(scenario: fn()) { scenarios.run(main, settings: server_settings, scenario) }

// As `with_server`, but the clerk has this token.
pub fn with_token(secret: Str, scenario: fn()) {
  scenarios.run(main, settings: ["--listen", "127.0.0.1:8090", "TOKENS=clerk:{secret}"], scenario)
}

// Work takes no time in a scene, so this stands in for slow lookups. They take every turn in the
// lane, for a while after the server starts.
pub fn with_full_lane(lane: Lane, hold: Duration = 30s, scenario: fn()) {
  scenarios.run(() => serve_beside_slow_lookups(lane, hold), settings: server_settings, scenario)
}

// It can't call `main`, which would get lanes of its own.
fn serve_beside_slow_lookups(lane: Lane, hold: Duration) -> u8 {
  tasks.cancel_when(
    () => run(cli.read<Options>("districts"), config.tokens_from_env("TOKENS")),
    () => {
      _ = tasks.map_index(lanes.width(), _ => {
        slots.run_when_free(lane.name, () => lanes.width(), forever, () => tasks.sleep(hold))
      })

      _ = tasks.sleep(forever)
    },
  ) catch _ {
    return 1
  }

  0
}

// ## Bulk lists

test "rows wait for credit, and each gives the client credit for another point" {
  with_server(() => {
    expect send("client", "BULK") == "ERR unloaded"
    expect load(two_councils()) == "LOADED 1 2"

    expect send("client", "BULK\n{in_west}POINT nowhere\n{in_east}CREDIT 0") == "READY 1 1024"
    expect send("client", "CREDIT 2") == "ROW 1 certain:council/west\nROW 2 ERR bad\nCREDIT 2"
    expect send("client", "POINT 900 0 2027-01-09 0\nEND") == ""
    expect send("client", "CREDIT 5") == "ROW 3 certain:council/east\nROW 4\nDONE 4"

    // Neither spare credit nor late credit carries over to the next call.
    expect send("client", "CREDIT 5\nCANCEL\nBULK\n{in_west}END") == "READY 1 1024"
    expect send("client", "CANCEL\nBULK\nEND") == "CANCELED 0\nREADY 1 1024\nDONE 0"
  })
}

test "a point that's written in Latin-1 spoils only its own row" {
  with_server(() => {
    expect load(two_councils()) == "LOADED 1 2"
    degrees = concat(["POINT 50", [0xb0], " 50 2027-01-09 0\n"])
    lines = concat(["BULK\nCREDIT 3\n{in_west}", degrees, "{in_east}END\n"])
    expect write_bytes("client", lines, 5s).bytes().utf8_lossy()
      == "READY 1 1024\nROW 1 certain:council/west\nROW 2 ERR bad\nROW 3 certain:council/east\nDONE 3\n"
  })
}

test "a canceled call says how many rows were sent, and sends no more" {
  with_server(() => {
    expect load(two_councils()) == "LOADED 1 2"
    expect send("client", "BULK\n{in_west.repeat(5)}CREDIT 2")
      == "READY 1 1024\nROW 1 certain:council/west\nROW 2 certain:council/west\nCREDIT 2"

    // This credit is never used, so it isn't counted.
    expect send("client", "CREDIT 9\nCANCEL") == "CANCELED 2"
    expect send("client", "CREDIT 9\nCANCEL\nBULK\nCREDIT 1\n{in_east}END")
      == "READY 1 1024\nROW 1 certain:council/east\nDONE 1"
  })
}

test "a client gets back one point of credit for each row, over several batches" {
  with_server(() => {
    expect load(two_councils()) == "LOADED 1 2"
    expect send("client", "BULK\n{in_west.repeat(1024)}CREDIT 0") == "READY 1 1024"
    credits = send("client", "CREDIT 600").lines().filter(line => not line.starts_with("ROW"))
    expect credits == ["CREDIT 256", "CREDIT 256", "CREDIT 88"]

    expect send("client", "{in_west.repeat(600)}STATUS") == "STATUS 1 2"
    expect last_words("client", in_west.trim_end()) == "ERR overrun"
  })
}

test "a single lookup overtakes a bulk list, on its own connection too" {
  with_server(() => {
    expect load(two_councils()) == "LOADED 1 2"
    lines = "BULK\nCREDIT 1024\n{in_west.repeat(1024)}END\nFIND 150 50 2027-01-09 0"
    replies = send("client", lines).lines()
    expect replies[..2] == ["READY 1 1024", "FOUND 1 certain:council/east"]
    expect replies[2..].filter(line => not line.starts_with("CREDIT")).join("\n")
      == "{List.filled_by(1024, i => "ROW {i + 1} certain:council/west\n").join("")}DONE 1024"
  })
}

test "a bulk call keeps its boundaries while others are loaded" {
  with_server(() => {
    expect load(two_councils()) == "LOADED 1 2"
    expect send("client", "BULK\nCREDIT 9\n{in_west.trim_end()}")
      == "READY 1 1024\nROW 1 certain:council/west\nCREDIT 1"

    expect load(block("council merged", 0)) == "LOADED 2 1"
    expect send("client", "FIND 50 50 2027-01-09 0") == "FOUND 2 certain:council/merged"
    expect send("client", "{in_west}END") == "ROW 2 certain:council/west\nDONE 2"
    expect send("client", "BULK\nCREDIT 1\n{in_west}END")
      == "READY 2 1024\nROW 1 certain:council/merged\nDONE 1"
  })
}

test "bulk calls that race with a load each use the edition that they name" {
  with_server(() => {
    expect load(block("council c1", 0)) == "LOADED 1 1"
    replies = simulate(only: [], () => tasks.map_index(4, i => {
      if i == 0 { return send("staff", "LOAD\n{block("council c2", 0)}COMMIT") }
      opening = send("client-{i}", "BULK\n{in_west}{in_west}END\nCREDIT 1")
      "{opening}\n{send("client-{i}", "CREDIT 1")}"
    }))

    expect replies[0] == "LOADED 2 1"
    whole_calls = [1, 2].map(n => {
      "READY {n} 1024\nROW 1 certain:council/c{n}\nROW 2 certain:council/c{n}\nDONE 2"
    })

    for reply in replies[1..] { expect whole_calls.has(reply) }
  })
}

test "a client that's out of step is disconnected" {
  with_server(() => {
    expect load(two_councils()) == "LOADED 1 2"
    expect last_words("a", "BULK\n{in_west.repeat(1025)}END") == "READY 1 1024\nERR overrun"
    expect last_words("b", "{in_west}END") == "ERR order"
    expect last_words("c", "BULK\nBULK") == "READY 1 1024\nERR order"
    expect last_words("d", "BULK\n{in_west}END\n{in_west}END") == "READY 1 1024\nERR order"
    expect last_words("twice", "BULK\n{in_west}END\nEND") == "READY 1 1024\nERR order"
    expect last_words("early", "END") == "ERR order"
    expect last_words("e", "BULK\nCREDIT -1") == "READY 1 1024\nERR unknown"
    expect last_words("f", "BULK\nCREDIT {1 << 56}\nCREDIT 1") == "READY 1 1024\nERR overrun"
  })
}

test "a caller who holds back credit keeps its list, while a silent connection is closed" {
  with_server(() => {
    expect load(block("council w", 0)) == "LOADED 1 1"
    expect send("pauser", "BULK\n{in_west}END") == "READY 1 1024"
    expect write_bytes("silent", "", 90s).is_closed()
    wait(30s)
    expect send("pauser", "CREDIT 1") == "ROW 1 certain:council/w\nDONE 1"
  })
}

test "silence ends a call after its hour if a point waits for credit, and else after a minute" {
  with_server(() => {
    expect load(two_councils()) == "LOADED 1 2"
    (points, credit, has_ended) = (each(0..3), each(0..3), each(false, true))
    opened = checkpoint().at
    expect send("client", "BULK") == "READY 1 1024"
    wait(40s)
    _ = send(
      "client",
      "{in_west.repeat(points)}{if has_ended { "END\n" } else { "" }}CREDIT {credit}",
    )

    silent_since = checkpoint().at
    reply = write_bytes_until("client", "", 2h, it => it.is_closed())
    expect reply.is_closed()
    if points > credit {
      expect reply.bytes() == "ERR expired\n" and (checkpoint().at - opened) / 1000 == 3600
    } else {
      expect reply.bytes() == "" and 54_000 < checkpoint().at - silent_since < 61_000
    }
  })
}

// The rows that it has credit for are more than the network holds, so the server is stuck on them.
test "a caller with a point that waits for credit may pause its reading too" {
  with_server(() => {
    expect load(row_of_offices(300)) == "LOADED 1 300"
    expect send("client", "BULK\n{"POINT 0 0 2027-01-09 30000\n".repeat(100)}END") == "READY 1 1024"
    _ = write_bytes("client", "CREDIT 99\n", 0s)
    wait(59m)
    expect send("client", "CREDIT 1").ends_with("ROW 100{all_possible(300)}\nDONE 100")
  })
}

test "a bulk call can't hold its edition for more than an hour" {
  with_server(() => {
    expect load(two_councils()) == "LOADED 1 2"
    expect send("client", "BULK") == "READY 1 1024"
    for _ in 0..65 {
      wait(55s)
      expect send("client", "STATUS") == "STATUS 1 2"
    }

    wait(55s)
    expect last_words("client", "STATUS") == "STATUS 1 2\nERR expired"
  })
}

test "a shutdown doesn't wait for an open call" {
  with_server(() => {
    expect load(two_councils()) == "LOADED 1 2"
    expect send("client", each("BULK", "BULK\n{in_west}END")) == "READY 1 1024"
    since = checkpoint()
    send_sigterm()
    expect since.exit_codes() == [0]
    expect checkpoint().at - since.at < 1000
  })
}

// ## Everything together

// What the server should have in mind: its edition, and the client's open bulk call.
data Expected {
  edition: Int = 0,
  plots: List<Plot> = [],
  call: ExpectedCall? = none,
  restarts: Int = 0,
  // for each edition, the districts that it named, or none for a load
  named: List<List<Text>?> = [],
}

data ExpectedCall { plots: List<Plot>, asks: List<Ask> = [], sent: Int = 0, credit: Int = 0 }

// A restart closes every connection, so each run of the server has its own.
fn Expected.client(self) -> Text { "client-{@restarts}" }

fn Expected.staff(self) -> Text { "staff-{@restarts}" }

fn Expected.load(edit self, plots: [Plot]) {
  reply = load(lines_of(plots), @staff())
  if model.refusal(plots) is some(refusal) {
    expect reply == refusal
    return
  }

  @edition += 1
  @plots = plots
  @named.push(none)
  expect reply == "LOADED {@edition} {plots.size}"
}

fn Expected.is_stale(self, worked_from: Int, districts: [Text]) -> Bool {
  if worked_from < 1 or worked_from > @edition { return true }
  @named[worked_from..].any(later => later?.any(district => districts.has(district)) else true)
}

// Returns false if the model wouldn't give this reply now.
fn Expected.accept(edit self, worked_from: Int, changes: [Plot], reply: Str) -> Bool {
  districts = changes.map(change => change.district())
  refusals = model.refusals(@plots, changes, @is_stale(worked_from, districts))
  if not refusals.is_empty() { return refusals.any(refusal => refusal == reply) }

  @edition += 1
  @plots = model.amended(@plots, changes)
  @named.push(districts)
  reply == "AMENDED {@edition} {@plots.size}"
}

fn lines_of(plots: [Plot]) -> Text { plots.map(plot => plot.lines()).join("") }

fn Expected.amend(edit self, edit rng: random.Rng) {
  changes = model.random_changes(edit rng, @plots)
  worked_from = @edition + [0, 0, 0, 0, -1, -1, -2, 1][rng.below(8)]
  expect @accept(worked_from, changes, amend(worked_from, lines_of(changes), @staff()))
  @check_districts(changes)
}

// Returns false if the model wouldn't give this reply now.
fn Expected.accept_rename(edit self, new: NewName, reply: Str) -> Bool {
  if new.refusal(@plots) is some(refusal) { return reply == refusal }

  @edition += 1
  @plots = model.renamed(@plots, new)
  @named.push(new.districts())
  reply == "RENAMED {@edition} {@plots.size}"
}

fn Expected.rename(edit self, edit rng: random.Rng) {
  new = model.random_new_name(edit rng, @plots)
  before = copy @plots
  expect send(@staff(), "AUTH {token}") == "OK"
  expect @accept_rename(new, send(@staff(), new.line()))
  @check_districts(before)
}

fn Expected.check_districts(self, others: [Plot]) {
  districts = Set.of((@plots + others).map(plot => plot.district())).keys()
  expect send(@staff(), districts.map(district => "SHOW {district}").join("\n"))
    == districts.map(district => model.shown(@edition, @plots, district)).join("\n")
}

fn Expected.restart(edit self) {
  power_loss()
  start([])
  @restarts += 1
  @call = none
}

fn Expected.check_audit(self) {
  pairs = model.overlaps(@plots)
  reply = send(@staff(), "AUTH {token}\nAUDIT")
  lines = reply.lines()
  expect lines[..2] == ["OK", "AUDIT {@edition} complete {pairs.size}"]
  expect lines.size == 2 + pairs.size
  for i, choices in pairs { expect choices.has(lines[2 + i]) }
}

// Sends more points and credit, in a new call if none is open.
fn Expected.feed(edit self, asks: [Ask], credit: Int) {
  if @call is none {
    expect send(@client(), "BULK") == "READY {@edition} 1024"
    @call = ExpectedCall { plots: @plots }
  }

  edit call = @call else panic("it was just opened")
  call.asks.extend(asks)
  call.credit += credit
  rows = call.rows_due()
  points = asks.map(ask => "POINT {ask.words()}\n").join("")
  expect send(@client(), "{points}CREDIT {credit}")
    == if rows.is_empty() { "" } else { "{rows.join("")}CREDIT {rows.size}" }
}

fn ExpectedCall.rows_due(edit self) -> List<Text> {
  var rows = List<Text>()
  while @sent < min(@asks.size, @credit) {
    rows.push("{model.row(@sent + 1, @plots, @asks[@sent])}\n")
    @sent += 1
  }

  rows
}

fn Expected.end_call(edit self, is_canceled: Bool) {
  var call = @call.take() else return
  if is_canceled {
    expect send(@client(), "CANCEL") == "CANCELED {call.sent}"
  } else {
    call.credit += 1024
    expect send(@client(), "END\nCREDIT 1024") == "{call.rows_due().join("")}DONE {call.asks.size}"
  }
}

test "the server agrees with a plain model, through loads, bulk calls and power failures" (
  seed: u16,
) {
  set_time_limit(120s)
  with_server(() => {
    var rng = random.new(seed), expected = Expected {}
    while expected.edition == 0 { expected.load(model.random_plots(edit rng)) }

    for _ in 0..12 {
      var asks = List<Ask>()
      for _ in 0..3 { asks.push(model.random_ask(edit rng)) }

      match rng.below(10) {
        0 | 1 => expected.load(model.random_plots(edit rng))
        2 => expected.restart()
        3 => expected.check_audit()
        4 | 5 => expected.end_call(is_canceled: rng.below(2) == 0)
        else => expected.feed(asks, credit: rng.below(5))
      }

      expect send(expected.client(), asks.map(ask => "FIND {ask.words()}").join("\n"))
        == asks.map(ask => model.found(expected.edition, expected.plots, ask)).join("\n")
    }
  })
}

test "the server agrees with the model through amendments, with bulk calls and power failures" (
  seed: u16,
) {
  set_time_limit(120s)
  with_server(() => {
    var rng = random.new(seed), expected = Expected {}
    while expected.edition == 0 { expected.load(model.random_plots(edit rng)) }

    for _ in 0..16 {
      ask = model.random_ask(edit rng)
      match rng.below(12) {
        0 => expected.load(model.random_plots(edit rng))
        1 => expected.restart()
        2 => expected.check_audit()
        3 => expected.feed([ask], credit: 1)
        else => expected.amend(edit rng)
      }

      expect send(expected.client(), "FIND {ask.words()}")
        == model.found(expected.edition, expected.plots, ask)
    }
  })
}

test "amendments at the same moment get what the model gives them in some order" (seed: u16) {
  set_time_limit(120s)
  with_server(() => {
    var rng = random.new(seed), before = Expected {}, orders = List<List<Plot>>()
    while before.edition == 0 { before.load(model.random_plots(edit rng)) }

    for _ in 0..3 {
      orders.push(model.random_changes(edit rng, before.plots).first_items(1))
    }

    replies = race(orders.map(changes => "AMEND 1\n{lines_of(changes)}"))
    var explained: Expected? = none
    for sequence in [[0, 1, 2], [0, 2, 1], [1, 0, 2], [1, 2, 0], [2, 0, 1], [2, 1, 0]] {
      var after = copy before
      if sequence.all(i => after.accept(1, orders[i], replies[i])) { explained = after }
    }

    (explained else panic("no order explains {replies}")).check_districts(orders.join([]))
  })
}

test "the server agrees with the model through renames, among amendments and power failures" (
  seed: u16,
) {
  set_time_limit(120s)
  with_server(() => {
    var rng = random.new(seed), expected = Expected {}
    while expected.edition == 0 { expected.load(model.random_plots(edit rng)) }

    for _ in 0..16 {
      ask = model.random_ask(edit rng)
      match rng.below(14) {
        0 => expected.load(model.random_plots(edit rng))
        1 => expected.restart()
        2 => expected.check_audit()
        3 | 4 => expected.feed([ask], credit: 1)
        5..=8 => expected.amend(edit rng)
        else => expected.rename(edit rng)
      }

      expect send(expected.client(), "FIND {ask.words()}")
        == model.found(expected.edition, expected.plots, ask)
    }
  })
}

test "renames and amendments at the same moment get what the model gives them in some order" (
  seed: u16,
) {
  set_time_limit(120s)
  with_server(() => {
    var rng = random.new(seed), before = Expected {}
    while before.edition == 0 { before.load(model.random_plots(edit rng)) }

    var names = List<NewName>(), orders = List<List<Plot>>()
    for _ in 0..2 {
      names.push(model.random_new_name(edit rng, before.plots))
      orders.push(model.random_changes(edit rng, before.plots).first_items(1))
    }

    replies =
      race(names.map(new => new.line()) + orders.map(changes => "AMEND 1\n{lines_of(changes)}"))
    var explained: Expected? = none
    for code in 0..256 {
      sequence = [code % 4, code / 4 % 4, code / 16 % 4, code / 64]
      if Set.of(sequence).size < 4 { continue }

      var after = copy before
      is_explained = sequence.all(i => {
        if i < 2 {
          after.accept_rename(names[i], replies[i])
        } else {
          after.accept(1, orders[i - 2], replies[i])
        }
      })

      if is_explained { explained = after }
    }

    (explained else panic("no order explains {replies}")).check_districts(
      before.plots + orders.join([])
    )
  })
}

test "the server agrees with the model where answers are near their limit" {
  set_time_limit(120s)
  with_server(() => {
    var rng = random.new(each(0..4)), expected = Expected {}
    while expected.edition == 0 {
      expected.load(model.crowd(999) + model.random_plots(edit rng))
    }

    for _ in 0..20 {
      ask = model.random_ask(edit rng)
      expected.feed([ask], credit: 1)
      expect send(expected.client(), "FIND {ask.words()}") == model.found(1, expected.plots, ask)
    }
  })
}
