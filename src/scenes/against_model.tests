// Sends the server random requests, and compares each reply with that of the plain model.
import random
import server/scenarios { power_loss, start }
import ../main { with_server }
import ../model { Ask, NewName, Plot }
import ./client { amend, load, race, send, token }

with scenarios

// ## What the server should do

// What the server should have in mind: its edition, and the client's open bulk call.
data Expected {
  edition: Int = 0,
  plots: List<Plot> = [],
  call: ExpectedCall? = none,
  restarts: Int = 0,
  // for each edition, the districts that it named, or none for a load
  named: List<List<Text>?> = [],
}

data ExpectedCall { plots: List<Plot>, asks: List<Ask> = [], sent: Int = 0, credit: Int = 0 }

// A restart closes every connection, so each run of the server has its own.
fn Expected.client(self) -> Text { "client-{@restarts}" }

fn Expected.staff(self) -> Text { "staff-{@restarts}" }

fn Expected.load(edit self, plots: [Plot]) {
  reply = load(lines_of(plots), @staff())
  if model.refusal(plots) is some(refusal) {
    expect reply == refusal
    return
  }

  @edition += 1
  @plots = plots
  @named.push(none)
  expect reply == "LOADED {@edition} {plots.size}"
}

fn Expected.is_stale(self, worked_from: Int, districts: [Text]) -> Bool {
  if worked_from < 1 or worked_from > @edition { return true }
  @named[worked_from..].any(later => later?.any(district => districts.has(district)) else true)
}

// Returns false if the model wouldn't give this reply now.
fn Expected.accept(edit self, worked_from: Int, changes: [Plot], reply: Str) -> Bool {
  districts = changes.map(change => change.district())
  refusals = model.refusals(@plots, changes, @is_stale(worked_from, districts))
  if not refusals.is_empty() { return refusals.any(refusal => refusal == reply) }

  @edition += 1
  @plots = model.amended(@plots, changes)
  @named.push(districts)
  reply == "AMENDED {@edition} {@plots.size}"
}

fn lines_of(plots: [Plot]) -> Text { plots.map(plot => plot.lines()).join("") }

fn Expected.amend(edit self, edit rng: random.Rng) {
  changes = model.random_changes(edit rng, @plots)
  worked_from = @edition + [0, 0, 0, 0, -1, -1, -2, 1][rng.below(8)]
  expect @accept(worked_from, changes, amend(worked_from, lines_of(changes), @staff()))
  @check_districts(changes)
}

// Returns false if the model wouldn't give this reply now.
fn Expected.accept_rename(edit self, new: NewName, reply: Str) -> Bool {
  if new.refusal(@plots) is some(refusal) { return reply == refusal }

  @edition += 1
  @plots = model.renamed(@plots, new)
  @named.push(new.districts())
  reply == "RENAMED {@edition} {@plots.size}"
}

fn Expected.rename(edit self, edit rng: random.Rng) {
  new = model.random_new_name(edit rng, @plots)
  before = copy @plots
  expect send(@staff(), "AUTH {token}") == "OK"
  expect @accept_rename(new, send(@staff(), new.line()))
  @check_districts(before)
}

fn Expected.check_districts(self, others: [Plot]) {
  districts = Set.of((@plots + others).map(plot => plot.district())).keys()
  expect send(@staff(), districts.map(district => "SHOW {district}").join("\n"))
    == districts.map(district => model.shown(@edition, @plots, district)).join("\n")
}

fn Expected.check_lookups(self, asks: [Ask]) {
  expect send(@client(), asks.map(ask => "FIND {ask.words()}").join("\n"))
    == asks.map(ask => model.found(@edition, @plots, ask)).join("\n")
}

fn Expected.restart(edit self) {
  power_loss()
  start([])
  @restarts += 1
  @call = none
}

fn Expected.check_audit(self) {
  pairs = model.overlaps(@plots)
  reply = send(@staff(), "AUTH {token}\nAUDIT")
  lines = reply.lines()
  expect lines[..2] == ["OK", "AUDIT {@edition} complete {pairs.size}"]
  expect lines.size == 2 + pairs.size
  for i, choices in pairs { expect choices.has(lines[2 + i]) }
}

// Sends more points and credit, in a new call if none is open.
fn Expected.feed(edit self, asks: [Ask], credit: Int) {
  if @call is none {
    expect send(@client(), "BULK") == "READY {@edition} 1024"
    @call = ExpectedCall { plots: @plots }
  }

  edit call = @call else panic("it was just opened")
  call.asks.extend(asks)
  call.credit += credit
  rows = call.rows_due()
  points = asks.map(ask => "POINT {ask.words()}\n").join("")
  expect send(@client(), "{points}CREDIT {credit}")
    == if rows.is_empty() { "" } else { "{rows.join("")}CREDIT {rows.size}" }
}

fn ExpectedCall.rows_due(edit self) -> List<Text> {
  var rows = List<Text>()
  while @sent < min(@asks.size, @credit) {
    rows.push("{model.row(@sent + 1, @plots, @asks[@sent])}\n")
    @sent += 1
  }

  rows
}

fn Expected.end_call(edit self, is_canceled: Bool) {
  var call = @call.take() else return
  if is_canceled {
    expect send(@client(), "CANCEL") == "CANCELED {call.sent}"
  } else {
    call.credit += 1024
    expect send(@client(), "END\nCREDIT 1024") == "{call.rows_due().join("")}DONE {call.asks.size}"
  }
}

// ## Random steps

// Loads maps until one is accepted.
fn Expected.after_first_load(edit rng: random.Rng) -> Expected {
  var expected = Expected {}
  while expected.edition == 0 { expected.load(model.random_plots(edit rng)) }

  expected
}

type Step =
  | load
  | restart
  | audit
  | end_call
  | feed           // with a credit of one row
  | feed_unevenly  // with a credit of up to four rows, or none
  | amend
  | rename

// Each step comes with the number of chances that it has. `asks` points are looked up after it.
fn take_random_steps(seed: u16, steps: Int, asks: Int, odds: [(Step, Size)]) {
  chances = odds.flat_map(((step, count)) => List.filled(count, step))
  with_server(() => {
    var rng = random.new(seed), expected = Expected.after_first_load(edit rng)
    for _ in 0..steps {
      var points = List<Ask>()
      for _ in 0..asks { points.push(model.random_ask(edit rng)) }

      match chances[rng.below(chances.size)] {
        :load => expected.load(model.random_plots(edit rng))
        :restart => expected.restart()
        :audit => expected.check_audit()
        :end_call => expected.end_call(is_canceled: rng.below(2) == 0)
        :feed => expected.feed(points, credit: 1)
        :feed_unevenly => expected.feed(points, credit: rng.below(5))
        :amend => expected.amend(edit rng)
        :rename => expected.rename(edit rng)
      }

      expected.check_lookups(points)
    }
  })
}

test "the server agrees with a plain model, through loads, bulk calls and power failures" (
  seed: u16,
) {
  set_time_limit(120s)
  take_random_steps(seed, steps: 12, asks: 3, odds: [
    (:load, 2),
    (:restart, 1),
    (:audit, 1),
    (:end_call, 2),
    (:feed_unevenly, 4),
  ])
}

test "the server agrees with the model through amendments, with bulk calls and power failures" (
  seed: u16,
) {
  set_time_limit(120s)
  take_random_steps(seed, steps: 16, asks: 1, odds: [
    (:load, 1),
    (:restart, 1),
    (:audit, 1),
    (:feed, 1),
    (:amend, 8),
  ])
}

test "the server agrees with the model through renames, among amendments and power failures" (
  seed: u16,
) {
  set_time_limit(120s)
  take_random_steps(seed, steps: 16, asks: 1, odds: [
    (:load, 1),
    (:restart, 1),
    (:audit, 1),
    (:feed, 2),
    (:amend, 4),
    (:rename, 5),
  ])
}

test "the server agrees with the model where answers are near their limit" {
  set_time_limit(120s)
  with_server(() => {
    var rng = random.new(each(0..4)), expected = Expected {}
    while expected.edition == 0 {
      expected.load(model.crowd(999) + model.random_plots(edit rng))
    }

    for _ in 0..20 {
      ask = model.random_ask(edit rng)
      expected.feed([ask], credit: 1)
      expected.check_lookups([ask])
    }
  })
}

// ## Races

// What a clerk sends in a race. An amendment is worked from the first edition.
type Request = amend(List<Plot>) | rename(NewName)

fn Request.lines(self) -> Text {
  match self {
    :amend(changes) => "AMEND 1\n{lines_of(changes)}"
    :rename(new) => new.line()
  }
}

// What the requests leave, in an order that gives each its reply. It's none if no order does.
fn Expected.after_some_order(self, outcomes: [(Request, Text)]) -> Expected? {
  if outcomes.is_empty() { return self }

  for first, (request, reply) in outcomes {
    var after = copy self
    is_explained = match request {
      :amend(changes) => after.accept(1, changes, reply)
      :rename(new) => after.accept_rename(new, reply)
    }

    others = outcomes[..first] + outcomes[first + 1..]
    if is_explained and after.after_some_order(others) is some(last) { return last }
  }

  none
}

// Sends that many renames and one-line amendments, all at the same moment.
fn race_random_changes(seed: u16, renames: Int, amendments: Int) {
  with_server(() => {
    var rng = random.new(seed), requests = List<Request>(), changed = List<Plot>()
    before = Expected.after_first_load(edit rng)
    for _ in 0..renames {
      requests.push(:rename(model.random_new_name(edit rng, before.plots)))
    }

    for _ in 0..amendments {
      change = model.random_changes(edit rng, before.plots)[0]
      changed.push(change)
      requests.push(:amend([change]))
    }

    replies = race(requests.map(request => request.lines()))
    outcomes = List.filled_by(requests.size, i => (requests[i], replies[i]))
    after = before.after_some_order(outcomes) else panic("no order explains {replies}")
    after.check_districts(before.plots + changed)
  })
}

test "amendments at the same moment get what the model gives them in some order" (seed: u16) {
  set_time_limit(120s)
  race_random_changes(seed, renames: 0, amendments: 3)
}

test "renames and amendments at the same moment get what the model gives them in some order" (
  seed: u16,
) {
  set_time_limit(120s)
  race_random_changes(seed, renames: 2, amendments: 2)
}
