// The words of the protocol: how a line is read, and why one is rejected.
import time
import ./atlas { Match, Query }
import ./boundaries { District, Kind, Name, Period, Rename }
import ./plane { Circle, Coordinate, Point, Radius }

// The client gets "ERR" and the case's name. What's said of a load goes for an amendment too,
// and `unsaved` and `unsure` for a rename.
pub type Rejection =
  | unknown    // There's no such command, or it's a malformed line that steers a bulk call.
  | bad        // An argument is missing, extra, malformed or out of range.
  | order      // The line isn't allowed at this point.
  | too_long   // The line is too long.
  | too_wide   // The answer would name too many districts.
  | overrun    // A point was sent without credit, or too much credit was given to count.
  | expired    // The bulk call has been open for too long, or staff needed its old edition's room.
  | too_large  // The load or the amended map has too many boundaries or corners.
  | unloaded   // No boundaries have been loaded yet.
  | denied     // The token is wrong, or the command is only for staff.
  | busy       // The server has no room for this now.
  | unsaved    // The load couldn't be saved.
  | unsure     // The load may or may not have been saved.
  | empty      // The load or the amended map has no boundaries.
  | clash      // The load gives a district two shapes on one date.
  | repeated   // The load gives a boundary two rings with the same corners.
  | stale      // The amendment's edition never existed, or its districts have changed since.
  | missing    // A DROP would take nothing away, or there's no such district to rename.
  | overlap    // The amendment would make two districts overlap on a date when they didn't.
  | too_slow   // It took too long to find out whether it would.
  | taken      // A district of that kind already has the new name.

// After these, the client may be speaking another protocol, guessing at tokens, or out of step.
pub fn Rejection.ends_connection(self) -> Bool {
  self is :unknown | :denied | :order | :overrun | :expired
}

// A rejection that says where the trouble is. `place` follows the word in the reply, and is:
// - for `clash`, `repeated`, `missing` and `taken`, the district
// - for `overlap`, the two districts, the x and y of a point that both would hold, and the date
// - for any other, the number of the line at fault
pub data Fault { reason: Rejection, place: Text }

pub fn Fault.reply(self) -> Text { "ERR {@reason.name} {@place}\n" }

// ## Commands

pub type Command =
  | find(Query)
  | status
  | auth(token: Text)
  | load
  | amend(worked_from: Int)
  | rename(Rename)
  | show(District)
  | audit
  | bulk(BulkLine)

pub type BulkLine =
  | begin
  | point(Query?)  // A malformed point is none, so that it spoils only its own row.
  | credit(Size)
  | end
  | cancel

pub fn parse_command(line: [u8]) -> Command {
  text = line.utf8() else {
    if begins_with(line, "POINT") { return :bulk(:point(none)) }
    if begins_with(line, "RENAME") { fail Rejection.bad }
    fail Rejection.unknown
  }

  match text.words().list() {
    ["FIND", x, y, date, radius] => :find(parse_query(x, y, date, radius))
    ["STATUS"] => :status
    ["AUTH", token] => :auth(token)
    ["LOAD"] => :load
    ["AMEND", edition] => :amend(parse_int(edition))
    ["RENAME", kind, name, new_name] =>
      :rename(Rename { district: parse_district(kind, name), name: parse_name(new_name) })
    ["SHOW", kind, name] => :show(parse_district(kind, name))
    ["AUDIT"] => :audit
    ["FIND" | "STATUS" | "AUTH" | "LOAD" | "AMEND" | "RENAME" | "SHOW" | "AUDIT", ..] =>
      fail Rejection.bad
    ["BULK"] => :bulk(:begin)
    ["POINT", x, y, date, radius] => :bulk(:point(parse_query(x, y, date, radius) catch _ { none }))
    ["POINT", ..] => :bulk(:point(none))
    ["CREDIT", rows] => :bulk(:credit(parse_credit(rows) else fail Rejection.unknown))
    ["END"] => :bulk(:end)
    ["CANCEL"] => :bulk(:cancel)
    else => fail Rejection.unknown
  }
}

// What's sent in place of an answer that's too wide, by itself or after a row's number.
pub const too_wide: Text = "ERR {Rejection.too_wide.name}\n"

// What follows the start of a reply: a space and a word for each district.
pub fn describe(matches: [Match]) -> Text {
  // A reply stays in memory until it's read, and anyone may ask for one.
  proved require matches.size <= 1000

  var words = ""
  for found in matches { words.add(" {found.presence.name}:{found.district.label()}") }

  words
}

// ## Loads and amendments

pub type LoadLine =
  | boundary(District, Period)
  | ring(List<Point>)
  | more(List<Point>)
  | drop(District, Period)
  | commit

pub fn parse_load_line(line: [u8], is_amendment: Bool = false) -> LoadLine {
  words = words_of(line)
  match words {
    ["BOUNDARY", kind, name, from, until] =>
      :boundary(parse_district(kind, name), parse_period(from, until))
    ["RING", ..] => :ring(parse_points(words[1..]))
    ["MORE", ..] => :more(parse_points(words[1..]))
    ["DROP", kind, name, from, until] if is_amendment =>
      :drop(parse_district(kind, name), parse_period(from, until))
    ["DROP", ..] if is_amendment => fail Rejection.bad
    ["COMMIT"] => :commit
    ["BOUNDARY" | "COMMIT", ..] => fail Rejection.bad
    else => fail Rejection.unknown
  }
}

// Whether this is a load's COMMIT, even a malformed one.
pub fn ends_load(line: [u8]) -> Bool { begins_with(line, "COMMIT") }

// ## Values

// This works on a line that isn't UTF-8, too.
fn begins_with(line: [u8], command: Str) -> Bool {
  line.words().first() is some(word) and word == command
}

fn words_of(line: [u8]) -> List<Str> { (line.utf8() else fail Rejection.bad).words().list() }

fn parse_district(kind: Str, name: Str) -> District {
  District { kind: Kind.from_name(kind) else fail Rejection.bad, name: parse_name(name) }
}

fn parse_name(word: Str) -> Name { Name.of(word) else fail Rejection.bad }

fn parse_date(word: Str) -> time.Date { time.Date.parse(word) else fail Rejection.bad }

fn parse_period(from: Str, until: Str) -> Period {
  period = Period {
    from: parse_date(from),
    until: if until == "-" { none } else { parse_date(until) },
  }

  if not period.has(period.from) { fail Rejection.bad }

  period
}

fn parse_int(word: Str) -> Int { word.to_int() else fail Rejection.bad }

fn parse_credit(word: Str) -> Size? { Size.of(try word.to_int()) }

fn parse_point(x: Str, y: Str) -> Point {
  Point {
    x: Coordinate.of(parse_int(x)) else fail Rejection.bad,
    y: Coordinate.of(parse_int(y)) else fail Rejection.bad,
  }
}

fn parse_points(words: [Str]) -> List<Point> {
  if words.is_empty() or words.size % 2 != 0 { fail Rejection.bad }
  List.filled_by(words.size / 2, i => parse_point(words[2 * i], words[2 * i + 1]))
}

fn parse_query(x: Str, y: Str, date: Str, radius: Str) -> Query {
  circle = Circle {
    center: parse_point(x, y),
    radius: Radius.of(parse_int(radius)) else fail Rejection.bad,
  }

  Query { circle, date: parse_date(date) }
}
