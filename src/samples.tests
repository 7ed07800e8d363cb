// Boundaries for tests, and a slow model of what's inside them that shares no code with the server.
import random
import time
import ./amendment { Amendment }
import ./atlas { Atlas }
import ./boundaries { Boundary, District, Kind, Name, Period, Ring, Rings }
import ./draft { Draft }
import ./plane { Coordinate, Point }

pub fn at(x: Coordinate, y: Coordinate) -> Point { Point { x, y } }

pub fn date(text: Str) -> time.Date { time.Date.parse(text) else panic("a test's date is valid") }

pub fn square(west: Coordinate, south: Coordinate, side: Int) -> Ring {
  [at(west, south), at(west + side, south), at(west + side, south + side), at(west, south + side)]
}

pub fn boundary(
  name: Name,
  rings: Rings,
  kind: Kind = :council,
  from: Str = "2020-01-01",
  until: Str? = none,
) -> Boundary {
  period = Period { from: date(from), until: until.map(text => date(text)) }
  Boundary { district: District { kind, name }, period, rings }
}

// Each of these lines ends with a semicolon.
fn draft_of(lines: Str) -> Draft {
  var draft = Draft(is_amendment: true)
  for line in "{lines}COMMIT".split(';') { _ = draft.add_line(line.bytes) }

  draft
}

pub fn map_of(lines: Str) -> Atlas { Atlas.of(boundaries_of(lines)) }

pub fn boundaries_of(lines: Str) -> List<Boundary> { draft.boundaries_of(draft_of(lines).finish()) }

pub fn amendment_of(lines: Str) -> Amendment {
  items = draft_of(lines).finish()
  Amendment.of(draft.targets_of(items), atlas.areas_of(draft.boundaries_of(items)))
}

// From the start of one year to the start of another, or for good if that's 0.
pub fn years(from: Int, until: Int) -> Text {
  "{from}-01-01 {if until == 0 { "-" } else { "{until}-01-01" }}"
}

// The lines for a district that's 10 wide and 10 high, and whose southwest corner is (west, 0).
pub fn tile(district: Str, west: Int, from: Int = 2020, until: Int = 0) -> Text {
  "BOUNDARY {district} {years(from, until)};RING {west} 0 {west + 10} 0 {west + 10} 10 {west} 10;"
}

pub fn drop(district: Str, from: Int = 2020, until: Int = 0) -> Text {
  "DROP {district} {years(from, until)};"
}

// One to three rings with corners in 0..=size, which may cross themselves and each other.
pub fn scribble(edit rng: random.Rng, size: Int) -> Rings {
  var rings = List<Ring>()
  for _ in 0..=rng.below(3) {
    var corners = List<Point>()
    for _ in 0..3 + rng.below(5) { corners.push(at(rng.below(size + 1), rng.below(size + 1))) }

    rings.push(corners)
  }

  rings
}

// Moves the point a little east and much less north, which takes it off every edge of a small
// shape, and counts the edges that are due south of there.
pub fn model_contains(rings: Rings, point: Point) -> Bool {
  x = F64(point.x) + 0.001
  y = F64(point.y) + 0.000001
  var is_inside = false
  for ring in rings {
    for i, from in ring {
      to = ring[(i + 1) % ring.size]
      if (F64(from.x) < x) == (F64(to.x) < x) { continue }
      height = F64(from.y) + (x - F64(from.x)) * F64(to.y - from.y) / F64(to.x - from.x)
      if height < y { is_inside = not is_inside }
    }
  }

  is_inside
}
