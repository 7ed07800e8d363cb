// Collects the lines of a load or an amendment into boundaries, and checks them.
import time
import ./boundaries {
  Boundary, District, Period, Ring, Target, are_apart, are_in_order, have_same_corners,
}
import ./memory { MapSize }
import ./plane { Point }
import ./protocol { Fault, Rejection }

// A load of this size fits in one change to the store.
pub data Limits { boundaries: Size = 100_000, corners: Size = 4_000_000 }

pub type Draft {
  limits: Limits,
  is_amendment: Bool,
  boundaries: List<Boundary> = [],
  drops: List<Target> = [],
  follows_drop: Bool = false,
  awaiting_ring: (District, Period)? = none,  // a BOUNDARY line that no RING has followed yet
  corner_count: Size = 0,
  line_count: Size = 0,
  fault: Fault? = none,  // the first, after which lines are only skipped
}

pub fn Draft.new(limits: Limits = Limits {}, is_amendment: Bool = false) -> Draft {
  Draft { limits, is_amendment }
}

// Takes the next line, which is none if it was too long to read. Returns true if it ends the load.
pub fn Draft.add_line(edit self, line: [u8]?) -> Bool {
  // No later line makes up for a fault.
  claim if old @fault is some(first) { @fault == first }
  claim if Draft.apply failed _ { @fault is not none }

  @line_count += 1
  is_last = line is some(text) and protocol.ends_load(text)
  if @fault is none {
    @apply(line) catch reason { @fault = Fault { reason, place: "{@line_count}" } }
  }

  is_last
}

fn Draft.apply(edit self, text: [u8]?) {
  line = protocol.parse_load_line(text else fail Rejection.too_long, @is_amendment)
  if @awaiting_ring is not none and line is not :ring(_) { fail Rejection.order }

  match take line {
    :boundary(district, period) => {
      if @boundaries.size >= @limits.boundaries { fail Rejection.too_large }
      @awaiting_ring = (district, period)
      @follows_drop = false
    }
    :drop(district, period) => {
      @drops.push(Target { district, period, is_drop: true })
      @follows_drop = true
    }
    :ring(corners) => {
      @count_corners(corners.size)
      ring = Ring.of(corners) else fail Rejection.bad
      if @awaiting_ring.take() is some((district, period)) {
        @boundaries.push(Boundary { district, period, rings: [ring] })
      } else {
        edit boundary = @open_boundary() else fail Rejection.order
        boundary.rings.push(ring)
      }
    }
    :more(corners) => {
      @count_corners(corners.size)
      edit boundary = @open_boundary() else fail Rejection.order
      boundary.rings[boundary.rings.size - 1].append(corners)
    }
    :commit => if @boundaries.is_empty() and @drops.is_empty() { fail Rejection.empty }
  }
}

// The one that more rings and corners would be added to.
fn Draft.open_boundary(self) -> edit Boundary? {
  if @follows_drop { none } else { @boundaries.last() }
}

fn Draft.count_corners(edit self, count: Size) {
  if count > @limits.corners - @corner_count { fail Rejection.too_large }
  @corner_count += count
}

// How much it has so far. A DROP takes room as a boundary does.
pub fn Draft.size(self) -> MapSize {
  MapSize { boundaries: @boundaries.size + @drops.size, corners: @corner_count }
}

spec fn clash(a: Boundary, b: Boundary) -> Bool {
  a.district == b.district and any date: time.Date { a.period.has(date) and b.period.has(date) }
}

// Call this after the last line. It returns the boundaries in order of kind, name and date.
pub fn Draft.finish(take self) -> List<Boundary> {
  claim if succeeds {
    old @fault is none and is_permutation(result, old @boundaries)
  }

  claim if succeeds { are_in_order(result) }

  // No district has two shapes on one date.
  claim if succeeds {
    every later in 0..result.size {
      every earlier in 0..later { not clash(result[earlier], result[later]) }
    }
  }

  if @fault is some(fault) { fail fault }

  var all = take @boundaries
  all.sort_by(each => (each.district.rank(), each.period.from))
  for i in 1..all.size {
    earlier = all[i - 1]
    later = all[i]
    if earlier.district == later.district and earlier.period.has(later.period.from) {
      fail Fault { reason: :clash, place: later.district.label() }
    }
  }

  all
}

// Call this in place of `finish` for an amendment. It also returns what each of its lines names.
pub fn Draft.finish_amendment(take self) -> (List<Target>, List<Boundary>) {
  claim if succeeds {
    old @fault is none and is_permutation(result.1, old @boundaries)
  }

  claim if succeeds {
    are_apart(result.0)
      and is_permutation(result.0, old @drops + (old @boundaries).map(each => each.target()))
  }

  if @fault is some(fault) { fail fault }

  var targets = @drops + @boundaries.map(each => each.target())
  targets.sort_by(each => (each.district.rank(), each.period.from))
  for i in 1..targets.size {
    earlier = targets[i - 1]
    later = targets[i]
    if earlier.district == later.district and earlier.period.has(later.period.from) {
      fail Fault { reason: :clash, place: later.district.label() }
    }
  }

  (targets, @finish())
}

// Call this with what `finish` returned. It isn't part of that, since it may take a second.
pub fn find_repeated_ring(all: [Boundary]) -> Fault? {
  claim (result is none) == every boundary in all { not boundary.repeats_a_ring() }

  first = try all.first_where(boundary => has_repeated_ring(boundary))
  Fault { reason: :repeated, place: first.district.label() }
}

fn has_repeated_ring(boundary: Boundary) -> Bool {
  claim result == boundary.repeats_a_ring()

  if boundary.rings.size == 1 { return false }

  prove every a in boundary.rings {
    every b in boundary.rings { (corner_set(a) == corner_set(b)) == have_same_corners(a, b) }
  } by {
    sets_are_equal_for_same_corners(a, b)
  }

  var seen = Set<CornerSet>()
  for done, ring in boundary.rings {
    invariant every corners: CornerSet {
      seen.has(corners) == any i in 0..done { corner_set(boundary.rings[i]) == corners }
    }

    if not seen.put(corner_set(ring)) { return true }
  }

  false
}

// Each corner's x and y, once and in order.
type CornerSet = List<(Int, Int)>

fn corner_set(ring: [Point]) -> CornerSet {
  claim result.strictly_sorted((a, b) => a < b)
  claim every corner in ring { result.has((corner.x, corner.y)) }
  claim every pair in result {
    any corner in ring { pair == (corner.x, corner.y) }
  }

  var corners: CornerSet = ring.map(corner => (corner.x, corner.y))
  corners.sort()
  corners.dedup()
  corners
}

proof fn sets_are_equal_for_same_corners(a: [Point], b: [Point]) {
  claim (corner_set(a) == corner_set(b)) == have_same_corners(a, b)

  if have_same_corners(a, b) {
    same_members_sorted(corner_set(a), corner_set(b), (p, q) => p < q)
  }
}
