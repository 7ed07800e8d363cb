// Collects the lines of a load or an amendment into boundaries, and checks them.
import time
import ./boundaries {
  Boundary, District, Period, Ring, Rings, Target, are_apart, are_in_order, have_same_corners,
}
import ./memory { MapSize }
import ./plane { Point }
import ./protocol { Fault, Rejection }

// A load of this size fits in one change to the store.
pub data Limits { boundaries: Size = 100_000, corners: Size = 4_000_000 }

// A BOUNDARY line with its rings, or a DROP line, which has none.
pub data Item { district: District, period: Period, rings: Rings? }

pub fn Item.target(self) -> Target {
  Target { district: @district, period: @period, is_drop: @rings is none }
}

pub spec fn Item.boundary(self) -> Boundary? {
  Boundary { district: @district, period: @period, rings: try @rings }
}

// Which lines may come next.
type Next =
  | new_item                      // at the start, or after a DROP: neither RING nor MORE
  | first_ring(District, Period)  // after a BOUNDARY: only RING
  | anything                      // after a RING or a MORE

pub type Draft {
  limits: Limits,
  is_amendment: Bool,
  items: List<Item> = [],
  next: Next = :new_item,
  boundary_count: Size = 0,
  corner_count: Size = 0,
  line_count: Size = 0,
  fault: Fault? = none,  // the first, after which lines are only skipped
}

pub fn Draft.new(limits: Limits = Limits {}, is_amendment: Bool = false) -> Draft {
  Draft { limits, is_amendment }
}

// Takes the next line, which is none if it was too long to read. Returns true if it ends the load.
pub fn Draft.add_line(edit self, line: [u8]?) -> Bool {
  // No later line makes up for a fault.
  claim if old @fault is some(first) { @fault == first }
  claim if Draft.apply failed _ { @fault is not none }

  @line_count += 1
  is_last = line is some(text) and protocol.ends_load(text)
  if @fault is none {
    @apply(line) catch reason { @fault = Fault { reason, place: "{@line_count}" } }
  }

  is_last
}

fn Draft.apply(edit self, text: [u8]?) {
  line = protocol.parse_load_line(text else fail Rejection.too_long, @is_amendment)
  if @next is :first_ring(_, _) and line is not :ring(_) { fail Rejection.order }

  match take line {
    :boundary(district, period) => {
      if @boundary_count >= @limits.boundaries { fail Rejection.too_large }
      @boundary_count += 1
      @next = :first_ring(district, period)
    }
    :drop(district, period) => {
      @items.push(Item { district, period, rings: none })
      @next = :new_item
    }
    :ring(corners) => {
      @count_corners(corners.size)
      ring = Ring.of(corners) else fail Rejection.bad
      match replace(edit @next, :anything) {
        :new_item => fail Rejection.order
        :first_ring(district, period) => @items.push(Item { district, period, rings: some([ring]) })
        :anything => @latest_rings().push(ring)
      }
    }
    :more(corners) => {
      @count_corners(corners.size)
      if @next is not :anything { fail Rejection.order }
      edit rings = @latest_rings()
      rings[rings.size - 1].append(corners)
    }
    :commit => if @items.is_empty() { fail Rejection.empty }
  }
}

fn Draft.latest_rings(self) -> edit Rings {
  @items[@items.size - 1].rings else panic("the latest line was a RING or a MORE")
}

fn Draft.count_corners(edit self, count: Size) {
  if count > @limits.corners - @corner_count { fail Rejection.too_large }
  @corner_count += count
}

// How much it has so far. A DROP takes room as a boundary does.
pub fn Draft.size(self) -> MapSize { MapSize { boundaries: @items.size, corners: @corner_count } }

spec fn clash(a: Boundary, b: Boundary) -> Bool {
  a.district == b.district and any date: time.Date { a.period.has(date) and b.period.has(date) }
}

pub fn targets_of(items: [Item]) -> List<Target> { items.map(item => item.target()) }

// Call this after the last line. It returns the items in order of kind, name and date.
pub fn Draft.finish(take self) -> List<Item> {
  claim if succeeds { old @fault is none and is_permutation(result, old @items) }
  claim if succeeds { are_apart(result.map(item => item.target())) }

  if @fault is some(fault) { fail fault }

  var items = take @items
  items.sort_by(item => (item.district.rank(), item.period.from))
  for i in 1..items.size {
    earlier = items[i - 1]
    later = items[i]
    if earlier.district == later.district and earlier.period.has(later.period.from) {
      fail Fault { reason: :clash, place: later.district.label() }
    }
  }

  items
}

// Call this with what `finish` returned. It takes the items, so that no corner is copied.
pub fn boundaries_of(take items: List<Item>) -> List<Boundary> {
  proved require are_apart(items.map(item => item.target()))

  claim result == (old items).filter_map(item => item.boundary())
  claim are_in_order(result)

  // No district has two shapes on one date.
  claim every later in 0..result.size {
    every earlier in 0..later { not clash(result[earlier], result[later]) }
  }

  var boundaries = List<Boundary>()
  for item in take items {
    Item { district, period, rings } = take item
    if take rings is some(shape) { boundaries.push(Boundary { district, period, rings: shape }) }
  }

  boundaries
}

// The boundaries have to be in order. This isn't part of `finish`, since it may take a second.
pub fn find_repeated_ring(all: [Boundary]) -> Fault? {
  claim (result is none) == every boundary in all { not boundary.repeats_a_ring() }

  first = try all.first_where(boundary => has_repeated_ring(boundary))
  Fault { reason: :repeated, place: first.district.label() }
}

fn has_repeated_ring(boundary: Boundary) -> Bool {
  claim result == boundary.repeats_a_ring()

  if boundary.rings.size == 1 { return false }

  prove every a in boundary.rings {
    every b in boundary.rings { (corner_set(a) == corner_set(b)) == have_same_corners(a, b) }
  } by {
    sets_are_equal_for_same_corners(a, b)
  }

  var seen = Set<CornerSet>()
  for done, ring in boundary.rings {
    invariant every corners: CornerSet {
      seen.has(corners) == any i in 0..done { corner_set(boundary.rings[i]) == corners }
    }

    if not seen.put(corner_set(ring)) { return true }
  }

  false
}

// Each corner's x and y, once and in order.
type CornerSet = List<(Int, Int)>

fn corner_set(ring: [Point]) -> CornerSet {
  claim result.strictly_sorted((a, b) => a < b)
  claim every corner in ring { result.has((corner.x, corner.y)) }
  claim every pair in result {
    any corner in ring { pair == (corner.x, corner.y) }
  }

  var corners: CornerSet = ring.map(corner => (corner.x, corner.y))
  corners.sort()
  corners.dedup()
  corners
}

proof fn sets_are_equal_for_same_corners(a: [Point], b: [Point]) {
  claim (corner_set(a) == corner_set(b)) == have_same_corners(a, b)

  if have_same_corners(a, b) {
    same_members_sorted(corner_set(a), corner_set(b), (p, q) => p < q)
  }
}
