// The spatial index: a tree of nested rectangles, which is built once and then only searched.
import ./plane { Bounded, Bounds, Zone }

const max_leaf_size = 8

type Content<T: Bounded + Copy + Owned> = leaf(List<T>) | fork(Node<T>, Node<T>)
type Node<T: Bounded + Copy + Owned> { bounds: Bounds, content: Content<T> }

// The claim is here and not on Node, since a proof can't follow a table's rows if they hold a
// recursive type that has a recursive claim.
pub type Tree<T: Bounded + Copy + Owned> { root: Node<T> }
  claim @root.is_nested()

pub spec fn Tree.items(self) -> [T] { @root.items() }

spec fn Node.items(self) -> [T] {
  match @content {
    :leaf(items) => items
    :fork(first, second) => first.items() + second.items()
  }
}

// Each rectangle, from this one down, covers all of the items below it.
spec fn Node.is_nested(self) -> Bool {
  (every item in @items() { @bounds.covers(item.bounds()) })
    and if @content is :fork(first, second) {
      first.is_nested() and second.is_nested()
    } else {
      true
    }
}

pub fn Tree.bounds(self) -> Bounds {
  claim every item in @items() { result.covers(item.bounds()) }

  @root.bounds
}

pub fn Tree.of(take items: List<T>) -> Tree<T> {
  require items.size > 0

  claim is_permutation(result.items(), old items)

  items.sort_by_int(item => z_order(item.bounds()))
  Tree { root: Node.of_sorted(items) }
}

fn Node.of_sorted(items: [T]) -> Node<T> {
  require items.size > 0

  claim result.items() == items and result.is_nested()
  claim terminates

  if items.size <= max_leaf_size {
    var bounds = items[0].bounds()
    for item in items { bounds = bounds.joined(item.bounds()) }

    return Node { bounds, content: :leaf(copy items) }
  }

  // allow(deep-input): each level has half as many items.
  first = Node.of_sorted(items[..items.size / 2])
  second = Node.of_sorted(items[items.size / 2..])
  Node { bounds: first.bounds.joined(second.bounds), content: :fork(first, second) }
}

// Interleaves the bits of the middle's x and y, so that sorting brings neighbors together. The
// order only affects how fast a search is.
fn z_order(bounds: Bounds) -> Int {
  x = (bounds.west + bounds.east) / 2 + plane.max_coordinate
  y = (bounds.south + bounds.north) / 2 + plane.max_coordinate
  var key = 0
  for bit in reverse 0..31 { key = key * 4 + ((y >> bit) & 1) * 2 + ((x >> bit) & 1) }

  key
}

// The items whose bounds meet the zone.
pub fn Tree.search(self, zone: Zone) -> List<T> {
  claim result == @items().filter(item => zone.meets(item.bounds()))

  var found = List<T>()
  @root.search_into(zone, edit found)
  found
}

fn Node.search_into(self, zone: Zone, edit found: List<T>) {
  proved require @is_nested()

  claim found == old found + @items().filter(item => zone.meets(item.bounds()))

  if not zone.meets(@bounds) { return }

  match @content {
    :leaf(items) => for item in items {
      if zone.meets(item.bounds()) { found.push(item) }
    }
    :fork(first, second) => {
      first.search_into(zone, edit found)
      second.search_into(zone, edit found)
    }
  }
}

// Whether any item that `search` would find passes the test. It stops at the first.
pub fn Tree.has_any(self, zone: Zone, test: pure fn(T) -> Bool) -> Bool {
  claim result == any item in @items() { zone.meets(item.bounds()) and test(item) }

  @root.has_any(zone, test)
}

fn Node.has_any(self, zone: Zone, test: pure fn(T) -> Bool) -> Bool {
  proved require @is_nested()

  claim result == any item in @items() { zone.meets(item.bounds()) and test(item) }

  if not zone.meets(@bounds) { return false }

  match @content {
    :leaf(items) => items.any(item => zone.meets(item.bounds()) and test(item))
    :fork(first, second) => first.has_any(zone, test) or second.has_any(zone, test)
  }
}

// How many of the items that `search` would find pass the test.
pub fn Tree.count(self, zone: Zone, test: pure fn(T) -> Bool) -> Int {
  claim result == @items().count(item => zone.meets(item.bounds()) and test(item))

  @root.count(zone, test)
}

fn Node.count(self, zone: Zone, test: pure fn(T) -> Bool) -> Int {
  proved require @is_nested()

  claim result == @items().count(item => zone.meets(item.bounds()) and test(item))

  if not zone.meets(@bounds) { return 0 }

  match @content {
    :leaf(items) => items.count(item => zone.meets(item.bounds()) and test(item))
    :fork(first, second) => first.count(zone, test) + second.count(zone, test)
  }
}

// Finds out what a search would cost, without paying more than `steps`. It uses one for each
// rectangle that the search would try. Returns true if they ran out, or `stops_at` an item.
pub fn Tree.rehearse(self, zone: Zone, edit steps: Int, stops_at: fn(T) -> Bool) -> Bool {
  @root.rehearse(zone, edit steps, stops_at)
}

fn Node.rehearse(self, zone: Zone, edit steps: Int, stops_at: fn(T) -> Bool) -> Bool {
  steps -= if @content is :leaf(items) and zone.meets(@bounds) { 1 + items.size } else { 1 }
  if steps < 0 { return true }
  if not zone.meets(@bounds) { return false }

  match @content {
    :leaf(items) => items.any(item => zone.meets(item.bounds()) and stops_at(item))
    :fork(first, second) =>
      first.rehearse(zone, edit steps, stops_at) or second.rehearse(zone, edit steps, stops_at)
  }
}
