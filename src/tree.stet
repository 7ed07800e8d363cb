// The spatial index: a tree of nested rectangles, which is built once and then only searched.
import ./plane { Bounded, Bounds, Zone }

const max_leaf_size = 8

type Content<T: Bounded + Copy + Owned> = leaf(List<T>) | fork(Node<T>, Node<T>)
type Node<T: Bounded + Copy + Owned> { bounds: Bounds, content: Content<T> }

// The claim is here and not on Node, since a proof can't follow a table's rows if they hold a
// recursive type that has a recursive claim.
pub type Tree<T: Bounded + Copy + Owned> { root: Node<T> }
  claim @root.is_nested()

pub spec fn Tree.items(self) -> [T] { @root.items() }

spec fn Node.items(self) -> [T] {
  match @content {
    :leaf(items) => items
    :fork(first, second) => first.items() + second.items()
  }
}

// Each rectangle, from this one down, covers all of the items below it.
spec fn Node.is_nested(self) -> Bool {
  (every item in @items() { @bounds.covers(item.bounds()) })
    and if @content is :fork(first, second) {
      first.is_nested() and second.is_nested()
    } else {
      true
    }
}

pub fn Tree.bounds(self) -> Bounds {
  claim every item in @items() { result.covers(item.bounds()) }

  @root.bounds
}

pub fn Tree.of(take items: List<T>) -> Tree<T> {
  require items.size > 0

  claim is_permutation(result.items(), old items)

  items.sort_by_int(item => z_order(item.bounds()))
  Tree { root: Node.of_sorted(items) }
}

fn Node.of_sorted(items: [T]) -> Node<T> {
  require items.size > 0

  claim result.items() == items and result.is_nested()
  claim terminates

  if items.size <= max_leaf_size {
    var bounds = items[0].bounds()
    for item in items { bounds = bounds.joined(item.bounds()) }

    return Node { bounds, content: :leaf(copy items) }
  }

  // allow(deep-input): each level has half as many items.
  first = Node.of_sorted(items[..items.size / 2])
  second = Node.of_sorted(items[items.size / 2..])
  Node { bounds: first.bounds.joined(second.bounds), content: :fork(first, second) }
}

// Interleaves the bits of the middle's x and y, so that sorting brings neighbors together. The
// order only affects how fast a search is.
fn z_order(bounds: Bounds) -> Int {
  x = (bounds.west + bounds.east) / 2 + plane.max_coordinate
  y = (bounds.south + bounds.north) / 2 + plane.max_coordinate
  var key = 0
  for bit in reverse 0..31 { key = key * 4 + ((y >> bit) & 1) * 2 + ((x >> bit) & 1) }

  key
}

// The items whose bounds meet the zone.
pub fn Tree.search(self, zone: Zone) -> List<T> {
  claim result == @items().filter(item => zone.meets(item.bounds()))

  var found = List<T>()
  @root.search_into(zone, edit found)
  found
}

fn Node.search_into(self, zone: Zone, edit found: List<T>) {
  proved require @is_nested()

  claim found == old found + @items().filter(item => zone.meets(item.bounds()))

  if not zone.meets(@bounds) { return }

  match @content {
    :leaf(items) => for item in items {
      if zone.meets(item.bounds()) { found.push(item) }
    }
    :fork(first, second) => {
      first.search_into(zone, edit found)
      second.search_into(zone, edit found)
    }
  }
}

// Whether any item that `search` would find passes the test. It stops at the first.
pub fn Tree.has_any(self, zone: Zone, test: pure fn(T) -> Bool) -> Bool {
  claim result == any item in @items() { zone.meets(item.bounds()) and test(item) }

  @root.has_any(zone, test)
}

fn Node.has_any(self, zone: Zone, test: pure fn(T) -> Bool) -> Bool {
  proved require @is_nested()

  claim result == any item in @items() { zone.meets(item.bounds()) and test(item) }

  if not zone.meets(@bounds) { return false }

  match @content {
    :leaf(items) => items.any(item => zone.meets(item.bounds()) and test(item))
    :fork(first, second) => first.has_any(zone, test) or second.has_any(zone, test)
  }
}

// How many of the items that `search` would find pass the test.
pub fn Tree.count(self, zone: Zone, test: pure fn(T) -> Bool) -> Int {
  claim result == @items().count(item => zone.meets(item.bounds()) and test(item))

  @root.count(zone, test)
}

fn Node.count(self, zone: Zone, test: pure fn(T) -> Bool) -> Int {
  proved require @is_nested()

  claim result == @items().count(item => zone.meets(item.bounds()) and test(item))

  if not zone.meets(@bounds) { return 0 }

  match @content {
    :leaf(items) => items.count(item => zone.meets(item.bounds()) and test(item))
    :fork(first, second) => first.count(zone, test) + second.count(zone, test)
  }
}

// ## What a search costs
//
// A step is one rectangle that's tried, a node's or an item's. Each of these gives up once it has
// used the steps that it was given.

fn Node.steps_to_try(self, zone: Zone) -> Int {
  if @content is :leaf(items) and zone.meets(@bounds) { 1 + items.size } else { 1 }
}

pub type Rehearsal = found | not_found | out_of_steps

// As `has_any`, but it takes what it uses out of `steps`. They end below 0 if they run out.
pub fn Tree.rehearse(self, zone: Zone, edit steps: Int, test: pure fn(T) -> Bool) -> Rehearsal {
  @root.rehearse(zone, edit steps, test)
}

fn Node.rehearse(self, zone: Zone, edit steps: Int, test: pure fn(T) -> Bool) -> Rehearsal {
  steps -= @steps_to_try(zone)
  if steps < 0 { return :out_of_steps }
  if not zone.meets(@bounds) { return :not_found }

  match @content {
    :leaf(items) => if items.any(item => zone.meets(item.bounds()) and test(item)) {
      :found
    } else {
      :not_found
    }
    :fork(first, second) => {
      outcome = first.rehearse(zone, edit steps, test)
      if outcome is :not_found { second.rehearse(zone, edit steps, test) } else { outcome }
    }
  }
}

// The steps that `search` or `count` would take. It stops counting once it's past `limit`.
pub fn Tree.steps_in(self, zone: Zone, limit: Int) -> Int {
  var left = limit
  _ = @rehearse(zone, edit left, _ => false)
  limit - left
}

// As `search`, but it's none if that would take more steps, or find more items, than these.
pub fn Tree.search_within(self, zone: Zone, max_steps: Int, max_items: Int) -> List<T>? {
  var found = List<T>(), steps = max_steps
  if @root.search_within(zone, edit steps, max_items, edit found) { found } else { none }
}

// Returns false if it gave up.
fn Node.search_within(
  self,
  zone: Zone,
  edit steps: Int,
  max_items: Int,
  edit found: List<T>,
) -> Bool {
  steps -= @steps_to_try(zone)
  if steps < 0 { return false }
  if not zone.meets(@bounds) { return true }

  match @content {
    :leaf(items) => {
      for item in items {
        if zone.meets(item.bounds()) { found.push(item) }
      }

      found.size <= max_items
    }
    :fork(first, second) => first.search_within(zone, edit steps, max_items, edit found)
      and second.search_within(zone, edit steps, max_items, edit found)
  }
}
