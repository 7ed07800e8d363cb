// One district's shape, with its edges indexed.
part proofs/shapes, proofs/windows

import ./boundaries { Ring, Rings }
import ./plane { Bounds, Circle, Coordinate, Edge, Point, Zone, edges_around, encloses, ring_edges }
import ./tree { Tree }

pub spec fn outline(rings: [Ring]) -> [Edge] { rings.flat_map(ring => ring_edges(ring)) }

pub type Shape {
  pub readonly rings: ProofOnly<List<Ring>>,
  pub readonly corner_count: Size,
  edges: Tree<Edge>,
}
  claim is_permutation(@edges.items(), outline(@rings))

// What it means to be in the shape, with no index involved.
pub spec fn Shape.holds(self, point: Point) -> Bool { encloses(outline(@rings), point) }

pub fn Shape.of(rings: Rings) -> Shape {
  claim result.rings == rings

  edges = rings.flat_map(ring => edges_around(ring))
  Shape { rings: proof_only(rings), corner_count: edges.size, edges: Tree.of(edges) }
}

pub fn Shape.bounds(self) -> Bounds { @edges.bounds() }

// An outline that's the same as the shape's within the window. The edges that miss the window,
// however many, are replaced by a few upright ones along its east and west sides.
pub fn Shape.outline_within(self, window: Bounds) -> List<Edge> {
  claim every point: Point {
    if window.holds(point) {
      encloses(result, point) == @holds(point)
        and result.count(edge => edge.spans(point.y)) % 2 == 0
    }
  }

  // No ray meets these, but they close the outline.
  edges = @open_outline(window)
  west_side = uprights(ends_of(edges), window.west, window)
  prove every point: Point {
    if window.holds(point) {
      east_count(west_side, point) == 0
        and span_count(west_side, point.y) % 2 == span_count(edges, point.y) % 2
    }
  } by {
    ends_show_spans(edges, point.y)
  }

  edges + west_side
}

// All that a ray from within the window has to meet.
fn Shape.open_outline(self, window: Bounds) -> List<Edge> {
  claim every point: Point {
    if window.holds(point) { encloses(result, point) == @holds(point) }
  }

  // These are right for all of the window, or else wrong for all of it.
  edges = @near_outline(window)
  corner = Point { x: window.west, y: window.south }
  prove every point: Point {
    if window.holds(point) {
      (encloses(edges, point) == @holds(point)) == (encloses(edges, corner) == @holds(corner))
    }
  } by {
    far_edges_are_steady(@edges.items(), window, point, corner)
  }

  is_enclosed = edges.count(edge => edge.is_east_of(corner)) % 2 == 1
  if is_enclosed == @contains(corner) { return edges }

  east_side = Edge {
    from: Point { x: window.east, y: window.south },
    to: Point { x: window.east, y: window.north },
  }

  edges + [east_side]
}

// The edges that meet the window, and uprights for where the outline comes and goes to its east.
fn Shape.near_outline(self, window: Bounds) -> List<Edge> {
  claim every point: Point {
    if window.holds(point) {
      (encloses(result, point) != @holds(point)) == is_off(@edges.items(), window, point)
    }
  }

  near = @edges.search(Zone { bounds: window })
  prove every row: Int {
    count_up_to(ends(near).filter(end => end.x > window.east), row) % 2
        == turn_count(near, window, row) % 2
      and turn_count(@edges.items(), window, row) % 2 == 0
  } by {
    exits_show_turns(near, window, row)
    turns_are_even(@rings, window, row)
  }

  near + uprights(ends_of(near).filter(end => end.x > window.east), window.east, window)
}

fn ends_of(edges: [Edge]) -> List<Point> {
  claim result == ends(edges)

  edges.flat_map(edge => [edge.from, edge.to])
}

// Edges in the column x, which go through each of the window's rows that has an odd number of the
// points in it or south of it.
fn uprights(points: [Point], x: Coordinate, window: Bounds) -> List<Edge> {
  claim every point: Point {
    if window.holds(point) {
      span_count(result, point.y) % 2 == count_up_to(points, point.y) % 2
        and east_count(result, point) == if point.x < x { span_count(result, point.y) } else { 0 }
    }
  }

  var rows = points.map(point => max(window.south, min(point.y, window.north)))
  if rows.size % 2 == 1 { rows.push(window.north) }
  spec unsorted = rows
  rows.sort()  // so that no two of the edges go through the same row
  edges = List.filled_by(rows.size / 2, i => Edge {
    from: Point { x, y: rows[2 * i] },
    to: Point { x, y: rows[2 * i + 1] },
  })

  prove every point: Point {
    if window.holds(point) {
      span_count(edges, point.y) % 2 == count_up_to(points, point.y) % 2
        and east_count(edges, point) == if point.x < x { span_count(edges, point.y) } else { 0 }
    }
  } by {
    pairs_show_spans(rows, edges, point.y)
    prove unsorted.count(y => y <= point.y) == count_up_to(points, point.y)
    prove rows.count(y => y <= point.y) == unsorted.count(y => y <= point.y)
    uprights_are_east(edges, x, point)
  }

  edges
}

pub proof fn held_point_is_in_bounds(shape: Shape, point: Point) {
  require shape.holds(point)

  claim shape.bounds().holds(point)

  if not shape.bounds().covers(point.bounds()) {
    outside_bounds(shape.rings, shape.bounds(), point)
  }

  prove every edge in outline(shape.rings) {
    if edge.is_east_of(point) { point.x < edge.bounds().east }
  }
}

pub fn Shape.contains(self, point: Point) -> Bool {
  claim result == @holds(point)

  ray = ray_from(point)
  proof search_keeps_crossings(@edges.items(), ray, point)
  @edges.count(ray, edge => edge.is_east_of(point)) % 2 == 1
}

pub fn ray_from(point: Point) -> Zone {
  Zone { bounds: Bounds { ..point.bounds(), east: plane.max_coordinate } }
}

pub type Presence = certain | possible

// The answer for a circle, with no index involved. It's in doubt just when it touches a border.
pub spec fn Shape.answer_for(self, circle: Circle) -> Presence? {
  if circle.radius > 0 and (any edge in outline(@rings) { circle.touches(edge) }) {
    return :possible
  }

  if @holds(circle.center) { :certain } else { none }
}

// Unless the answer is in doubt, it's true of wherever the caller really is.
pub proof fn answer_is_true_everywhere(shape: Shape, circle: Circle, place: Point) {
  require circle.holds(place), shape.answer_for(circle) != :possible

  claim shape.holds(place) == (shape.answer_for(circle) == :certain)

  if circle.radius > 0 {
    clear_circle(shape.rings, circle, place)
  } else {
    prove place == circle.center
  }
}

// This is what lets an index skip a shape.
pub proof fn distant_shape_has_no_answer(shape: Shape, circle: Circle) {
  claim if not circle.zone().meets(shape.bounds()) { shape.answer_for(circle) is none }

  if not circle.zone().meets(shape.bounds()) {
    outside_bounds(shape.rings, shape.bounds(), circle.center)
  }
}

// Whether someone who is somewhere in the circle is in this shape, or none if they can't be.
pub fn Shape.presence(self, circle: Circle) -> Presence? {
  claim result == @answer_for(circle)

  // However many edges a stranger's lookup takes, it uses none of the room that staff need.
  claim never allocates

  // An exact position is never in doubt, even on a border.
  if circle.radius > 0 and @edges.has_any(circle.zone(), edge => circle.touches(edge)) {
    return :possible
  }

  if @contains(circle.center) { :certain } else { none }
}

// Rehearsing a small shape would cost as much as looking it up. So one is just charged a step
// for each edge, if that's less than one part in this many of the steps that are left. At first
// that takes in shapes of up to 50 corners. As steps run low, the guess gives way to counting.
const guess_share = 80

// Uses the steps that `presence` would take, and gives up once they're below 0.
pub fn Shape.rehearse_presence(self, circle: Circle, edit steps: Int) {
  if @corner_count < steps / guess_share {
    steps -= @corner_count
    return
  }

  if circle.radius > 0 {
    border = @edges.rehearse(circle.zone(), edit steps, edge => circle.touches(edge))
    if border is :found | :out_of_steps { return }
  }

  steps -= @edges.steps_in(ray_from(circle.center), limit: steps)
}

// A quick test, which is only true if the shape holds none of the window.
pub fn Shape.is_clear_of(self, window: Bounds) -> Bool {
  claim every point: Point {
    if result and window.holds(point) { not @holds(point) }
  }

  circle = Circle.around(window) else return false
  if @presence(circle) is not none { return false }
  prove every point: Point {
    if circle.holds(point) { not @holds(point) }
  } by {
    answer_is_true_everywhere(self, circle, point)
  }

  true
}

// The steps that it takes to find the edges in the zone. It stops counting once it's past `limit`.
pub fn Shape.steps_in(self, zone: Zone, limit: Size = 1 << 32) -> Int {
  @edges.steps_in(zone, limit)
}
