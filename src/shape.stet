// One district's shape, with its edges indexed.
part proofs/shapes

import ./boundaries { Ring, Rings }
import ./plane { Bounds, Circle, Coordinate, Edge, Point, Zone, edges_around, encloses, ring_edges }
import ./tree { Tree }

pub spec fn outline(rings: [Ring]) -> [Edge] { rings.flat_map(ring => ring_edges(ring)) }

pub type Shape { pub readonly rings: ProofOnly<List<Ring>>, edges: Tree<Edge> }
  claim is_permutation(@edges.items(), outline(@rings))

// What it means to be in the shape, with no index involved.
pub spec fn Shape.holds(self, point: Point) -> Bool { encloses(outline(@rings), point) }

pub fn Shape.of(rings: Rings) -> Shape {
  claim result.rings == rings

  Shape { rings: proof_only(rings), edges: Tree.of(rings.flat_map(ring => edges_around(ring))) }
}

pub fn Shape.bounds(self) -> Bounds { @edges.bounds() }

// The edges that reach the rows south..=north.
pub fn Shape.edges_in_rows(self, south: Coordinate, north: Coordinate) -> List<Edge> {
  // In those rows, they go around just what the whole shape does.
  claim every point: Point {
    if south <= point.y <= north {
      encloses(result, point) == @holds(point)
        and result.count(edge => edge.spans(point.y)) % 2 == 0
    }
  }

  far = plane.max_coordinate
  rows = Zone { bounds: Bounds { west: -far, south, east: far, north } }
  prove every point: Point {
    if south <= point.y <= north {
      spec found = @edges.items().filter(edge => rows.meets(edge.bounds()))
      encloses(found, point) == @holds(point) and found.count(edge => edge.spans(point.y)) % 2 == 0
    }
  } by {
    search_keeps_crossings(@edges.items(), rows, point)
    search_keeps_row(@edges.items(), rows, point.y)
    row_is_crossed_evenly(@rings, point.y)
  }

  @edges.search(rows)
}

pub proof fn held_point_is_in_bounds(shape: Shape, point: Point) {
  require shape.holds(point)

  claim shape.bounds().covers(point.bounds()) and point.y < shape.bounds().north

  if not shape.bounds().covers(point.bounds()) {
    outside_bounds(shape.rings, shape.bounds(), point)
  }

  prove any edge in outline(shape.rings) { edge.is_east_of(point) }
}

pub fn Shape.contains(self, point: Point) -> Bool {
  claim result == @holds(point)

  ray = Zone { bounds: Bounds { ..point.bounds(), east: plane.max_coordinate } }

  proof search_keeps_crossings(@edges.items(), ray, point)
  @edges.search(ray).count(edge => edge.is_east_of(point)) % 2 == 1
}

pub type Presence = certain | possible

// The answer for a circle, with no index involved. It's in doubt just when it touches a border.
pub spec fn Shape.answer_for(self, circle: Circle) -> Presence? {
  if circle.radius > 0 and (any edge in outline(@rings) { circle.touches(edge) }) {
    return :possible
  }

  if @holds(circle.center) { :certain } else { none }
}

// Unless the answer is in doubt, it's true of wherever the caller really is.
pub proof fn answer_is_true_everywhere(shape: Shape, circle: Circle, place: Point) {
  require circle.holds(place), shape.answer_for(circle) != :possible

  claim shape.holds(place) == (shape.answer_for(circle) == :certain)

  if circle.radius > 0 {
    clear_circle(shape.rings, circle, place)
  } else {
    prove place == circle.center
  }
}

// This is what lets an index skip a shape.
pub proof fn distant_shape_has_no_answer(shape: Shape, circle: Circle) {
  claim if not circle.zone().meets(shape.bounds()) { shape.answer_for(circle) is none }

  if not circle.zone().meets(shape.bounds()) {
    outside_bounds(shape.rings, shape.bounds(), circle.center)
  }
}

// Whether someone who is somewhere in the circle is in this shape, or none if they can't be.
pub fn Shape.presence(self, circle: Circle) -> Presence? {
  claim result == @answer_for(circle)

  // An exact position is never in doubt, even on a border.
  if circle.radius > 0 and @edges.has_any(circle.zone(), edge => circle.touches(edge)) {
    return :possible
  }

  if @contains(circle.center) { :certain } else { none }
}
