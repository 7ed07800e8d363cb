// One district's shape, with its edges indexed.
part proofs/shapes

import ./boundaries { Ring, Rings }
import ./plane { Bounds, Circle, Edge, Point, Zone, edges_around, encloses, ring_edges }
import ./tree { Tree }

pub spec fn outline(rings: [Ring]) -> [Edge] { rings.flat_map(ring => ring_edges(ring)) }

pub type Shape { pub readonly rings: ProofOnly<List<Ring>>, edges: Tree<Edge> }
  claim is_permutation(@edges.items(), outline(@rings))

// What it means to be in the shape, with no index involved.
pub spec fn Shape.holds(self, point: Point) -> Bool { encloses(outline(@rings), point) }

pub fn Shape.of(rings: Rings) -> Shape {
  claim result.rings == rings

  Shape { rings: proof_only(rings), edges: Tree.of(rings.flat_map(ring => edges_around(ring))) }
}

pub fn Shape.bounds(self) -> Bounds { @edges.bounds }

// The edges whose bounds meet the zone.
pub fn Shape.edges_near(self, zone: Zone) -> List<Edge> { @edges.search(zone) }

pub fn Shape.contains(self, point: Point) -> Bool {
  claim result == @holds(point)

  ray = Zone { bounds: Bounds { ..point.bounds(), east: plane.max_coordinate } }
  prove every edge in @edges.items() {
    if edge.is_east_of(point) { ray.meets(edge.bounds()) }
  } by {
    east_edge_meets_ray(edge, point)
  }

  proof search_keeps_crossings(@edges.items(), ray, point)
  @edges.search(ray).count(edge => edge.is_east_of(point)) % 2 == 1
}

pub type Presence = certain | possible

// Whether someone who is somewhere in the circle is in this shape, or none if they can't be.
pub fn Shape.presence(self, circle: Circle) -> Presence? {
  // The answer is in doubt just when there's a circle and it touches a border.
  claim (result == :possible)
    == (circle.radius > 0 and any edge in outline(@rings) { circle.touches(edge) })

  // Wherever the caller really is, the answer doesn't mislead them.
  claim every point: Point {
    if circle.holds(point) and result != :possible { @holds(point) == (result == :certain) }
  }

  // The atlas's index relies on this.
  claim if not circle.zone().meets(@bounds()) { result is none }

  prove every point: Point {
    if circle.holds(point) and (every edge in outline(@rings) { not circle.touches(edge) }) {
      @holds(point) == @holds(circle.center)
    }
  } by {
    clear_circle(@rings, circle, point)
  }

  prove if not circle.zone().meets(@bounds()) { not @holds(circle.center) } by {
    outside_bounds(@rings, @bounds(), circle.center)
  }

  // An exact position is never in doubt, even on a border.
  if circle.radius > 0 and @edges.has_any(circle.zone(), edge => circle.touches(edge)) {
    return :possible
  }

  if @contains(circle.center) { :certain } else { none }
}
