// One district's shape, with its edges indexed.
import ./boundaries { Rings }
import ./plane { Bounds, Circle, Edge, Point, Zone, edges_around }
import ./tree { Tree }

pub type Shape { edges: Tree<Edge> }

pub fn Shape.of(rings: Rings) -> Shape {
  Shape { edges: Tree.of(rings.flat_map(ring => edges_around(ring))) }
}

pub fn Shape.bounds(self) -> Bounds { @edges.bounds }

// The edges whose bounds meet the zone.
pub fn Shape.edges_near(self, zone: Zone) -> List<Edge> { @edges.search(zone) }

pub fn Shape.contains(self, point: Point) -> Bool {
  ray = Zone { bounds: Bounds { ..point.bounds(), east: plane.max_coordinate } }
  @edges.search(ray).count(edge => edge.is_east_of(point)) % 2 == 1
}

pub type Presence = certain | possible

// Whether someone who is somewhere in the circle is in this shape, or none if they can't be.
pub fn Shape.presence(self, circle: Circle) -> Presence? {
  // An exact position is never in doubt, even on a border.
  if circle.radius > 0 and @edges.has_any(circle.zone(), edge => circle.touches(edge)) {
    return :possible
  }

  if @contains(circle.center) { :certain } else { none }
}
