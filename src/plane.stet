// Exact geometry on a plane of integer coordinates. x grows to the east, and y to the north.
must not panic

part proofs/circles

// With this limit, the product of two differences fits in an Int, and its square in an i128.
pub const max_coordinate = 1_000_000_000

pub type Coordinate = Int where -max_coordinate <= it <= max_coordinate
pub type Radius = Int where 0 <= it <= max_coordinate

pub data Point { x: Coordinate, y: Coordinate }

pub data Edge { from: Point, to: Point }

// Positive if the point is to the left of someone who walks along the edge, negative if it's to
// their right, and zero if it's on the edge's line.
fn Edge.side_of(self, point: Point) -> Int {
  (@to.x - @from.x) * (point.y - @from.y) - (@to.y - @from.y) * (point.x - @from.x)
}

// ## Inside and outside

// Whether a ray that goes east from the point crosses this edge. The ray starts a hair east of the
// point, and a far smaller hair north of it, so it never starts on an edge or meets a corner. That
// is what gives a point on a border to just one side.
pub fn Edge.is_east_of(self, point: Point) -> Bool {
  if @from.y <= point.y < @to.y { return @side_of(point) > 0 }
  if @to.y <= point.y < @from.y { return @side_of(point) < 0 }
  false
}

// Whether the edge goes through this row. As above, it has its bottom row and not its top one.
pub spec fn Edge.spans(self, row: Int) -> Bool { (@from.y > row) != (@to.y > row) }

// The meaning of "inside", for an area that these edges go around.
pub spec fn encloses(edges: [Edge], point: Point) -> Bool {
  edges.count(edge => edge.is_east_of(point)) % 2 == 1
}

// The edges of the closed line through these corners.
pub spec fn ring_edges(corners: [Point]) -> [Edge] {
  range_list(0, corners.size)
    .map(i => Edge { from: corners[i], to: corners[(i + 1) % corners.size] })
}

pub fn edges_around(corners: [Point]) -> List<Edge> {
  claim result == ring_edges(corners)

  List.filled_by(corners.size, i => Edge {
    from: corners[i],
    to: corners[if i + 1 < corners.size { i + 1 } else { 0 }],
  })
}

// ## Shared borders

pub spec fn backward(edge: Edge) -> Edge { Edge { from: edge.to, to: edge.from } }

// Two districts share `border`, and each has other edges of its own. Without the border, those go
// around both districts together. A point inside them is in exactly one of the two districts, even
// if it's on the border, and whichever way each of them goes along it.
pub proof fn border_gives_each_point_to_one(
  own: [Edge],
  other: [Edge],
  border: [Edge],
  point: Point,
) {
  require encloses(own + other, point)

  claim encloses(own + border, point) != encloses(other + border, point)
  claim encloses(own + border, point)
    != encloses(other + border.map(edge => backward(edge)).reversed(), point)

  direction_changes_nothing(border, point)
}

proof fn direction_changes_nothing(edges: [Edge], point: Point) {
  claim edges.map(edge => backward(edge)).reversed().count(edge => edge.is_east_of(point))
    == edges.count(edge => edge.is_east_of(point))

  prove edges.map(edge => backward(edge)).count(edge => edge.is_east_of(point))
    == edges.count(edge => edge.is_east_of(point))
}

// Nor does it matter if only one of the two has a corner partway along an edge of the border.
pub proof fn extra_corner_changes_nothing(edge: Edge, corner: Point, point: Point) {
  require edge.side_of(corner) == 0

  claim edge.is_east_of(point)
    == (Edge { from: edge.from, to: corner }.is_east_of(point)
      != Edge { from: corner, to: edge.to }.is_east_of(point))
}

// ## Bounds

// A rectangle, which includes its sides.
pub data Bounds { west: Coordinate, south: Coordinate, east: Coordinate, north: Coordinate }

pub fn Point.bounds(self) -> Bounds { Bounds { west: @x, south: @y, east: @x, north: @y } }

pub trait Bounded { bounds(self) -> Bounds }

pub Edge is Bounded {
  fn bounds(self) -> Bounds { @from.bounds().joined(@to.bounds()) }
}

// The smallest rectangle that covers both.
pub fn Bounds.joined(self, other: Bounds) -> Bounds {
  Bounds {
    west: min(@west, other.west),
    south: min(@south, other.south),
    east: max(@east, other.east),
    north: max(@north, other.north),
  }
}

// The rectangle that's in both, or none if it has no area.
pub fn Bounds.shared_with(self, other: Bounds) -> Bounds? {
  claim every point: Point {
    (result is some(both) and both.holds(point)) == (@holds(point) and other.holds(point))
  }

  both = Bounds {
    west: max(@west, other.west),
    south: max(@south, other.south),
    east: min(@east, other.east),
    north: min(@north, other.north),
  }

  if both.west < both.east and both.south < both.north { both } else { none }
}

// Cuts it across its longer side. It's none if it holds just one point.
pub fn Bounds.halves(self) -> (Bounds, Bounds)? {
  claim if result is some((a, b)) {
    a.span() < @span()
      and b.span() < @span()
      and every point: Point { @holds(point) == (a.holds(point) or b.holds(point)) }
  }

  if max(@east - @west, @north - @south) < 2 { return none }
  if @east - @west > @north - @south {
    x = @west + (@east - @west) / 2
    return (Bounds { ..self, east: x }, Bounds { ..self, west: x })
  }

  y = @south + (@north - @south) / 2
  (Bounds { ..self, north: y }, Bounds { ..self, south: y })
}

pub spec fn Bounds.span(self) -> Int { max(@east - @west, 0) + max(@north - @south, 0) }

// Like a district, it holds the points on its west and south sides, and not those on the others.
pub spec fn Bounds.holds(self, point: Point) -> Bool {
  @west <= point.x < @east and @south <= point.y < @north
}

pub spec fn Bounds.covers(self, other: Bounds) -> Bool {
  @west <= other.west and @south <= other.south and other.east <= @east and other.north <= @north
}

// Everywhere that's within `margin` of a rectangle. It's what an index is searched with.
pub data Zone { bounds: Bounds, margin: Radius = 0 }

pub fn Zone.meets(self, other: Bounds) -> Bool {
  gap_x = max(max(@bounds.west - other.east, other.west - @bounds.east), 0)
  gap_y = max(max(@bounds.south - other.north, other.south - @bounds.north), 0)
  gap_x * gap_x + gap_y * gap_y <= @margin * @margin
}

// ## Circles

// Where a caller may be, which includes the rim.
pub data Circle { center: Point, radius: Radius }

pub fn Circle.zone(self) -> Zone { Zone { bounds: @center.bounds(), margin: @radius } }

pub fn Circle.holds(self, point: Point) -> Bool {
  dx = point.x - @center.x
  dy = point.y - @center.y
  dx * dx + dy * dy <= @radius * @radius
}

// A circle that holds all of the rectangle, or none if its radius would be too large.
pub fn Circle.around(bounds: Bounds) -> Circle? {
  claim every point: Point {
    if result is some(circle) and bounds.holds(point) { circle.holds(point) }
  }

  center = Point { x: (bounds.west + bounds.east) / 2, y: (bounds.south + bounds.north) / 2 }
  across = max(bounds.east - center.x, center.x - bounds.west)
  up = max(bounds.north - center.y, center.y - bounds.south)
  circle = Circle { center, radius: try Radius.of(across + up) }
  prove every point: Point {
    if bounds.holds(point) { circle.holds(point) }
  } by {
    no_way_is_longer_than_both_sides(point.x - center.x, point.y - center.y, across, up)
  }

  circle
}

// Whether any part of the edge is in the circle.
pub fn Circle.touches(self, edge: Edge) -> Bool {
  if not @zone().meets(edge.bounds()) { return false }
  if @holds(edge.from) or @holds(edge.to) { return true }

  // Otherwise the nearest point of the edge's line has to be between its ends, and near enough.
  dx = edge.to.x - edge.from.x
  dy = edge.to.y - edge.from.y
  length_squared = dx * dx + dy * dy
  along = (@center.x - edge.from.x) * dx + (@center.y - edge.from.y) * dy
  across = i128(edge.side_of(@center))
  0 < along < length_squared and across * across <= i128(@radius * @radius) * length_squared
}

// A place that's part/whole of the way along an edge. It needn't be an integer point.
pub spec data Fraction { part: Int, whole: Int }

pub spec fn Circle.reaches(self, edge: Edge, place: Fraction) -> Bool {
  x = place.whole * (edge.from.x - @center.x) + place.part * (edge.to.x - edge.from.x)
  y = place.whole * (edge.from.y - @center.y) + place.part * (edge.to.y - edge.from.y)
  0 <= place.part <= place.whole
    and place.whole > 0
    and x * x + y * y <= (place.whole * place.whole) * (@radius * @radius)
}

// `touches` is exact, so a border that's out of reach never puts an answer in doubt.
pub proof fn touching_means_reaching(circle: Circle, edge: Edge) {
  claim circle.touches(edge) == any place: Fraction { circle.reaches(edge, place) }

  prove every place: Fraction {
    if circle.reaches(edge, place) { circle.touches(edge) }
  } by {
    touches_if_reached(edge, circle, place)
  }

  if circle.touches(edge) { nearest_place_is_reached(edge, circle) }
}

// If a circle touches none of a ring's edges, all of it is on the same side of the ring.
pub proof fn clear_circle_is_on_one_side(corners: [Point], circle: Circle, point: Point) {
  require circle.holds(point)
  require every edge in ring_edges(corners) { not circle.touches(edge) }

  claim encloses(ring_edges(corners), point) == encloses(ring_edges(corners), circle.center)

  if corners.size > 0 { changes_cancel(corners, circle, point, corners.size) }
}
