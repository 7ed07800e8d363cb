// Why a circle that touches no edge of a ring is all on one side of it.
//
// Go from the center east or west to the point's column, and then north or south to the point. Both
// legs are in the circle, so neither meets an edge. The first leg then changes no crossing of the
// ray. The second changes an edge's crossing just when the ray sweeps over one of its two ends, and
// each corner is an end of two edges, so around a ring those changes cancel.
part of plane

spec fn is_swept(corner: Point, center: Point, point: Point) -> Bool {
  corner.x > point.x and (corner.y > center.y) != (corner.y > point.y)
}

proof fn changes_cancel(corners: [Point], circle: Circle, point: Point, done: Int) {
  require circle.holds(point), corners.size > 0, 0 <= done <= corners.size
  require every edge in ring_edges(corners) { not circle.touches(edge) }
  decreases done

  spec edges = ring_edges(corners)[..done]
  claim (encloses(edges, point) == encloses(edges, circle.center))
    == (is_swept(corners[0], circle.center, point)
      == is_swept(corners[done % corners.size], circle.center, point))

  if done > 0 {
    changes_cancel(corners, circle, point, done - 1)
    spec edge = ring_edges(corners)[done - 1]
    prove edge.from == corners[(done - 1) % corners.size]
      and edge.to == corners[done % corners.size]
    first_leg(edge, circle, point)
    second_leg(edge, circle, point)
    prove edges == ring_edges(corners)[..done - 1] + [edge]
  }
}

proof fn first_leg(edge: Edge, circle: Circle, point: Point) {
  require circle.holds(point), not circle.touches(edge)

  spec center = circle.center
  spec turn = Point { x: point.x, y: center.y }
  claim edge.is_east_of(turn) == edge.is_east_of(center)

  if edge.is_east_of(turn) != edge.is_east_of(center) {
    spec part = (center.y - edge.from.y).abs()
    spec whole = (edge.to.y - edge.from.y).abs()

    // That's where the edge meets the center's row.
    prove offset_y(edge, center, part, whole) == 0
    touches_if_nearer(edge, circle, point, part, whole)
  }
}

proof fn second_leg(edge: Edge, circle: Circle, point: Point) {
  require circle.holds(point), not circle.touches(edge)

  spec center = circle.center
  spec turn = Point { x: point.x, y: center.y }
  spec is_as_swept = (edge.is_east_of(turn) == edge.is_east_of(point))
    == (is_swept(edge.from, center, point) == is_swept(edge.to, center, point))
  claim is_as_swept

  if not is_as_swept {
    meets_column(edge, turn, point)
    spec part = (point.x - edge.from.x).abs()
    spec whole = (edge.to.x - edge.from.x).abs()

    // That's where the edge meets the point's column.
    prove offset_x(edge, center, part, whole).abs() == whole * (point.x - center.x).abs()
    touches_if_nearer(edge, circle, point, part, whole)
  }
}

// An edge whose crossing doesn't change with its swept ends has to pass between the two points.
proof fn meets_column(edge: Edge, start: Point, end: Point) {
  require start.x == end.x
  require (edge.is_east_of(start) == edge.is_east_of(end))
    != (is_swept(edge.from, start, end) == is_swept(edge.to, start, end))

  claim edge.from.x != edge.to.x
  claim min(edge.from.x, edge.to.x) <= end.x <= max(edge.from.x, edge.to.x)
  claim min(edge.side_of(start), edge.side_of(end))
    <= 0
    <= max(edge.side_of(start), edge.side_of(end))
}

// From the center to the place that's part/whole of the way along the edge, multiplied by `whole`.
spec fn offset_x(edge: Edge, center: Point, part: Int, whole: Int) -> Int {
  whole * (edge.from.x - center.x) + part * (edge.to.x - edge.from.x)
}

spec fn offset_y(edge: Edge, center: Point, part: Int, whole: Int) -> Int {
  whole * (edge.from.y - center.y) + part * (edge.to.y - edge.from.y)
}

spec fn square(n: Int) -> Int { n * n }

proof fn squares_keep_order(small: Int, large: Int) {
  require small.abs() <= large.abs()

  claim square(small) <= square(large)
}

proof fn stays_in_circle(x: Int, y: Int, far_x: Int, far_y: Int, radius: Int, scale: Int) {
  require x.abs() <= scale * far_x.abs(), y.abs() <= scale * far_y.abs()
  require square(far_x) + square(far_y) <= square(radius)

  claim square(x) + square(y) <= square(scale) * square(radius)

  squares_keep_order(x, scale * far_x)
  squares_keep_order(y, scale * far_y)
  prove square(x) + square(y) <= square(scale) * (square(far_x) + square(far_y))
}

// That place is no further from the center, on either axis, than a point of the circle is.
proof fn touches_if_nearer(edge: Edge, circle: Circle, point: Point, part: Int, whole: Int) {
  spec center = circle.center

  require circle.holds(point), 0 <= part <= whole, whole > 0
  require offset_x(edge, center, part, whole).abs() <= whole * (point.x - center.x).abs()
  require offset_y(edge, center, part, whole).abs() <= whole * (point.y - center.y).abs()

  claim circle.touches(edge)

  stays_in_circle(
    offset_x(edge, center, part, whole),
    offset_y(edge, center, part, whole),
    point.x - center.x,
    point.y - center.y,
    circle.radius,
    whole,
  )
  touches_if_reached(edge, circle, Fraction { part, whole })
}

proof fn touches_if_reached(edge: Edge, circle: Circle, place: Fraction) {
  spec center = circle.center
  spec part = place.part
  spec whole = place.whole

  require circle.reaches(edge, place)

  claim circle.touches(edge)

  nearest_place(
    edge.from.x - center.x,
    edge.from.y - center.y,
    edge.to.x - edge.from.x,
    edge.to.y - edge.from.y,
    circle.radius,
    part,
    whole,
  )
  spec gap_x = gap(edge.from.x - center.x, edge.to.x - center.x)
  spec gap_y = gap(edge.from.y - center.y, edge.to.y - center.y)
  gap_is_least(edge.from.x - center.x, edge.to.x - center.x, part, whole)
  gap_is_least(edge.from.y - center.y, edge.to.y - center.y, part, whole)
  squares_keep_order(whole * gap_x, offset_x(edge, center, part, whole))
  squares_keep_order(whole * gap_y, offset_y(edge, center, part, whole))
  prove square(whole) * (square(gap_x) + square(gap_y)) <= square(whole) * square(circle.radius)
}

// That's one of the edge's ends, or else the foot of the perpendicular from the center.
proof fn nearest_place_is_reached(edge: Edge, circle: Circle) {
  require circle.touches(edge)

  claim any place: Fraction { circle.reaches(edge, place) }

  if circle.holds(edge.from) {
    prove circle.reaches(edge, Fraction { part: 0, whole: 1 })
  } else if circle.holds(edge.to) {
    prove circle.reaches(edge, Fraction { part: 1, whole: 1 })
  } else {
    spec dx = edge.to.x - edge.from.x
    spec dy = edge.to.y - edge.from.y
    spec along = (circle.center.x - edge.from.x) * dx + (circle.center.y - edge.from.y) * dy
    foot_is_reached(edge, circle, Fraction { part: along, whole: dx * dx + dy * dy })
  }
}

proof fn foot_is_reached(edge: Edge, circle: Circle, foot: Fraction) {
  spec dx = edge.to.x - edge.from.x
  spec dy = edge.to.y - edge.from.y
  spec across = edge.side_of(circle.center)

  require foot.part == (circle.center.x - edge.from.x) * dx + (circle.center.y - edge.from.y) * dy
  require foot.whole == dx * dx + dy * dy, 0 < foot.part < foot.whole
  require square(across) <= square(circle.radius) * foot.whole

  claim circle.reaches(edge, foot)

  spec x = offset_x(edge, circle.center, foot.part, foot.whole)
  spec y = offset_y(edge, circle.center, foot.part, foot.whole)
  prove x == dy * across and y == -dx * across
  prove square(x) + square(y) == foot.whole * square(across)
  prove foot.whole * square(across) <= foot.whole * (square(circle.radius) * foot.whole)
}

// How far 0 is from the numbers between a and b.
spec fn gap(a: Int, b: Int) -> Int { max(max(min(a, b), -max(a, b)), 0) }

proof fn gap_is_least(a: Int, b: Int, part: Int, whole: Int) {
  require 0 <= part <= whole

  claim whole * gap(a, b) <= (whole * a + part * (b - a)).abs()
}

// The edge starts at (x, y) from the center, and goes on by (dx, dy). If any place on it is in the
// circle, then so is an end, or else the nearest place on its line.
proof fn nearest_place(x: Int, y: Int, dx: Int, dy: Int, radius: Int, part: Int, whole: Int) {
  spec distance = square(whole * x + part * dx) + square(whole * y + part * dy)

  require 0 <= part <= whole, whole > 0, distance <= square(whole) * square(radius)

  spec length = dx * dx + dy * dy
  spec along = -x * dx - y * dy
  spec across = dy * x - dx * y
  claim if along <= 0 { square(x) + square(y) <= square(radius) }
  claim if along >= length { square(x + dx) + square(y + dy) <= square(radius) }
  claim square(across) <= square(radius) * length

  if along <= 0 { start_is_nearest(x, y, dx, dy, radius, part, whole) }
  if along >= length {
    start_is_nearest(x + dx, y + dy, -dx, -dy, radius, whole - part, whole)
  }

  prove length * distance == square(whole) * square(across) + square(part * length - whole * along)
  prove square(whole) * square(across) <= length * distance
  prove length * distance <= length * (square(whole) * square(radius))
}

proof fn start_is_nearest(x: Int, y: Int, dx: Int, dy: Int, radius: Int, part: Int, whole: Int) {
  spec distance = square(whole * x + part * dx) + square(whole * y + part * dy)

  require part >= 0, whole > 0, x * dx + y * dy >= 0, distance <= square(whole) * square(radius)

  claim square(x) + square(y) <= square(radius)
}

proof fn no_way_is_longer_than_both_sides(dx: Int, dy: Int, across: Int, up: Int) {
  require -across <= dx <= across, -up <= dy <= up

  claim dx * dx + dy * dy <= (across + up) * (across + up)
}
