fn at(x: Coordinate, y: Coordinate) -> Point { Point { x, y } }

fn is_inside(corners: [Point], point: Point) -> Bool {
  edges_around(corners).count(edge => edge.is_east_of(point)) % 2 == 1
}

test "a square has its south and west borders, and not its north and east ones" {
  square = [at(0, 0), at(4, 0), at(4, 4), at(0, 4)]
  point = at(each(-1..6), each(-1..6))
  expect is_inside(square, point) == (0 <= point.x < 4 and 0 <= point.y < 4)
  expect is_inside(square.reversed(), point) == is_inside(square, point)
}

test "triangles that meet at a corner share out every point, that corner included" {
  hub = at(3, 3)
  rim = [at(0, 0), at(3, 0), at(6, 0), at(6, 6), at(0, 6), at(0, 3)]
  point = at(each(0..6), each(0..6))
  expect edges_around(rim).count(edge => is_inside([hub, edge.from, edge.to], point)) == 1
}

test "a diagonal across the whole plane is exact" {
  far = max_coordinate
  southeast = [at(-far, -far), at(far, -far), at(far, far)]
  expect is_inside(southeast, at(far - 1, far - 1))
  expect not is_inside(southeast, at(far - 2, far - 1))
}

// ## Circles

fn touches(x: Coordinate, y: Coordinate, radius: Radius, from: Point, to: Point) -> Bool {
  Circle { center: at(x, y), radius }.touches(Edge { from, to })
}

test touches {
  0, 0, 5, at(-9, 5), at(9, 5)  => true  // a tangent
  0, 0, 4, at(-9, 5), at(9, 5)  => false
  0, 0, 5, at(-1, 7), at(7, 1)  => true  // a slanting tangent, at (3, 4)
  0, -1, 5, at(-1, 7), at(7, 1) => false
  0, 0, 5, at(3, 4), at(9, 9)   => true   // an end on the rim
  0, 0, 5, at(4, 4), at(9, 9)   => false  // only the edge's line goes through the circle
  0, 0, 9, at(1, 1), at(1, 1)   => true   // an edge of no length
}

test "the largest circle is exact against the longest edge" {
  far = max_coordinate
  (from, to) = (at(-far, -far), at(far, far))

  // The center is 999,999,999.7 from the diagonal, and then 1,000,000,000.4.
  expect touches(far, -414_213_562, far, from, to)
  expect not touches(far, -414_213_563, far, from, to)
  expect not touches(far, -far, far, from, to)
}

type Small = Int where -6 <= it <= 6

test "a circle touches an edge when some point along the edge is in it" (
  ax: Small,
  ay: Small,
  bx: Small,
  by: Small,
  radius: Small,
) {
  // With this many steps, one of them lands on the point that's nearest to the center.
  steps = max((bx - ax).pow(2) + (by - ay).pow(2), 1)
  var is_reached = false
  for step in 0..=steps {
    x = ax * steps + (bx - ax) * step
    y = ay * steps + (by - ay) * step
    if x * x + y * y <= (radius * steps).pow(2) { is_reached = true }
  }

  expect touches(0, 0, radius.abs(), at(ax, ay), at(bx, by)) == is_reached
}
