fn at(x: Coordinate, y: Coordinate) -> Point { Point { x, y } }

fn is_inside(corners: [Point], point: Point) -> Bool {
  edges_around(corners).count(edge => edge.is_east_of(point)) % 2 == 1
}

test "a square has its south and west borders, and not its north and east ones" {
  square = [at(0, 0), at(4, 0), at(4, 4), at(0, 4)]
  point = at(each(-1..6), each(-1..6))
  expect is_inside(square, point) == (0 <= point.x < 4 and 0 <= point.y < 4)
  expect is_inside(square.reversed(), point) == is_inside(square, point)
}

test "triangles that meet at a corner share out every point, that corner included" {
  hub = at(3, 3)
  rim = [at(0, 0), at(3, 0), at(6, 0), at(6, 6), at(0, 6), at(0, 3)]
  point = at(each(0..6), each(0..6))
  expect edges_around(rim).count(edge => is_inside([hub, edge.from, edge.to], point)) == 1
}

test "a diagonal across the whole plane is exact" {
  far = max_coordinate
  southeast = [at(-far, -far), at(far, -far), at(far, far)]
  expect is_inside(southeast, at(far - 1, far - 1))
  expect not is_inside(southeast, at(far - 2, far - 1))
}
