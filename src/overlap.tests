import random
import ./boundaries { Ring, Rings }
import ./samples { at, model_contains, scribble, square }

fn shared_by(first: Rings, second: Rings) -> Point? {
  shared_point(Shape.of(first), Shape.of(second))
}

test "neighbors don't overlap, but a copy or a district within another does" {
  expect shared_by([square(0, 0, 9)], [square(9, 0, 9)]) is none
  expect shared_by([square(0, 0, 9)], [square(0, 9, 9)]) is none
  expect shared_by([square(0, 0, 9)], [square(9, 9, 9)]) is none
  expect shared_by([square(0, 0, 9), square(3, 3, 3)], [square(3, 3, 3)]) is none
  expect shared_by([square(0, 0, 9)], [square(3, 3, 3)]) == at(3, 3)
  expect shared_by([square(0, 0, 9)], [square(0, 0, 9)]) == at(0, 0)
  expect shared_by([square(0, 0, 9)], [square(8, 8, 9)]) == at(8, 8)
}

test "a sliver across the whole plane is an overlap only if it holds a point" {
  far = plane.max_coordinate
  southeast = [at(-far, -far), at(far, -far), at(far, far)]
  expect shared_by([southeast], [[at(-far, -far), at(0, 0), at(far, far), at(-far, far)]]) is none

  // The diagonal's points are the southeast's, and this border is a little east of them.
  expect shared_by([southeast], [[at(-far, -far), at(far, far - 1), at(-far, far)]])
    == at(-far + 1, -far + 1)

  // Both borders here are between two diagonals of points, so the sliver between them is empty.
  leaning = [at(-far, -far), at(far, -far), at(far, far - 1)]
  expect shared_by([leaning], [[at(-far + 1, -far), at(far, far - 1), at(-far, far)]]) is none
}

test "floor_sum adds up what it says" (count: u8, step: i16, start: i16, divisor: u8) {
  var total = 0
  for i in 0..Int(count) { total += (Int(step) * i + start).floor_div(Int(divisor) + 1) }

  expect floor_sum(count, step, start, Int(divisor) + 1) == total
}

// Thin triangles, which often overlap in area without sharing a point.
fn splinter(edit rng: random.Rng, size: Int) -> Rings {
  base = at(rng.below(size), rng.below(size))
  tip = at(rng.below(size), rng.below(size))
  [[base, at(base.x + rng.below(2), base.y + rng.below(2)), tip]]
}

test "a shared point is found exactly when trying every point finds one" (seed: u16) {
  var rng = random.new(seed)
  for _ in 0..20 {
    size = 2 + rng.below(24)
    first = if rng.below(2) == 0 { scribble(edit rng, size) } else { splinter(edit rng, size) }
    second = if rng.below(3) == 0 { scribble(edit rng, size) } else { splinter(edit rng, size) }
    var in_both = List<Point>()
    for x in 0..=size {
      for y in 0..=size {
        point = at(x, y)
        if model_contains(first, point) and model_contains(second, point) { in_both.push(point) }
      }
    }

    found = shared_by(first, second)
    expect if found is some(point) { in_both.has(point) } else { in_both.is_empty() }
  }
}

// Three to six corners, each near the plane's edge, near its middle or anywhere.
fn vast_ring(edit rng: random.Rng) -> Ring {
  var corners = List<Point>()
  for _ in 0..3 + rng.below(4) {
    corners.push(at(vast_coordinate(edit rng), vast_coordinate(edit rng)))
  }

  corners
}

fn vast_coordinate(edit rng: random.Rng) -> Coordinate {
  far = plane.max_coordinate
  match rng.below(4) {
    0 => -far + rng.below(3)
    1 => far - rng.below(3)
    2 => rng.below(3) - 1
    else => rng.below(2 * far + 1) - far
  }
}

// The proof is about sweeps that return, so this looks for one that overflows, loops or panics.
test "a sweep over the whole plane finishes, and finds the same row from either side" (seed: u16) {
  var rng = random.new(seed)
  for _ in 0..20 {
    (first, second) = (vast_ring(edit rng), vast_ring(edit rng))
    expect shared_by([first], [second])?.y == shared_by([second], [first.reversed()])?.y
  }
}

// Whether the edge's rectangle meets the shape's. If it doesn't, they can't cross.
fn is_near(edge: Edge, other: Shape) -> Bool {
  plane.Zone { bounds: other.bounds() }.meets(edge.bounds())
}

fn edges_near(rings: Rings, other: Shape) -> List<Edge> {
  rings.flat_map(ring => plane.edges_around(ring)).filter(edge => is_near(edge, other))
}

fn scribble_at(edit rng: random.Rng, size: Int, x: Int, y: Int) -> Rings {
  var rings = List<Ring>()
  for ring in scribble(edit rng, size) {
    rings.push(ring.map(corner => at(corner.x + x, corner.y + y)))
  }

  rings
}

// Up to a dozen scribbles, scattered over a wider map.
fn archipelago(edit rng: random.Rng) -> Rings {
  var rings = List<Ring>()
  for _ in 0..=rng.below(12) {
    (x, y, size) = (rng.below(40), rng.below(10), 1 + rng.below(20))
    rings.extend(scribble_at(edit rng, size, x, y))
  }

  rings
}

test "a shared point is found just when there is one, however the shapes' bounds meet" (seed: u16) {
  var rng = random.new(seed)
  for _ in 0..10 {
    (x, y) = (rng.below(40), rng.below(20))
    wide = archipelago(edit rng)
    small = scribble_at(edit rng, 8, x, y)
    in_both = List
      .filled_by(8 * 8, n => at(x + n % 8, y + n / 8))
      .filter(point => model_contains(wide, point) and model_contains(small, point))

    for found in [shared_by(wide, small), shared_by(small, wide)] {
      expect if found is some(point) { in_both.has(point) } else { in_both.is_empty() }
    }
  }
}

// A sweep's time is its bands, of which there are about as many as walls, times the walls in each.
test "a sweep's work doesn't grow with the edges that are far from the other shape" (seed: u16) {
  var rng = random.new(seed)
  (own, other) = (archipelago(edit rng), archipelago(edit rng))
  (first, second) = (Shape.of(own), Shape.of(other))
  near = edges_near(own, second) + edges_near(other, first)

  window = first.bounds().shared_with(second.bounds()) else return
  walls = walls_of_both(first, second, window)
  expect walls.size <= 4 * near.size + 8
  for row in window.south..window.north {
    expect walls.count(wall => wall.bottom.y <= row < wall.top.y)
      <= near.count(edge => (edge.from.y > row) != (edge.to.y > row)) + 6
  }
}

test "a sweep of any window finds a point that's shared there, just when there is one" (seed: u16) {
  var rng = random.new(seed)
  for _ in 0..20 {
    (own, other) = (scribble(edit rng, 24), splinter(edit rng, 24) + scribble(edit rng, 24))
    (x, y, width, height) = (rng.below(20), rng.below(20), 1 + rng.below(6), 1 + rng.below(6))
    in_both = List
      .filled_by(width * height, n => at(x + n % width, y + n / width))
      .filter(point => model_contains(own, point) and model_contains(other, point))

    window = Bounds { west: x, south: y, east: x + width, north: y + height }
    found = sweep(Shape.of(own), Shape.of(other), window)
    expect if found is some(point) { in_both.has(point) } else { in_both.is_empty() }
  }
}

// Hundreds of small triangles, which leave most of the map free, and now and then a long one.
fn skerries(edit rng: random.Rng, size: Int) -> Rings {
  var rings = if rng.below(4) == 0 { splinter(edit rng, size) } else { [square(0, 0, 1)] }
  for _ in 0..1500 {
    (x, y) = (rng.below(size), rng.below(size))
    rings.push([at(x, y), at(x + 1 + rng.below(3), y), at(x + rng.below(3), y + 1 + rng.below(3))])
  }

  rings
}

test "cutting a crowded window down finds an overlap just when sweeping all of it does" (
  seed: u16,
) {
  set_time_limit(120s)
  var rng = random.new(seed)
  size = 200 + rng.below(2000)
  crowd = Shape.of(skerries(edit rng, size))
  for _ in 0..5 {
    thin = Shape.of(splinter(edit rng, size) + splinter(edit rng, size))
    window = thin.bounds().shared_with(crowd.bounds()) else continue
    expect (shared_point(crowd, thin) is none) == (sweep(crowd, thin, window) is none)
  }
}
