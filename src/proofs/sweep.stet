// Why the sweep comes to every point that's in both shapes, with the right walls around it.
part of overlap

spec fn spans(wall: Wall, row: Int) -> Bool { wall.bottom.y <= row < wall.top.y }

// How many of one shape's walls go through the point's row to its east, or else not to its east.
spec fn crossings(walls: [Wall], is_of_first: Bool, is_east: Bool, point: Point) -> Int {
  walls.count(wall => {
    wall.is_of_first == is_of_first and spans(wall, point.y) and passes_east(wall, point) == is_east
  })
}

// The point has an odd number of one shape's walls on each side.
spec fn is_walled_in(walls: [Wall], is_of_first: Bool, point: Point) -> Bool {
  crossings(walls, is_of_first, true, point) % 2 == 1
    and crossings(walls, is_of_first, false, point) % 2 == 1
}

spec fn surround(walls: [Wall], point: Point) -> Bool {
  opaque
  is_walled_in(walls, true, point) and is_walled_in(walls, false, point)
}

spec fn is_southernmost_last(walls: [Wall]) -> Bool {
  walls.sorted((a, b) => a.bottom.y > b.bottom.y)
}

proof fn order_changes_nothing(walls: [Wall], reordered: [Wall]) {
  require is_permutation(reordered, walls)

  claim every point: Point { surround(reordered, point) == surround(walls, point) }
}

spec fn is_shared(first: Shape, second: Shape, window: Bounds, point: Point) -> Bool {
  window.holds(point) and first.holds(point) and second.holds(point)
}

// Adding these walls would neither wall the point in nor let it out.
spec fn is_neutral(walls: [Wall], point: Point) -> Bool {
  every is_of_first: Bool {
    every is_east: Bool { crossings(walls, is_of_first, is_east, point) % 2 == 0 }
  }
}

proof fn joined_walls_surround(own: [Wall], other: [Wall], sides: [Wall], point: Point) {
  require is_neutral(sides, point)
  require is_walled_in(own, true, point), every wall in own { wall.is_of_first }
  require is_walled_in(other, false, point), every wall in other { not wall.is_of_first }

  claim surround(own + other + sides, point)

  prove every is_east: Bool {
    crossings(own, false, is_east, point) == 0 and crossings(other, true, is_east, point) == 0
  }
}

// Only the band's own walls go through its rows.
proof fn band_surrounds(walls: [Wall], ahead: [Wall], point: Point) {
  require surround(walls + ahead, point)
  require every wall in walls { spans(wall, point.y) }
  require every wall in ahead { wall.bottom.y > point.y }

  claim is_within_both(walls, point)

  prove every is_of_first: Bool {
    every is_east: Bool { crossings(ahead, is_of_first, is_east, point) == 0 }
  }

  prove count_west(walls, true, point) == crossings(walls, true, false, point)
  prove count_west(walls, false, point) == crossings(walls, false, false, point)
  prove count_of(walls, true)
    == crossings(walls, true, false, point) + crossings(walls, true, true, point)
}

// The sweep gives up only walls that end before the point's row.
proof fn ended_walls_change_nothing(walls: [Wall], ahead: [Wall], row: Int) {
  spec kept = walls.filter(wall => wall.top.y > row)
  claim every point: Point {
    if point.y >= row and surround(walls + ahead, point) { surround(kept + ahead, point) }
  } by {
    prove every is_of_first: Bool {
      every is_east: Bool {
        crossings(kept, is_of_first, is_east, point)
          == crossings(walls, is_of_first, is_east, point)
      }
    }
  }
}

// A shape's edges make walls on both sides of each point that it holds.
proof fn edges_wall_in(edges: [Edge], is_of_first: Bool, point: Point) {
  spec walls = edges.filter_map(edge => wall_of(edge, is_of_first))
  spec east = edges.count(edge => edge.is_east_of(point))
  claim crossings(walls, is_of_first, true, point) == east
  claim crossings(walls, is_of_first, false, point)
    == edges.count(edge => edge.spans(point.y)) - east

  if edges.last() is some(edge) {
    spec rest = edges[..edges.size - 1]
    edges_wall_in(rest, is_of_first, point)
    wall_is_like_edge(edge, is_of_first, point)
  }
}

proof fn wall_is_like_edge(edge: Edge, is_of_first: Bool, point: Point) {
  claim if wall_of(edge, is_of_first) is some(wall) {
    spans(wall, point.y) == edge.spans(point.y)
      and (spans(wall, point.y) and passes_east(wall, point)) == edge.is_east_of(point)
  }
}
