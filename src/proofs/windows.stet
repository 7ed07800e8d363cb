// Why the edges that miss a window can be replaced by uprights.
part of shape

// Whether this is east of the window, and in the row or south of it.
spec fn is_below_exit(corner: Point, window: Bounds, row: Int) -> Bool {
  corner.x > window.east and corner.y <= row
}

// Whether just one of the edge's ends is.
spec fn turns(edge: Edge, window: Bounds, row: Int) -> Bool {
  is_below_exit(edge.from, window, row) != is_below_exit(edge.to, window, row)
}

spec fn east_count(edges: [Edge], point: Point) -> Int {
  edges.count(edge => edge.is_east_of(point))
}

spec fn turn_count(edges: [Edge], window: Bounds, row: Int) -> Int {
  edges.count(edge => turns(edge, window, row))
}

// Whether the near edges and their turns disagree with the whole shape about this point.
spec fn is_off(edges: [Edge], window: Bounds, point: Point) -> Bool {
  spec near = edges.filter(edge => Zone { bounds: window }.meets(edge.bounds()))
  (
    east_count(edges, point) + turn_count(edges, window, point.y) + east_count(near, point)
      + turn_count(near, window, point.y)
  ) % 2 == 1
}

proof fn far_edge_is_steady(edge: Edge, window: Bounds, a: Point, b: Point) {
  require window.holds(a), window.holds(b), not Zone { bounds: window }.meets(edge.bounds())

  claim (edge.is_east_of(a) != turns(edge, window, a.y))
    == (edge.is_east_of(b) != turns(edge, window, b.y))

  east_edge_meets_ray(edge, a)      // A ray misses an edge that's north, south or west of it,
  east_edge_meets_ray(edge, b)      // from either point.
  eastern_edge_is_crossed(edge, a)  // It meets one to the east just where that spans its row,
  eastern_edge_is_crossed(edge, b)  // from either point too.
}

proof fn eastern_edge_is_crossed(edge: Edge, point: Point) {
  claim if point.x < edge.bounds().west { edge.is_east_of(point) == edge.spans(point.y) }
}

proof fn far_edges_are_steady(edges: [Edge], window: Bounds, a: Point, b: Point) {
  require window.holds(a), window.holds(b)

  claim is_off(edges, window, a) == is_off(edges, window, b)

  if edges.last() is some(edge) {
    far_edges_are_steady(edges[..edges.size - 1], window, a, b)
    if not Zone { bounds: window }.meets(edge.bounds()) { far_edge_is_steady(edge, window, a, b) }
  }
}

// Each ring is closed, so it comes back to where it was.
proof fn turns_are_even(rings: [Ring], window: Bounds, row: Int) {
  claim turn_count(outline(rings), window, row) % 2 == 0

  if rings.last() is some(ring) {
    turns_are_even(rings[..rings.size - 1], window, row)
    turns_of_a_ring(ring, window, row, ring.size)
  }
}

proof fn turns_of_a_ring(ring: [Point], window: Bounds, row: Int, done: Int) {
  require ring.size > 0, 0 <= done <= ring.size

  decreases done
  claim (turn_count(ring_edges(ring)[..done], window, row) % 2 == 1)
    == (is_below_exit(ring[0], window, row) != is_below_exit(ring[done % ring.size], window, row))

  if done > 0 { turns_of_a_ring(ring, window, row, done - 1) }
}

spec fn count_up_to(points: [Point], row: Int) -> Int { points.count(point => point.y <= row) }

spec fn span_count(edges: [Edge], row: Int) -> Int { edges.count(edge => edge.spans(row)) }

spec fn ends(edges: [Edge]) -> [Point] { edges.flat_map(edge => [edge.from, edge.to]) }

proof fn ends_show_spans(edges: [Edge], row: Int) {
  claim count_up_to(ends(edges), row) % 2 == span_count(edges, row) % 2

  if edges.size > 0 { ends_show_spans(edges[..edges.size - 1], row) }
}

proof fn exits_show_turns(edges: [Edge], window: Bounds, row: Int) {
  claim count_up_to(ends(edges).filter(end => end.x > window.east), row) % 2
    == turn_count(edges, window, row) % 2

  if edges.size > 0 { exits_show_turns(edges[..edges.size - 1], window, row) }
}

proof fn pairs_show_spans(rows: [Coordinate], edges: [Edge], row: Int) {
  require rows.size == 2 * edges.size
  require every i, edge in edges { edge.from.y == rows[2 * i] and edge.to.y == rows[2 * i + 1] }

  claim span_count(edges, row) % 2 == rows.count(y => y <= row) % 2

  if edges.size > 0 {
    pairs_show_spans(rows[..rows.size - 2], edges[..edges.size - 1], row)
  }
}

proof fn uprights_are_east(edges: [Edge], x: Int, point: Point) {
  require every edge in edges { edge.from.x == x and edge.to.x == x }

  claim east_count(edges, point) == if point.x < x { span_count(edges, point.y) } else { 0 }
}
