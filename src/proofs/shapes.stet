// Carries facts about one edge or one ring over to a whole shape.
part of shape

proof fn east_edge_meets_ray(edge: Edge, point: Point) {
  claim if edge.is_east_of(point) {
    edge.bounds().south <= point.y <= edge.bounds().north and point.x < edge.bounds().east
  }
}

proof fn search_keeps_crossings(edges: [Edge], ray: Zone, point: Point) {
  require every edge in edges {
    if edge.is_east_of(point) { ray.meets(edge.bounds()) }
  }

  claim edges.count(edge => ray.meets(edge.bounds()) and edge.is_east_of(point))
    == edges.count(edge => edge.is_east_of(point))
}

proof fn clear_circle(rings: [Ring], circle: Circle, point: Point) {
  require circle.holds(point), every edge in outline(rings) { not circle.touches(edge) }

  claim encloses(outline(rings), point) == encloses(outline(rings), circle.center)

  if rings.last() is some(ring) {
    clear_circle(rings[..rings.size - 1], circle, point)
    plane.clear_circle_is_on_one_side(ring, circle, point)
  }
}

proof fn outside_bounds(rings: [Ring], bounds: Bounds, point: Point) {
  require not bounds.covers(point.bounds())
  require every edge in outline(rings) { bounds.covers(edge.bounds()) }

  claim not encloses(outline(rings), point)

  if rings.last() is some(ring) {
    prove outline(rings) == outline(rings[..rings.size - 1]) + ring_edges(ring)
    outside_bounds(rings[..rings.size - 1], bounds, point)
    if point.x < bounds.west {
      crossings_from_the_west(ring, point, ring.size)
    } else {
      prove every edge in ring_edges(ring) { not edge.is_east_of(point) } by {
        east_edge_meets_ray(edge, point)
      }
    }
  }
}

// From west of a whole ring, the ray meets every edge that spans its row.
proof fn crossings_from_the_west(ring: [Point], point: Point, done: Int) {
  require ring.size > 0, 0 <= done <= ring.size
  require every edge in ring_edges(ring) { point.x < edge.bounds().west }

  decreases done
  claim encloses(ring_edges(ring)[..done], point)
    == ((ring[0].y > point.y) != (ring[done % ring.size].y > point.y))

  if done > 0 {
    crossings_from_the_west(ring, point, done - 1)
    spec edge = ring_edges(ring)[done - 1]
    prove edge.is_east_of(point) == ((edge.from.y > point.y) != (edge.to.y > point.y))
  }
}
