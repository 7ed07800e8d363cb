// Finds the places where districts of the same kind overlap.
import time
import ./atlas { Area, Atlas }
import ./boundaries { District, Period }
import ./overlap
import ./plane { Point, Zone }
import ./shape

// A load with every district in one place would have billions of overlaps.
const max_overlaps = 10_000

// Both districts hold `place` throughout `period`.
pub data Overlap { first: District, second: District, place: Point, period: Period }

// It isn't complete if there are more overlaps than it has room for.
pub data Report { overlaps: List<Overlap>, is_complete: Bool }

// It's no false alarm: they're of one kind, and both hold the place, on just those dates.
pub spec fn Overlap.is_true_of(self, first: Area, second: Area) -> Bool {
  @first == first.district
    and @second == second.district
    and @first.kind == @second.kind
    and first.period.shared_with(second.period) == @period
    and first.shape.holds(@place)
    and second.shape.holds(@place)
}

// Someone could be told, for an exact place and a date, that they're in both of one kind.
pub spec fn collide(first: Area, second: Area) -> Bool {
  first.district.kind == second.district.kind
    and (any date: time.Date { first.period.has(date) and second.period.has(date) })
    and any place: Point { first.shape.holds(place) and second.shape.holds(place) }
}

pub spec fn is_listed(first: Area, second: Area, overlaps: [Overlap]) -> Bool {
  not collide(first, second) or any found in overlaps { found.is_true_of(first, second) }
}

// Reports one place for each pair of boundaries that overlap.
pub fn report_on(atlas: Atlas, limit: Size = max_overlaps) -> Report {
  claim every found in result.overlaps {
    any later, second in atlas.areas {
      any first in atlas.areas[..later] { found.is_true_of(first, second) }
    }
  }

  // A report that's called complete misses nothing.
  claim if result.is_complete {
    every i, first in atlas.areas {
      every j in i + 1..atlas.areas.size { is_listed(first, atlas.areas[j], result.overlaps) }
    }
  }

  claim result.overlaps.size <= limit and (result.is_complete or result.overlaps.size == limit)
  claim terminates

  var overlaps = List<Overlap>()
  for position, area in atlas.areas {
    near = atlas.areas_near(Zone { bounds: area.shape.bounds() })
    prove every j, other in atlas.areas {
      if collide(area, other) { near.has(j) }
    } by {
      colliding_areas_are_near(area, other)
    }

    for done, other in near {
      invariant every i, first in atlas.areas[..position] {
        every j in i + 1..atlas.areas.size { is_listed(first, atlas.areas[j], overlaps) }
      }

      invariant every j in near[..done] {
        j <= position or is_listed(area, atlas.areas[j], overlaps)
      }

      if other <= position { continue }
      found = overlap_of(area, atlas.areas[other]) else continue
      if overlaps.size >= limit { return Report { overlaps, is_complete: false } }
      overlaps.push(found)
    }
  }

  Report { overlaps, is_complete: true }
}

pub fn overlap_of(first: Area, second: Area) -> Overlap? {
  claim if result is some(found) { found.is_true_of(first, second) }
  claim (result is not none) == collide(first, second)

  if first.district.kind != second.district.kind { return none }

  period = try first.period.shared_with(second.period)
  place = try overlap.shared_point(first.shape, second.shape)
  Overlap { first: first.district, second: second.district, place, period }
}

// This is what lets the index skip a pair.
pub proof fn colliding_areas_are_near(first: Area, second: Area) {
  require collide(first, second)

  spec zone = Zone { bounds: first.shape.bounds() }
  claim zone.meets(second.shape.bounds())

  prove every place: Point {
    if first.shape.holds(place) and second.shape.holds(place) { zone.meets(second.shape.bounds()) }
  } by {
    // The shared place is in both rectangles.
    shape.held_point_is_in_bounds(first.shape, place)
    shape.held_point_is_in_bounds(second.shape, place)
  }
}
