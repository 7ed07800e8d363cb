// Finds the places where districts of the same kind overlap.
import ./atlas { Area, Atlas }
import ./boundaries { District, Period }
import ./overlap
import ./plane { Point, Zone }

// A load with every district in one place would have billions of overlaps.
const max_overlaps = 10_000

// Both districts hold `place` throughout `period`.
pub data Overlap { first: District, second: District, place: Point, period: Period }

// It isn't complete if there are more overlaps than it has room for.
pub data Report { overlaps: List<Overlap>, is_complete: Bool }

// It's no false alarm: they're of one kind, and both hold the place, on just those dates.
pub spec fn Overlap.is_true_of(self, first: Area, second: Area) -> Bool {
  @first == first.district
    and @second == second.district
    and @first.kind == @second.kind
    and first.period.shared_with(second.period) == @period
    and first.shape.holds(@place)
    and second.shape.holds(@place)
}

// Reports one place for each pair of boundaries that overlap.
pub fn report_on(atlas: Atlas, limit: Size = max_overlaps) -> Report {
  claim every found in result.overlaps {
    any later, second in atlas.areas {
      any first in atlas.areas[..later] { found.is_true_of(first, second) }
    }
  }

  claim result.overlaps.size <= limit and (result.is_complete or result.overlaps.size == limit)

  var overlaps = List<Overlap>()
  for position, area in atlas.areas {
    for other in atlas.areas_near(Zone { bounds: area.shape.bounds() }) {
      if other <= position { continue }
      found = overlap_of(area, atlas.areas[other]) else continue
      if overlaps.size >= limit { return Report { overlaps, is_complete: false } }
      overlaps.push(found)
    }
  }

  Report { overlaps, is_complete: true }
}

fn overlap_of(first: Area, second: Area) -> Overlap? {
  claim if result is some(found) { found.is_true_of(first, second) }

  if first.district.kind != second.district.kind { return none }

  period = try first.period.shared_with(second.period)
  place = try overlap.shared_point(first.shape, second.shape)
  Overlap { first: first.district, second: second.district, place, period }
}
