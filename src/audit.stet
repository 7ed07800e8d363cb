// Finds the places where districts of the same kind overlap.
import ./atlas { Area, Atlas }
import ./boundaries { District, Period }
import ./overlap
import ./plane { Point, Zone }

// A load with every district in one place would have billions of overlaps.
const max_overlaps = 10_000

// Both districts hold `place` throughout `period`.
pub data Overlap { first: District, second: District, place: Point, period: Period }

// It isn't complete if there are more overlaps than it has room for.
pub data Report { overlaps: List<Overlap>, is_complete: Bool }

// Reports one place for each pair of boundaries that overlap.
pub fn report_on(atlas: Atlas, limit: Size = max_overlaps) -> Report {
  var overlaps = List<Overlap>()
  for position, area in atlas.areas {
    for other in atlas.areas_near(Zone { bounds: area.shape.bounds() }) {
      if other <= position { continue }
      found = overlap_of(area, atlas.areas[other]) else continue
      if overlaps.size >= limit { return Report { overlaps, is_complete: false } }
      overlaps.push(found)
    }
  }

  Report { overlaps, is_complete: true }
}

fn overlap_of(first: Area, second: Area) -> Overlap? {
  // There are no false alarms.
  claim if result is some(found) {
    found.first.kind == found.second.kind
      and first.period.has(found.period.from)
      and second.period.has(found.period.from)
      and first.shape.holds(found.place)
      and second.shape.holds(found.place)
  }

  if first.district.kind != second.district.kind { return none }

  period = try first.period.shared_with(second.period)
  place = try overlap.shared_point(first.shape, second.shape)
  Overlap { first: first.district, second: second.district, place, period }
}
