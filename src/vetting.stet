// Decides whether an amendment may be made to a map.
import time
import ./amendment { Amendment }
import ./atlas { Area, Atlas }
import ./audit { collide }
import ./boundaries { District, Period }
import ./draft { Fault, Limits }
import ./plane { Point, Zone }
import ./protocol { Rejection }

// The two districts are of one kind, and hold the same place on this date.
pub spec fn overlap_on(areas: [Frozen<Area>], a: District, b: District, date: time.Date) -> Bool {
  any one in areas {
    any other in areas {
      one.district == a
        and other.district == b
        and one.period.has(date)
        and other.period.has(date)
        and collide(one, other)
    }
  }
}

// Fails with the first refusal that applies. `memory` is the most that a load could be given, if
// there's a limit.
pub fn vet(amendment: Amendment, before: Atlas, memory: Int?, limits: Limits = Limits {}) {
  // No two districts come to overlap on a date when they didn't.
  claim every a: District {
    every b: District {
      every date: time.Date {
        if succeeds and a != b and overlap_on(amendment.applied_to(before), a, b, date) {
          overlap_on(before.areas, a, b, date)
        }
      }
    }
  }

  for target in amendment.targets {
    if target.is_drop and before.first_during(target.district, target.period) is none {
      fail Fault { reason: :missing, place: target.district.label() }
    }
  }

  areas = amendment.applied_to(before)
  if areas.is_empty() { fail Rejection.empty }

  corners = areas.sum(area => area.shape.corner_count)
  if areas.size > limits.boundaries or corners > limits.corners { fail Rejection.too_large }

  // A split takes little memory now, but a restart gives each piece a shape of its own.
  if memory is some(most) and draft.memory_for(areas.size, corners) > most { fail Rejection.busy }

  // What's left of the old areas can only overlap where it did.
  old_count = areas.size - amendment.areas.size
  found = first_new_overlap(before, Atlas.of_areas(areas), old_count) else return
  districts = "{found.first.label()} {found.second.label()}"
  fail Fault { reason: :overlap, place: "{districts} {found.place.x} {found.place.y} {found.date}" }
}

data NewOverlap { first: District, second: District, place: Point, date: time.Date }

// Compares each area from position `old_count` on with those before it.
fn first_new_overlap(before: Atlas, after: Atlas, old_count: Int) -> NewOverlap? {
  var best: NewOverlap? = none
  for position in old_count..after.areas.size {
    area = after.areas[position]
    for near in after.areas_near(Zone { bounds: area.shape.bounds() }) {
      if near >= position { break }
      other = after.areas[near]
      found = if area.district.rank() < other.district.rank() {
        new_overlap(before, area, other, best)
      } else {
        new_overlap(before, other, area, best)
      }

      if found is not none { best = found }
    }
  }

  best
}

// The two areas' earliest new overlap, if it would be reported ahead of `best`.
fn new_overlap(before: Atlas, first: Area, second: Area, best: NewOverlap?) -> NewOverlap? {
  // Comparing shapes may take long, so the order is settled first. If `best` is for these two
  // districts, its date is in other areas of theirs, and so is before or after all that these
  // share.
  shared = try first.period.shared_with(second.period)
  if not is_ahead(first.district, second.district, shared.from, best) { return none }

  found = try audit.overlap_of(first, second)
  date = try first_day_apart(before, first.district, second.district, shared)
  NewOverlap { first: first.district, second: second.district, place: found.place, date }
}

fn is_ahead(first: District, second: District, date: time.Date, best: NewOverlap?) -> Bool {
  rival = best else return true
  (first.rank(), second.rank(), date) < (rival.first.rank(), rival.second.rank(), rival.date)
}

// The period's earliest date on which the two districts don't overlap.
fn first_day_apart(map: Atlas, first: District, second: District, period: Period) -> time.Date? {
  var rest = period
  while rest.has(rest.from) {
    one = map.first_during(first, rest) else return rest.from
    other = map.first_during(second, rest) else return rest.from
    if not (one.period.has(rest.from) and other.period.has(rest.from)) { return rest.from }

    found = audit.overlap_of(one, other) else return rest.from
    rest.from = try found.period.until
  }

  none
}
