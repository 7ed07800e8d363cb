// Decides whether an amendment may be made to a map.
part proofs/neighbors, proofs/renames

import time
import ./amendment { Amendment, agree }
import ./atlas { Area, Atlas }
import ./audit { collide }
import ./boundaries { District, Period, Rename }
import ./draft { Limits }
import ./memory { MapSize }
import ./plane { Point, Zone }
import ./protocol { Fault, Rejection }

// The two districts are of one kind, and hold the same place on this date.
pub spec fn overlap_on(areas: [Frozen<Area>], a: District, b: District, date: time.Date) -> Bool {
  any one in areas {
    any other in areas {
      one.district == a
        and other.district == b
        and one.period.has(date)
        and other.period.has(date)
        and collide(one, other)
    }
  }
}

spec fn has_no_new_overlap(before: [Frozen<Area>], after: [Frozen<Area>]) -> Bool {
  every a: District {
    every b: District {
      every date: time.Date {
        if a != b and overlap_on(after, a, b, date) { overlap_on(before, a, b, date) }
      }
    }
  }
}

// In the map that the amendment makes, no two districts overlap on a date when they didn't.
pub spec fn is_safe(amendment: Amendment, before: Atlas) -> Bool {
  opaque
  every after: List<Frozen<Area>> {
    if amendment.turns(before.areas, after) { has_no_new_overlap(before.areas, after) }
  }
}

// Fails with the first refusal that applies. `usable_memory` is none if there's no limit on it.
pub fn vet(amendment: Amendment, before: Atlas, usable_memory: Int?, limits: Limits = Limits {}) {
  claim if succeeds { is_safe(amendment, before) }

  for target in amendment.targets {
    if target.is_drop and before.first_during(target.district, target.period) is none {
      fail Fault { reason: :missing, place: target.district.label() }
    }
  }

  areas = amendment.applied_to(before)
  if areas.is_empty() { fail Rejection.empty }

  corners = areas.sum(area => area.shape.corner_count)
  if areas.size > limits.boundaries or corners > limits.corners { fail Rejection.too_large }

  // A split takes little memory now, but a restart gives each piece a shape of its own.
  needed = memory.to_save(MapSize { boundaries: areas.size, corners })
  if usable_memory is some(most) and needed > most { fail Rejection.busy }

  // What's left of the old areas can only overlap where it did.
  old_count = areas.size - amendment.areas.size
  after = Atlas.of_areas(areas)
  if first_new_overlap(before, after, old_count) is some(found) {
    districts = "{found.first.label()} {found.second.label()}"
    fail Fault {
      reason: :overlap,
      place: "{districts} {found.place.x} {found.place.y} {found.date}",
    }
  }

  proof checked_pairs_are_enough(amendment, before, after.areas, old_count)
}

data NewOverlap { first: District, second: District, place: Point, date: time.Date }

// Compares each area from position `old_count` on with those before it.
fn first_new_overlap(before: Atlas, after: Atlas, old_count: Size) -> NewOverlap? {
  claim if result is none {
    every later in old_count..after.areas.size {
      every earlier in 0..later { is_excused(before, after.areas[earlier], after.areas[later]) }
    }
  }

  var best: NewOverlap? = none
  for position in old_count..after.areas.size {
    area = after.areas[position]
    neighbors = after.areas_near(Zone { bounds: area.shape.bounds() })
    prove every j, other in after.areas {
      if collide(area, other) { neighbors.has(j) }
    } by {
      audit.colliding_areas_are_near(area, other)
    }

    for done, near in neighbors {
      invariant best is not none or every later in old_count..position {
        every earlier in 0..later { is_excused(before, after.areas[earlier], after.areas[later]) }
      }

      invariant best is not none or every j in neighbors[..done] {
        j >= position or is_excused(before, after.areas[j], area)
      }

      if near >= position { continue }
      other = after.areas[near]
      found = if area.district.rank() < other.district.rank() {
        new_overlap(before, area, other, best)
      } else {
        new_overlap(before, other, area, best)
      }

      if found is not none { best = found }
    }
  }

  best
}

// The two areas' earliest new overlap, if it would be reported ahead of `best`.
fn new_overlap(before: Atlas, first: Area, second: Area, best: NewOverlap?) -> NewOverlap? {
  claim if result is none and best is none {
    is_excused(before, first, second) and is_excused(before, second, first)
  }

  // Comparing shapes may take long, so the order is settled first. If `best` is for these two
  // districts, its date is in other areas of theirs, and so is before or after all that these
  // share.
  shared = try first.period.shared_with(second.period)
  if not is_ahead(first.district, second.district, shared.from, best) { return none }

  found = try audit.overlap_of(first, second)
  date = try first_day_apart(before, first.district, second.district, shared)
  NewOverlap { first: first.district, second: second.district, place: found.place, date }
}

fn is_ahead(first: District, second: District, date: time.Date, best: NewOverlap?) -> Bool {
  rival = best else return true
  (first.rank(), second.rank(), date) < (rival.first.rank(), rival.second.rank(), rival.date)
}

// The period's earliest date on which the two districts don't overlap.
fn first_day_apart(map: Atlas, first: District, second: District, period: Period) -> time.Date? {
  claim every date: time.Date {
    if result is none and period.has(date) { overlap_on(map.areas, first, second, date) }
  }

  var rest = period
  while rest.has(rest.from) {
    invariant every date: time.Date {
      if period.has(date) and date < rest.from { overlap_on(map.areas, first, second, date) }
    }

    one = map.first_during(first, rest) else return rest.from
    other = map.first_during(second, rest) else return rest.from
    if not (one.period.has(rest.from) and other.period.has(rest.from)) { return rest.from }

    found = audit.overlap_of(one, other) else return rest.from
    rest.from = try found.period.until
  }

  none
}
