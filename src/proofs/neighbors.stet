// Why comparing an amendment's own areas with their neighbors is enough.
part of vetting

// If the two areas overlap, their districts already did on each of those dates.
spec fn is_excused(before: Atlas, one: Area, other: Area) -> Bool {
  every date: time.Date {
    if one.period.has(date) and other.period.has(date) and collide(one, other) {
      overlap_on(before.areas, one.district, other.district, date)
    }
  }
}

proof fn overlap_is_mutual(areas: [Frozen<Area>], a: District, b: District, date: time.Date) {
  claim overlap_on(areas, a, b, date) == overlap_on(areas, b, a, date)
}

proof fn overlap_carries_over(areas: [Frozen<Area>], one: Area, other: Area, date: time.Date) {
  require collide(one, other)
  require agree(areas, one, date), agree(areas, other, date)

  claim overlap_on(areas, one.district, other.district, date)
}

proof fn checked_pairs_are_enough(
  change: Amendment,
  before: Atlas,
  areas: [Frozen<Area>],
  old_count: Size,
) {
  require change.turns(before.areas, areas), old_count <= areas.size
  require every area in areas[..old_count] {
    every date: time.Date {
      not (area.period.has(date) and change.names(area.district, date))
    }
  }

  require every later in old_count..areas.size {
    every earlier in 0..later { is_excused(before, areas[earlier], areas[later]) }
  }

  claim is_safe(change, before)

  prove every i, one in areas {
    every j, other in areas {
      every date: time.Date {
        if i != j and one.period.has(date) and other.period.has(date) and collide(one, other) {
          overlap_on(before.areas, one.district, other.district, date)
        }
      }
    }
  } by {
    overlap_is_mutual(before.areas, one.district, other.district, date)
    if i < old_count and j < old_count { overlap_carries_over(before.areas, one, other, date) }
  }

  prove every after: List<Frozen<Area>> {
    if change.turns(before.areas, after) { has_no_new_overlap(before.areas, after) }
  } by {
    results_overlap_alike(change, before.areas, after, areas)
  }
}

proof fn results_overlap_alike(
  change: Amendment,
  before: [Frozen<Area>],
  after: [Frozen<Area>],
  checked: [Frozen<Area>],
) {
  require change.turns(before, after), change.turns(before, checked)

  claim has_no_new_overlap(checked, after)

  prove every area in after {
    every date: time.Date {
      if area.period.has(date) { agree(checked, area, date) }
    }
  }

  prove every one in after {
    every other in after {
      every date: time.Date {
        if one.period.has(date) and other.period.has(date) and collide(one, other) {
          overlap_on(checked, one.district, other.district, date)
        }
      }
    }
  } by {
    overlap_carries_over(checked, one, other, date)
  }
}
