// An amendment whose own lines are in order, and what it leaves of a map.
import time
import ./atlas { Area, Atlas }
import ./boundaries { Boundary, District, Period, Target, are_apart }

// `areas` has the shapes that its BOUNDARY lines give.
pub type Amendment { pub readonly targets: List<Target>, pub readonly areas: List<Frozen<Area>> }
  claim are_apart(@targets)
  claim every area in @areas {
    @targets.has(Target { district: area.district, period: area.period, is_drop: false })
  }

pub fn Amendment.of(targets: [Target], boundaries: [Boundary]) -> Amendment {
  proved require are_apart(targets)
  proved require every boundary in boundaries { targets.has(boundary.target()) }

  claim result.targets == targets and atlas.are_areas_of(result.areas, boundaries)

  Amendment { targets: copy targets, areas: atlas.areas_of(boundaries) }
}

pub spec fn Amendment.names(self, district: District, date: time.Date) -> Bool {
  any target in @targets { target.district == district and target.period.has(date) }
}

// The periods that it names of the area's district, and that have any of the area's dates.
fn Amendment.cuts_in(self, area: Area) -> List<Period> {
  start = (area.district.rank(), area.period.from)
  begun = @targets.partition_point(target => (target.district.rank(), target.period.from) <= start)

  // Of the targets that begin no later than the area, only the last can reach into it.
  var cuts = List<Period>()
  for i in max(begun - 1, 0)..@targets.size {
    target = @targets[i]
    if target.district == area.district and target.period.shared_with(area.period) is not none {
      cuts.push(target.period)
    } else if i >= begun {
      break
    }
  }

  cuts
}

// A map's areas, once an amendment's dates have been taken out of them.
pub data Remainder {
  kept: List<Frozen<Area>> = [],    // those that lost no dates
  cut_rows: List<Int> = [],         // the rows of the others
  pieces: List<Frozen<Area>> = [],  // what's left of those, each with the row that it came from
}

pub fn Amendment.cut_from(self, map: Atlas) -> Remainder {
  var left = Remainder {}
  for area in map.areas {
    cuts = @cuts_in(area)
    if cuts.is_empty() {
      left.kept.push(area)
      continue
    }

    left.cut_rows.push(area.row)
    for period in area.period.without(cuts) {
      left.pieces.push(Frozen.of(Area { ..area.value, period }))
    }
  }

  left
}

// The amended map's areas. The amendment's own come last.
pub fn Amendment.applied_to(self, map: Atlas) -> List<Frozen<Area>> {
  Remainder { kept, pieces, .. } = @cut_from(map)
  kept + pieces + @areas
}
