// An amendment whose own lines are in order, and what it leaves of a map.
part proofs/cuts

import time
import ./atlas { Area, Atlas }
import ./boundaries { District, Period, Target, are_apart }

// `areas` has the shapes that its BOUNDARY lines give.
pub type Amendment { pub readonly targets: List<Target>, pub readonly areas: List<Frozen<Area>> }
  claim are_apart(@targets)
  claim every area in @areas {
    @targets.has(Target { district: area.district, period: area.period, is_drop: false })
  }

pub fn Amendment.of(take targets: List<Target>, take areas: List<Frozen<Area>>) -> Amendment {
  proved require are_apart(targets)
  proved require every area in areas {
    targets.has(Target { district: area.district, period: area.period, is_drop: false })
  }

  Amendment { targets, areas }
}

pub spec fn Amendment.names(self, district: District, date: time.Date) -> Bool {
  any target in @targets { target.district == district and target.period.has(date) }
}

// One of the areas gives this one's district the same shape on that date.
pub spec fn agree(areas: [Frozen<Area>], area: Area, date: time.Date) -> Bool {
  any other in areas {
    other.district == area.district
      and other.period.has(date)
      and other.shape.rings == area.shape.rings
  }
}

// On the dates that it names, a district has just the shape that it gives, if any. On all others, a
// district has just the shape that it had.
pub spec fn Amendment.turns(self, before: [Frozen<Area>], after: [Frozen<Area>]) -> Bool {
  every date: time.Date {
    (every area in after {
      if area.period.has(date) {
        if @names(area.district, date) {
          agree(@areas, area, date)
        } else {
          agree(before, area, date)
        }
      }
    })
      and (every area in @areas {
        if area.period.has(date) { agree(after, area, date) }
      })
      and every area in before {
        if area.period.has(date) and not @names(area.district, date) { agree(after, area, date) }
      }
  }
}

// The periods that it names of the area's district, and that have any of the area's dates.
fn Amendment.cuts_in(self, area: Area) -> List<Period> {
  claim every later in 0..result.size {
    every earlier in 0..later { result[earlier].precedes(result[later]) }
  }

  claim every date: time.Date {
    if area.period.has(date) {
      @names(area.district, date) == any cut in result { cut.has(date) }
    }
  }

  // Of the targets that begin no later than the area, only the last can reach into it.
  start = (area.district.rank(), area.period.from)
  begun = @targets.partition_point(target => (target.district.rank(), target.period.from) <= start)
  first = max(begun - 1, 0)
  end = @targets.partition_point(target => begins_before_end(target, area))
  if end <= first { return [] }

  @targets[first..end]
    .filter(
      target => target.district == area.district
        and target.period.shared_with(area.period) is not none
    )
    .map(target => target.period)
}

fn begins_before_end(target: Target, area: Area) -> Bool {
  if target.district != area.district { return target.district.rank() < area.district.rank() }
  if area.period.until is some(until) { target.period.from < until } else { true }
}

fn Amendment.cuts(self, area: Area) -> Bool {
  claim result
    or every date: time.Date { not (area.period.has(date) and @names(area.district, date)) }

  not @cuts_in(area).is_empty()
}

// What it leaves of the area. Each piece still has the area's row.
fn Amendment.pieces_of(self, area: Area) -> List<Frozen<Area>> {
  claim every piece in result { piece.is_piece_of(area) }
  claim every date: time.Date {
    (any piece in result { piece.period.has(date) })
      == (area.period.has(date) and not @names(area.district, date))
  }

  area.period.without(@cuts_in(area)).map(period => Frozen.of(Area { ..area, period }))
}

// A map's areas, once an amendment's dates have been taken out of them.
pub data Remainder {
  kept: List<Frozen<Area>>,    // those that lost no dates
  cut: List<Frozen<Area>>,     // the others
  pieces: List<Frozen<Area>>,  // what's left of those
}

pub fn Amendment.cut_from(self, map: Atlas) -> Remainder {
  claim is_permutation(result.kept + result.cut, map.areas)
  claim every piece in result.pieces {
    any area in map.areas { piece.is_piece_of(area) }
  }

  claim @turns(map.areas, result.kept + result.pieces + @areas)

  claim every area in result.kept + result.pieces {
    every date: time.Date { not (area.period.has(date) and @names(area.district, date)) }
  }

  cut = map.areas.filter(area => @cuts(area))
  kept = map.areas.filter(area => not @cuts(area))
  pieces = cut.flat_map(area => @pieces_of(area))
  prove every area in cut {
    every piece in @pieces_of(area) {
      any other in pieces { identical(other, piece) }
    }
  }

  prove every piece in pieces {
    any area in cut {
      any other in @pieces_of(area) { identical(other, piece) }
    }
  }

  prove every piece in pieces {
    every date: time.Date {
      if piece.period.has(date) {
        not @names(piece.district, date) and agree(map.areas, piece, date)
      }
    }
  }

  prove every area in map.areas {
    every date: time.Date {
      if area.period.has(date) and not @names(area.district, date) {
        if @cuts(area) { agree(pieces, area, date) } else { agree(kept, area, date) }
      }
    }
  }

  proof parts_make_the_whole(self, map.areas, kept, pieces)
  Remainder { kept, cut, pieces }
}

// The amended map's areas. The amendment's own come last.
pub fn Amendment.applied_to(self, map: Atlas) -> List<Frozen<Area>> {
  claim @turns(map.areas, result)
  claim result.size >= @areas.size
  claim every area in result[..result.size - @areas.size] {
    every date: time.Date { not (area.period.has(date) and @names(area.district, date)) }
  }

  Remainder { kept, pieces, .. } = @cut_from(map)
  kept + pieces + @areas
}
