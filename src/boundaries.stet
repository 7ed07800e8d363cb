// The boundaries that staff load, in the form in which they're saved.
import time
import ./plane { Point }

const max_name_size = 100

pub type Kind = council | school | office

// A name is one word of a reply, so it can't hold anything that would split or disguise it.
pub type Name = Text where 1 <= it.size <= max_name_size and is_one_word(it)

fn is_one_word(text: Str) -> Bool {
  text.char_list().all(char => not char.is_space() and not char.is_unsafe_to_print())
}

pub data District { kind: Kind, name: Name }

pub fn District.label(self) -> Text { "{@kind.name}/{@name}" }

// Replies list districts in this order.
pub fn District.rank(self) -> (Int, Str) { (Int(@kind), @name[..]) }

// Gives the district a new name. It keeps its kind.
pub data Rename { district: District, name: Name }

pub fn Rename.renamed(self) -> District { District { ..@district, name: @name } }

// What a district is called afterward.
pub spec fn Rename.applied_to(self, district: District) -> District {
  if district == @district { District { kind: district.kind, name: @name } } else { district }
}

// The days from `from` up to the day before `until`, or for good if there's no `until`.
pub data Period { from: time.Date, until: time.Date? }

pub fn Period.has(self, date: time.Date) -> Bool {
  if @until is some(until) { @from <= date < until } else { @from <= date }
}

// As a load gives it.
pub fn Period.words(self) -> Text { "{@from} {@until.map(date => "{date}") else "-"}" }

// The days that are in both, or none if there aren't any.
pub fn Period.shared_with(self, other: Period) -> Period? {
  claim every date: time.Date {
    (result is some(both) and both.has(date)) == (@has(date) and other.has(date))
  }

  claim if result is some(both) { both.has(both.from) }

  from = if @from < other.from { other.from } else { @from }
  until = if @until is some(end) and other.has(end) { @until } else { other.until }
  if @has(from) and other.has(from) { Period { from, until } } else { none }
}

// The days that none of the cuts has, in as few periods as they fit in.
pub fn Period.without(self, cuts: [Period]) -> List<Period> {
  proved require every later in 0..cuts.size {
    every earlier in 0..later { cuts[earlier].precedes(cuts[later]) }
  }

  claim every date: time.Date {
    (any piece in result { piece.has(date) })
      == (@has(date) and every cut in cuts { not cut.has(date) })
  }

  var pieces = List<Period>(), rest = self
  for done, cut in cuts {
    invariant every date: time.Date {
      (rest.has(date) or any piece in pieces { piece.has(date) })
        == (@has(date) and every earlier in cuts[..done] { not earlier.has(date) })
    }

    // The cuts that are still to come begin after every piece.
    invariant every date: time.Date {
      every piece in pieces {
        every later in done..cuts.size { not (piece.has(date) and cuts[later].has(date)) }
      }
    }

    taken = rest.shared_with(cut) else continue
    if rest.from < taken.from { pieces.push(Period { from: rest.from, until: taken.from }) }
    from = taken.until else return pieces
    if not rest.has(from) { return pieces }
    rest.from = from
  }

  pieces + [rest]
}

pub spec fn Period.precedes(self, later: Period) -> Bool {
  @from <= later.from and not @has(later.from)
}

// A closed line, whose last corner joins its first.
pub type Ring = List<Point> where it.size >= 3
pub type Rings = List<Ring> where it.size >= 1

// A district's shape during one period. A ring inside another is a hole, and a ring inside a hole
// is an island.
pub data Boundary { district: District, period: Period, rings: Rings }

pub spec fn are_in_order(all: [Boundary]) -> Bool {
  every later in 0..all.size {
    every earlier in 0..later {
      (all[earlier].district.rank(), all[earlier].period.from)
        <= (all[later].district.rank(), all[later].period.from)
    }
  }
}

// The district and dates that an amendment's BOUNDARY or DROP line names.
pub data Target { district: District, period: Period, is_drop: Bool }

// They're in order of kind, name and date, and each of a district's ends before the next begins.
pub spec fn are_apart(targets: [Target]) -> Bool {
  every later in 0..targets.size {
    every earlier in 0..later { targets[earlier].precedes(targets[later]) }
  }
}

pub spec fn Target.precedes(self, later: Target) -> Bool {
  if @district != later.district { return @district.rank() < later.district.rank() }
  @period.precedes(later.period)
}

pub spec fn have_same_corners(a: [Point], b: [Point]) -> Bool {
  (every corner in a { b.has(corner) }) and (every corner in b { a.has(corner) })
}

// Two such rings may cancel each other. A load can't have them, but saved data may.
pub spec fn Boundary.repeats_a_ring(self) -> Bool {
  any later in 0..@rings.size {
    any earlier in 0..later { have_same_corners(@rings[earlier], @rings[later]) }
  }
}
