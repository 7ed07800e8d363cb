// A whole set of boundaries, indexed for lookups. It never changes once it's built.
import time
import ./boundaries { Boundary, District, Period, Rename, are_in_order }
import ./plane { Bounded, Bounds, Circle, Point, Zone }
import ./shape { Presence, Shape }
import ./tree { Tree }

const max_matches = 1000  // in one answer

// A lookup within these takes about a tenth of a millisecond at most.
const max_quick_areas = 256
const max_quick_steps = 4096  // in the index of areas, and again in those of their edges

// A boundary, ready for lookups. `row` is its key in the table or the list that it came from.
// Editions share the areas that they have in common, and the shapes of those whose dates differ.
pub data Area { row: Int, district: District, period: Period, shape: Frozen<Shape> }

pub spec fn Area.is_of(self, boundary: Boundary) -> Bool {
  @district == boundary.district and @period == boundary.period and @shape.rings == boundary.rings
}

pub spec fn Area.is_piece_of(self, whole: Area) -> Bool {
  @row == whole.row and @district == whole.district and @shape.rings == whole.shape.rings
}

pub fn Area.of(row: Int, boundary: Boundary) -> Area {
  claim result.row == row and result.is_of(boundary)

  shape = Frozen.of(Shape.of(boundary.rings))
  Area { row, district: boundary.district, period: boundary.period, shape }
}

pub spec fn are_areas_of(areas: [Frozen<Area>], boundaries: [Boundary]) -> Bool {
  areas.size == boundaries.size
    and every i, area in areas { area.row == i and area.is_of(boundaries[i]) }
}

pub spec fn Area.is_renamed(self, was: Area, rename: Rename) -> Bool {
  identical(self, Area { ..was, district: rename.applied_to(was.district) })
}

pub spec fn are_renamed(before: [Frozen<Area>], after: [Frozen<Area>], rename: Rename) -> Bool {
  after.size == before.size and every i, area in after { area.is_renamed(before[i], rename) }
}

pub fn areas_of(boundaries: [Boundary]) -> List<Frozen<Area>> {
  claim are_areas_of(result, boundaries)

  List.filled_by(boundaries.size, i => Frozen.of(Area.of(i, boundaries[i])))
}

spec fn Area.precedes(self, later: Area) -> Bool {
  (Int(@district.kind), @district.name[..], @period.from, @row)
    < (Int(later.district.kind), later.district.name[..], later.period.from, later.row)
}

fn Area.rank(self) -> ((Int, Str), time.Date, Int) { (@district.rank(), @period.from, @row) }

// What the index keeps for an area.
data Entry { position: Size, extent: Bounds }

Entry is Bounded {
  fn bounds(self) -> Bounds { @extent }
}

pub type Atlas {
  pub readonly areas: List<Frozen<Area>>,
  pub readonly corner_count: Int,
  index: Tree<Entry>,
}
  claim every entry in @index.items() { entry.position < @areas.size }
  claim every position, area in @areas {
    @index.items().has(Entry { position, extent: area.shape.bounds() })
  }
  claim @index.items().all_distinct(entry => entry.position)

// It has just these boundaries, in this order, each with all of its rings.
pub spec fn Atlas.is_index_of(self, boundaries: [Boundary]) -> Bool {
  are_areas_of(@areas, boundaries)
}

// Its areas are in order of kind, name and date. No two tie, so there's only one such order.
pub spec fn Atlas.is_in_order(self) -> Bool {
  every later in 0..@areas.size {
    every earlier in 0..later { @areas[earlier].precedes(@areas[later]) }
  }
}

pub fn Atlas.of(boundaries: [Boundary]) -> Atlas {
  require boundaries.size > 0

  claim result.is_index_of(boundaries)
  claim if are_in_order(boundaries) { result.is_in_order() }

  Atlas.of_areas(areas_of(boundaries))
}

pub fn Atlas.sorted(take areas: List<Frozen<Area>>) -> Atlas {
  require areas.size > 0

  claim is_permutation(result.areas, old areas)
  claim if (old areas).all_distinct(area => area.row) { result.is_in_order() }

  areas.sort_by(area => area.rank())
  Atlas.of_areas(areas)
}

pub fn Atlas.of_areas(take areas: List<Frozen<Area>>) -> Atlas {
  require areas.size > 0

  claim identical(result.areas, old areas)

  entries = List.filled_by(areas.size, i => Entry { position: i, extent: areas[i].shape.bounds() })
  corner_count = areas.sum(area => area.shape.corner_count)
  Atlas { areas, corner_count, index: Tree.of(entries) }
}

// The positions of the areas whose bounds meet the zone, in rising order.
pub fn Atlas.areas_near(self, zone: Zone) -> List<Size> {
  claim every position in result { position < @areas.size }
  claim every i in 0..result.size {
    every j in 0..i { result[j] < result[i] }
  }

  claim every position, area in @areas {
    if zone.meets(area.shape.bounds()) { result.has(position) }
  }

  found = @index.search(zone)
  positions = found.map(entry => entry.position)
  positions.sorted()
}

// Whether the district has a boundary on any date.
pub fn Atlas.has(self, district: District) -> Bool {
  claim result == any area in @areas { area.district == district }

  @areas.any(area => area.district == district)
}

// One district's areas, in date order. The atlas has to be in order.
pub fn Atlas.history(self, district: District) -> [Frozen<Area>] {
  rest = @areas[@areas.partition_point(area => area.district.rank() < district.rank())..]
  rest[..rest.partition_point(area => area.district == district)]
}

// The district's earliest area that has any of these dates. The atlas has to be in order.
pub fn Atlas.first_during(self, district: District, period: Period) -> read Area? {
  claim if result is some(found) {
    found.district == district and any area in @areas { identical(area.value, found) }
  }

  // Of the areas that begin no later than the period, only the last can reach into it.
  start = (district.rank(), period.from)
  begun = @areas.partition_point(area => (area.district.rank(), area.period.from) <= start)
  for area in @areas[max(begun - 1, 0)..].first_items(2) {
    if area.district == district and area.period.shared_with(period) is not none {
      return area.value
    }
  }

  none
}

pub data Query { circle: Circle, date: time.Date }
pub data Match { district: District, presence: Presence }

pub spec fn answer_of(area: Area, query: Query) -> Match? {
  if not area.period.has(query.date) { return none }
  Match { district: area.district, presence: try area.shape.answer_for(query.circle) }
}

// The districts that the caller is in or may be in, in the order of the atlas's boundaries. It's
// none if there are too many to name.
pub fn Atlas.look_up(self, query: Query) -> List<Match>? {
  // Only the areas that would be named count toward the limit.
  claim (result is none) == (@areas.filter_map(area => answer_of(area, query)).size > max_matches)

  // The index changes nothing: these are the answers of all the areas, each once and in order.
  claim if result is some(named) { named == @areas.filter_map(area => answer_of(area, query)) }

  prove every area in @areas {
    if not query.circle.zone().meets(area.shape.bounds()) {
      area.shape.answer_for(query.circle) is none
    }
  } by {
    shape.distant_shape_has_no_answer(area.shape, query.circle)
  }

  var matches = List<Match>()
  positions = @areas_near(query.circle.zone())
  proof skipping_changes_nothing(@areas, positions, query)
  for done, position in positions {
    invariant matches == positions[..done].filter_map(earlier => answer_of(@areas[earlier], query))
    invariant matches.size <= max_matches

    area = @areas[position]
    if area.period.has(query.date) and area.shape.presence(query.circle) is some(presence) {
      if matches.size == max_matches { return none }
      matches.push(Match { district: area.district, presence })
    }
  }

  matches
}

// Whether `look_up` would take little work. Finding that out takes little in any case.
pub fn Atlas.is_quick(self, query: Query) -> Bool {
  near =
    @index.search_within(query.circle.zone(), max_quick_steps, max_quick_areas) else return false
  var steps = max_quick_steps
  for entry in near {
    area = @areas[entry.position]
    if area.period.has(query.date) { area.shape.rehearse_presence(query.circle, edit steps) }
    if steps < 0 { return false }
  }

  true
}

proof fn skipping_changes_nothing(areas: [Frozen<Area>], positions: [Size], query: Query) {
  require every position in positions { position < areas.size }
  require every i in 0..positions.size {
    every j in 0..i { positions[j] < positions[i] }
  }

  require every position, area in areas {
    answer_of(area, query) is none or positions.has(position)
  }

  decreases areas.size

  claim positions.filter_map(position => answer_of(areas[position], query))
    == areas.filter_map(area => answer_of(area, query))

  if areas.last() is some(area) {
    spec earlier = areas[..areas.size - 1]
    spec rest = if positions.last() == earlier.size {
      positions[..positions.size - 1]
    } else {
      positions
    }

    skipping_changes_nothing(earlier, rest, query)
    prove rest.filter_map(position => answer_of(areas[position], query))
      == rest.filter_map(position => answer_of(earlier[position], query))
    prove areas == earlier + [area]
  }
}

// Wherever in the circle the caller really is, they aren't misled.
pub proof fn nobody_is_misled(atlas: Atlas, query: Query, place: Point) {
  require query.circle.holds(place)

  // Each district that they're in is named, or else they're told that there are over 1,000.
  claim if atlas.look_up(query) is some(named) {
    every area in atlas.areas {
      if area.period.has(query.date) and area.shape.holds(place) {
        any found in named { found.district == area.district }
      }
    }
  } else {
    atlas.areas.filter_map(area => answer_of(area, query)).size > 1000
  }

  // They're in each district that's called certain.
  claim if atlas.look_up(query) is some(named) {
    every found in named {
      if found.presence is :certain {
        any area in atlas.areas {
          area.district == found.district
            and area.period.has(query.date)
            and area.shape.holds(place)
        }
      }
    }
  }

  prove every area in atlas.areas {
    if area.shape.answer_for(query.circle) != :possible {
      area.shape.holds(place) == (area.shape.answer_for(query.circle) == :certain)
    }
  } by {
    shape.answer_is_true_everywhere(area.shape, query.circle, place)
  }
}
