// A whole set of boundaries, indexed for lookups. It never changes once it's built.
import time
import ./boundaries { Boundary, District, Period }
import ./plane { Bounded, Bounds, Circle, Zone }
import ./shape { Presence, Shape }
import ./tree { Tree }

pub data Area { district: District, period: Period, shape: Shape }

// What the index keeps for an area.
data Entry { position: Size, extent: Bounds }

Entry is Bounded {
  fn bounds(self) -> Bounds { @extent }
}

pub type Atlas { pub readonly areas: List<Area>, index: Tree<Entry> }

pub fn Atlas.of(boundaries: [Boundary]) -> Atlas {
  require boundaries.size > 0

  areas = boundaries.map(boundary => Area {
    district: boundary.district,
    period: boundary.period,
    shape: Shape.of(boundary.rings),
  })

  entries = List.filled_by(areas.size, i => Entry { position: i, extent: areas[i].shape.bounds() })
  Atlas { areas, index: Tree.of(entries) }
}

// The positions of the areas whose bounds meet the zone, in rising order.
pub fn Atlas.areas_near(self, zone: Zone) -> List<Size> {
  @index.search(zone).map(entry => entry.position).sorted()
}

pub fn Atlas.count_near(self, zone: Zone) -> Size { @index.search(zone).size }

pub data Query { circle: Circle, date: time.Date }
pub data Match { district: District, presence: Presence }

// The districts that the caller is in or may be in, in the order of the atlas's boundaries.
pub fn Atlas.look_up(self, query: Query) -> List<Match> {
  var matches = List<Match>()
  for position in @areas_near(query.circle.zone()) {
    area = @areas[position]
    if area.period.has(query.date) and area.shape.presence(query.circle) is some(presence) {
      matches.push(Match { district: area.district, presence })
    }
  }

  matches
}
