// Makes an amendment or a rename to the saved rows. It writes only those that change.
import server/store
import ./amendment { Amendment, Remainder }
import ./atlas { Area, Atlas }
import ./boundaries { Boundary, Rename }

// Each row has its area, and there are no others.
pub spec fn are_of_rows(areas: [Frozen<Area>], rows: store.Table<Int, Boundary>) -> Bool {
  areas.all_distinct(area => area.row)
    and (every area in areas {
      rows.row(area.row) is some(boundary) and area.is_of(boundary)
    })
    and every key: Int {
      rows.row(key) is none or any area in areas { area.row == key }
    }
}

// Returns the amended map's areas, each with its row.
pub fn rewrite_rows(
  edit rows: store.Table<Int, Boundary>,
  before: Atlas,
  amendment: Amendment,
  boundaries: [Boundary],
) -> List<Frozen<Area>> {
  proved require atlas.are_areas_of(amendment.areas, boundaries)

  claim if are_of_rows(before.areas, old rows) { are_of_rows(result, rows) }
  claim amendment.turns(before.areas, result)

  Remainder { kept, cut, pieces } = amendment.cut_from(before)
  original = copy rows
  remove_rows(edit rows, kept, cut)
  spec was_valid = are_of_rows(before.areas, original)
  spec kept_count = kept.size
  spec all = kept + pieces + amendment.areas

  first_row = 1 + (before.areas.map(area => area.row).max() else 0)
  var areas = kept
  for i, piece in pieces {
    invariant if was_valid { are_of_rows(areas, rows) }
    invariant differ_only_in_rows(areas, all[..kept_count + i])

    whole = original.get(piece.row) else panic("every area has its row")
    add_row(edit rows, edit areas, first_row + i, Boundary { ..whole, period: piece.period }, piece)
  }

  for i, area in amendment.areas {
    invariant if was_valid { are_of_rows(areas, rows) }

    add_row(edit rows, edit areas, first_row + pieces.size + i, boundaries[i], area)
  }

  proof rows_change_nothing(amendment, before.areas, areas, all)
  areas
}

fn remove_rows(edit rows: store.Table<Int, Boundary>, kept: [Frozen<Area>], cut: [Frozen<Area>]) {
  claim if are_of_rows(kept + cut, old rows) { are_of_rows(kept, rows) }

  for area in cut { rows.remove(area.row) }
}

fn add_row(
  edit rows: store.Table<Int, Boundary>,
  edit areas: List<Frozen<Area>>,
  row: Int,
  take boundary: Boundary,
  area: Area,
) {
  claim if are_of_rows(old areas, old rows) and area.is_of(old boundary) {
    are_of_rows(areas, rows)
  }

  claim identical(areas, old areas + [Frozen.of(Area { ..area, row })])

  rows.insert(row, boundary)
  areas.push(Frozen.of(Area { ..area, row }))
}

spec fn differ_only_in_rows(a: [Frozen<Area>], b: [Frozen<Area>]) -> Bool {
  a.size == b.size and every i, area in a {
    area.district == b[i].district
      and area.period == b[i].period
      and area.shape.rings == b[i].shape.rings
  }
}

proof fn rows_change_nothing(
  amendment: Amendment,
  before: [Frozen<Area>],
  a: [Frozen<Area>],
  b: [Frozen<Area>],
) {
  require differ_only_in_rows(a, b), amendment.turns(before, b)

  claim amendment.turns(before, a)
}

// Every row keeps its dates and rings, and only the district's own get its new name.
pub spec fn are_rows_renamed(
  before: store.Table<Int, Boundary>,
  after: store.Table<Int, Boundary>,
  rename: Rename,
) -> Bool {
  every key: Int {
    if before.row(key) is some(was) {
      after.row(key) == Boundary { ..was, district: rename.applied_to(was.district) }
    } else {
      after.row(key) is none
    }
  }
}

// Returns the renamed map's areas, which keep their rows and share their shapes.
pub fn rename_rows(
  edit rows: store.Table<Int, Boundary>,
  before: Atlas,
  rename: Rename,
) -> List<Frozen<Area>> {
  claim if are_of_rows(before.areas, old rows) {
    are_of_rows(result, rows) and are_rows_renamed(old rows, rows, rename)
  }

  claim atlas.are_renamed(before.areas, result, rename)

  spec was_valid = are_of_rows(before.areas, rows)
  var areas = copy before.areas
  for i, area in before.areas {
    invariant every j in 0..i { areas[j].is_renamed(before.areas[j], rename) }
    invariant every j in i..areas.size { identical(areas[j], before.areas[j]) }
    invariant if was_valid { are_of_rows(areas, rows) }

    if area.district != rename.district { continue }

    boundary = rows.get(area.row) else panic("every area has its row")
    rows.put(area.row, Boundary { ..boundary, district: rename.renamed() })
    areas[i] = Frozen.of(Area { ..area, district: rename.renamed() })
  }

  areas
}
