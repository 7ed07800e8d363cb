// The saved boundaries. A load replaces all of them, and an amendment some. Each makes a new
// edition.
import error
import tasks
import server/rules
import server/saved_state
import server/store
import ./amendment { Amendment }
import ./atlas { Area, Atlas }
import ./boundaries { Boundary, District, are_in_order }
import ./protocol { Rejection }
import ./staff { Staff }

pub type State {
  pub readonly edition: Int = 0,  // This is 0 until the first load.
  pub readonly boundaries: store.Table<Int, Boundary> = store.Table(),  // in no order

  // How many amendments have followed the latest load, and the edition that was made by the last of
  // them to name each district. The key is a district's kind and name.
  amendments: Int = 0,
  amended_in: store.Table<(Text, Text), Int> = store.Table(),

  // The index of `boundaries`, under its edition's number. It isn't saved, but it's kept here so
  // that one change replaces both.
  atlases: store.Table<Int, Frozen<Atlas>, store.Unsaved> = store.Table(),
}

pub State is store.Tables

pub const database = saved_state.Database<State>.new()

// The largest amendment writes as much as the largest load, and the names of 200,000 districts.
pub const options = saved_state.Options { max_change_bytes: 128 << 20 }

spec fn State.saved_boundaries(self) -> [Boundary] { @boundaries.entries().map(entry => entry.1) }

// Each row has its area, and there are no others.
spec fn are_of_rows(areas: [Frozen<Area>], rows: store.Table<Int, Boundary>) -> Bool {
  areas.all_distinct(area => area.row)
    and (every area in areas {
      rows.row(area.row) is some(boundary) and area.is_of(boundary)
    })
    and every key: Int {
      rows.row(key) is none or any area in areas { area.row == key }
    }
}

// The only index is the latest edition's, and it's of just what's saved, in the one right order. So
// a restart, which builds it again, changes no answer.
spec fn State.serves_what_is_saved(self) -> Bool {
  every number: Int {
    if @atlases.row(number) is some(atlas) {
      number == @edition and are_of_rows(atlas.areas, @boundaries) and atlas.is_in_order()
    }
  }
}

// The server starts with no index, whatever it had saved.
pub proof fn starts_out_valid(edition: Int, boundaries: store.Table<Int, Boundary>) {
  claim State { edition, boundaries }.serves_what_is_saved()
}

pub State is saved_state.Stored {
  fn rules(before: State, after: State, edit tx: saved_state.Tx) {
    is_in_order =
      tx.keeps_rule("an edition's number is never used again", after.edition >= before.edition)
    proved require is_in_order

    if not tx.skips_proof {
      proved require if before.serves_what_is_saved() { after.serves_what_is_saved() }

      // A new edition comes with its index.
      proved require if after.edition != before.edition {
        after.atlases.row(after.edition) is not none
      }

      // An edition's number always stands for the same boundaries.
      proved require if after.edition == before.edition {
        after.saved_boundaries() == before.saved_boundaries()
      }
    }
  }
}

// Replaces every boundary, and returns the new edition's number once it's on disk.
pub fn publish(_staff: Staff, boundaries: [Boundary], atlas: Frozen<Atlas>) -> Int {
  proved require atlas.is_index_of(boundaries) and are_in_order(boundaries)
  proved require every boundary in boundaries { not boundary.repeats_a_ring() }

  claim if succeeds { State.begin_edition(_, boundaries, _) returned result }

  database.change(rules.no_caller(), (state, _) => state.begin_edition(boundaries, atlas))
}

fn State.begin_edition(edit self, boundaries: [Boundary], atlas: Frozen<Atlas>) -> Int {
  proved require atlas.is_index_of(boundaries)

  claim @saved_boundaries() == boundaries
  claim result == @edition and @edition == old @edition + 1

  @boundaries.clear()
  for position, boundary in boundaries {
    invariant @boundaries.entries().size == position
    invariant every i in 0..position { @boundaries.entries()[i] == (i, boundaries[i]) }

    @boundaries.insert(position, boundary)
  }

  @edition += 1
  @amendments = 0
  @amended_in.clear()
  @atlases.clear()
  @atlases.insert(@edition, atlas)
  @edition
}

fn key_of(district: District) -> (Text, Text) { (district.kind.name, district.name) }

// The latest edition that was made by a load, or by an amendment that named the district.
fn State.last_change(self, district: District) -> Int {
  @amended_in.get(key_of(district)) else @edition - @amendments
}

// Editions that never existed are stale too. Those below 1 are older than any load.
pub fn State.is_stale(self, amendment: Amendment, worked_from: Int) -> Bool {
  worked_from > @edition
    or amendment.targets.any(target => @last_change(target.district) > worked_from)
}

pub data Saved { edition: Int, count: Size }

// Amends the edition that `vetted` names, and returns once that's on disk. It returns none, and
// changes nothing, if another edition has followed that one.
pub fn amend(
  _staff: Staff,
  amendment: Amendment,
  boundaries: [Boundary],
  worked_from: Int,
  vetted: Int,
) -> Saved? {
  proved require atlas.are_areas_of(amendment.areas, boundaries)

  // A change is paused regularly, so lookups go on while the index is rebuilt in it.
  database.change(rules.no_caller(), (state, _) => {
    if state.is_stale(amendment, worked_from) { fail Rejection.stale }
    if state.edition != vetted { return none }

    state.apply(amendment, boundaries)
    some(Saved { edition: state.edition, count: state.boundaries.size() })
  })
}

fn State.apply(edit self, amendment: Amendment, boundaries: [Boundary]) {
  before = @latest() else panic("an amendment is vetted against an edition")
  areas = rewrite_rows(edit @boundaries, before.atlas, amendment, boundaries)
  @edition += 1
  @amendments += 1
  for target in amendment.targets { @amended_in.put(key_of(target.district), @edition) }

  @atlases.clear()
  @atlases.insert(@edition, Frozen.of(Atlas.sorted(areas)))
}

// Returns the amended map's areas, each with its row.
fn rewrite_rows(
  edit rows: store.Table<Int, Boundary>,
  before: Atlas,
  amendment: Amendment,
  boundaries: [Boundary],
) -> List<Frozen<Area>> {
  left = amendment.cut_from(before)
  var areas = left.kept, row = before.areas.map(area => area.row).max() else 0
  for piece in left.pieces {
    whole = rows.get(piece.row) else panic("every area has its row")
    row += 1
    rows.insert(row, Boundary { ..whole, period: piece.period })
    areas.push(Frozen.of(Area { ..piece.value, row }))
  }

  for i, area in amendment.areas {
    row += 1
    rows.insert(row, boundaries[i])
    areas.push(Frozen.of(Area { ..area.value, row }))
  }

  for key in left.cut_rows { rows.remove(key) }

  areas
}

// Rebuilds the index of the saved boundaries. Call it once, before serving.
pub fn restore() {
  database.change(rules.no_caller(), (state, _) => state.rebuild_index())
}

fn State.rebuild_index(edit self) {
  claim @edition == old @edition
  claim @saved_boundaries().is_empty() or @atlases.row(@edition) is not none

  areas = @boundaries.all().to_list().map(((key, boundary)) => Frozen.of(Area.of(key, boundary)))
  if areas.is_empty() { return }
  @atlases.insert(@edition, Frozen.of(Atlas.sorted(areas)))
}

// Whoever holds an Edition keeps its boundaries, whatever is loaded later.
pub data Edition { number: Int, atlas: Frozen<Atlas> }

// The latest edition, or none before the first load.
pub fn current() -> Edition? { database.state().latest() }

pub fn State.latest(self) -> Edition? {
  if @edition == 0 { return none }

  atlas = @atlases.get(@edition) else panic("every edition is indexed before it's served")
  Edition { number: @edition, atlas }
}

// Lends the boundary of one of the latest edition's areas.
pub fn State.read_row<R: Owned, E>(self, row: Int, use: fn(Boundary) -> R fails E) -> R fails E {
  @boundaries.read(row, use) else panic("every area has its row")
}

// Returns false if the task is canceled first.
pub fn wait_for_edition_after(number: Int) -> Bool {
  while database.state().edition <= number {
    news = database.watch(state => state.edition > number) catch error.Error(failure) {
      if tasks.is_canceled() { return false }
      panic("the edition's number is in memory, so reading it can't fail: {failure}")
    }

    if not news.key.wait_until(forever, () => news.is_due()) { return false }
  }

  not tasks.is_canceled()
}
