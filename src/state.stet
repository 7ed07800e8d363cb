// The saved boundaries. A load replaces all of them, and an amendment or a rename some. Each makes
// a new edition.
part state/record

import error
import server/rules
import server/saved_state
import server/store
import ./amendment { Amendment }
import ./atlas { Area, Atlas }
import ./boundaries { Boundary, District, Rename }
import ./draft { Fault }
import ./protocol { Rejection }
import ./rewriting { are_of_rows, are_rows_renamed, rename_rows, rewrite_rows }
import ./staff { Staff }
import ./vetting

pub type State {
  pub readonly edition: Int = 0,  // This is 0 until the first load.

  // Their keys say nothing of their order.
  pub readonly boundaries: store.Table<Int, Boundary> = store.Table(),

  // These two are the change record, which state/record.stet explains. It covers this many of the
  // latest editions, and has the last one that named each district, under its kind and name.
  recorded_editions: Int = 0,
  record: store.Table<(Text, Text), Int> = store.Table(),

  renames: Int = 0,  // how many have followed the latest load or amendment

  // The index of `boundaries`, under its edition's number. It isn't saved, but it's kept here so
  // that one change replaces both.
  atlases: store.Table<Int, Frozen<Atlas>, store.Unsaved> = store.Table(),
}

pub State is store.Tables {
  recorded_editions as "amendments"
  record as "amended_in"
}

pub const database = saved_state.Database<State>.new()

// The largest amendment writes as much as the largest load, and the names of 200,000 districts.
pub const options = saved_state.Options { max_change_bytes: 128 << 20 }

spec fn State.saved_boundaries(self) -> [Boundary] { @boundaries.entries().map(entry => entry.1) }

// The only index is the latest edition's, and it's of just what's saved, in the one right order. So
// a restart, which builds it again, changes no answer.
spec fn State.serves_what_is_saved(self) -> Bool {
  every number: Int {
    if @atlases.row(number) is some(atlas) {
      number == @edition and are_of_rows(atlas.areas, @boundaries) and atlas.is_in_order()
    }
  }
}

// An amendment that was safe for the earlier edition is safe for this one, unless it's now stale.
spec fn State.keeps_vettings_of(self, earlier: State) -> Bool {
  opaque
  earlier.atlases.row(earlier.edition) is some(was)
    and @atlases.row(@edition) is some(now)
    and every amendment: Amendment {
      vetting.is_safe(amendment, now)
        or not vetting.is_safe(amendment, was)
        or any target in amendment.targets { @has_just_named(target.district) }
    }
}

// The server starts with no index, whatever it had saved.
pub proof fn starts_out_valid(saved: State) {
  claim State { ..saved, atlases: store.Table() }.serves_what_is_saved()
}

pub State is saved_state.Stored {
  fn rules(before: State, after: State, edit tx: saved_state.Tx) {
    is_in_order =
      tx.keeps_rule("an edition's number is never used again", after.edition >= before.edition)
    proved require is_in_order

    if not tx.skips_proof {
      proved require if before.serves_what_is_saved() { after.serves_what_is_saved() }
      proved require if before.has_only_past_changes() { after.has_only_past_changes() }

      // A new edition comes with its index.
      proved require if after.edition != before.edition {
        after.atlases.row(after.edition) is not none
      }

      // An edition's number always stands for the same boundaries.
      proved require if after.edition == before.edition {
        after.saved_boundaries() == before.saved_boundaries()
      }

      // An edition only counts as a rename if it leaves the vettings of the one before it good.
      proved require if after.edition == before.edition {
        after.renames == before.renames
      } else if after.renames != 0 {
        after.edition == before.edition + 1
          and after.renames == before.renames + 1
          and after.keeps_vettings_of(before)
      } else {
        true
      }
    }
  }
}

// Replaces every boundary, and returns the new edition's number once it's on disk.
pub fn publish(_staff: Staff, boundaries: [Boundary], atlas: Frozen<Atlas>) -> Int {
  proved require atlas.is_index_of(boundaries)
  proved require atlas.is_in_order()
  proved require every boundary in boundaries { not boundary.repeats_a_ring() }

  claim if succeeds { State.begin_edition(_, boundaries, _) returned result }

  edition = database.change(rules.no_caller(), (state, _) => state.begin_edition(boundaries, atlas))
  clear_old_entries() catch error.Error(failure) {
    Log.line("can't remove the records of old changes, so the next load will: {failure}")
  }

  edition
}

fn State.begin_edition(edit self, boundaries: [Boundary], atlas: Frozen<Atlas>) -> Int {
  proved require atlas.is_index_of(boundaries)
  proved require atlas.is_in_order()

  claim @saved_boundaries() == boundaries
  claim result == @edition and @edition == old @edition + 1 and @renames == 0
  claim @serves_what_is_saved()
  claim if (old self).has_only_past_changes() {
    @has_only_past_changes() and every district: District { @last_change(district) == @edition }
  }

  @boundaries.clear()
  for position, boundary in boundaries {
    invariant @boundaries.entries().size == position
    invariant every i in 0..position { @boundaries.entries()[i] == (i, boundaries[i]) }

    @boundaries.insert(position, boundary)
  }

  prove are_of_rows(atlas.areas, @boundaries)
  @edition += 1
  @recorded_editions = 0
  @renames = 0
  @atlases.clear()
  @atlases.insert(@edition, atlas)
  @edition
}

// Whether that edition is the latest, or has been followed only by renames.
pub fn State.has_borders_of(self, number: Int) -> Bool { @edition - @renames <= number <= @edition }

pub data Saved { edition: Int, count: Size }

// Amends the latest edition, and returns once that's on disk. It returns none, and changes nothing,
// if a load or another amendment has followed the edition that `vetted` names.
pub fn amend(
  _staff: Staff,
  amendment: Amendment,
  boundaries: [Boundary],
  worked_from: Int,
  vetted: Int,
) -> Saved? {
  proved require atlas.are_areas_of(amendment.areas, boundaries)
  proved require every boundary in boundaries { not boundary.repeats_a_ring() }
  proved require worked_from <= vetted

  // It never overwrites a later change. It's only made to the edition that it was vetted on, or to
  // one that differs by renames of other districts.
  claim before State.apply(state, applied, _) {
    identical(applied, amendment)
      and worked_from <= vetted
      and state.has_borders_of(vetted)
      and every target in amendment.targets { state.last_change(target.district) <= worked_from }
  }

  claim if succeeds and result is some(saved) {
    saved.edition > vetted and State.apply returned saved.edition
  }

  // A change is paused regularly, so lookups go on while the index is rebuilt in it.
  database.change(rules.no_caller(), (state, _) => {
    if state.is_stale(amendment, worked_from) { fail Rejection.stale }
    if not state.has_borders_of(vetted) { return none }

    edition = state.apply(amendment, boundaries)
    some(Saved { edition, count: state.boundaries.size() })
  })
}

fn State.apply(edit self, amendment: Amendment, boundaries: [Boundary]) -> Int {
  proved require atlas.are_areas_of(amendment.areas, boundaries)

  claim result == @edition and @edition == old @edition + 1 and @renames == 0
  claim if (old self).serves_what_is_saved() { @serves_what_is_saved() }

  // It changes only the districts and dates that it names.
  claim (old @atlases).row(old @edition) is some(was)
    and @atlases.row(@edition) is some(now)
    and amendment.turns(was.areas, now.areas)

  // It makes earlier editions stale for those districts, and for no others.
  claim if (old self).has_only_past_changes() {
    @has_only_past_changes() and every district: District {
      @last_change(district)
        == if (any target in amendment.targets { target.district == district }) {
          @edition
        } else {
          (old self).last_change(district)
        }
    }
  }

  before = @latest() else panic("an amendment is vetted against an edition")
  areas = rewrite_rows(edit @boundaries, before.atlas, amendment, boundaries)
  @edition += 1
  @recorded_editions += 1
  @renames = 0
  for target in amendment.targets { @record.put(key_of(target.district), @edition) }

  @atlases.clear()
  @atlases.insert(@edition, Frozen.of(Atlas.sorted(areas)))
  @edition
}

// Renames a district of the latest edition, and returns once that's on disk.
pub fn rename(_staff: Staff, change: Rename) -> Saved {
  claim if succeeds { State.rename(_, change) returned result.edition }

  database.change(rules.no_caller(), (state, _) => {
    edition = state.rename(change)
    Saved { edition, count: state.boundaries.size() }
  })
}

spec fn State.has_saved(self, district: District) -> Bool {
  any key: Int { @boundaries.row(key)?.district == district }
}

// Fails with the first refusal that applies, or else returns the edition that it would be made to.
pub fn State.check_rename(self, change: Rename) -> Edition {
  claim if @serves_what_is_saved() {
    succeeds == (@edition != 0 and @has_saved(change.district) and not @has_saved(change.renamed()))
  }

  claim if succeeds {
    identical(@atlases.row(@edition), some(result.atlas))
      and every area in result.atlas.areas { area.district != change.renamed() }
  }

  edition = @latest() else fail Rejection.unloaded
  if not edition.atlas.has(change.district) {
    fail Fault { reason: :missing, place: change.district.label() }
  }

  if edition.atlas.has(change.renamed()) {
    fail Fault { reason: :taken, place: change.renamed().label() }
  }

  edition
}

fn State.rename(edit self, change: Rename) -> Int {
  claim if fails {
    identical(self, old self)
  } else {
    result == @edition and @edition == old @edition + 1
  }

  claim if (old self).serves_what_is_saved() { @serves_what_is_saved() }

  // It changes only that district's name.
  claim if succeeds and (old self).serves_what_is_saved() {
    are_rows_renamed(old @boundaries, @boundaries, change)
  }

  // No two districts are merged, and none is split.
  claim if (old self).serves_what_is_saved() {
    every a: Int {
      every b: Int {
        (@boundaries.row(a)?.district == @boundaries.row(b)?.district)
          == ((old @boundaries).row(a)?.district == (old @boundaries).row(b)?.district)
      }
    }
  }

  // It makes earlier editions stale for its two names, and for no others.
  claim if succeeds and (old self).has_only_past_changes() {
    @has_only_past_changes() and every district: District {
      @last_change(district)
        == if district == change.district or district == change.renamed() {
          @edition
        } else {
          (old self).last_change(district)
        }
    }
  }

  // Colleagues' other amendments needn't be vetted again.
  claim if succeeds {
    @renames == old @renames + 1 and @keeps_vettings_of(old self)
  }

  before = @check_rename(change)
  areas = rename_rows(edit @boundaries, before.atlas, change)
  prove if (old self).serves_what_is_saved() { are_of_rows(areas, @boundaries) }
  @edition += 1
  @recorded_editions += 1
  @renames += 1

  // An older amendment would bring the old name back, or overwrite what now has the new one.
  @record.put(key_of(change.district), @edition)
  @record.put(key_of(change.renamed()), @edition)

  @atlases.clear()
  spec unsorted = areas
  after = Frozen.of(Atlas.sorted(areas))
  spec sorted = after
  prove if are_of_rows(unsorted, @boundaries) {
    are_of_rows(after.areas, @boundaries) and after.is_in_order()
  }

  @atlases.insert(@edition, after)
  proof rename_keeps_vettings(old self, self, change, before.atlas, unsorted, sorted)
  @edition
}

proof fn rename_keeps_vettings(
  before: State,
  after: State,
  change: Rename,
  was: Frozen<Atlas>,
  areas: [Frozen<Area>],
  now: Frozen<Atlas>,
) {
  require identical(before.atlases.row(before.edition), some(was))
  require identical(after.atlases.row(after.edition), some(now))
  require every area in was.areas { area.district != change.renamed() }
  require atlas.are_renamed(was.areas, areas, change), is_permutation(now.areas, areas)
  require after.has_just_named(change.district), after.has_just_named(change.renamed())

  claim after.keeps_vettings_of(before)

  vetting.rename_keeps_amendments_safe(change, was, areas, now)
}

// Rebuilds the index of the saved boundaries. Call it once, before serving.
pub fn restore() {
  database.change(rules.no_caller(), (state, _) => state.rebuild_index())
}

fn State.rebuild_index(edit self) {
  claim identical(self, State { ..old self, atlases: @atlases })
  claim if (old self).serves_what_is_saved() { @serves_what_is_saved() }
  claim @saved_boundaries().is_empty() or @atlases.row(@edition) is not none

  areas = @boundaries.all().to_list().map(((key, boundary)) => Frozen.of(Area.of(key, boundary)))
  if areas.is_empty() { return }

  prove are_of_rows(areas, @boundaries)
  @atlases.insert(@edition, Frozen.of(Atlas.sorted(areas)))
}

// Whoever holds an Edition keeps its boundaries, whatever is saved later.
pub data Edition { number: Int, atlas: Frozen<Atlas> }

// The latest edition, or none before the first load.
pub fn current() -> Edition? { database.state().latest() }

pub fn State.latest(self) -> Edition? {
  if @edition == 0 { return none }

  atlas = @atlases.get(@edition) else panic("every edition is indexed before it's served")
  Edition { number: @edition, atlas }
}

// Lends the boundary of one of the latest edition's areas.
pub fn State.read_row<R: Owned, E>(self, row: Int, use: fn(Boundary) -> R fails E) -> R fails E {
  @boundaries.read(row, use) else panic("every area has its row")
}
