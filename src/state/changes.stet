// The three changes that make an edition. Each is one change to the store, which rewrites its rows
// and then calls `State.advance`.
part of state

pub data Saved { edition: Int, count: Size }

type ChangeKind = load | amendment | rename

// Moves on to the next edition, which has this index.
fn State.advance(edit self, kind: ChangeKind, take index: Frozen<Atlas>) {
  @edition += 1
  @recorded_editions = if kind is :load { 0 } else { @recorded_editions + 1 }
  @renames = if kind is :rename { @renames + 1 } else { 0 }
  @atlases.clear()
  @atlases.insert(@edition, index)
}

// ## Loads

// Replaces every boundary, and returns the new edition's number once it's on disk.
pub fn publish(_staff: Staff, boundaries: [Boundary], atlas: Frozen<Atlas>) -> Int {
  proved require atlas.is_index_of(boundaries)
  proved require atlas.is_in_order()
  proved require every boundary in boundaries { not boundary.repeats_a_ring() }

  claim if succeeds { State.load(_, boundaries, _) returned result }

  edition = database.change(rules.no_caller(), (state, _) => state.load(boundaries, atlas))
  clear_old_entries() catch error.Error(failure) {
    Log.line("can't remove the records of old changes, so the next load will: {failure}")
  }

  edition
}

fn State.load(edit self, boundaries: [Boundary], atlas: Frozen<Atlas>) -> Int {
  proved require atlas.is_index_of(boundaries)
  proved require atlas.is_in_order()

  claim @saved_boundaries() == boundaries
  claim result == @edition and @edition == old @edition + 1 and @renames == 0
  claim @serves_what_is_saved()
  claim if (old self).has_only_past_changes() {
    @has_only_past_changes() and every district: District { @last_change(district) == @edition }
  }

  @boundaries.clear()
  for position, boundary in boundaries {
    invariant @boundaries.entries().size == position
    invariant every i in 0..position { @boundaries.entries()[i] == (i, boundaries[i]) }

    @boundaries.insert(position, boundary)
  }

  prove are_of_rows(atlas.areas, @boundaries)
  @advance(:load, atlas)
  @edition
}

// ## Amendments

// Amends the latest edition, and returns once that's on disk. It returns none, and changes nothing,
// if a load or another amendment has followed the edition that `vetted` names.
pub fn amend(
  _staff: Staff,
  amendment: Amendment,
  boundaries: [Boundary],
  worked_from: Int,
  vetted: Int,
) -> Saved? {
  proved require atlas.are_areas_of(amendment.areas, boundaries)
  proved require every boundary in boundaries { not boundary.repeats_a_ring() }
  proved require worked_from <= vetted

  // It never overwrites a later change. It's only made to the edition that it was vetted on, or to
  // one that differs by renames of other districts.
  claim before State.amend(state, applied, _) {
    identical(applied, amendment)
      and worked_from <= vetted
      and state.has_borders_of(vetted)
      and every target in amendment.targets { state.last_change(target.district) <= worked_from }
  }

  claim if succeeds and result is some(saved) {
    saved.edition > vetted and State.amend returned saved.edition
  }

  // A change is paused regularly, so lookups go on while the index is rebuilt in it.
  database.change(rules.no_caller(), (state, _) => {
    if state.is_stale(amendment, worked_from) { fail Rejection.stale }
    if not state.has_borders_of(vetted) { return none }

    edition = state.amend(amendment, boundaries)
    some(Saved { edition, count: state.boundaries.size() })
  })
}

fn State.amend(edit self, amendment: Amendment, boundaries: [Boundary]) -> Int {
  proved require atlas.are_areas_of(amendment.areas, boundaries)

  claim result == @edition and @edition == old @edition + 1 and @renames == 0
  claim if (old self).serves_what_is_saved() { @serves_what_is_saved() }

  // It changes only the districts and dates that it names.
  claim (old @atlases).row(old @edition) is some(was)
    and @atlases.row(@edition) is some(now)
    and amendment.turns(was.areas, now.areas)

  // It makes earlier editions stale for those districts, and for no others.
  claim if (old self).has_only_past_changes() {
    @has_only_past_changes() and every district: District {
      @last_change(district)
        == if (any target in amendment.targets { target.district == district }) {
          @edition
        } else {
          (old self).last_change(district)
        }
    }
  }

  before = @latest() else panic("an amendment is vetted against an edition")
  areas = rewrite_rows(edit @boundaries, before.atlas, amendment, boundaries)
  @advance(:amendment, Frozen.of(Atlas.sorted(areas)))
  for target in amendment.targets { @record_change_to(target.district) }

  @edition
}

// ## Renames

// Renames a district of the latest edition, and returns once that's on disk.
pub fn rename(_staff: Staff, change: Rename) -> Saved {
  claim if succeeds { State.rename(_, change) returned result.edition }

  database.change(rules.no_caller(), (state, _) => {
    edition = state.rename(change)
    Saved { edition, count: state.boundaries.size() }
  })
}

spec fn State.has_saved(self, district: District) -> Bool {
  any key: Int { @boundaries.row(key)?.district == district }
}

// Fails with the first refusal that applies, or else returns the edition that it would be made to.
pub fn State.check_rename(self, change: Rename) -> Edition {
  claim if @serves_what_is_saved() {
    succeeds == (@edition != 0 and @has_saved(change.district) and not @has_saved(change.renamed()))
  }

  claim if succeeds {
    identical(@atlases.row(@edition), some(result.atlas))
      and every area in result.atlas.areas { area.district != change.renamed() }
  }

  edition = @latest() else fail Rejection.unloaded
  if not edition.atlas.has(change.district) {
    fail Fault { reason: :missing, place: change.district.label() }
  }

  if edition.atlas.has(change.renamed()) {
    fail Fault { reason: :taken, place: change.renamed().label() }
  }

  edition
}

fn State.rename(edit self, change: Rename) -> Int {
  claim if fails {
    identical(self, old self)
  } else {
    result == @edition and @edition == old @edition + 1
  }

  claim if (old self).serves_what_is_saved() { @serves_what_is_saved() }

  // It changes only that district's name.
  claim if succeeds and (old self).serves_what_is_saved() {
    are_rows_renamed(old @boundaries, @boundaries, change)
  }

  // No two districts are merged, and none is split.
  claim if (old self).serves_what_is_saved() {
    every a: Int {
      every b: Int {
        (@boundaries.row(a)?.district == @boundaries.row(b)?.district)
          == ((old @boundaries).row(a)?.district == (old @boundaries).row(b)?.district)
      }
    }
  }

  // It makes earlier editions stale for its two names, and for no others.
  claim if succeeds and (old self).has_only_past_changes() {
    @has_only_past_changes() and every district: District {
      @last_change(district)
        == if district == change.district or district == change.renamed() {
          @edition
        } else {
          (old self).last_change(district)
        }
    }
  }

  // Colleagues' other amendments needn't be vetted again.
  claim if succeeds {
    @renames == old @renames + 1 and @keeps_vettings_of(old self)
  }

  before = @check_rename(change)
  areas = rename_rows(edit @boundaries, before.atlas, change)
  prove if (old self).serves_what_is_saved() { are_of_rows(areas, @boundaries) }
  spec unsorted = areas
  after = Frozen.of(Atlas.sorted(areas))
  spec sorted = after
  prove if are_of_rows(unsorted, @boundaries) {
    are_of_rows(after.areas, @boundaries) and after.is_in_order()
  }

  @advance(:rename, after)

  // An older amendment would bring the old name back, or overwrite what now has the new one.
  @record_change_to(change.district)
  @record_change_to(change.renamed())
  proof rename_keeps_vettings(old self, self, change, before.atlas, unsorted, sorted)
  @edition
}

proof fn rename_keeps_vettings(
  before: State,
  after: State,
  change: Rename,
  was: Frozen<Atlas>,
  areas: [Frozen<Area>],
  now: Frozen<Atlas>,
) {
  require identical(before.atlases.row(before.edition), some(was))
  require identical(after.atlases.row(after.edition), some(now))
  require every area in was.areas { area.district != change.renamed() }
  require atlas.are_renamed(was.areas, areas, change), is_permutation(now.areas, areas)
  require after.has_just_named(change.district), after.has_just_named(change.renamed())

  claim after.keeps_vettings_of(before)

  vetting.rename_keeps_amendments_safe(change, was, areas, now)
}
