// What's saved, the rules that every change to it keeps, and how it's read. A load replaces all of
// the boundaries, and an amendment or a rename some. Each makes a new edition.
part state/changes, state/record

import error
import server/rules
import server/saved_state
import server/store
import ./amendment { Amendment }
import ./atlas { Area, Atlas }
import ./boundaries { Boundary, District, Rename }
import ./protocol { Fault, Rejection }
import ./rewriting { are_of_rows, are_rows_renamed, rename_rows, rewrite_rows }
import ./staff { Staff }
import ./vetting

pub type State {
  pub readonly edition: Int = 0,  // This is 0 until the first load.

  // Their keys say nothing of their order.
  pub readonly boundaries: store.Table<Int, Boundary> = store.Table(),

  // These two are the change record, which state/record.stet explains. It covers this many of the
  // latest editions, and has the last one that named each district, under its kind and name.
  recorded_editions: Int = 0,
  record: store.Table<(Text, Text), Int> = store.Table(),

  renames: Int = 0,  // how many have followed the latest load or amendment

  // The index of `boundaries`, under its edition's number. It isn't saved, but it's kept here so
  // that one change replaces both.
  atlases: store.Table<Int, Frozen<Atlas>, store.Unsaved> = store.Table(),
}

pub State is store.Tables {
  recorded_editions as "amendments"
  record as "amended_in"
}

pub const database = saved_state.Database<State>.new()

// The largest amendment writes as much as the largest load, and the names of 200,000 districts.
pub const options = saved_state.Options { max_change_bytes: 128 << 20 }

spec fn State.saved_boundaries(self) -> [Boundary] { @boundaries.entries().map(entry => entry.1) }

// The only index is the latest edition's, and it's of just what's saved, in the one right order. So
// a restart, which builds it again, changes no answer.
spec fn State.serves_what_is_saved(self) -> Bool {
  every number: Int {
    if @atlases.row(number) is some(atlas) {
      number == @edition and are_of_rows(atlas.areas, @boundaries) and atlas.is_in_order()
    }
  }
}

// An amendment that was safe for the earlier edition is safe for this one, unless it's now stale.
spec fn State.keeps_vettings_of(self, earlier: State) -> Bool {
  opaque
  earlier.atlases.row(earlier.edition) is some(was)
    and @atlases.row(@edition) is some(now)
    and every amendment: Amendment {
      vetting.is_safe(amendment, now)
        or not vetting.is_safe(amendment, was)
        or any target in amendment.targets { @has_just_named(target.district) }
    }
}

// The server starts with no index, whatever it had saved.
pub proof fn starts_out_valid(saved: State) {
  claim State { ..saved, atlases: store.Table() }.serves_what_is_saved()
}

pub State is saved_state.Stored {
  fn rules(before: State, after: State, edit tx: saved_state.Tx) {
    is_in_order =
      tx.keeps_rule("an edition's number is never used again", after.edition >= before.edition)
    proved require is_in_order

    if not tx.skips_proof {
      proved require if before.serves_what_is_saved() { after.serves_what_is_saved() }
      proved require if before.has_only_past_changes() { after.has_only_past_changes() }

      // A new edition comes with its index.
      proved require if after.edition != before.edition {
        after.atlases.row(after.edition) is not none
      }

      // An edition's number always stands for the same boundaries.
      proved require if after.edition == before.edition {
        after.saved_boundaries() == before.saved_boundaries()
      }

      // An edition only counts as a rename if it leaves the vettings of the one before it good.
      proved require if after.edition == before.edition {
        after.renames == before.renames
      } else if after.renames != 0 {
        after.edition == before.edition + 1
          and after.renames == before.renames + 1
          and after.keeps_vettings_of(before)
      } else {
        true
      }
    }
  }
}

// Whether that edition is the latest, or has been followed only by renames.
pub fn State.has_borders_of(self, number: Int) -> Bool { @edition - @renames <= number <= @edition }

// Rebuilds the index of the saved boundaries. Call it once, before serving.
pub fn restore() {
  database.change(rules.no_caller(), (state, _) => state.rebuild_index())
}

fn State.rebuild_index(edit self) {
  claim identical(self, State { ..old self, atlases: @atlases })
  claim if (old self).serves_what_is_saved() { @serves_what_is_saved() }
  claim @saved_boundaries().is_empty() or @atlases.row(@edition) is not none

  areas = @boundaries.all().to_list().map(((key, boundary)) => Frozen.of(Area.of(key, boundary)))
  if areas.is_empty() { return }

  prove are_of_rows(areas, @boundaries)
  @atlases.insert(@edition, Frozen.of(Atlas.sorted(areas)))
}

// Whoever holds an Edition keeps its boundaries, whatever is saved later.
pub data Edition { number: Int, atlas: Frozen<Atlas> }

// The latest edition, or none before the first load.
pub fn current() -> Edition? { database.state().latest() }

pub fn State.latest(self) -> Edition? {
  if @edition == 0 { return none }

  atlas = @atlases.get(@edition) else panic("every edition is indexed before it's served")
  Edition { number: @edition, atlas }
}

// Lends the boundary of one of the latest edition's areas.
pub fn State.read_row<R: Owned, E>(self, row: Int, use: fn(Boundary) -> R fails E) -> R fails E {
  @boundaries.read(row, use) else panic("every area has its row")
}
