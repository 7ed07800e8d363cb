// The saved boundaries. Each load replaces all of them, and makes a new edition.
import error
import tasks
import server/rules
import server/saved_state
import server/store
import ./atlas { Atlas }
import ./boundaries { Boundary }
import ./staff { Staff }

pub type State {
  pub readonly edition: Int = 0,  // This is 0 until the first load.
  pub readonly boundaries: store.Table<Int, Boundary> = store.Table(),

  // The index of `boundaries`, under its edition's number. It isn't saved, but it's kept here so
  // that one change replaces both.
  atlases: store.Table<Int, Frozen<Atlas>, store.Unsaved> = store.Table(),
}

pub State is store.Tables

pub const database = saved_state.Database<State>.new()

pub State is saved_state.Stored {
  fn rules(before: State, after: State, edit tx: saved_state.Tx) {
    tx.guard_rule("an edition's number is never used again", after.edition >= before.edition)
  }
}

// Replaces every boundary, and returns the new edition's number once it's on disk.
pub fn publish(_staff: Staff, boundaries: [Boundary], atlas: Frozen<Atlas>) -> Int {
  database.change(rules.no_caller(), (state, _) => {
    state.boundaries.clear()
    for position, boundary in boundaries { state.boundaries.insert(position, boundary) }

    state.edition += 1
    state.atlases.clear()
    state.atlases.insert(state.edition, atlas)
    state.edition
  })
}

// Rebuilds the index of the saved boundaries. Call it once, before serving.
pub fn restore() {
  boundaries = database.state().boundaries.all().values()
  if boundaries.is_empty() { return }

  atlas = Frozen.of(Atlas.of(boundaries))
  database.change(rules.no_caller(), (state, _) => state.atlases.insert(state.edition, atlas))
}

// Whoever holds an Edition keeps its boundaries, whatever is loaded later.
pub data Edition { number: Int, atlas: Frozen<Atlas> }

// The latest edition, or none before the first load.
pub fn current() -> Edition? {
  state = database.state()
  if state.edition == 0 { return none }

  atlas = state.atlases.get(state.edition) else panic("every edition is indexed before it's served")
  Edition { number: state.edition, atlas }
}

// Returns false if the task is canceled first.
pub fn wait_for_edition_after(number: Int) -> Bool {
  while database.state().edition <= number {
    news = database.watch(state => state.edition > number) catch error.Error(failure) {
      if tasks.is_canceled() { return false }
      panic("the edition's number is in memory, so reading it can't fail: {failure}")
    }

    if not news.key.wait_until(forever, () => news.is_due()) { return false }
  }

  not tasks.is_canceled()
}
