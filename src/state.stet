// The saved boundaries. Each load replaces all of them, and makes a new edition.
import server/rules
import server/saved_state
import server/store
import ./boundaries { Boundary }
import ./staff { Staff }

pub type State {
  pub readonly edition: Int = 0,  // This is 0 until the first load.
  pub readonly boundaries: store.Table<Int, Boundary> = store.Table(),
}

pub State is store.Tables

pub const database = saved_state.Database<State>.new()

pub State is saved_state.Stored {
  fn rules(before: State, after: State, edit tx: saved_state.Tx) {
    tx.guard_rule("an edition's number is never used again", after.edition >= before.edition)
  }
}

// Replaces every boundary, and returns the new edition's number once it's on disk.
pub fn publish(_staff: Staff, boundaries: [Boundary]) -> Int {
  database.change(rules.no_caller(), (state, _) => {
    state.boundaries.clear()
    for position, boundary in boundaries { state.boundaries.insert(position, boundary) }

    state.edition += 1
    state.edition
  })
}
