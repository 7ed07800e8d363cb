// The saved boundaries. Each load replaces all of them, and makes a new edition.
import server/saved_state
import server/store
import ./boundaries { Boundary }

pub type State {
  pub readonly edition: Int = 0,  // This is 0 until the first load.
  pub readonly boundaries: store.Table<Int, Boundary> = store.Table(),
}

pub State is store.Tables

pub const database = saved_state.Database<State>.new()

pub State is saved_state.Stored {
  fn rules(before: State, after: State, edit tx: saved_state.Tx) {
    tx.guard_rule("an edition's number is never used again", after.edition >= before.edition)
  }
}
