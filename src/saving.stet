// The steps that more than one kind of change takes on its way to being saved.
import cores
import error
import tasks
import server/listener
import ./boundaries { Boundary }
import ./draft
import ./protocol { Fault, Rejection }
import ./state { Saved }

// Runs a change's work, and says what to tell the client if it can't be saved. The work has a task
// of its own, so that the connection's is left to reply if memory runs out.
pub fn in_isolation(
  work: concurrent fn() -> Saved fails Rejection | Fault | listener.EndReason | error.Error,
) -> Saved {
  tasks.isolated(() => {
    work() catch error.Error(failure) {
      Log.line("can't save the boundaries: {failure}")
      fail if failure.had_no_effect() { Rejection.unsaved } else { Rejection.unsure }
    }
  }) catch tasks.StopReport(stop) {
    if stop.reason is not :memory { fail listener.EndReason.aborted }
    fail if stop.had_side_effect { Rejection.unsure } else { Rejection.busy }
  }
}

// They're searched on another thread, while lookups go on.
pub fn check_rings(boundaries: [Boundary]) {
  claim if succeeds {
    every boundary in boundaries { not boundary.repeats_a_ring() }
  }

  some(found) = cores.compute(() => draft.find_repeated_ring(boundaries)) else fail Rejection.busy
  if found is some(fault) { fail fault }
}
