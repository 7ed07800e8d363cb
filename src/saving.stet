// Runs the work of changing the boundaries, and says what to tell the client if it can't be saved.
import error
import tasks
import server/listener
import ./protocol { Fault, Rejection }
import ./state { Saved }

// The work has a task of its own, so that the connection's is left to reply if memory runs out.
pub fn in_isolation(
  work: concurrent fn() -> Saved fails Rejection | Fault | listener.EndReason | error.Error,
) -> Saved {
  tasks.isolated(() => {
    work() catch error.Error(failure) {
      Log.line("can't save the boundaries: {failure}")
      fail if failure.had_no_effect() { Rejection.unsaved } else { Rejection.unsure }
    }
  }) catch tasks.StopReport(stop) {
    if stop.reason is not :memory { fail listener.EndReason.aborted }
    fail if stop.had_side_effect { Rejection.unsure } else { Rejection.busy }
  }
}
