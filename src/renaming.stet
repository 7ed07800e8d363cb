// Carries out a RENAME: it has the new name saved, and replies.
import server/config
import server/listener
import ./boundaries { Rename }
import ./draft { Fault }
import ./protocol { Rejection }
import ./saving
import ./staff { Staff }
import ./state

pub fn carry_out(edit connection: listener.Connection, staff: Staff, rename: Rename) {
  connection.flush()
  if not config.has_memory_for_growth() { fail Rejection.busy }

  saved = saving.in_isolation(() => state.rename(staff, rename)) catch Fault(fault) {
    return connection.send(fault.reply())
  }

  Log.line("{staff.owner()} renamed a district in edition {saved.edition}")
  confirm(edit connection, saved.edition, saved.count)
}

fn confirm(edit connection: listener.Connection, edition: Int, count: Size) {
  connection.send("RENAMED {edition} {count}\n")
  connection.flush()
}
