// Carries out a RENAME: it has the new name saved, and replies.
import server/listener
import ./boundaries { Rename }
import ./protocol { Fault }
import ./room
import ./saving
import ./staff { Staff }
import ./state { database, Saved }

pub fn carry_out(edit connection: listener.Connection, staff: Staff, rename: Rename) {
  // It's only confirmed once it's saved.
  claim before confirm(_, number, _) {
    any state.rename(_, _) returned saved { saved.edition == number }
  }

  connection.flush()
  saved = saving.in_isolation(() => save(staff, rename)) catch Fault(fault) {
    return connection.send(fault.reply())
  }

  Log.line("{staff.owner()} renamed a district in edition {saved.edition}")
  confirm(edit connection, saved.edition, saved.count)
}

fn save(staff: Staff, rename: Rename) -> Saved {
  claim if succeeds { state.rename(_, rename) returned result }

  // It's checked again as it's saved. This puts its refusals ahead of `busy` and `unsaved`.
  _ = database.state().check_rename(rename)
  room.make_to_save_rename()
  state.rename(staff, rename)
}

fn confirm(edit connection: listener.Connection, edition: Int, count: Size) {
  connection.send("RENAMED {edition} {count}\n")
  connection.flush()
}
