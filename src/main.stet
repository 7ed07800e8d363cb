// TOKENS=NAME:TOKEN,… districts --listen HOST:PORT [--data DIR]
//
// Tells callers which districts serve a place. README.md describes the protocol.
import cli
import net
import system
import tasks
import server/config
import server/listener
import server/saved_state
import ./auditor { Reports }
import ./calls { Calls }
import ./state { database }
import ./talk

// There's no way around the claims of these functions.
claim never uses saved_state.Database.change except [
  state.publish,
  state.amend,
  state.rename,
  state.drop_record,
  state.restore,
]

claim never uses state.publish except [talk.handle_connection]
claim never uses state.drop_record except [talk.handle_connection]
claim never uses state.amend except [talk.handle_connection]
claim never uses state.rename except [talk.handle_connection]

data Options is cli.Cli {
  listen: net.Address,  // where clients connect
  data: cli.File?,      // the folder that holds the boundaries (data by default)
}

fn serve(address: net.Address, tokens: config.Tokens) {
  has_listened = listener.serve(
    address.host,
    address.port,
    talk.options,
    port => Console.line("listening on {address.line_with_port(port)}"),
    connection => talk.handle_connection(edit connection, tokens),
    talk.send_goodbye,
    background: auditor.run,
  )
  if not has_listened { tasks.quit(1) }
}

fn run(options: Options, tokens: config.Tokens) {
  folder: Path = options.data?.path() else "data"
  with saved_state.Store = database.open_in(folder, state.options),
      Reports = auditor.Board(),
      Calls = calls.OpenCalls() {
    state.restore()
    database.upkeep().run(() => serve(options.listen, tokens))
  }
}

// The exit code is 2 for a bad setting, 3 if the data is in use, 4 if it's damaged, and 1 for any
// other failure.
fn main() {
  system.private_file_modes()  // so that this machine's other users can't read what it saves
  run(cli.read<Options>("districts"), config.tokens_from_env("TOKENS"))
}
