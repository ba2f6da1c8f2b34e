// score --listen HOST:PORT [--data DIR]
//
// Keeps a musical's score, and mirrors it into each player's part. README.md has the protocol.
import cli
import net
import system
import tasks
import server/listener
import server/saved_state
import ./score { database }
import ./talk

// Only `change_score` may change the score. It does so by `commands.run`, which has the claims.
claim never uses saved_state.Database.change except [talk.change_score]
claim never uses saved_state.Database.write except [talk.change_score]

data Options is cli.Cli {
  listen: net.Address,  // where clients connect
  data: cli.File?,      // the folder that holds the score (data by default)
}

fn serve(address: net.Address) {
  has_listened = listener.serve(
    address.host,
    address.port,
    talk.options,
    port => Console.line("listening on {address.line_with_port(port)}"),
    connection => talk.handle_connection(edit connection),
    talk.send_goodbye,
  )
  if not has_listened { tasks.quit(1) }
}

fn main() {
  system.private_file_modes()  // so that this machine's other users can't read the score
  options = cli.read<Options>("score")
  folder: Path = options.data?.path() else "data"
  with saved_state.Store = database.open_in(folder) {
    database.upkeep().run(() => serve(options.listen))
  }
}
