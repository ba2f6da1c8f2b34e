// Handles one connection. A change is confirmed only once it's on disk, and a client is shown only
// what's on disk.
import error
import net
import server/listener
import server/rules
import ./commands
import ./protocol
import ./queries
import ./rejection { Rejection }
import ./score { database }

const max_line_size = 4_096

pub const options: listener.Options = listener.Options {
  idle_timeout: 30m,
  request_read_timeout: 30s,
  shutdown_timeout: 4s,
}

pub fn handle_connection(edit connection: listener.Connection) {
  loop {
    connection.mark_idle()  // A shutdown doesn't wait for a connection that is between requests.
    line = connection.read_line(max_line_size)
    reply = respond(line) catch e {
      match e {
        // The client may be speaking another protocol, so its later lines mustn't run as commands.
        Rejection(:unknown_command) =>
          return connection.send("{Rejection.unknown_command.reply()}\n")
        Rejection(reason) => reason.reply()
        error.Error(failure) => {
          Log.line("can't save a change: {failure}")
          if failure.had_no_effect() { "ERR unsaved so try later" } else { "ERR unsure if saved" }
        }
      }
    }

    connection.send("{reply}\n")
  }
}

fn respond(line: [u8]) -> Text {
  match protocol.parse(line) {
    :query(query) => queries.run(database.state(), query)
    :command(command) =>
      database.change(rules.no_caller(), (score, _) => commands.run(edit score, command))
  }
}

pub fn send_goodbye(socket: net.Conn, reason: listener.EndReason) {
  match reason {
    :full => _ = Net.write(socket, "ERR busy\n")
    :too_long => _ = Net.write(socket, "ERR limit of {max_line_size} bytes in a line\n")
    :draining | :idle | :stopped(_) | :closed | :aborted => {}
  }
}
