// Handles one connection. A change is confirmed only once it's on disk, and a client is shown only
// what's on disk.
import cores
import error
import net
import runtime
import server/listener
import server/rules
import ./commands
import ./part { PartName }
import ./protocol
import ./queries
import ./rejection { Rejection }
import ./score { Score, database }
import ./sheet { Sheet }

const max_line_size = 4_096
const idle_timeout = 30m

// `reserve_memory` waits from 70% of the memory limit, so this leaves room to work out changes.
const max_percent_used_to_subscribe = 60

pub const options: listener.Options = listener.Options {
  idle_timeout,
  request_read_timeout: 30s,
  shutdown_timeout: 4s,
  memory_per_connection: 1 << 20,  // A subscriber's connection holds a copy of its part.
}

// The parts that a client subscribes to, each as the client last saw it.
type Subscriptions = Map<PartName, Sheet>

pub fn handle_connection(edit connection: listener.Connection) {
  var subscriptions: Subscriptions = Map()
  loop {
    send_changes(edit connection, edit subscriptions)
    line = wait_for_request(edit connection, subscriptions) else continue
    if line.utf8() is some(text) and text.is_blank() { continue }
    reply = respond(edit connection, line, edit subscriptions) catch Rejection(reason) {
      // The client may be speaking another protocol, so its later lines mustn't run as commands.
      if reason is :unknown_command { return connection.send("{reason.reply()}\n") }
      reason.reply()
    }

    connection.send("{reply}\n")
  }
}

// Nothing is queued for a slow client. It skips ahead to the part as it is now.
fn send_changes(edit connection: listener.Connection, edit subscriptions: Subscriptions) {
  claim before Sheet.new(_, _, _) { listener.Connection.reserve_memory returned _ }

  for name in subscriptions.keys() {
    edit seen = subscriptions.get(name) else panic("it's one of the keys")
    if not database.state().has_changed(name, seen.revision) { continue }
    view = seen.view
    latest = {
      connection.reserve_memory(memory_for(:show(name, view)))
      read_score(score => Sheet(score, name, view))
    } catch Rejection(_) {
      panic("parts are never removed")
    }

    lines = latest.changes_since(seen).lines()
    seen = latest
    if not lines.is_empty() {
      connection.send("{protocol.listing("CHANGE {name}", lines)}\n")
    }
  }
}

// Returns none if one of the client's parts changes first.
fn wait_for_request(
  edit connection: listener.Connection,
  subscriptions: Subscriptions,
) -> List<u8>? {
  revisions = subscriptions.map((name, seen) => (name, seen.revision))
  news = database.watch(
    score => revisions.any(((name, revision)) => score.has_changed(name, revision))
  ) catch _ {
    fail listener.EndReason.aborted
  }

  // A subscriber may only listen. TCP keepalive drops a dead one.
  connection.idle_timeout = if subscriptions.is_empty() { idle_timeout } else { forever }
  connection.mark_idle()
  connection.read_line_or(max_line_size, news.key, () => news.is_due())
}

fn respond(
  edit connection: listener.Connection,
  line: [u8],
  edit subscriptions: Subscriptions,
) -> Text {
  claim before Sheet.new(_, _, _) { listener.Connection.reserve_memory returned _ }
  claim before queries.run(_, _) { listener.Connection.reserve_memory returned _ }

  match protocol.parse(line) {
    :query(query) => {
      connection.reserve_memory(memory_for(query))
      read_score(score => queries.run(score, query))
    }
    :command(command) => change_score(command)
    :subscribe(name, view) => {
      needed = memory_for(:show(name, view))
      if not has_room_to_subscribe(needed) { fail Rejection.no_memory }
      connection.reserve_memory(needed)
      latest = read_score(score => Sheet(score, name, view))
      reply = protocol.listing("OK", latest.lines)
      subscriptions[name] = latest
      reply
    }
    :unsubscribe(name) => {
      if subscriptions.swap_remove(name) is none { fail Rejection.not_subscribed }
      "OK"
    }
  }
}

fn memory_for(query: protocol.Query) -> Int {
  read_score(score => queries.memory_for(score, query))
}

// This counts the parts that connections hold, which `config.has_memory_for_growth` leaves out.
fn has_room_to_subscribe(needed: Int) -> Bool {
  limit = runtime.read(:memory_limit) else return true
  used = runtime.read(:memory) else return true
  used + needed <= limit / 100 * max_percent_used_to_subscribe
}

// Reads the score as it is at one moment, while other clients go on being served.
fn read_score<T: Copy + Owned>(read_from: pure fn(Score) -> T fails Rejection) -> T {
  score = database.state()
  cores.compute(() => read_from(score)) else fail listener.EndReason.aborted
}

fn change_score(command: protocol.Command) -> Text {
  database.change(
    rules.no_caller(),
    (score, _) => commands.run(edit score, command),
  ) catch error.Error(failure) {
    Log.line("can't save a change: {failure}")
    if failure.had_no_effect() { "ERR unsaved so try later" } else { "ERR unsure if saved" }
  }
}

pub fn send_goodbye(socket: net.Conn, reason: listener.EndReason) {
  match reason {
    :full => _ = Net.write(socket, "ERR busy\n")
    :too_long => _ = Net.write(socket, "ERR limit of {max_line_size} bytes in a line\n")
    :draining | :idle | :stopped(_) | :closed | :aborted => {}
  }
}
