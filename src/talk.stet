// Handles one connection. A change is confirmed only once it's on disk, and a client is shown only
// what's on disk.
import cores
import error
import net
import runtime
import tasks
import server/listener
import server/rules
import ./commands
import ./part { PartName }
import ./protocol
import ./queries
import ./rejection { Rejection }
import ./score { Score, database }
import ./sheet { Sheet }

const max_line_size = 4_096
const idle_timeout = 30m

// `reserve_memory` waits from 70% of the memory limit, so this leaves room to work out changes.
const max_percent_used_to_subscribe = 60

pub const options: listener.Options = listener.Options {
  idle_timeout,
  request_read_timeout: 30s,
  shutdown_timeout: 4s,
  memory_per_connection: 1 << 20,  // A subscriber's connection holds a copy of its part.
}

type Subscriptions {
  sheets: Map<PartName, Sheet> = Map(),  // each as the client last saw it
  cost: Duration = 0s,                   // how long the last changes took to work out
}

// How long a batch may keep changes waiting. Working them out then takes a quarter of its time.
fn Subscriptions.longest_batch(self) -> Duration { max(@cost * 3, 250ms) }

// A batch may arrive in pieces, but waiting for the next one mustn't slow a single edit by much.
fn Subscriptions.longest_pause(self) -> Duration { min(@cost / 10, 20ms).round_down(1ms) }

pub fn handle_connection(edit connection: listener.Connection) {
  var subscriptions = Subscriptions {}
  loop {
    send_changes(edit connection, edit subscriptions)
    var line = wait_for_request(edit connection, subscriptions) else continue

    // Working out a part takes far longer than an edit, so a batch of edits shares one change.
    batch_end = Clock.monotonic() + subscriptions.longest_batch()
    loop {
      if not handle_line(edit connection, line, edit subscriptions) { return }
      if subscriptions.sheets.is_empty() or Clock.monotonic() >= batch_end { break }
      line = request_within(edit connection, subscriptions.longest_pause()) else break
    }
  }
}

// Sends the line's reply, after any changes that have to come first. Returns false if the
// connection has to close.
fn handle_line(
  edit connection: listener.Connection,
  bytes: [u8],
  edit subscriptions: Subscriptions,
) -> Bool {
  line = protocol.split_line(bytes) else return true
  if line.is_lookup() { send_changes(edit connection, edit subscriptions) }
  reply = run_request(edit connection, line.parse(), edit subscriptions) catch Rejection(reason) {
    // The client may be speaking another protocol, so its later lines mustn't run as commands.
    if reason is :unknown_command {
      send_changes(edit connection, edit subscriptions)
      connection.send("{reason.reply()}\n")
      return false
    }

    reason.reply()
  }

  connection.send("{reply}\n")
  true
}

// Nothing is queued for a slow client. It skips ahead to the part as it is now.
fn send_changes(edit connection: listener.Connection, edit subscriptions: Subscriptions) {
  claim before Sheet.new(_, _, _) { listener.Connection.reserve_memory returned _ }

  var cost = 0s
  for name in subscriptions.sheets.keys() {
    edit seen = subscriptions.sheets.get(name) else panic("it's one of the keys")
    if not database.state().has_changed(name, seen.revision) { continue }
    view = seen.view
    (start, latest) = {
      connection.reserve_memory(memory_for(:show(name, view)))
      (Clock.monotonic(), read_score(score => Sheet(score, name, view)))
    } catch Rejection(_) {
      panic("parts are never removed")
    }

    lines = latest.changes_since(seen).lines()
    seen = latest
    cost += Clock.monotonic() - start
    if not lines.is_empty() {
      connection.send("{protocol.listing("CHANGE {name}", lines)}\n")
      connection.flush()  // `send` holds its output back while the client has requests waiting.
    }
  }

  if cost > 0s { subscriptions.cost = cost }
}

// `wait_for_more_input_or` needs a second thing to wait for, but a change to the score mustn't end
// a batch.
const never_notified = tasks.Notify.new()

// Returns none unless a whole request arrives in time. An overlong line or the end of the input is
// left for `wait_for_request` to meet, so that the batch's changes are sent first.
fn request_within(edit connection: listener.Connection, pause: Duration) -> List<u8>? {
  deadline = Clock.monotonic() + pause
  while not connection.buffered().first_items(max_line_size + 1).has('\n') {
    if connection.buffered_size() > max_line_size { return none }
    left = max(deadline - Clock.monotonic(), 0s)
    waited = connection.wait_for_more_input_or(never_notified, left, () => false) catch :closed
        | :draining {
      return none
    }

    if waited is not :input { return none }
  }

  connection.read_line(max_line_size)
}

// Returns none if one of the client's parts changes first.
fn wait_for_request(
  edit connection: listener.Connection,
  subscriptions: Subscriptions,
) -> List<u8>? {
  revisions = subscriptions.sheets.map((name, seen) => (name, seen.revision))
  news = database.watch(
    score => revisions.any(((name, revision)) => score.has_changed(name, revision))
  ) catch _ {
    fail listener.EndReason.aborted
  }

  // A subscriber may only listen. TCP keepalive drops a dead one.
  connection.idle_timeout = if subscriptions.sheets.is_empty() { idle_timeout } else { forever }
  connection.mark_idle()
  connection.read_line_or(max_line_size, news.key, () => news.is_due())
}

// Returns the reply.
fn run_request(
  edit connection: listener.Connection,
  request: protocol.Request,
  edit subscriptions: Subscriptions,
) -> Text {
  claim before Sheet.new(_, _, _) { listener.Connection.reserve_memory returned _ }
  claim before queries.run(_, _) { listener.Connection.reserve_memory returned _ }

  match request {
    :query(query) => {
      connection.reserve_memory(memory_for(query))
      read_score(score => queries.run(score, query))
    }
    :command(command) => change_score(command)
    :subscribe(name, view) => {
      needed = memory_for(:show(name, view))
      if not has_room_to_subscribe(needed) { fail Rejection.no_memory }
      connection.reserve_memory(needed)
      latest = read_score(score => Sheet(score, name, view))
      reply = protocol.listing("OK", latest.lines)
      subscriptions.sheets[name] = latest
      reply
    }
    :unsubscribe(name) => {
      if subscriptions.sheets.swap_remove(name) is none { fail Rejection.not_subscribed }
      "OK"
    }
  }
}

fn memory_for(query: protocol.Query) -> Int {
  read_score(score => queries.memory_for(score, query))
}

// This counts the parts that connections hold, which `config.has_memory_for_growth` leaves out.
fn has_room_to_subscribe(needed: Int) -> Bool {
  limit = runtime.read(:memory_limit) else return true
  used = runtime.read(:memory) else return true
  used + needed <= limit / 100 * max_percent_used_to_subscribe
}

// Reads the score as it is at one moment, while other clients go on being served.
fn read_score<T: Copy + Owned>(read_from: pure fn(Score) -> T fails Rejection) -> T {
  score = database.state()
  cores.compute(() => read_from(score)) else fail listener.EndReason.aborted
}

fn change_score(command: protocol.Command) -> Text {
  database.change(
    rules.no_caller(),
    (score, _) => commands.run(edit score, command),
  ) catch error.Error(failure) {
    Log.line("can't save a change: {failure}")
    if failure.had_no_effect() { "ERR unsaved so try later" } else { "ERR unsure if saved" }
  }
}

pub fn send_goodbye(socket: net.Conn, reason: listener.EndReason) {
  match reason {
    :full => _ = Net.write(socket, "ERR busy\n")
    :too_long => _ = Net.write(socket, "ERR limit of {max_line_size} bytes in a line\n")
    :draining | :idle | :stopped(_) | :closed | :aborted => {}
  }
}
