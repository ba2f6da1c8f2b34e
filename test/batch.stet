// Sends batches of edits to a large score. They have to take about as long on the connection that
// follows the parts as on another.
import net
import ./client { Client, with_server }

const part_count = 30
const bar_count = 3_000

fn write_score(edit orchestrator: Client) {
  _ = orchestrator.ask("APPEND {bar_count}")
  for at in 0..part_count { _ = orchestrator.ask("PART p{at} clarinet") }
  for at in 1..part_count {
    for first in 1..bar_count by 500 {
      _ = orchestrator.ask("DOUBLE p{at} {first}-{first + 499} p0 0")
    }
  }

  for bar in 1..=bar_count {
    _ = orchestrator.ask("WRITE p0 {bar} concert{" C5:1/8".repeat(8)}")
  }
}

// A client that keeps a copy of every part.
type Follower { client: Client, copies: Map<Text, Set<Text>> = Map() }

fn Follower.new(port: net.Port) -> Follower {
  var follower = Follower { client: Client(port) }
  for at in 0..part_count {
    heading = follower.client.ask("SUBSCRIBE p{at}")
    follower.copies["p{at}"] = Set.of(follower.client.lines_after(heading))
  }

  follower
}

// Applies the changes that come before the reply to a PARTS, and returns how many OKs did.
fn Follower.catch_up(edit self) -> Int {
  @client.send("PARTS")
  var confirmed = 0
  loop {
    heading = @client.next_line()
    match heading.words().list() {
      ["OK"] => confirmed += 1
      ["OK", _] => {
        _ = @client.lines_after(heading)
        return confirmed
      }
      ["CHANGE", part, _] => @apply(part, @client.lines_after(heading))
      else => panic("an edit was refused")
    }
  }
}

fn Follower.apply(edit self, part: Str, change: [Text]) {
  edit lines = @copies.get(part) else panic("there's no such part")
  for line in change {
    if lines.has(line[2..]) != line.starts_with("-") { panic("a change doesn't fit its part") }
    if line.starts_with("-") { lines.swap_remove(line[2..]) } else { lines.add(line[2..]) }
  }
}

fn Follower.check_copies(edit self) {
  for part, lines in @copies {
    heading = @client.ask("SHOW {part}")
    if Set.of(@client.lines_after(heading)) != lines { panic("a copy isn't what SHOW gives") }
  }
}

// The two batches are as much work as each other.
fn compare(edit other: Client, theirs: [Text], edit follower: Follower, own: [Text]) {
  start = Clock.monotonic()
  other.send_batch(theirs)
  for _ in theirs {
    if other.next_line() != "OK" { panic("an edit was refused") }
  }

  _ = follower.catch_up()
  middle = Clock.monotonic()
  follower.client.send_batch(own)
  if follower.catch_up() != own.size { panic("an edit got no reply") }

  // This leaves room for the scripts that run beside this one.
  (their_time, own_time) = (middle - start, Clock.monotonic() - middle)
  if own_time > their_time * 3 + 3s {
    Log.line("{own.size} edits took {own_time}, and {their_time} on another connection")
    panic("a batch is slow on the connection that follows the parts")
  }

  follower.check_copies()
}

fn marks(first: Int) -> List<Text> {
  List.filled_by(bar_count / 8, at => "MARK {first + 8 * at} M")
}

// These are far more than the server reads at once.
fn notes(pitch: Str) -> List<Text> {
  List.filled_by(bar_count, at => {
    "WRITE p{at % part_count} {at + 1} concert{" {pitch}:1/8".repeat(8)}"
  })
}

fn close_after_batch(edit editor: Client) {
  editor.send_batch(["MARK 2 First", "MARK 3 Last"])
  Net.shutdown(editor.socket)

  // This fails if the server closes the connection first.
  for _ in 0..part_count {
    while editor.next_line() != "+ 3 mark Last" {}
  }
}

fn main() {
  with_server([], port => {
    var orchestrator = Client(port)
    write_score(edit orchestrator)
    var follower = Follower(port)
    compare(edit orchestrator, marks(5), edit follower, marks(1))
    compare(edit orchestrator, notes("D5"), edit follower, notes("E5"))
    close_after_batch(edit follower.client)
  })
}
