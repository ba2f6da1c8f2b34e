// Tries the built server over real sockets, with as many parts and bars as it allows. Each part
// doubles the one before, so one change to the fullest passage has to reach every subscriber.
import net
import ./client { Client, with_server }

const part_count = 64
const full_bars = 500

fn rehearse(port: net.Port) {
  var orchestrator = Client(port), players = List<Client>()
  _ = orchestrator.ask("APPEND 5000")
  for at in 0..part_count { _ = orchestrator.ask("PART p{at} clarinet") }
  for bar in 1..=full_bars {
    _ = orchestrator.ask("WRITE p0 {bar} concert{" C4:1/128~".repeat(128)}")
  }

  for at in 1..part_count {
    _ = orchestrator.ask("DOUBLE p{at} 1-{full_bars} p{at - 1} 0")
  }

  for at in 0..part_count {
    var player = Client(port)
    heading = player.ask("SUBSCRIBE p{at}")
    if player.lines_after(heading).last() != "501-5000 rest 4500 clarinet D 4/4 120" {
      panic("a part doesn't end with its rest")
    }

    players.push(player)
  }

  _ = orchestrator.ask("TRANSPOSE 1-{full_bars} 2")
  expected = "+ {full_bars} play clarinet E 4/4 120{" E4:1/128~".repeat(128)}"
  for edit player in players {
    heading = player.next_line()
    lines = player.lines_after(heading)
    if lines.size != 2 * full_bars or lines.last() != expected { panic("a change is wrong") }
  }

  // This breaks a tie in every part, and leaves no room above the passage's last bar.
  _ = orchestrator.ask("NOTE p0 {full_bars} concert 1 G9")
  for edit player in players {
    heading = player.next_line()
    if not player.lines_after(heading).has("+ {full_bars - 1} warn tie at note 128") {
      panic("a broken tie isn't flagged")
    }
  }

  orchestrator.send("DOUBLE p1 1-{full_bars} p0 1")
  if orchestrator.next_line()
      != "ERR pitch would sound outside C-1 to G9 in bar {full_bars} for part p1" {
    panic("a doubling above G9 isn't refused")
  }
}

// The full passage is played 99 times, and each later bar has the longest mark and its own vamp.
fn add_signs(port: net.Port) {
  var orchestrator = Client(port)
  _ = orchestrator.ask("REPEAT 1-{full_bars} 99")
  for bar in full_bars + 1..=5000 {
    _ = orchestrator.ask("MARK {bar} {"x".repeat(80)}")
    _ = orchestrator.ask("VAMP {bar}")
  }

  heading = orchestrator.ask("SUBSCRIBE p63")
  if orchestrator.lines_after(heading).count(line => line.contains(" then ")) != 4501 {
    panic("a repeat isn't shown")
  }

  _ = orchestrator.ask("SWAP p63 {full_bars} flute")
  change = orchestrator.next_line()
  if not orchestrator.lines_after(change)
      .has("+ 1 warn swap flute to clarinet has 0ms needs 4000ms") {
    panic("a swap on the way back isn't flagged")
  }
}

// Drops the fullest passage, which is a whole repeat, and then 500 bars with a mark and a vamp
// each.
fn drop_bars(port: net.Port) {
  var orchestrator = Client(port), player = Client(port)
  _ = orchestrator.ask("CUT 1-{full_bars}")
  _ = orchestrator.ask("CUT 501-1000")
  heading = player.ask("SUBSCRIBE p63")
  _ = player.lines_after(heading)
  for (bars, expected) in [
    ("1-500", "- 1-1000 cut, + 501-1000 cut"),
    ("501-1000", "- 501-1000 cut"),
  ] {
    _ = orchestrator.ask("DROP {bars}")
    change = player.next_line()
    if player.lines_after(change).join(", ") != expected { panic("a drop's change is wrong") }
  }

  if not orchestrator.ask("APPEND 1000").ends_with(" 6000") { panic("a number is used again") }
}

fn main() {
  with_server([], port => {
    rehearse(port)
    add_signs(port)
    drop_bars(port)
  })
}
