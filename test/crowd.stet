// Crowds a server that has little memory. A player who has subscribed still has to get each change.
import exec
import net
import ./client { Client, with_server }

const bar_count = 1_000
const crowd_size = 128  // The server hasn't room for this many copies of the part.

fn write_score(port: net.Port) {
  var orchestrator = Client(port)
  _ = orchestrator.ask("APPEND {bar_count}")
  _ = orchestrator.ask("PART lead flute")
  for bar in 2..=bar_count {
    _ = orchestrator.ask("WRITE lead {bar} flute{" C5:1/128".repeat(128)}")
  }

  // These make a page of the score about as large as the part.
  for at in 0..20 {
    _ = orchestrator.ask("PART p{at} flute")
    _ = orchestrator.ask("DOUBLE p{at} 1-50 lead 0")
  }
}

fn check_change_arrives(edit orchestrator: Client, take players: List<Client>) {
  _ = orchestrator.ask("CUT 1")
  for edit player in players {
    heading = player.next_line()
    if player.lines_after(heading) != ["- 1 rest 1 flute C 4/4 120", "+ 1 cut"] {
      panic("a change is wrong")
    }
  }

  _ = orchestrator.ask("RESTORE 1")
}

fn crowd_with_subscribers(port: net.Port) {
  var orchestrator = Client(port), players = List<Client>()
  for _ in 0..crowd_size {
    var player = Client(port)
    player.send("SUBSCRIBE lead")
    heading = player.next_line()
    if heading == "ERR busy" {
      _ = player.ask("PARTS")  // The connection is still good.
      continue
    }

    _ = player.lines_after(heading)
    players.push(player)
  }

  if players.size < 20 { panic("subscribers were refused while there was room") }
  if players.size == crowd_size { panic("the crowd didn't fill the server") }
  check_change_arrives(edit orchestrator, players)
}

// Each of the crowd reads just the first line of a long reply.
fn crowd_with_stalled_readers(port: net.Port, request: Str) {
  var orchestrator = Client(port), player = Client(port), stalled = List<Client>()
  heading = player.ask("SUBSCRIBE lead")
  _ = player.lines_after(heading)
  for _ in 0..crowd_size {
    var reader = Client(port)
    _ = reader.ask(request)
    stalled.push(reader)
  }

  check_change_arrives(edit orchestrator, [player])
}

fn main() {
  little_memory = [exec.EnvVar { name: "STET_MEMORY", value: "128M" }]
  with_server(little_memory, write_score)
  with_server(little_memory, crowd_with_subscribers)
  for request in ["SHOW lead", "SCORE 1-50"] {
    with_server(little_memory, port => crowd_with_stalled_readers(port, request))
  }
}
