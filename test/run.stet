// Tries the built server over real sockets, with as many parts and bars as it allows. Each part
// doubles the one before, so one change to the fullest passage has to reach every subscriber.
import exec
import net
import settings
import unix
import server/listener

const part_count = 64
const full_bars = 500

type Client { socket: net.Conn, connection: listener.Connection }

fn Client.new(port: net.Port) -> Client {
  socket = net.connect("127.0.0.1", port)
  connection = listener.wrap_outgoing(socket.id(), 2m)
  Client { socket, connection }
}

fn Client.next_line(edit self) -> Text { @connection.read_line(1 << 16).utf8_lossy() }

fn Client.ask(edit self, request: Str) -> Text {
  @connection.send("{request}\n")
  reply = @next_line()
  if not reply.starts_with("OK") { panic("a request was refused") }
  reply
}

fn Client.lines_after(edit self, heading: Str) -> List<Text> {
  count = heading.words().last()?.to_int() else panic("the heading has no count")
  var lines = List<Text>()
  for _ in 0..count { lines.push(@next_line()) }
  lines
}

fn rehearse(port: net.Port) {
  var orchestrator = Client(port), players = List<Client>()
  _ = orchestrator.ask("APPEND 5000")
  for at in 0..part_count { _ = orchestrator.ask("PART p{at} clarinet") }
  for bar in 1..=full_bars {
    _ = orchestrator.ask("WRITE p0 {bar} concert{" C4:1/128".repeat(128)}")
  }

  for at in 1..part_count {
    _ = orchestrator.ask("DOUBLE p{at} 1-{full_bars} p{at - 1} 0")
  }

  for at in 0..part_count {
    var player = Client(port)
    heading = player.ask("SUBSCRIBE p{at}")
    if player.lines_after(heading).last() != "501-5000 rest 4500 clarinet D 4/4 120" {
      panic("a part doesn't end with its rest")
    }

    players.push(player)
  }

  _ = orchestrator.ask("TRANSPOSE 1-{full_bars} 2")
  expected = "+ {full_bars} play clarinet E 4/4 120{" E4:1/128".repeat(128)}"
  for edit player in players {
    heading = player.next_line()
    lines = player.lines_after(heading)
    if lines.size != 2 * full_bars or lines.last() != expected { panic("a change is wrong") }
  }
}

fn main() {
  program = Env.get("PROGRAM") else panic("PROGRAM isn't set")
  port = settings.port("PORT") else panic("PORT isn't set")
  command = exec.any_program(program, ["--listen", "127.0.0.1:{port}"])
  :started(server) = exec.start(command, exec.Start { output: :pipe, error: :inherit })
    else panic("the server didn't start")
  if Exec.stream(server, :output)?.next() is none { panic("the server didn't start") }

  rehearse(port)

  // On Windows, :term is a kill.
  stopped = exec.stop(server, :term, 10s)
  if stopped is not :exited(0) and Process.system() is not :windows {
    panic("the server didn't stop cleanly")
  }
}
