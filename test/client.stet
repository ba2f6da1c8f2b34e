// What the scripts share: the built server, and connections to it.
import exec
import net
import settings
import unix
import server/listener

pub type Client { pub socket: net.Conn, connection: listener.Connection }

pub fn Client.new(port: net.Port) -> Client {
  socket = net.connect("127.0.0.1", port)
  connection = listener.wrap_outgoing(socket.id(), 2m)
  Client { socket, connection }
}

pub fn Client.send(edit self, request: Str) { @connection.send("{request}\n") }

// Sends these in one write, and keeps what arrives in the meantime for `next_line`.
pub fn Client.send_batch(edit self, requests: [Text]) {
  @connection.send_while_reading("{requests.join("\n")}\n", 1 << 28)
}

pub fn Client.next_line(edit self) -> Text { @connection.read_line(1 << 16).utf8_lossy() }

pub fn Client.ask(edit self, request: Str) -> Text {
  @send(request)
  reply = @next_line()
  if not reply.starts_with("OK") { panic("a request was refused") }
  reply
}

pub fn Client.lines_after(edit self, heading: Str) -> List<Text> {
  count = heading.words().last()?.to_int() else panic("the heading has no count")
  var lines = List<Text>()
  for _ in 0..count { lines.push(@next_line()) }
  lines
}

pub fn with_server<E>(environment: [exec.EnvVar], session: fn(net.Port) fails E) {
  program = Env.get("PROGRAM") else panic("PROGRAM isn't set")
  port = settings.port("PORT") else panic("PORT isn't set")
  command = exec.any_program(program, ["--listen", "127.0.0.1:{port}"])
  start = exec.Start { output: :pipe, error: :inherit, settings: environment }
  :started(server) = exec.start(command, start) else panic("the server didn't start")
  if Exec.stream(server, :output)?.next() is none { panic("the server didn't start") }

  session(port)

  // On Windows, :term is a kill.
  stopped = exec.stop(server, :term, 10s)
  if stopped is not :exited(0) and Process.system() is not :windows {
    panic("the server didn't stop cleanly")
  }
}
