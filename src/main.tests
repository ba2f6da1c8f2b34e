// These tests run the real main on a simulated network, disk and clock.
import tasks
import server/scenarios { checkpoint, power_loss, send_sigterm, start, write_bytes }

with scenarios

fn with_server(scenario: fn()) {
  scenarios.run(main, settings: ["--listen", "127.0.0.1:8090"], scenario)
}

// Sends a request on the named connection, which stays open, and returns the lines that arrive.
fn send(connection: Str, request: Str) -> Text {
  write_bytes(connection, "{request}\n", 10s).bytes().utf8_lossy().trim_end()
}

fn make(commands: [Str]) {
  for command in commands { expect send("orchestrator", command).starts_with("OK") }
}

test "a confirmed change survives a power failure" {
  with_server(() => {
    expect send("before", "PART reed clarinet") == "OK"
    power_loss()
    start([])
    expect send("after", "PART reed flute") == "ERR exists already"
  })
}

test "a command that's refused partway changes nothing" {
  with_server(() => {
    make(["PART a flute", "APPEND 2", "WRITE a 2 flute G9:1/1"])
    before = send("client", "SCORE 1-2")
    expect send("client", "TRANSPOSE 1-2 1") == "ERR pitch would sound outside C-1 to G9 in bar 2"
    expect send("client", "SCORE 1-2") == before
  })
}

test "a line that isn't a command closes the connection, and the lines after it aren't run" {
  with_server(() => {
    reply = write_bytes("stranger", "HELLO\nPART reed flute\n", 1s)
    expect reply.bytes() == "ERR unknown command\n"
    expect reply.is_closed()
    expect send("client", "PART reed") == "ERR bad request, expected PART name instrument"
    expect send("client", "PART reed flute") == "OK"
  })
}

test "a line that's too long is refused" {
  with_server(() => {
    expect send("client", "PART {"a".repeat(5_000)} flute") == "ERR limit of 4096 bytes in a line"
  })
}

test "when two clients add the same part at once, only one succeeds" {
  with_server(() => {
    replies = simulate(only: [], () => tasks.map_index(2, i => send("client-{i}", "PART a flute")))
    expect replies.sorted() == ["ERR exists already", "OK"]
  })
}

test "a shutdown doesn't wait for an idle client" {
  with_server(() => {
    expect send("client", "PART reed flute") == "OK"
    since = checkpoint()
    send_sigterm()
    expect since.exit_codes() == [0]
    expect checkpoint().at - since.at < 1000
  })
}
