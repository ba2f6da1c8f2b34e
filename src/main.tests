// These tests run the real main on a simulated network, disk and clock.
import tasks
import server/scenarios {
  checkpoint, close, power_loss, send_sigterm, set_disk_fault, start, wait, write_bytes,
  write_bytes_until, write_file,
}

with scenarios

const flags: List<Text> = ["--listen", "127.0.0.1:8090"]

fn with_server(scenario: fn()) { scenarios.run(main, settings: flags, scenario) }

// Sends a request on the named connection, which stays open, and returns the text that arrives.
fn send(connection: Str, request: Str) -> Text {
  write_bytes(connection, "{request}\n", 10s).bytes().utf8_lossy().trim_end()
}

fn split_lines(received: [u8]) -> List<Text> {
  text = received.utf8_lossy()
  text.lines().map(line => copy line)
}

fn reply_lines(connection: Str, request: Str) -> List<Text> {
  split_lines(send(connection, request))
}

// Sends nothing, and returns the lines that arrive.
fn receive(connection: Str) -> List<Text> { split_lines(write_bytes(connection, "", 1s).bytes()) }

// A part's lines, without the flute's usual setting.
fn outline(part: Str) -> Text {
  reply_lines("reader", "SHOW {part}")[1..].join(", ").replace(" flute C 4/4 120", "")
}

fn make(commands: [Str]) {
  for command in commands { expect send("orchestrator", command).starts_with("OK") }
}

test "a confirmed change survives a power failure" {
  with_server(() => {
    expect send("before", "PART reed clarinet") == "OK"
    power_loss()
    start([])
    expect send("after", "PART reed flute") == "ERR exists already"
  })
}

test "a command that's refused partway changes nothing" {
  with_server(() => {
    make(["PART a flute", "APPEND 2", "WRITE a 2 flute G9:1/1"])
    before = send("client", "SCORE 1-2")
    expect send("client", "TRANSPOSE 1-2 1") == "ERR pitch would sound outside C-1 to G9 in bar 2"
    expect send("client", "SCORE 1-2") == before
  })
}

test "a line that isn't a command closes the connection, and the lines after it aren't run" {
  with_server(() => {
    reply = write_bytes("stranger", "HELLO\nPART reed flute\n", 1s)
    expect reply.bytes() == "ERR unknown command\n"
    expect reply.is_closed()
    expect send("client", "PART reed") == "ERR bad request, expected PART name instrument"
    expect send("client", "PART reed flute") == "OK"
  })
}

test "a line that's too long closes the connection, even if it's blank" {
  line = each("PART {"a".repeat(5_000)} flute", " ".repeat(5_000))
  with_server(() => {
    reply = write_bytes("client", "{line}\n", 10s)
    expect reply.bytes() == "ERR limit of 4096 bytes in a line\n"
    expect reply.is_closed()
  })
}

test "a line may have 4,096 bytes but no more, and can't begin with a byte order mark" {
  with_server(() => {
    make(["PART a flute", "PART b clarinet", "APPEND 8"])
    unknown = write_bytes("editor", "\u{feff}CUT 1\nCUT 2\n", 1s)
    expect unknown.bytes() == "ERR unknown command\n"
    expect unknown.is_closed()

    expect send("client", "CUT 3".pad_end(4_096)) == "OK"
    overlong = write_bytes("client", "{"CUT 4".pad_end(4_097)}\n", 10s)
    expect overlong.bytes() == "ERR limit of 4096 bytes in a line\n"
    expect overlong.is_closed()
    expect outline("a") == "1-2 rest 2, 3 cut, 4-8 rest 5"
  })
}

test "half a line isn't run, and closes even a subscriber's connection after 30 s" {
  with_server(() => {
    make(["PART a flute", "PART b clarinet", "APPEND 8"])
    _ = send("player", "SUBSCRIBE a")
    waiting = write_bytes("player", "CUT 3", 29s)
    expect waiting.bytes().is_empty() and not waiting.is_closed()
    ending = write_bytes("player", "", 2s)
    expect ending.bytes().is_empty() and ending.is_closed()
    expect send("reader", "SHOW a") == "OK 1\n1-8 rest 8 flute C 4/4 120"
  })
}

test "a blank line gets no reply, and holds up no other" {
  blank = each("", "\r", " \t ", "\u{b}\u{c}", "\u{a0}\u{3000}")
  with_server(() => {
    reply = write_bytes("client", "{blank}\nAPPEND 1\n{blank}\nAPPEND 1\n{blank}\n", 1s)
    expect reply.bytes() == "OK 1\nOK 2\n"
    expect not reply.is_closed()
  })
}

test "a blank line keeps an idle connection open" {
  with_server(() => {
    expect send("client", "PARTS") == "OK 0"
    wait(20m)
    expect send("client", "") == ""
    wait(20m)
    expect send("client", "PARTS") == "OK 0"
  })
}

test "when two clients add the same part at once, only one succeeds" {
  with_server(() => {
    replies = simulate(only: [], () => tasks.map_index(2, i => send("client-{i}", "PART a flute")))
    expect replies.sorted() == ["ERR exists already", "OK"]
  })
}

test "a shutdown doesn't wait for an idle client" {
  with_server(() => {
    expect send("client", "PART reed flute") == "OK"
    since = checkpoint()
    send_sigterm()
    expect since.exit_codes() == [0]
    expect checkpoint().at - since.at < 1000
  })
}

// ## Subscribers

test "a subscriber is sent just the lines of their own part that changed" {
  with_server(() => {
    make(["PART reed clarinet", "PART horn horn", "PART bass tuba", "APPEND 8"])
    make(["WRITE reed 1 concert C4:1/1", "DOUBLE horn 8 reed 0"])
    for part in ["reed", "horn", "bass"] {
      expect send(part, "SUBSCRIBE {part}") == send("reader", "SHOW {part}")
    }

    // Only subscribers may stay idle for this long.
    wait(1h)
    expect write_bytes("orchestrator", "", 1s).is_closed()
    close("orchestrator")

    make(["WRITE reed 8 clarinet D4:1/1"])
    expect receive("reed") == [
      "CHANGE reed 3",
      "- 2-8 rest 7 clarinet D 4/4 120",
      "+ 2-7 rest 6 clarinet D 4/4 120",
      "+ 8 play clarinet D 4/4 120 D4:1/1",
    ]
    expect receive("horn").last() == "+ 8 play horn G 4/4 120 G4:1/1"
    expect receive("bass") == []

    make(["WRITE reed 8 concert C4:1/1", "PART harp harp"])
    expect receive("reed") == []
  })
}

test "a warning is sent with its note, and withdrawn when the note is mended" {
  with_server(() => {
    make(["PART a flute", "APPEND 1", "WRITE a 1 flute C4:1/1"])
    _ = send("copyist", "SUBSCRIBE a")
    make(["NOTE a 1 flute 1 B3"])
    expect receive("copyist").last() == "+ 1 warn range at note 1"
    expect send("copyist", "NOTE a 1 flute 1 B4").lines() == [
      "OK",
      "CHANGE a 3",
      "- 1 play flute C 4/4 120 B3:1/1",
      "- 1 warn range at note 1",
      "+ 1 play flute C 4/4 120 B4:1/1",
    ]
  })
}

test "a tie's warning comes and goes as the bars after it change" {
  with_server(() => {
    make(["PART a flute", "PART b clarinet", "APPEND 4"])
    make(["WRITE b 1 concert C5:1/1~", "WRITE b 2 concert C5:1/1", "WRITE b 3 concert E5:1/1"])
    expect not send("player", "SUBSCRIBE b").contains("warn")

    (warning, second) = ("1 warn tie at note 1", "2 play clarinet D 4/4 120 D5:1/1")
    make(["CUT 2"])
    expect receive("player") == ["CHANGE b 3", "- {second}", "+ {warning}", "+ 2 cut"]
    make(["RESTORE 2"])
    expect receive("player") == ["CHANGE b 3", "- {warning}", "- 2 cut", "+ {second}"]

    rest = "1A rest 1 clarinet D 4/4 120"
    make(["INSERT 1 1"])
    expect receive("player") == ["CHANGE b 2", "+ {warning}", "+ {rest}"]
    make(["WRITE b 1A clarinet D5:1/1"])
    expect receive("player")
      == ["CHANGE b 3", "- {warning}", "- {rest}", "+ 1A play clarinet D 4/4 120 D5:1/1"]
  })
}

test "a stray Enter leaves a player subscribed" {
  with_server(() => {
    make(["PART a flute", "PART b clarinet", "APPEND 4"])
    _ = send("player", "SUBSCRIBE a")
    expect send("player", "\n  \nTEMPO 1-4 90").lines()
      == ["OK", "CHANGE a 2", "- 1-4 rest 4 flute C 4/4 120", "+ 1-4 rest 4 flute C 4/4 90"]
  })
}

fn latin_1(text: Str) -> List<u8> { text.char_list().map(char => u8(Int(char))) }

test "a mark in Latin-1 is refused, and leaves a player subscribed" {
  with_server(() => {
    make(["PART a flute", "PART b clarinet", "APPEND 8"])
    _ = send("player", "SUBSCRIBE a")
    refusal = write_bytes("player", latin_1("MARK 3 Entrée\n"), 1s)
    expect refusal.bytes().utf8_lossy() == "ERR bad request, expected text in UTF-8\n"
    lines = reply_lines("player", "MARK 3 Entrée")
    expect lines[0] == "OK" and lines.has("+ 3 mark Entrée")

    goodbye = write_bytes("player", latin_1("MARQUE 3 Entrée\n"), 1s)
    expect goodbye.bytes() == "ERR unknown command\n"
    expect goodbye.is_closed()
  })
}

test "a client can follow several parts, in either view, until it unsubscribes" {
  with_server(() => {
    make(["PART a horn", "PART b horn"])
    for request in ["SUBSCRIBE a", "SUBSCRIBE b concert"] {
      expect send("copyist", request) == "OK 0"
    }

    make(["APPEND 1"])
    expect receive("copyist")
      == ["CHANGE a 1", "+ 1 rest 1 horn G 4/4 120", "CHANGE b 1", "+ 1 rest 1 horn C 4/4 120"]

    expect send("copyist", "UNSUBSCRIBE a") == "OK"
    expect send("copyist", "UNSUBSCRIBE a") == "ERR missing subscription"
    expect send("copyist", "SUBSCRIBE c") == "ERR missing part c"
    make(["CUT 1"])
    expect receive("copyist") == ["CHANGE b 2", "- 1 rest 1 horn C 4/4 120", "+ 1 cut"]
  })
}

test "a second SUBSCRIBE to a part replaces the first" {
  with_server(() => {
    make(["PART a flute", "PART b clarinet", "APPEND 8"])
    for request in ["SUBSCRIBE b", "SUBSCRIBE b concert"] { _ = send("copyist", request) }
    expect reply_lines("copyist", "TEMPO 1-8 90")
      == ["OK", "CHANGE b 2", "- 1-8 rest 8 clarinet C 4/4 120", "+ 1-8 rest 8 clarinet C 4/4 90"]
    expect send("copyist", "UNSUBSCRIBE b") == "OK"
    expect send("copyist", "UNSUBSCRIBE b") == "ERR missing subscription"
  })
}

test "a subscriber sees signs come, move and go, and is sent nothing if their lines stay" {
  with_server(() => {
    make(["PART a flute", "PART b clarinet", "APPEND 8", "REPEAT 3-6 3", "MARK 3 Dance   break"])
    expect send("player", "SUBSCRIBE a").starts_with("OK 6\n")
    make(["VAMP 3-6"])
    expect receive("player") == ["CHANGE a 2", "- 3 begin repeat 3", "+ 3 begin vamp"]
    make(["VAMP 3-6", "MARK 3 Dance break", "UNMARK 4-8", "UNREPEAT 7"])
    expect receive("player") == []

    make(["CUT 3"])
    expect receive("player").filter(line => not line.contains(" rest ")) == [
      "CHANGE a 9",
      "- 3 begin vamp",
      "- 3 mark Dance break",
      "- 6 then back to 3",
      "+ 3 cut",
      "+ 4 begin vamp",
      "+ 4 mark Dance break",
      "+ 6 then back to 4",
    ]
    make(["MARK 4 Dance break", "UNMARK 3"])
    expect receive("player") == []
    make(["UNMARK 4"])
    expect receive("player") == ["CHANGE a 1", "- 4 mark Dance break"]
    make(["UNREPEAT 3"])
    expect receive("player").last() == "+ 4-8 rest 5 flute C 4/4 120"
    make(["REPEAT 3 2"])
    expect receive("player") == []
  })
}

test "a subscriber is sent the rest that a drop joins up, and nothing if no line changes" {
  with_server(() => {
    make(["PART a flute", "PART b clarinet", "APPEND 8", "INSERT 4 2", "CUT 4A-4B"])
    lines: List<Text> = ["1-4 rest 4 flute C 4/4 120", "4A-4B cut", "5-8 rest 4 flute C 4/4 120"]
    expect reply_lines("player", "SUBSCRIBE a") == ["OK 3"] + lines
    expect send("orchestrator", "DROP 4A-4B") == "OK"
    expect receive("player")
      == ["CHANGE a 4"] + lines.map(line => "- {line}") + ["+ 1-8 rest 8 flute C 4/4 120"]
    expect send("player", "DROP 1-8") == "OK"

    make(["CUT 3-5"])
    expect receive("player").has("+ 3-5 cut")
    expect send("player", "DROP 4") == "OK"
  })
}

test "a drop leaves a subscriber's warnings as they were" {
  with_server(() => {
    make(["PART a flute", "PART b clarinet", "APPEND 8"])
    make(["WRITE b 2 concert C5:1/1~", "WRITE b 3 concert C5:1/1", "SWAP b 5-8 flute"])
    make(["WRITE b 5 concert E5:1/1", "CUT 3"])
    lines = reply_lines("player", "SUBSCRIBE b")
    expect lines.filter(line => line.contains(" warn ") or line.ends_with(" cut"))
      == ["2 warn tie at note 1", "3 cut", "5 warn swap clarinet to flute has 2000ms needs 4000ms"]
    make(["DROP 3"])
    expect receive("player") == ["CHANGE b 1", "- 3 cut"]
  })
}

// ## Races and failures

// Replays all that a subscriber was sent, and returns the lines that it ends up with.
fn mirror(received: [Text]) -> Set<Text> {
  var lines = Set<Text>()
  for line in received {
    if line.starts_with("OK") or line.starts_with("CHANGE") { continue }
    if line.strip_prefix("- ") is some(removed) {
      expect lines.has(removed)
      lines.swap_remove(removed)
    } else {
      expect lines.add(line.trim_prefix("+ "))
    }
  }

  lines
}

test "a client that subscribes while others edit ends up with the part as it is" {
  with_server(() => {
    make(["PART a clarinet", "PART b flute", "APPEND 4", "DOUBLE a 3 b 0"])
    requests = ["WRITE a 1 clarinet D5:1/1", "SUBSCRIBE a", "CUT 2", "WRITE b 3 flute G5:1/1"]
    replies =
      simulate(only: [], () => tasks.map_index(4, i => reply_lines("client-{i}", requests[i])))
    shown = reply_lines("reader", "SHOW a")
    expect shown.size == 5
    expect mirror(replies[1] + receive("client-1")) == mirror(shown)
  })
}

test "bars that are inserted at one place at once get different letters" {
  with_server(() => {
    make(["APPEND 2"])
    replies = simulate(only: [], () => tasks.map_index(2, i => send("client-{i}", "INSERT 1 1")))
    expect replies.sorted() == ["OK 1.A", "OK 1A"]
  })
}

test "a note that's written during a swap is either refused or sounds as it was meant to" {
  with_server(() => {
    make(["PART a clarinet", "APPEND 1"])
    (reply, _) = simulate(
      only: [],
      () => tasks.all(
        () => send("copyist", "WRITE a 1 clarinet D5:1/1"),
        () => send("orchestrator", "SWAP a 1 flute"),
      ),
    )
    expect send("reader", "SHOW a")
      == if reply == "OK" {
        "OK 1\n1 play flute C 4/4 120 C5:1/1"
      } else {
        "OK 1\n1 rest 1 flute C 4/4 120"
      }
  })
}

test "of a DOUBLE and a WRITE that together would pass G9, only one succeeds" {
  with_server(() => {
    make(["PART a flute", "PART b flute", "APPEND 1"])
    requests = ["DOUBLE b 1 a 4", "WRITE a 1 concert A5:1/1"]
    replies = simulate(only: [], () => tasks.map_index(2, i => send("client-{i}", requests[i])))
    expect replies.sorted() == ["ERR pitch would sound outside C-1 to G9 in bar 1 for part b", "OK"]
  })
}

test "a subscriber that stops reading holds nobody up, and catches up later" {
  with_server(() => {
    make(["PART a piano", "APPEND 30"])
    for bar in 1..=30 {
      expect send("orchestrator", "WRITE a {bar} piano{" C4:1/128".repeat(128)}") == "OK"
    }

    first = reply_lines("slow", "SUBSCRIBE a")
    for _ in 0..6 { make(["TRANSPOSE 1-30 1"]) }
    later = receive("slow")
    expect later.count(line => line.starts_with("CHANGE")) < 6
    expect mirror(first + later) == mirror(reply_lines("reader", "SHOW a"))
  })
}

test "a change that can't be saved isn't sent to subscribers" {
  with_server(() => {
    make(["PART a flute", "APPEND 1"])
    _ = send("player", "SUBSCRIBE a")
    set_disk_fault(:full)
    expect send("orchestrator", "CUT 1") == "ERR unsaved so try later"
    expect receive("player") == []
  })
}

// This runs many times, with a crash, a power loss or a disk fault at each step in turn.
test "whatever fails, a cut is made whole or not at all, and a confirmed one is kept" {
  with_server(() => {
    make(["PART a flute", "PART b oboe", "APPEND 2", "INSERT 1 1"])
    make(["WRITE b 1 oboe F#5:1/1~", "DOUBLE a 1 b -1", "SWAP a 1 clarinet"])
    reply = simulate(() => send("orchestrator", "CUT 1A-2"))

    shown = reply_lines("reader", "SHOW a")
    expect shown[1..3] == ["1 play clarinet D 4/4 120 G#4:1/1~", "1 warn tie at note 1"]
    was_saved = shown[3..] == ["1A-2 cut"]
    was_lost = shown[3..] == ["1A rest 1 flute C 4/4 120", "2 rest 1 flute C 4/4 120"]
    expect was_saved or (was_lost and reply != "OK")
  })
}

test "whatever fails, inserted bars are added whole, and a confirmed label isn't given out again" {
  with_server(() => {
    make(["PART a flute", "APPEND 2"])
    reply = simulate(() => send("orchestrator", "INSERT 1 2"))

    shown = reply_lines("reader", "SHOW a")
    was_saved = shown[1..]
      == ["1 rest 1 flute C 4/4 120", "1A-1B rest 2 flute C 4/4 120", "2 rest 1 flute C 4/4 120"]
    was_lost = shown[1..] == ["1-2 rest 2 flute C 4/4 120"]
    expect if reply.starts_with("OK") {
      reply == "OK 1A 1B" and was_saved
    } else {
      was_saved or was_lost
    }

    if reply.starts_with("ERR unsaved") { expect was_lost }
  })
}

test "every kind of edit survives a power failure, and subscribers hear of the next" {
  with_server(() => {
    make(["PART a clarinet", "PART b piano", "APPEND 10", "INSERT 2 2", "INSERT 2 1", "INSERT 0 1"])
    make(["KEY 1-2A F#m", "METER 2-2B 7/8", "TEMPO 2A-9 91", "SWAP a 2A-3 alto_sax"])
    make(["WRITE b 2A piano C4+Eb4:1/12~ C4:1/6 r:5/8", "DOUBLE a 2A b -1", "TRANSPOSE 2A 3"])
    make(["WRITE a 2.A clarinet r:3/4 B##4:1/8", "WRITE b 2B piano G2:7/8", "CUT 2B"])
    requests = ["PARTS", "SCORE 0A-10", "SHOW a", "SHOW b"]
    before = requests.map(request => send("before", request))

    power_loss()
    start([])
    expect requests.map(request => send("after", request)) == before
    _ = send("player", "SUBSCRIBE b")
    expect send("after", "RESTORE 2B") == "OK"
    expect receive("player") == ["CHANGE b 2", "- 2B cut", "+ 2B play piano C 7/8 91 G2:7/8"]
  })
}

test "a subscriber is warned when someone else's edit, bars earlier, rushes their swap" {
  with_server(() => {
    make(["PART a clarinet", "PART b oboe", "APPEND 4", "DOUBLE a 1-2 b 0", "SWAP a 4 flute"])
    make(["WRITE b 1 oboe C5:1/1", "WRITE a 4 flute C5:1/1"])
    expect not send("player", "SUBSCRIBE a").contains("warn")
    make(["WRITE b 2 oboe C5:1/12 r:11/12"])
    expect receive("player").last() == "+ 4 warn swap clarinet to flute has 3833ms needs 4000ms"
  })
}

test "marks and repeats survive a power failure, and a new part has them too" {
  with_server(() => {
    make(["PART a flute", "PART b clarinet", "APPEND 8"])
    make(["REPEAT 1-2 99", "VAMP 3-4", "MARK 8 Button"])
    expect send("before", "REPEAT 1-4 2") == "ERR overlap with repeat 1-2"

    power_loss()
    start([])
    expect send("after", "PART c flute") == "OK"
    for part in ["a", "c"] {
      expect send("after", "SHOW {part}").replace(" flute C 4/4 120", "").lines() == [
        "OK 9", "1 begin repeat 99", "1-2 rest 2", "2 then back to 1", "3 begin vamp", "3-4 rest 2",
        "4 then back to 3", "5-7 rest 3", "8 mark Button", "8 rest 1",
      ]
    }
  })
}

test "of two overlapping repeats that are sent at once, one is made, and a subscriber sees it" {
  with_server(() => {
    make(["PART a flute", "APPEND 4"])
    requests = ["REPEAT 1-3 2", "VAMP 3-4", "CUT 3", "SUBSCRIBE a"]
    replies =
      simulate(only: [], () => tasks.map_index(4, i => reply_lines("client-{i}", requests[i])))
    shown = reply_lines("reader", "SHOW a")
    signs = shown.filter(line => line.contains(" begin ") or line.contains(" then "))
    outcome = (replies[0] + replies[1] + signs).join(", ")
    expect outcome
      == if replies[0] == ["OK"] {
        "OK, ERR overlap with repeat 1-3, 1 begin repeat 2, 2 then back to 1"
      } else {
        "ERR overlap with repeat 3-4, OK, 4 begin vamp, 4 then back to 4"
      }

    expect mirror(replies[3] + receive("client-3")) == mirror(shown)
  })
}

test "a drop survives a power failure, and its labels still aren't given out" {
  with_server(() => {
    make(["PART a flute", "PART b clarinet", "APPEND 8", "CUT 3-5", "DROP 4"])
    make(["INSERT 8 1", "APPEND 1", "CUT 8A-9", "DROP 8A-9"])

    power_loss()
    start([])
    expect send("after", "PART c flute") == "OK"
    for part in ["a", "c"] { expect outline(part) == "1-2 rest 2, 3-5 cut, 6-8 rest 3" }
    expect send("after", "RESTORE 3-5") == "OK"
    for part in ["a", "c"] { expect outline(part) == "1-3 rest 3, 5-8 rest 4" }
    expect send("after", "INSERT 8 1") == "OK 8B"
    expect send("after", "APPEND 1") == "OK 10"
  })
}

test "a bar that's restored during a drop is either kept with its notes or reported missing" {
  with_server(() => {
    make(["PART a flute", "APPEND 3", "WRITE a 2 flute C5:1/1", "CUT 2"])
    requests = ["DROP 1-3", "RESTORE 2", "SUBSCRIBE a"]
    replies =
      simulate(only: [], () => tasks.map_index(3, i => reply_lines("client-{i}", requests[i])))
    expect replies[0] == ["OK"]
    expect "{replies[1].join("")}: {outline("a")}"
      == if replies[1] == ["OK"] {
        "OK: 1 rest 1, 2 play C5:1/1, 3 rest 1"
      } else {
        "ERR missing bar 2: 1 rest 1, 3 rest 1"
      }

    expect mirror(replies[2] + receive("client-2")) == mirror(reply_lines("reader", "SHOW a"))
  })
}

test "whatever fails, a drop is made whole or not at all, and a confirmed one is kept" {
  with_server(() => {
    make(["PART a flute", "APPEND 3", "MARK 1 Verse", "VAMP 1-3", "CUT 1", "CUT 3"])
    reply = simulate(() => send("orchestrator", "DROP 1-3"))

    played = "2 begin vamp, 2 mark Verse, 2 rest 1, 2 then back to 2"
    outcome = "{outline("a")}: {send("reader", "VAMP 2")}"
    was_saved = outcome == "{played}: OK"
    was_lost = outcome == "1 cut, {played}, 3 cut: ERR overlap with repeat 1-3"
    expect was_saved or (was_lost and reply != "OK")
    if reply.starts_with("ERR unsaved") { expect was_lost }
  })
}

// ## Batches

test "a subscriber's batch of edits comes back as one change, before the reply to UNSUBSCRIBE" {
  with_server(() => {
    make(["PART a flute", "PART b clarinet", "APPEND 8"])
    _ = send("editor", "SUBSCRIBE a")
    expect send("editor", "CUT 3\nCUT 9\nCUT 4\nUNSUBSCRIBE a").lines() == [
      "OK",
      "ERR missing bar 9",
      "OK",
      "CHANGE a 4",
      "- 1-8 rest 8 flute C 4/4 120",
      "+ 1-2 rest 2 flute C 4/4 120",
      "+ 3-4 cut",
      "+ 5-8 rest 4 flute C 4/4 120",
      "OK",
    ]

    _ = send("editor", "SUBSCRIBE a")
    reply = write_bytes("editor", "CUT 5\nPAR", 1s).bytes().utf8_lossy()
    expect reply.starts_with("OK\nCHANGE a 4\n") and reply.lines().has("+ 3-5 cut")
  })
}

table Step  | request: Str               | reply: Str?                | is_lookup: Bool {
  cut       | "CUT 2"                    | "OK"                       | false
  restore   | "RESTORE 2"                | "OK"                       | false
  mark      | "MARK 3 Verse"             | "OK"                       | false
  unmark    | "UNMARK 3"                 | "OK"                       | false
  write     | "WRITE a 1 concert C5:1/1" | "OK"                       | false
  clear     | "CLEAR a 1"                | "OK"                       | false
  refused   | "CUT 9"                    | "ERR missing bar 9"        | false
  malformed | "CUT"                      | "ERR bad request"          | false
  blank     | " "                        | none                       | false
  parts     | " PARTS"                   | "OK 2"                     | true
  score     | "SCORE 4"                  | "OK 1"                     | true
  show      | "SHOW c"                   | "ERR missing part c"       | true
  bad_show  | "SHOW"                     | "ERR bad request"          | true
  subscribe | "SUBSCRIBE d"              | "ERR missing part d"       | true
  leave     | "UNSUBSCRIBE b"            | "ERR missing subscription" | true
}

// A reply's first line, up to any comma, and the changes that had come before it.
data Answer { reply: Text, changes: List<Text> }

fn is_change(line: Str) -> Bool { line.words().first() is some("CHANGE" | "+" | "-") }

fn answers(received: [Text]) -> List<Answer> {
  var found = List<Answer>()
  for at, line in received {
    if line.starts_with("OK") or line.starts_with("ERR") {
      found.push(Answer { reply: line.cut(',').0, changes: received[..at].filter(is_change) })
    }
  }

  found
}

// What follows a batch's last whole request.
type Ending = silence | half_a_line | unknown_command | overlong_line

fn check_batch(steps: [Step], ending: Ending) {
  make(["PART a flute", "PART b clarinet", "APPEND 4"])

  // The steps are first taken one at a time, to see what part each should leave.
  parts = steps.map(step => {
    _ = send("orchestrator", step.request)
    mirror(reply_lines("reader", "SHOW a"))
  })

  make(["RESTORE 2", "UNMARK 3", "CLEAR a 1"])
  first = reply_lines("editor", "SUBSCRIBE a")
  (tail, goodbye): (Text, List<Text>) = match ending {
    :silence => ("", [])
    :half_a_line => ("CUT 4", [])
    :unknown_command => ("HELLO\nCUT 4\n", ["ERR unknown command"])
    :overlong_line => ("{"x".repeat(5_000)}\n", ["ERR limit of 4096 bytes in a line"])
  }

  batch = steps.map(step => "{step.request}\n").join("") + tail
  received = split_lines(write_bytes("editor", batch, 1s).bytes())
  var left = answers(received)
  for at, step in steps {
    expected = step.reply else continue
    answer = left.remove(0)
    expect answer.reply == expected
    if step.is_lookup { expect mirror(first + answer.changes) == parts[at] }
  }

  expect left.map(answer => copy answer.reply) == goodbye
  expect mirror(first + received.filter(is_change)) == (parts.last() else mirror(first))

  // Working out a part is what takes the time, so only a lookup or the batch's end may cause it.
  expect received.count(line => line.starts_with("CHANGE"))
    <= steps.count(step => step.is_lookup) + 1
}

type Batch = List<Step> where it.size <= 16

test "however a batch goes on and ends, its changes all come in time, and as few as can be" (
  steps: Batch,
  ending: Ending,
) {
  set_time_limit(120s)
  with_server(() => check_batch(steps, ending))
}

test "a batch's changes arrive even if its last line closes the connection" {
  ending = each(Ending.all)
  with_server(() => check_batch([:cut, :blank, :malformed, :write], ending))
}

test "a subscriber who never stops sending is still sent changes" {
  with_server(() => {
    make(["PART a flute", "APPEND 1"])
    first = reply_lines("editor", "SUBSCRIBE a")

    // The batch takes at least five seconds.
    set_disk_fault(:slow(50ms))
    batch = List.filled_by(100, at => "MARK 1 M{at}\n").join("")
    reply = write_bytes_until("editor", batch, 1m, so_far => so_far.bytes().contains("M99"))
    received = split_lines(reply.bytes())
    expect mirror(first + received) == mirror(reply_lines("reader", "SHOW a"))

    runs = received.split_where(line => line.starts_with("CHANGE"))
    counts = runs.map(run => run.count(line => line == "OK"))
    expect counts.sum() == 100 and counts.size <= 30
    expect counts.all(count => count <= 20)
  })
}

// ## Rhythms

test "runs of 11 and 13 notes to the beat are kept exactly, even through a restart" {
  with_server(() => {
    make(["PART a flute", "PART b clarinet", "APPEND 8"])
    rest_of_bar = "{" C5:1/52".repeat(13)} r:1/2"
    expect send("client", "WRITE a 1 concert{" C5:1/44".repeat(11)}{rest_of_bar}") == "OK"
    expect send("client", "WRITE a 1 concert{" C5:1/44".repeat(10)}{rest_of_bar}")
      .starts_with("ERR length ")
    expect send("client", "WRITE a 2 concert C5:1/68 r:67/68").starts_with("ERR bad ")
    make(["DOUBLE b 1 a 0", "WRITE a 2 concert C5:1/44 C5:1/52 r:137/143", "METER 2 3/4"])
    make(["SWAP a 3 piccolo", "WRITE a 3 concert C6:1/1"])

    for reader in ["before", "after"] {
      expect reply_lines(reader, "SHOW b")[1]
        == "1 play clarinet D 4/4 120{" D5:1/44".repeat(11)}{" D5:1/52".repeat(13)} r:1/2"
      lines = reply_lines(reader, "SHOW a")
      expect lines.has("2 play flute C 3/4 120 C5:1/44 C5:1/52 r:405/572")
      expect lines.has("3 warn swap flute to piccolo has 1416ms needs 4000ms")
      power_loss()
      start([])
    }
  })
}

// The data folder of a version that counted 40,320 ticks in a whole note, less its spare room.
const older_score = embed "../test/older_score/"

test "an older score opens with its rhythms unchanged, whether its server was stopped or killed" {
  was_killed = each(false, true)
  scenarios.run(main, autostart: false, settings: flags, () => {
    for (name, contents) in older_score {
      if not (was_killed and name == "state.end") { write_file("data/{name}", contents) }
    }

    start([])
    notes = "C5:1/12 D5:1/6 E5:1/20 r:7/10"
    expect send("before", "SHOW a") == "OK 1\n1 play flute C 4/4 120 {notes}"
    expect send("before", "TEMPO 1 90") == "OK"
    if was_killed { power_loss() } else { send_sigterm() }
    start([])
    expect send("after", "SHOW a") == "OK 1\n1 play flute C 4/4 90 {notes}"
  })
}
