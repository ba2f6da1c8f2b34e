// The word that follows ERR.
fn refusal(line: [u8]) -> Text? {
  _ = parse(line) catch reason {
    reply = reason.reply()
    return reply.words().get(1)
  }

  none
}

const requests: List<Text> = [
  "PARTS",
  "SCORE 1",
  "SHOW a",
  "SUBSCRIBE a concert",
  "UNSUBSCRIBE a",
  "PART c oboe",
  "APPEND 1",
  "INSERT 1 1",
  "CUT 1",
  "RESTORE 1",
  "DROP 1",
  "KEY 1 D",
  "METER 1 3/4",
  "TEMPO 1 60",
  "TRANSPOSE 1 2",
  "WRITE a 1 flute C5:1/1",
  "NOTE a 1 flute 1 C5",
  "CLEAR a 1",
  "DOUBLE a 1 b 0",
  "UNDOUBLE a 1",
  "SWAP a 1 oboe",
  "MARK 1 Verse",
  "UNMARK 1",
  "REPEAT 1 2",
  "VAMP 1",
  "UNREPEAT 1",
]

test "bytes that aren't UTF-8 make a request bad, or unknown if they're in its first word" {
  // Latin-1's é and space, a character that's cut off, and a surrogate.
  broken: List<u8> = each([0xE9], [0xA0], [0xE2, 0x99], [0xED, 0xA0, 0x80])
  indent = each("", " \t")
  for request in requests + ["MARK 1 {"x".repeat(81)}"] {
    for at in 0..=request.size {
      line = concat([indent, request[..at], broken, request[at..]])
      expect refusal(line) == if at <= request.find_or_end(' ') { "unknown" } else { "bad" }
    }
  }
}

test "no bytes that follow a known command can make it unknown" (rest: List<u8>) {
  for request in requests {
    expect refusal(concat([request.cut(' ').0, " ", rest])) != "unknown"
  }
}
