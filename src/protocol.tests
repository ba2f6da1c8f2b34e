import ./requests { sample_requests }

const all_requests: List<Text> =
  sample_requests + ["SUBSCRIBE a concert", "UNSUBSCRIBE a", "MARK 1 Verse"]

// The word that follows ERR.
fn refusal(bytes: [u8]) -> Text? {
  line = split_line(bytes) else panic("a blank line gets no reply")
  _ = line.parse() catch reason {
    reply = reason.reply()
    return reply.words().get(1)
  }

  none
}

test "bytes that aren't UTF-8 make a request bad, or unknown if they're in its first word" {
  // Latin-1's é and space, a character that's cut off, and a surrogate.
  broken: List<u8> = each([0xE9], [0xA0], [0xE2, 0x99], [0xED, 0xA0, 0x80])
  indent = each("", " \t")
  for request in all_requests + ["MARK 1 {"x".repeat(81)}"] {
    for at in 0..=request.size {
      line = concat([indent, request[..at], broken, request[at..]])
      expect refusal(line) == if at <= request.find_or_end(' ') { "unknown" } else { "bad" }
    }
  }
}

test "no bytes that follow a known command can make it unknown" (rest: List<u8>) {
  for request in all_requests {
    expect refusal(concat([request.cut(' ').0, " ", rest])) != "unknown"
  }
}
