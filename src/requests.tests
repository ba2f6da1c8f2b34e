// What the tests share to give requests to a score, with no server around it.
import ./commands
import ./protocol
import ./queries
import ./score { Score }

// Returns the reply. As in the server, a refused command's edits are discarded.
pub fn ask(edit score: Score, request: Str) -> Text {
  line = protocol.split_line(request) else panic("a blank line gets no reply")
  var draft = copy score
  reply = {
    match line.parse() {
      :query(query) => queries.run(draft, query)
      :command(command) => commands.run(edit draft, command)
      :subscribe(_, _) | :unsubscribe(_) => panic("that takes a connection")
    }
  } catch reason {
    return reason.reply()
  }

  score = draft
  reply
}

// One of each request that takes an exact number of words, and needs no connection.
pub const sample_requests: List<Text> = [
  "PARTS",
  "SCORE 1",
  "SHOW a",
  "PART c oboe",
  "APPEND 1",
  "INSERT 1 1",
  "CUT 1",
  "RESTORE 1",
  "DROP 1",
  "KEY 1 D",
  "METER 1 3/4",
  "TEMPO 1 60",
  "TRANSPOSE 1 2",
  "WRITE a 1 flute C5:1/1",
  "NOTE a 1 flute 1 C5",
  "CLEAR a 1",
  "DOUBLE a 1 b 0",
  "UNDOUBLE a 1",
  "SWAP a 1 oboe",
  "UNMARK 1",
  "REPEAT 1 2",
  "VAMP 1",
  "UNREPEAT 1",
]
