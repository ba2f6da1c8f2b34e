// These tests give requests to a score, with no server around it.

// Returns the reply. As in the server, a refused command's edits are discarded.
fn Score.ask(edit self, request: Str) -> Text {
  var draft = copy self
  reply = {
    match protocol.parse(request) {
      :command(command) => run(edit draft, command)
    }
  } catch reason {
    return reason.reply()
  }

  self = draft
  reply
}

fn Score.make(edit self, commands: [Str]) {
  for command in commands { expect @ask(command).starts_with("OK") }
}

fn score_after(commands: [Str]) -> Score {
  var score = Score.new()
  score.make(commands)
  score
}

// ## Bar numbers

test "inserted bars get letters, and the others keep their numbers" {
  var score = Score.new()
  expect score.ask("APPEND 3") == "OK 1 2 3"
  expect score.ask("INSERT 2 2") == "OK 2A 2B"
  expect score.ask("INSERT 2A 1") == "OK 2AA"
  expect score.ask("INSERT 2 1") == "OK 2.A"
  expect score.ask("INSERT 0 1") == "OK 0A"
  expect score.ask("INSERT 3 1") == "OK 3A"
  expect score.ask("APPEND 1") == "OK 4"
}

test "a cut bar's label isn't used again" {
  var score = score_after(["APPEND 3", "INSERT 1 2", "CUT 1A-3"])
  expect score.ask("INSERT 1 1") == "OK 1C"
  expect score.ask("APPEND 1") == "OK 4"
  expect score.ask("INSERT 2 1") == "ERR cut bar 2"
  score.make(["RESTORE 2"])
  expect score.ask("INSERT 2 1") == "OK 2A"
}

test "bars that don't exist, or are too many, are refused" {
  var score = score_after(["APPEND 4000"])
  expect score.ask("INSERT 1A 1") == "ERR missing bar 1A"
  expect score.ask("CUT 0-2") == "ERR missing bar 0"
  expect score.ask("CUT 4000-4001") == "ERR missing bar 4001"
  expect score.ask("CUT 1-501") == "ERR limit of 500 bars at once"
  expect score.ask("APPEND 0") == "ERR bad request, expected a count of 1 or more"
  expect score.ask("APPEND 1001") == "ERR limit of 5000 bars"
  expect score.ask("INSERT 1 {Int.max_value()}") == "ERR limit of 5000 bars"
  expect score.ask("INSERT 1 833") == "ERR limit of letters after bar 1"
}
