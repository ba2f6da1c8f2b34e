// The requests that change the score. Each edits a draft, which is discarded if it's refused.
import ./protocol { Command }
import ./score { Score }

// Returns the reply.
pub fn run(edit score: Score, command: Command) -> Text {
  match command {
    :add_part(name, instrument) => score.add_part(name, instrument)
  }

  "OK"
}
