// The requests that change the score. Each edits a draft, which is discarded if it's refused.
import ./label { Label }
import ./protocol { Command }
import ./score { Score }

// Returns the reply.
pub fn run(edit score: Score, command: Command) -> Text {
  match command {
    :add_part(name, instrument) => score.add_part(name, instrument)
    :append(count) => return added(score.append(count))
    :insert(after, count) => return added(score.insert(after, count))
    :cut(passage) => score.edit_bars(passage, (_, bar) => { bar.is_cut = true })
    :restore(passage) => score.edit_bars(passage, (_, bar) => { bar.is_cut = false })
  }

  "OK"
}

fn added(labels: [Label]) -> Text { "OK {labels.map(label => label.text()).join(" ")}" }
