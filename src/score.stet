// The one score, which is all that the server saves.
import server/saved_state
import server/store
import ./instrument { Instrument }
import ./part { Part, PartName }
import ./rejection { Rejection }

const max_parts = 64

pub type Score {
  pub readonly parts: store.Table<PartName, Part> = store.Table(max_rows: max_parts),
}

pub Score is store.Tables

pub Score is saved_state.Stored {
  fn rules(_before: Score, _after: Score, edit _tx: saved_state.Tx) {}
}

pub const database = saved_state.Database<Score>.new()

pub fn Score.new() -> Score { Score {} }

// ## Parts

pub fn Score.add_part(edit self, name: PartName, instrument: Instrument) {
  if @parts.has(name) { fail Rejection.part_exists }
  if @parts.size() >= max_parts { fail Rejection.over_limit(max_parts, "parts") }
  @parts.insert(name, Part { instrument })
}
