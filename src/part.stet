// A part is what one player reads. Its music is kept in the score's bars.
import ./instrument { Instrument }

pub type PartName = Text
  where 1 <= it.size <= 32 and it.bytes.all(byte => byte is 'a'..='z' | '0'..='9' | '_')

pub data Part { instrument: Instrument }
