// A part is what one player reads. Its music is kept in the score's bars.
import ./instrument { Instrument }

pub type PartName = Text
  where 1 <= it.size <= 32 and it.bytes.all(byte => byte is 'a'..='z' | '0'..='9' | '_')

pub data Part {
  instrument: Instrument,  // The player has this wherever a bar doesn't swap it for another.
  revision: Int = 0,       // This rises whenever the part changes, which wakes its subscribers.
}
