// What a listener hears of some notes, however they're spelled. Only claims use this.
import ./note { Note }

// The heights are MIDI numbers, and a rest has none.
pub spec data Sound { heights: List<Int>, ticks: Int, is_tied: Bool }

pub spec fn sounds(notes: [Note]) -> [Sound] {
  notes.map(note => Sound {
    heights: note.pitches.map(pitch => pitch.height()),
    ticks: note.ticks,
    is_tied: note.is_tied,
  })
}

pub spec fn raised(line: [Sound], semitones: Int) -> [Sound] {
  line.map(sound => Sound { ..sound, heights: sound.heights.map(height => height + semitones) })
}

pub spec fn is_silence(line: [Sound]) -> Bool {
  every sound in line { sound.heights.is_empty() }
}

pub spec fn times_sounded(line: [Sound], height: Int) -> Int {
  line.sum(sound => sound.heights.count_of(height))
}

// The line up to the end of its last note.
pub spec fn without_final_rests(line: [Sound]) -> [Sound] {
  if line.last() is some(last) and last.heights.is_empty() {
    without_final_rests(line[..line.size - 1])
  } else {
    line
  }
}

pub proof fn raising_keeps_final_rests(line: [Sound], semitones: Int) {
  claim without_final_rests(raised(line, semitones)) == raised(without_final_rests(line), semitones)
}

pub proof fn raises_add_up(line: [Sound], first: Int, second: Int) {
  claim raised(raised(line, first), second) == raised(line, first + second)
}

pub proof fn raising_keeps_silence(line: [Sound], semitones: Int) {
  claim is_silence(raised(line, semitones)) == is_silence(line)
}
