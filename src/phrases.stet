// A phrase is a list of control frames, one for each sound, and an ending that sets its tune.
import ./sounds { Sound }

pub table Stress | mark: Str {
  weak           | ""
  stressed       | "'"
  emphatic       | "^"
}

pub table Ending | mark: Char {
  statement      | '.'
  question       | '?'
  exclamation    | '!'
}

// The first frame of a syllable has the syllable's stress in `start`, and the others have none.
pub data Frame { sound: Sound, start: Stress? = none }

pub const pause = Frame { sound: :pause, start: :weak }

pub data Phrase { frames: List<Frame>, ending: Ending } where starts_with_syllable(frames)

pub fn starts_with_syllable(frames: [Frame]) -> Bool {
  frames.size > 0 and frames[0].start is not none
}
