// The tune of a phrase: it sinks slowly, lifts on stressed syllables, and ends as its mark says.
import ./phrases { Ending, Phrase, Stress }

// A pitch, in thousandths of the voice's own.
pub type Height = Int where 700 <= it <= 1700

// The heights at the two ends of a frame.
pub data Contour { start: Height, end: Height }

pub fn contour(phrase: Phrase, index: Size) -> Contour {
  require index < phrase.frames.size

  sinking = 1050 - 170 * index / phrase.frames.size
  excitement = if phrase.ending == :exclamation { 120 } else { 0 }
  height = sinking + excitement + accent(phrase.stress_at(index))

  // The phrase's last vowel slides to the ending's height, and what follows stays there.
  if phrase.frames[index + 1..].any(frame => frame.sound.is_vowel()) {
    return Contour { start: height, end: height }
  }

  last = final_height(phrase.ending)
  Contour { start: if phrase.frames[index].sound.is_vowel() { height } else { last }, end: last }
}

table accent(stress: Stress) -> Int {
  :weak     => 0
  :stressed => 160
  :emphatic => 420
}

table final_height(ending: Ending) -> Height {
  :statement   => 740
  :question    => 1600
  :exclamation => 800
}
