// A phrase is a list of control frames, one for each sound, and an ending that sets its tune.
import ./sounds { Percent, Sound }

// These percentages scale the length of a syllable's vowel, its jaw movements and its buzz.
pub table Stress | mark: Str | length: u8 | opening: Percent | loudness: Percent {
  weak           | ""        | 60         | 65               | 65
  stressed       | "'"       | 100        | 90               | 85
  emphatic       | "^"       | 125        | 100              | 100
}

pub table Ending | mark: Char {
  statement      | '.'
  question       | '?'
  exclamation    | '!'
}

// The first frame of a syllable has the syllable's stress in `start`, and the others have none.
pub data Frame { sound: Sound, start: Stress? = none }

pub const pause = Frame { sound: :pause, start: :weak }

pub data Phrase { frames: List<Frame>, ending: Ending } where starts_with_syllable(frames)

pub fn starts_with_syllable(frames: [Frame]) -> Bool {
  frames.size > 0 and frames[0].start is not none
}

// The stress of the syllable that a frame is in.
pub fn Phrase.stress_at(self, index: Size) -> Stress {
  require index < @frames.size

  for at in reverse 0..=index {
    if @frames[at].start is some(stress) { return stress }
  }

  panic("a phrase starts with a syllable")
}

// Whether a frame is in the last syllable before a pause or the end.
pub fn Phrase.ends_clause_at(self, index: Size) -> Bool {
  require index < @frames.size

  for frame in @frames[index + 1..] {
    if frame.start is not none { return frame.sound == :pause }
  }

  true
}

// How long a frame lasts unless the jaw needs longer. Stress and the end of a clause stretch only
// the vowels.
pub fn Phrase.usual_ticks(self, index: Size) -> Size {
  require index < @frames.size

  claim result > 0
  claim if not @frames[index].sound.is_vowel() { result == @frames[index].sound.ticks }

  sound = @frames[index].sound
  if not sound.is_vowel() { return sound.ticks }
  drawl = if @ends_clause_at(index) { 135 } else { 100 }
  (Int(sound.ticks) * @stress_at(index).length * drawl).ceil_div(100 * 100)
}

// How far the jaw drops for a frame, if it has time to.
pub fn Phrase.opening_at(self, index: Size) -> Percent {
  require index < @frames.size

  // A jaw that was never asked to open would always be shut in time.
  claim if @frames[index].sound.is_vowel() { result >= 20 }

  @frames[index].sound.opening * @stress_at(index).opening / 100
}

// Counts the ticks from the start of a frame to the next lip-closing sound. It's none if a vowel or
// the end comes first.
pub fn Phrase.ticks_to_closure(self, index: Size) -> Size? {
  claim match result {
    some(found) => closure_after(@frames, index) == found
    none => closure_after(@frames, index) is none
  }

  var ticks: Size = 0
  for at in index..@frames.size {
    invariant match closure_after(@frames, at) {
      some(rest) => closure_after(@frames, index) is some(whole) and whole == ticks + rest
      none => closure_after(@frames, index) is none
    }

    sound = @frames[at].sound
    if sound.closes_lips() { return ticks }
    if sound.is_vowel() { return none }
    ticks += sound.ticks
  }

  none
}

pub spec fn closure_after(frames: [Frame], index: Int) -> Int? {
  decreases frames.size - index
  claim if result is some(ticks) { ticks >= 0 }

  frame = try frames.get(index)
  if frame.sound is :p | :b | :m { return 0 }
  if frame.sound.is_vowel() { return none }
  Int(frame.sound.ticks) + (try closure_after(frames, index + 1))
}
