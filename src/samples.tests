// Builds phrases from text and from generated values, for the tests of other modules.
import ./entries { Entry, Name, Slot }
import ./notation
import ./phrases { Ending, Frame, Phrase, Stress }
import ./sounds { Sound }

pub data Sample { stress: Stress, first: Sound, rest: Frames, ending: Ending }
pub type Frames = List<Frame> where it.size <= 12

// This can be any short phrase, even one that the notation can't express.
pub fn Sample.phrase(self) -> Phrase {
  Phrase { frames: [Frame { sound: @first, start: @stress }] + @rest, ending: @ending }
}

// The same sounds, split into syllables where a line of text would have to be, with a blank before
// each frame that's marked and starts a syllable. One more mark puts a blank at the end, and so
// does having only pauses.
pub fn Sample.entry(self, marks: [Bool]) -> Entry {
  var slots = List<Slot>(), syllable = List<Sound>()
  frames = @phrase().frames
  for index, drawn in frames {
    must_start =
      syllable.has(:pause) or (drawn.sound.is_vowel() and syllable.any(sound => sound.is_vowel()))
    frame = if drawn.sound == :pause {
      phrases.pause
    } else if must_start {
      Frame { ..drawn, start: drawn.start else @stress }
    } else {
      drawn
    }

    if frame.start is not none {
      syllable.clear()
      if marks.get(index) == true { slots.push(:blank) }
    }

    syllable.push(frame.sound)
    slots.push(:frame(frame))
  }

  if marks.get(frames.size) == true or frames.all(frame => frame.sound == :pause) {
    slots.push(:blank)
  }

  Entry { name: none, slots, ending: @ending }
}

pub fn phrase_in(line: Str) -> Phrase { phrase_of(notation.parse_entry(line)) }

pub fn phrases_in(text: Str) -> List<Phrase> { notation.parse(text).map(phrase_of) }

fn phrase_of(entry: Entry) -> Phrase {
  frames = entry.slots.map(slot => {
    :frame(frame) = slot else panic("this phrase has no blanks")
    frame
  })

  Phrase { frames, ending: entry.ending }
}

// Generated text is seldom a name, so this makes one from any bytes.
pub data Spelling { first: u8, rest: List<u8> }

pub fn Spelling.name(self) -> Name {
  characters = "abcdefghijklmnopqrstuvwxyz0123456789_"
  var name = "{Char(characters[@first % 26])}"
  for byte in @rest.first_items(15) { name.push_char(Char(characters[byte % 37])) }
  name
}
