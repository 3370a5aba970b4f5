// Builds phrases from text and from generated values, for the tests of other modules.
import ./entries { Name }
import ./notation
import ./phrases { Ending, Frame, Phrase, Stress }
import ./sounds { Sound }

pub data Sample { stress: Stress, first: Sound, rest: Frames, ending: Ending }
pub type Frames = List<Frame> where it.size <= 12

// This can be any short phrase that a ROM can hold, even one that the notation can't express.
pub fn Sample.phrase(self) -> Phrase {
  Phrase { frames: [Frame { sound: @first, start: @stress }] + @rest, ending: @ending }
}

pub fn phrase_in(line: Str) -> Phrase { notation.parse_entry(line).phrase() }

pub fn phrases_in(text: Str) -> List<Phrase> { notation.parse(text).map(entry => entry.phrase()) }

// Generated text is seldom a name, so this makes one from any bytes.
pub data Spelling { first: u8, rest: List<u8> }

pub fn Spelling.name(self) -> Name {
  characters = "abcdefghijklmnopqrstuvwxyz0123456789_"
  var name = "{Char(characters[@first % 26])}"
  for byte in @rest.first_items(15) { name.push_char(Char(characters[byte % 37])) }
  name
}
