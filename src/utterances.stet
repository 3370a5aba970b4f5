// Puts a sentence together from the phrases in a ROM.
//
// The result is one ordinary Phrase. The toy is given nothing else, so it can't treat a join any
// differently from the rest.
import ./entries { Entry }
import ./phrases { Frame, Phrase }
import ./sentences { Piece, Sentence }

// The most that one packed phrase can have.
const max_frames = 4087

// A stored phrase's position in the ROM, and a frame's position in that phrase. There's one for
// each frame of each sentence, so they're kept small.
pub data Origin { phrase: u16, index: u16 }

// `origins` says where each of the phrase's frames comes from.
pub data Utterance { phrase: Phrase, origins: List<Origin> }

pub type Unspeakable =
  | unknown_number(digits: Text, phrase_count: Int)
  | unknown_name(Text)
  | too_long(frames: Int)

pub Unspeakable is Shown {
  fn text(self) -> Text {
    match self {
      :unknown_number(digits, count) => "there's no phrase {digits}, as the ROM has {count}"
      :unknown_name(name) => "there's no phrase called \"{name}\""
      :too_long(frames) => "a sentence has {frames} sounds and pauses, and the most is {max_frames}"
    }
  }
}

pub fn Utterance.new(stored: [Entry], sentence: Sentence) -> Utterance {
  assemble(stored, sentence.said.map(piece => look_up(stored, piece)))
}

// Returns the position in the ROM of the phrase that a piece stands for.
fn look_up(stored: [Entry], piece: Piece) -> Size {
  match piece {
    :numbered(digits) => {
      // People number phrases from 1.
      if digits.parse_digits(10) is some(number) and 1 <= number <= stored.size {
        return number - 1
      }

      fail Unspeakable.unknown_number(digits, stored.size)
    }
    :named(name) => entries.find_named(stored, name) else fail Unspeakable.unknown_name(name)
  }
}

fn assemble(stored: [Entry], said: [Size]) -> Utterance {
  // This comes first, since a short argument can ask for a great many frames.
  size = said.sum(phrase => stored[phrase].frames.size)
  if size > max_frames { fail Unspeakable.too_long(size) }

  origins = places(stored, said)
  frames = origins.map(origin => stored[origin.phrase].frames[origin.index])
  Utterance { phrase: Phrase { frames, ending: stored[said[said.size - 1]].ending }, origins }
}

// Every place in these phrases, in order.
fn places(stored: [Entry], chosen: [Size]) -> List<Origin> {
  chosen.flat_map(phrase => {
    List.filled_by(stored[phrase].frames.size, index => Origin {
      phrase: u16(phrase),
      index: u16(index),
    })
  })
}
