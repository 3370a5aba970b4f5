// Puts a sentence together from the phrases in a ROM.
//
// The result is one ordinary Phrase. The toy is given nothing else, so it can't treat a join any
// differently from the rest.
import ./entries { Entry, Slot }
import ./numbers { Word }
import ./phrases { Frame, Phrase }
import ./rom
import ./sentences { Piece, Sentence }

// A sentence can be as long as the longest phrase that could be packed.
const max_frames = rom.max_slots

// A stored phrase's position in the ROM, and a frame's position in that phrase, where a blank
// counts as a frame. There's one for each frame of each sentence, so they're kept small.
pub data Origin { phrase: u16, index: u16 }

// `origins` says where each of the phrase's frames comes from.
pub data Utterance { phrase: Phrase, origins: List<Origin> }

pub type Unspeakable =
  | unknown_number(digits: Text, phrase_count: Int)
  | unknown_name(Text)
  | blank_in_word(Word)
  | blank_in_filler
  | wrong_filler_count(blanks: Int, fillers: Int)
  | too_long(frames: Int)

pub Unspeakable is Shown {
  fn text(self) -> Text {
    match self {
      :unknown_number(digits, count) => "there's no phrase {digits}, as the ROM has {count}"
      :unknown_name(name) => "there's no phrase called \"{name}\""
      :blank_in_word(word) => "n= can't use the word \"{word.name}\", as it has a blank"
      :blank_in_filler => "a part that fills a blank can't have a blank of its own"
      :wrong_filler_count(blanks, fillers) => {
        "a sentence has {blanks.with_noun("blank", "blanks")}, but {fillers.with_noun("part", "parts")} after a colon"
      }
      :too_long(frames) => "a sentence has {frames} sounds and pauses, and the most is {max_frames}"
    }
  }
}

pub fn Utterance.new(stored: [Entry], sentence: Sentence) -> Utterance {
  said = sentence.said.map(piece => look_up(stored, piece))
  fillers = sentence.fillers.map(pieces => pieces.map(piece => look_up(stored, piece)))
  assemble(stored, said, fillers)
}

// Returns the position in the ROM of the phrase that a piece stands for.
fn look_up(stored: [Entry], piece: Piece) -> Size {
  claim if fails {
    (every at in 0..stored.size { not stands_for(stored, piece, at) })
      or (piece is :word(_)
        and any at, entry in stored { stands_for(stored, piece, at) and entry.slots.has(:blank) })
  }

  claim if succeeds { stands_for(stored, piece, result) }

  // Nothing can be put in the middle of a number.
  claim if succeeds and piece is :word(_) { blank_count(stored[result].slots) == 0 }

  match piece {
    :numbered(digits) => {
      // People number phrases from 1.
      if digits.parse_digits(10) is some(number) and 1 <= number <= stored.size {
        return number - 1
      }

      fail Unspeakable.unknown_number(digits, stored.size)
    }
    :named(name) => entries.find_named(stored, name) else fail Unspeakable.unknown_name(name)
    :word(word) => {
      at = entries.find_named(stored, word.name) else fail Unspeakable.unknown_name(word.name)
      if stored[at].slots.has(:blank) { fail Unspeakable.blank_in_word(word) }
      at
    }
  }
}

fn assemble(stored: [Entry], said: [Size], fillers: [List<Size>]) -> Utterance {
  spec form = joined(stored, said)
  spec line = filled_in(stored, form, fillers)
  claim succeeds
    == (fillers.all(filler => blank_count(joined(stored, filler)) == 0)
      and blank_count(form) == fillers.size
      and line.size <= 4087)

  // It's the phrase that writing the same sounds on one line would give.
  claim if succeeds {
    result.phrase.frames.map(frame => Slot.frame(frame)) == line
      and result.phrase.ending == stored[said[said.size - 1]].ending
  }

  // Each frame is stored where its origin says.
  claim if succeeds {
    result.origins.map(origin => stored_at(stored, origin)) == line
  }

  if fillers.any(filler => blanks_in(stored, filler) > 0) { fail Unspeakable.blank_in_filler }
  blanks = blanks_in(stored, said)
  if blanks != fillers.size { fail Unspeakable.wrong_filler_count(blanks, fillers.size) }

  proof filled_size(stored, form, fillers)

  // This comes before anything is built, since a short argument can ask for a great many frames.
  size = slots_in(stored, said) - blanks + fillers.sum(filler => slots_in(stored, filler))
  if size > max_frames { fail Unspeakable.too_long(size) }

  var origins = List<Origin>(), filled = 0
  for at, place in places(stored, said) {
    invariant filled == blank_count(form[..at])
    invariant origins.map(origin => stored_at(stored, origin))
      == filled_in(stored, form[..at], fillers)

    if slot_at(stored, place) == :blank {
      origins.append(places(stored, fillers[filled]))
      filled += 1
    } else {
      origins.push(place)
    }
  }

  frames = origins.map(origin => frame_at(stored, origin))
  Utterance { phrase: Phrase { frames, ending: stored[said[said.size - 1]].ending }, origins }
}

fn blanks_in(stored: [Entry], chosen: [Size]) -> Int {
  claim result == blank_count(joined(stored, chosen))

  chosen.sum(phrase => stored[phrase].slots.count(slot => slot == :blank))
}

fn slots_in(stored: [Entry], chosen: [Size]) -> Int {
  claim result == joined(stored, chosen).size

  chosen.sum(phrase => stored[phrase].slots.size)
}

fn slot_at(stored: [Entry], place: Origin) -> Slot { stored[place.phrase].slots[place.index] }

fn frame_at(stored: [Entry], place: Origin) -> Frame {
  :frame(frame) = slot_at(stored, place) else panic("every blank has been filled")
  frame
}

// Every place in these phrases, in order.
fn places(stored: [Entry], chosen: [Size]) -> List<Origin> {
  claim result.map(origin => stored_at(stored, origin)) == joined(stored, chosen)

  chosen.flat_map(phrase => {
    List.filled_by(stored[phrase].slots.size, index => Origin {
      phrase: u16(phrase),
      index: u16(index),
    })
  })
}

spec fn stands_for(stored: [Entry], piece: Piece, at: Int) -> Bool {
  entry = stored.get(at) else return false
  match piece {
    :numbered(digits) => digits.parse_digits(10) is some(number) and number == at + 1
    :named(name) => entry.name == name
    :word(word) => entry.name is some(name) and name == word.name
  }
}

// These phrases, written one after the other.
spec fn joined(stored: [Entry], chosen: [Size]) -> [Slot] {
  last = chosen.last() else return []
  entry = stored.get(last) else return []
  joined(stored, chosen[..chosen.size - 1]) + entry.slots
}

// The form, with the first filler written in place of its first blank, and so on.
spec fn filled_in(stored: [Entry], form: [Slot], fillers: [List<Size>]) -> [Slot] {
  last = form.last() else return []
  before = form[..form.size - 1]
  filled_in(stored, before, fillers)
    + if last == :blank and fillers.get(blank_count(before)) is some(filler) {
      joined(stored, filler)
    } else {
      [last]
    }
}

spec fn blank_count(slots: [Slot]) -> Int { slots.count(slot => slot == :blank) }

spec fn stored_at(stored: [Entry], origin: Origin) -> Slot {
  stored.get(origin.phrase)?.slots.get(origin.index) else Slot.blank
}

proof fn filled_size(stored: [Entry], form: [Slot], fillers: [List<Size>]) {
  require blank_count(form) <= fillers.size

  spec blanks = blank_count(form)
  claim filled_in(stored, form, fillers).size
    == form.size - blanks + fillers[..blanks].sum(filler => joined(stored, filler).size)

  if not form.is_empty() { filled_size(stored, form[..form.size - 1], fillers) }
}
