// An entry is a phrase as it's written and stored, which may have a name and blanks.
import ./phrases { Ending, Frame, Phrase }

pub type Name = Text where is_name(it)

pub fn is_name(bytes: [u8]) -> Bool {
  1 <= bytes.size <= 16
    and bytes[0] is 'a'..='z'
    and bytes.all(byte => byte is 'a'..='z' | '0'..='9' | '_')
}

pub type Slot = frame(Frame) | blank

pub data Entry { name: Name?, slots: List<Slot>, ending: Ending } where has_whole_syllables(slots)

// A syllable starts at the beginning and after each blank, so no syllable spans a join.
pub fn has_whole_syllables(slots: [Slot]) -> Bool {
  slots.size > 0
    and not continues_syllable(slots[0])
    and every at in 1..slots.size { slots[at - 1] != :blank or not continues_syllable(slots[at]) }
}

fn continues_syllable(slot: Slot) -> Bool { slot is :frame(frame) and frame.start is none }

pub fn Entry.unnamed(phrase: Phrase) -> Entry {
  Entry { name: none, slots: phrase.frames.map(frame => Slot.frame(frame)), ending: phrase.ending }
}

pub fn find_named(stored: [Entry], name: Str) -> Size? {
  stored.find_where(entry => entry.name is some(own) and own == name)
}

pub fn has_repeated_name(stored: [Entry]) -> Bool {
  claim result == any later in 0..stored.size {
    stored[later].name is not none
      and any earlier in 0..later { stored[earlier].name == stored[later].name }
  }

  for index, entry in stored {
    if entry.name is some(name) and find_named(stored[..index], name) is not none { return true }
  }

  false
}
