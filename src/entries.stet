// An entry is a phrase as it's written and stored, which may have a name and blanks.
import ./phrases { Ending, Frame }

pub type Name = Text where is_name(it)

pub fn is_name(bytes: [u8]) -> Bool {
  1 <= bytes.size <= 16
    and bytes[0] is 'a'..='z'
    and bytes.all(byte => byte is 'a'..='z' | '0'..='9' | '_')
}

pub type Slot = frame(Frame) | blank

pub data Entry { name: Name?, slots: List<Slot>, ending: Ending } where can_be_written(slots)

// Whether a line of a phrase file could give these slots.
pub fn can_be_written(slots: [Slot]) -> Bool {
  slots.any(slot => not is_pause(slot))
    and slots.all(slot => not is_pause(slot) or slot == :frame(phrases.pause))
    and has_whole_syllables(slots)
    and not has_two_vowels_in_a_syllable(slots)
}

// A syllable starts at the beginning and after each blank or pause, so no syllable spans a join.
fn has_whole_syllables(slots: [Slot]) -> Bool {
  every at, slot in slots {
    not continues_syllable(slot)
      or (at > 0 and slots[at - 1] != :blank and not is_pause(slots[at - 1]))
  }
}

fn has_two_vowels_in_a_syllable(slots: [Slot]) -> Bool {
  var has_vowel = false
  for slot in slots {
    if not continues_syllable(slot) { has_vowel = false }
    if is_vowel(slot) {
      if has_vowel { return true }
      has_vowel = true
    }
  }

  false
}

fn continues_syllable(slot: Slot) -> Bool { slot is :frame(frame) and frame.start is none }

fn is_pause(slot: Slot) -> Bool { slot is :frame(frame) and frame.sound == :pause }

fn is_vowel(slot: Slot) -> Bool { slot is :frame(frame) and frame.sound.is_vowel() }

pub fn find_named(stored: [Entry], name: Str) -> Size? {
  stored.find_where(entry => entry.name is some(own) and own == name)
}

pub fn has_repeated_name(stored: [Entry]) -> Bool {
  claim result == any later in 0..stored.size {
    stored[later].name is not none
      and any earlier in 0..later { stored[earlier].name == stored[later].name }
  }

  for index, entry in stored {
    if entry.name is some(name) and find_named(stored[..index], name) is not none { return true }
  }

  false
}
