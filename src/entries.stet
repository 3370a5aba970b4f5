// An entry is a phrase as it's written and stored, which may have a name.
import ./phrases { Ending, Frame, Phrase, starts_with_syllable }

pub type Name = Text where is_name(it)

pub fn is_name(bytes: [u8]) -> Bool {
  1 <= bytes.size <= 16
    and bytes[0] is 'a'..='z'
    and bytes.all(byte => byte is 'a'..='z' | '0'..='9' | '_')
}

pub data Entry { name: Name?, frames: List<Frame>, ending: Ending }
  where starts_with_syllable(frames)

pub fn Entry.unnamed(phrase: Phrase) -> Entry {
  Entry { name: none, frames: phrase.frames, ending: phrase.ending }
}

pub fn Entry.phrase(self) -> Phrase { Phrase { frames: @frames, ending: @ending } }

pub fn find_named(stored: [Entry], name: Str) -> Size? {
  stored.find_where(entry => entry.name is some(own) and own == name)
}

pub fn has_repeated_name(stored: [Entry]) -> Bool {
  for index, entry in stored {
    if entry.name is some(name) and find_named(stored[..index], name) is not none { return true }
  }

  false
}
