// Reads and writes phrases as text, one to a line:
//
//   hello: hh-ax 'l-ow, ^w-er-l-d!  # Hello, world!
//
// The name is optional. Spaces separate syllables, and hyphens separate the sounds of a syllable. A
// stress mark goes before its syllable, and a comma after one is a pause. `_` in place of a
// syllable is a blank.
import ./entries { Entry, Name, Slot }
import ./phrases { Ending, Frame, Phrase, Stress }
import ./sounds { Sound }

const blank_mark = "_"

pub type Problem =
  | unknown_sound(Text)
  | missing_sound(Text)
  | two_vowels(Text)
  | no_sounds
  | blank_in_syllable(Text)
  | bad_name(Text)
  | repeated_name(Text)

pub data BadLine { number: Int, problem: Problem }

BadLine is Shown {
  fn text(self) -> Text {
    reason = match @problem {
      :unknown_sound(name) => "there's no sound called \"{name}\""
      :missing_sound(syllable) => "a sound is missing from \"{syllable}\""
      :two_vowels(syllable) => "\"{syllable}\" has more than one vowel, so split it with a space"
      :no_sounds => "the phrase has no sounds"
      :blank_in_syllable(syllable) =>
        "a blank can't have a stress mark or a hyphen, as in \"{syllable}\""
      :bad_name(name) => "\"{name}\" isn't a name, which is a letter and up to 15 of a-z, 0-9 and _"
      :repeated_name(name) => "an earlier phrase is already called \"{name}\""
    }

    "line {@number}: {reason}"
  }
}

// Skips blank lines and comments. A line ends with LF, CR LF or CR.
pub fn parse(text: Str) -> List<Entry> {
  var parsed = List<Entry>(), names = Set<Text>()
  with_line_feeds = text.replace("\r\n", "\n").replace("\r", "\n")
  for index, line in with_line_feeds.lines() {
    (written, _) = without_byte_order_marks(line).cut('#')
    if written.is_blank() { continue }
    entry = parse_entry(written) catch problem { fail BadLine { number: index + 1, problem } }
    if entry.name is some(name) and not names.add(name) {
      fail BadLine { number: index + 1, problem: :repeated_name(name) }
    }

    parsed.push(entry)
  }

  parsed
}

// Joining files puts each one's mark at the start of a line, and an empty file leaves two together.
fn without_byte_order_marks(line: Str) -> Str {
  var rest = line
  while rest.strip_prefix("\u{feff}") is some(after) { rest = after }
  rest
}

pub fn parse_entry(line: Str) -> Entry {
  (name, rest) = split_name(line.trim())
  (body, ending) = split_ending(rest)
  var slots = List<Slot>()
  for index, clause in body.split(',').list() {
    if index > 0 { slots.push(:frame(phrases.pause)) }
    for syllable in clause.words() {
      if syllable == blank_mark {
        slots.push(:blank)
      } else {
        for frame in parse_syllable(syllable) { slots.push(:frame(frame)) }
      }
    }
  }

  if slots.all(slot => slot == :frame(phrases.pause)) { fail Problem.no_sounds }
  Entry { name, slots, ending }
}

fn split_name(line: Str) -> (Name?, Str) {
  (written, some(rest)) = line.cut(':') else return (none, line)
  name = Name.of(written) else fail Problem.bad_name(written)
  (name, rest)
}

fn split_ending(line: Str) -> (Str, Ending) {
  for ending in Ending.all {
    if line.strip_suffix("{ending.mark}") is some(body) { return (body, ending) }
  }

  (line, :statement)
}

fn parse_syllable(syllable: Str) -> List<Frame> {
  stress = Stress.all.last_where(each => syllable.starts_with(each.mark)) else Stress.weak
  var frames = List<Frame>()
  for name in syllable.trim_prefix(stress.mark).split('-') {
    if name.is_empty() { fail Problem.missing_sound(syllable) }
    if name == blank_mark { fail Problem.blank_in_syllable(syllable) }
    sound = sound_named(name) else fail Problem.unknown_sound(name)
    frames.push(Frame { sound, start: if frames.is_empty() { stress } else { none } })
  }

  if frames.count(frame => frame.sound.is_vowel()) > 1 { fail Problem.two_vowels(syllable) }
  frames
}

// A pause is written as a comma, and not by its name.
fn sound_named(name: Str) -> Sound? {
  sound = try Sound.from_name(name.lower_ascii())
  if sound == :pause { none } else { sound }
}

pub fn write(entry: Entry) -> Text {
  line = write_slots(entry.slots, entry.ending)
  if entry.name is some(name) { "{name}: {line}" } else { line }
}

pub fn write_phrase(phrase: Phrase) -> Text {
  write_slots(phrase.frames.map(frame => Slot.frame(frame)), phrase.ending)
}

fn write_slots(slots: [Slot], ending: Ending) -> Text {
  var text = ""
  for index, slot in slots {
    space = if index == 0 { "" } else { " " }
    match slot {
      :blank => text.add("{space}{blank_mark}")
      :frame(frame) if frame.sound == :pause => text.add(",")
      :frame(Frame { sound, start: some(stress) }) => text.add("{space}{stress.mark}{sound.name}")
      :frame(Frame { sound, start: none }) => text.add("-{sound.name}")
    }
  }

  "{text}{ending.mark}"
}
