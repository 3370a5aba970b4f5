// Reads and writes phrases as text, one to a line:
//
//   hello: hh-ax 'l-ow, ^w-er-l-d!  # Hello, world!
//
// The name is optional. Spaces separate syllables, and hyphens separate the sounds of a syllable. A
// stress mark goes before its syllable, and a comma after one is a pause.
import ./entries { Entry, Name }
import ./phrases { Ending, Frame, Stress }
import ./sounds { Sound }

pub type Problem =
  | unknown_sound(Text)
  | missing_sound(Text)
  | two_vowels(Text)
  | no_sounds
  | bad_name(Text)
  | repeated_name(Text)

pub data BadLine { number: Int, problem: Problem }

BadLine is Shown {
  fn text(self) -> Text {
    reason = match @problem {
      :unknown_sound(name) => "there's no sound called \"{name}\""
      :missing_sound(syllable) => "a sound is missing from \"{syllable}\""
      :two_vowels(syllable) => "\"{syllable}\" has more than one vowel, so split it with a space"
      :no_sounds => "the phrase has no sounds"
      :bad_name(name) => "\"{name}\" isn't a name, which is a letter and up to 15 of a-z, 0-9 and _"
      :repeated_name(name) => "an earlier phrase is already called \"{name}\""
    }

    "line {@number}: {reason}"
  }
}

// Skips blank lines and comments. A line ends with LF, CR LF or CR.
pub fn parse(text: Str) -> List<Entry> {
  var parsed = List<Entry>()
  with_line_feeds = text.trim_prefix("\u{feff}").replace("\r\n", "\n").replace("\r", "\n")
  for index, line in with_line_feeds.lines() {
    (written, _) = line.cut('#')
    if written.is_blank() { continue }
    entry = parse_entry(written) catch problem { fail BadLine { number: index + 1, problem } }
    if entry.name is some(name) and entries.find_named(parsed, name) is not none {
      fail BadLine { number: index + 1, problem: :repeated_name(name) }
    }

    parsed.push(entry)
  }

  parsed
}

pub fn parse_entry(line: Str) -> Entry {
  (name, rest) = split_name(line.trim())
  (body, ending) = split_ending(rest)
  var frames = List<Frame>()
  for index, clause in body.split(',').list() {
    if index > 0 { frames.push(phrases.pause) }
    for syllable in clause.words() { frames.append(parse_syllable(syllable)) }
  }

  if frames.all(frame => frame.sound == :pause) { fail Problem.no_sounds }
  Entry { name, frames, ending }
}

fn split_name(line: Str) -> (Name?, Str) {
  (written, some(rest)) = line.cut(':') else return (none, line)
  name = Name.of(written) else fail Problem.bad_name(written)
  (name, rest)
}

fn split_ending(line: Str) -> (Str, Ending) {
  for ending in Ending.all {
    if line.strip_suffix("{ending.mark}") is some(body) { return (body, ending) }
  }

  (line, :statement)
}

fn parse_syllable(syllable: Str) -> List<Frame> {
  stress = Stress.all.last_where(each => syllable.starts_with(each.mark)) else Stress.weak
  var frames = List<Frame>()
  for name in syllable.trim_prefix(stress.mark).split('-') {
    if name.is_empty() { fail Problem.missing_sound(syllable) }
    sound = sound_named(name) else fail Problem.unknown_sound(name)
    frames.push(Frame { sound, start: if frames.is_empty() { stress } else { none } })
  }

  if frames.count(frame => frame.sound.is_vowel()) > 1 { fail Problem.two_vowels(syllable) }
  frames
}

// A pause is written as a comma, and not by its name.
fn sound_named(name: Str) -> Sound? {
  sound = try Sound.from_name(name.lower_ascii())
  if sound == :pause { none } else { sound }
}

pub fn write(entry: Entry) -> Text {
  var text = ""
  for frame in entry.frames {
    if frame.sound == :pause {
      text.add(",")
    } else if frame.start is some(stress) {
      if not text.is_empty() { text.add(" ") }
      text.add("{stress.mark}{frame.sound.name}")
    } else {
      text.add("-{frame.sound.name}")
    }
  }

  label = if entry.name is some(name) { "{name}: " } else { "" }
  "{label}{text}{entry.ending.mark}"
}
