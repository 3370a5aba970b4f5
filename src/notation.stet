// Reads and writes phrases as text, one to a line:
//
//   hh-ax 'l-ow, ^w-er-l-d!  # Hello, world!
//
// Spaces separate syllables, and hyphens separate the sounds of a syllable. A stress mark goes
// before its syllable, and a comma after one is a pause.
import ./phrases { Ending, Frame, Phrase, Stress }
import ./sounds { Sound }

pub type Problem = unknown_sound(Text) | missing_sound(Text) | two_vowels(Text) | no_sounds

pub data BadLine { number: Int, problem: Problem }

BadLine is Shown {
  fn text(self) -> Text {
    reason = match @problem {
      :unknown_sound(name) => "there's no sound called \"{name}\""
      :missing_sound(syllable) => "a sound is missing from \"{syllable}\""
      :two_vowels(syllable) => "\"{syllable}\" has more than one vowel, so split it with a space"
      :no_sounds => "the phrase has no sounds"
    }

    "line {@number}: {reason}"
  }
}

// Skips blank lines and comments. A line ends with LF, CR LF or CR.
pub fn parse(text: Str) -> List<Phrase> {
  var parsed = List<Phrase>()
  with_line_feeds = text.trim_prefix("\u{feff}").replace("\r\n", "\n").replace("\r", "\n")
  for index, line in with_line_feeds.lines() {
    (written, _) = line.cut('#')
    if written.is_blank() { continue }
    parsed.push(parse_phrase(written) catch problem { fail BadLine { number: index + 1, problem } })
  }

  parsed
}

pub fn parse_phrase(line: Str) -> Phrase {
  (body, ending) = split_ending(line.trim())
  var frames = List<Frame>()
  for index, clause in body.split(',').list() {
    if index > 0 { frames.push(phrases.pause) }
    for syllable in clause.words() { frames.append(parse_syllable(syllable)) }
  }

  if frames.all(frame => frame.sound == :pause) { fail Problem.no_sounds }
  Phrase { frames, ending }
}

fn split_ending(line: Str) -> (Str, Ending) {
  for ending in Ending.all {
    if line.strip_suffix("{ending.mark}") is some(body) { return (body, ending) }
  }

  (line, :statement)
}

fn parse_syllable(syllable: Str) -> List<Frame> {
  stress = Stress.all.last_where(each => syllable.starts_with(each.mark)) else Stress.weak
  var frames = List<Frame>()
  for name in syllable.trim_prefix(stress.mark).split('-') {
    if name.is_empty() { fail Problem.missing_sound(syllable) }
    sound = sound_named(name) else fail Problem.unknown_sound(name)
    frames.push(Frame { sound, start: if frames.is_empty() { stress } else { none } })
  }

  if frames.count(frame => frame.sound.is_vowel()) > 1 { fail Problem.two_vowels(syllable) }
  frames
}

// A pause is written as a comma, and not by its name.
fn sound_named(name: Str) -> Sound? {
  sound = try Sound.from_name(name.lower_ascii())
  if sound == :pause { none } else { sound }
}

pub fn write(phrase: Phrase) -> Text {
  var text = ""
  for frame in phrase.frames {
    if frame.sound == :pause {
      text.add(",")
    } else if frame.start is some(stress) {
      if not text.is_empty() { text.add(" ") }
      text.add("{stress.mark}{frame.sound.name}")
    } else {
      text.add("-{frame.sound.name}")
    }
  }

  "{text}{phrase.ending.mark}"
}
