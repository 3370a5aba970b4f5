import ./samples { Spelling }

test "a phrase becomes one frame for each sound" {
  expect parse_entry("hh-ax 'l-ow, ^m-iy?") == Entry {
    name: none,
    slots: [
      :frame(Frame { sound: :hh, start: :weak }),
      :frame(Frame { sound: :ax }),
      :frame(Frame { sound: :l, start: :stressed }),
      :frame(Frame { sound: :ow }),
      :frame(Frame { sound: :pause, start: :weak }),
      :frame(Frame { sound: :m, start: :emphatic }),
      :frame(Frame { sound: :iy }),
    ],
    ending: :question,
  }
}

test "case, spacing and a final period are optional" {
  expect write(parse_entry("  HH-AY\t,'y-uw ")) == "hh-ay, 'y-uw."
  expect write(parse_entry("sh-sh !")) == "sh-sh!"
}

test "blank lines, comments and a byte-order mark are skipped" {
  parsed = parse("\u{feff}# Greetings\r\n\r\n'hh-ay!  # Hi.\r\n'b-ay")
  expect parsed.map(write) == ["'hh-ay!", "'b-ay."]
}

test "a carriage return alone ends a line" {
  expect parse("'hh-ay!  # Hi.\r'b-ay\r'n-ow\r").map(write) == ["'hh-ay!", "'b-ay.", "'n-ow."]
}

test "a mistake is reported with its line" {
  expect parse("ay\n\nq-ay") fails BadLine { number: 3, problem: :unknown_sound("q") }
  expect parse_entry("pause") fails :unknown_sound("pause")
  expect parse_entry("ay. ay.") fails :unknown_sound("ay.")
  expect parse_entry("''ay") fails :unknown_sound("'ay")
  expect parse_entry("m--ay") fails :missing_sound("m--ay")
  expect parse_entry("' ay") fails :missing_sound("'")
  expect parse_entry("hh-ax-l-ow") fails :two_vowels("hh-ax-l-ow")
  expect parse_entry(each(".", ",", ", ,!")) fails :no_sounds
}

test "a line may begin with a name" {
  name = each("a", "ma_2", "aa", "n", "sixteen_letters_")
  line = each("{name}: 'aa!", "  {name}:'aa !  # note: a shout")
  expect parse(line).map(write) == ["{name}: 'aa!"]
}

test "a name needn't begin as a sound does" { expect parse("q:d").map(write) == ["q: d."] }

test "a bad or repeated name is reported with its line" {
  name = each("", "Yes", "yeS", "2a", "_a", "a-b", "a b", "yes ", "é", "seventeen_letters")
  expect parse("ay\n{name}: ay") fails BadLine { number: 2, problem: :bad_name(name) }
  expect parse("a: ay\nb: ay\nay\nay\na: iy") fails BadLine {
    number: 5,
    problem: :repeated_name("a"),
  }

  expect parse_entry("a: b: ay") fails :unknown_sound("b:")
  expect parse_entry(each("a:", "a: ,!")) fails :no_sounds
}

test "a blank stands in place of a syllable" {
  expect parse_entry("_ m _").slots == [:blank, :frame(Frame { sound: :m, start: :weak }), :blank]
  line = each("_.", "a: _?", "_ _!", ", _,.", "a: , _, 'aa _.")
  expect write(parse_entry(line)) == line
  expect write(parse_entry("a:_,_")) == "a: _, _."
}

test "a blank can't be stressed, or be part of a syllable" {
  syllable = each("'_", "^_", "_-s", "s-_", "'s-_-t", "_-_", "_-")
  expect parse("ay\nay {syllable}") fails BadLine {
    number: 2,
    problem: :blank_in_syllable(syllable),
  }

  expect parse_entry("-_") fails :missing_sound("-_")
  expect parse_entry("__") fails :unknown_sound("__")
}

type Spoken = Sound where it != :pause
type Consonant = Sound where it != :pause and not it.is_vowel()

data Syllable {
  stress: Stress,
  first: Spoken,
  rest: List<Consonant>,
  then_blank: Bool,
  then_pause: Bool,
}

test "what's written reads back the same" (
  spelling: Spelling?,
  first: Syllable,
  rest: List<Syllable>,
  ending: Ending,
) {
  var slots = List<Slot>()
  for syllable in [first] + rest {
    slots.push(:frame(Frame { sound: syllable.first, start: syllable.stress }))
    for sound in syllable.rest { slots.push(:frame(Frame { sound })) }
    if syllable.then_blank { slots.push(:blank) }
    if syllable.then_pause { slots.push(:frame(phrases.pause)) }
  }

  entry = Entry { name: spelling?.name(), slots, ending }
  expect parse_entry(write(entry)) == entry
}

table LineEnd | text: Str {
  unix        | "\n"
  windows     | "\r\n"
  old_mac     | "\r"
}

type MarkCount = Int where 0 <= it <= 2

data Line {
  byte_order_marks: MarkCount,
  has_name: Bool,
  has_phrase: Bool,
  has_comment: Bool,
  end: LineEnd,
}

test "each line is read by itself, however it begins and ends" (lines: List<Line>) {
  var text = "", expected = List<Text>()
  for index, line in lines {
    // A blank line has a space, so that a CR before it and an LF after it stay two endings.
    name = if line.has_name { "a{index}: " } else { "" }
    phrase = name + "m ".repeat(index) + "aa"
    text.add("\u{feff}".repeat(line.byte_order_marks))
    text.add(if line.has_phrase { phrase } else { " " })
    if line.has_comment { text.add("# iy") }
    text.add(line.end.text)
    if line.has_phrase { expected.push("{phrase}.") }
  }

  expect parse(text).map(write) == expected
  expect parse("{text}q") fails BadLine { number: lines.size + 1, problem: :unknown_sound("q") }
}

test "a byte order mark anywhere else in a phrase is refused" {
  line = "hi: 'hh-ay, _ m!"
  at = each(1..=line.size)
  expect parse("ay\n{line[..at]}\u{feff}{line[at..]}") fails BadLine { number: 2, .. }
}
