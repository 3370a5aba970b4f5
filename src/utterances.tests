import ./notation

fn utter(text: Str, sentence: Str) -> Utterance {
  Utterance(notation.parse(text), Sentence.read(sentence) else panic("it's a sentence"))
}

fn written(text: Str, sentence: Str) -> Text { notation.write_phrase(utter(text, sentence).phrase) }

const greetings = "hi: ^hh-ay,!\n'b-aa-b?\nma: , m-aa"

test "joined phrases keep their stresses and commas, and only the last ending" {
  expect written(greetings, "hi+2") == "^hh-ay, 'b-aa-b?"
  expect written(greetings, "02+2+1") == "'b-aa-b 'b-aa-b ^hh-ay,!"
  expect written(greetings, "hi+ma") == "^hh-ay,, m-aa."
}

fn origins_in(text: Str, sentence: Str) -> Text {
  utter(text, sentence).origins.map(origin => "{origin.phrase}.{origin.index}").join(" ")
}

test "each frame knows where it's stored" {
  expect origins_in(greetings, "ma+hi") == "2.0 2.1 2.2 0.0 0.1 0.2"
}

test "a phrase that the ROM lacks is named" {
  digits = each("0", "4", "65537", "18446744073709551617")
  expect utter(greetings, "hi+{digits}") fails :unknown_number(digits, 3)
  expect utter(greetings, "hi+h") fails :unknown_name("h")
}

test "a sentence can be as long as a packed phrase, and no longer" {
  text = "aa ".repeat(2043) + "\nm\nm,"
  expect utter(text, "1+2+1").phrase.frames.size == 4087
  expect utter(text, "1+3+1") fails :too_long(4088)
}

const forms = "hi: hh-ay, _!\nboth: _ n _?\nonly: _\nma: 'm-aa,?\nb: ^b-iy"

test "each later part fills the next blank, and its ending is dropped" {
  expect written(forms, "hi:ma") == "hh-ay, 'm-aa,!"
  expect written(forms, "both:b:ma+b") == "^b-iy n 'm-aa, ^b-iy?"
  expect written(forms, "hi+both+only:b:ma:b+b:ma") == "hh-ay, ^b-iy 'm-aa, n ^b-iy ^b-iy 'm-aa,."
}

test "a blank counts as a frame in its stored phrase" {
  expect origins_in(forms, "both:b:ma") == "4.0 4.1 1.1 3.0 3.1 3.2"
}

test "there has to be one part for each blank, with no blank of its own" {
  expect utter(forms, "hi") fails :wrong_filler_count(1, 0)
  expect utter(forms, "hi+both:b:b") fails :wrong_filler_count(3, 2)
  expect utter(forms, "b:b") fails :wrong_filler_count(0, 1)
  expect utter(forms, each("hi:only", "hi:only:b", "both:b:b+hi")) fails :blank_in_filler
  expect utter(forms, "hi:bob") fails :unknown_name("bob")
}

test "what fills a blank counts toward a sentence's length, and the blank doesn't" {
  text = "aa ".repeat(2043) + "\n_ m _\n_ m, _"
  expect utter(text, "2:1:1").phrase.frames.size == 4087
  expect utter(text, "3:1:1") fails :too_long(4088)
}

test "n= refuses whichever of its own words has a blank, and no other" {
  names = ["one", "two", "twenty", "hundred", "thousand"]
  gapped = each(names)
  text = names.map(name => if name == gapped { "{name}: aa _" } else { "{name}: aa" }).join("\n")
  for (number, words) in [
    (1, "one"),
    (22, "twenty+two"),
    (200, "two+hundred"),
    (1120, "one+thousand+one+hundred+twenty"),
  ] {
    if words.split('+').has(gapped) {
      expect utter(text, "n={number}") fails :blank_in_word(word) and word.name == gapped
    } else {
      expect utter(text, "n={number}") == utter(text, words)
    }
  }
}
