import ./notation

fn utter(text: Str, sentence: Str) -> Utterance {
  Utterance(notation.parse(text), Sentence.read(sentence) else panic("it's a sentence"))
}

fn written(text: Str, sentence: Str) -> Text {
  notation.write(Entry.unnamed(utter(text, sentence).phrase))
}

const greetings = "hi: ^hh-ay,!\n'b-aa-b?\nma: , m-aa"

test "joined phrases keep their stresses and commas, and only the last ending" {
  expect written(greetings, "hi+2") == "^hh-ay, 'b-aa-b?"
  expect written(greetings, "02+2+1") == "'b-aa-b 'b-aa-b ^hh-ay,!"
  expect written(greetings, "hi+ma") == "^hh-ay,, m-aa."
}

fn origins_in(text: Str, sentence: Str) -> Text {
  utter(text, sentence).origins.map(origin => "{origin.phrase}.{origin.index}").join(" ")
}

test "each frame knows where it's stored" {
  expect origins_in(greetings, "ma+hi") == "2.0 2.1 2.2 0.0 0.1 0.2"
}

test "a phrase that the ROM lacks is named" {
  digits = each("0", "4", "65537", "18446744073709551617")
  expect utter(greetings, "hi+{digits}") fails :unknown_number(digits, 3)
  expect utter(greetings, "hi+h") fails :unknown_name("h")
}

test "a sentence can be as long as a packed phrase, and no longer" {
  text = "aa ".repeat(2043) + "\nm\nm,"
  expect utter(text, "1+2+1").phrase.frames.size == 4087
  expect utter(text, "1+3+1") fails :too_long(4088)
}
