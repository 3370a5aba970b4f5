test "a sentence is parts separated by colons, and a part is pieces joined by +" {
  expect Sentence.read("hello+04:n:a+b") == Sentence {
    said: [:named("hello"), :numbered("04")],
    fillers: [[:named("n")], [:named("a"), :named("b")]],
  }
}

test "a sentence prints as it was written" {
  text = each("1", "0", "99999999999999999999", "ma_2+4+sixteen_letters_", "a:b+1:2")
  expect Sentence.read(text)?.text() == text
}

test "anything else isn't a sentence" {
  for text in [
    "", "+", "+1", "-1", "1+", "1++2", "1 2", " 1", "1.0", "1a", "_", "Hi", "é",
    "seventeen_letters",
  ] {
    expect Sentence.read(text) is none
  }

  expect Sentence.read(each(":", ":1", "1:", "1::2", "1:+2", "1+:2", "1:-2")) is none
}

test "n= stands for its words, joined by +" {
  expect Sentence.read("n=1205")?.text() == "one+thousand+two+hundred+five"
  expect Sentence.read("n+n=0:n=0000000000000000000000021+2")?.text() == "n+zero:twenty+one+2"
}

test "n= takes only the digits of 0 to 999999" {
  for digits in [
    "", "-0", "-1", "+1", "1000000", "18446744073709551617", "1.0", "1,000", "1_0", " 1", "two",
    "n=1", "٣",
  ] {
    expect Sentence.read("n={digits}") is none
  }
}
