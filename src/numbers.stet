// Puts a number into English words, with no "and".

pub type Number = Int where 0 <= it <= 999_999

// Each word is spoken by the phrase that has its name.
pub table Word | value: Int {
  zero         | 0
  one          | 1
  two          | 2
  three        | 3
  four         | 4
  five         | 5
  six          | 6
  seven        | 7
  eight        | 8
  nine         | 9
  ten          | 10
  eleven       | 11
  twelve       | 12
  thirteen     | 13
  fourteen     | 14
  fifteen      | 15
  sixteen      | 16
  seventeen    | 17
  eighteen     | 18
  nineteen     | 19
  twenty       | 20
  thirty       | 30
  forty        | 40
  fifty        | 50
  sixty        | 60
  seventy      | 70
  eighty       | 80
  ninety       | 90
  hundred      | 100
  thousand     | 1000
}

pub fn words_for(number: Number) -> List<Word> {
  // A number is always spoken as that number.
  claim understood(result) == number

  if number == 0 { return [:zero] }
  if number < 1000 { return group_words(number) }
  group_words(number / 1000) + [Word.thousand] + group_words(number % 1000)
}

// The words for a group of three digits. There are none for 000.
fn group_words(group: Int) -> List<Word> {
  require 0 <= group < 1000

  claim not result.has(:thousand)
  claim if group == 0 { result.is_empty() } else { below_thousand(result) == group }

  if group < 100 { return pair_words(group) }
  [word_for(group / 100), Word.hundred] + pair_words(group % 100)
}

// The same, for two digits.
fn pair_words(pair: Int) -> List<Word> {
  require 0 <= pair < 100

  claim every word in result { word.value < 100 }
  claim if pair == 0 { result.is_empty() } else { below_hundred(result) == pair }

  if pair == 0 { return [] }
  if pair < 20 or pair % 10 == 0 { return [word_for(pair)] }
  [word_for(pair - pair % 10), word_for(pair % 10)]
}

fn word_for(value: Int) -> Word {
  claim result.value == value

  Word.all.first_where(word => word.value == value) else panic("this number has a word of its own")
}

// What a listener takes some words to mean. It's none unless they're a number in proper English.
spec fn understood(words: [Word]) -> Int? {
  if words == [Word.zero] { return 0 }
  at = words.find(:thousand) else return below_thousand(words)
  thousands = try below_thousand(words[..at])
  1000 * thousands + if at + 1 == words.size { 0 } else { try below_thousand(words[at + 1..]) }
}

spec fn below_thousand(words: [Word]) -> Int? {
  if words.get(1) != :hundred { return below_hundred(words) }
  if not (1 <= words[0].value <= 9) { return none }
  100 * words[0].value + if words.size == 2 { 0 } else { try below_hundred(words[2..]) }
}

spec fn below_hundred(words: [Word]) -> Int? {
  match words {
    [only] if 1 <= only.value <= 90 => only.value
    [tens, units] if 20 <= tens.value <= 90 and 1 <= units.value <= 9 => tens.value + units.value
    else => none
  }
}
