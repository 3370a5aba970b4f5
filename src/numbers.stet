// Puts a number into English words, with no "and".

pub type Number = Int where 0 <= it <= 999_999

// Each word is spoken by the phrase that has its name.
pub table Word | value: Int {
  zero         | 0
  one          | 1
  two          | 2
  three        | 3
  four         | 4
  five         | 5
  six          | 6
  seven        | 7
  eight        | 8
  nine         | 9
  ten          | 10
  eleven       | 11
  twelve       | 12
  thirteen     | 13
  fourteen     | 14
  fifteen      | 15
  sixteen      | 16
  seventeen    | 17
  eighteen     | 18
  nineteen     | 19
  twenty       | 20
  thirty       | 30
  forty        | 40
  fifty        | 50
  sixty        | 60
  seventy      | 70
  eighty       | 80
  ninety       | 90
  hundred      | 100
  thousand     | 1000
}

pub fn words_for(number: Number) -> List<Word> {
  if number == 0 { return [:zero] }
  if number < 1000 { return group_words(number) }
  group_words(number / 1000) + [Word.thousand] + group_words(number % 1000)
}

// The words for a group of three digits. There are none for 000.
fn group_words(group: Int) -> List<Word> {
  require 0 <= group < 1000

  if group < 100 { return pair_words(group) }
  [word_for(group / 100), Word.hundred] + pair_words(group % 100)
}

// The same, for two digits.
fn pair_words(pair: Int) -> List<Word> {
  require 0 <= pair < 100

  if pair == 0 { return [] }
  if pair < 20 or pair % 10 == 0 { return [word_for(pair)] }
  [word_for(pair - pair % 10), word_for(pair % 10)]
}

fn word_for(value: Int) -> Word {
  Word.all.first_where(word => word.value == value) else panic("this number has a word of its own")
}
