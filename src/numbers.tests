fn spoken(number: Number) -> Text { words_for(number).map(word => word.name).join(" ") }

test spoken {
  0       => "zero"
  13      => "thirteen"
  20      => "twenty"
  42      => "forty two"
  100     => "one hundred"
  110     => "one hundred ten"
  1000    => "one thousand"
  1205    => "one thousand two hundred five"
  19_019  => "nineteen thousand nineteen"
  100_001 => "one hundred thousand one"
  500_040 => "five hundred thousand forty"
  999_999 => "nine hundred ninety nine thousand nine hundred ninety nine"
}
