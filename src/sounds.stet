// The speech sounds of English, under their ARPAbet names, and the clock that times them.

// Everything but the audio itself moves in ticks.
pub const tick_ms = 5

pub type Percent = Int where 0 <= it <= 100

// How a sound is made. An approximant is a consonant that flows like a vowel.
pub type Manner = vowel | approximant | nasal | fricative | stop | affricate | silence

// `ticks` is a sound's usual length, and `opening` is how far the jaw drops for it.
//
// A sound's position here is its code in a ROM, so add new ones only at the end.
pub table Sound | manner: Manner | ticks: u8 | opening: Percent {
  pause         | :silence       | 40        | 0
  iy            | :vowel         | 26        | 35   // beet
  ih            | :vowel         | 20        | 45   // bit
  ey            | :vowel         | 32        | 60   // bait
  eh            | :vowel         | 23        | 70   // bet
  ae            | :vowel         | 34        | 95   // bat
  aa            | :vowel         | 34        | 100  // father
  ao            | :vowel         | 34        | 85   // bought
  ow            | :vowel         | 34        | 65   // boat
  uh            | :vowel         | 22        | 45   // book
  uw            | :vowel         | 30        | 35   // boot
  ah            | :vowel         | 22        | 75   // but
  ax            | :vowel         | 18        | 50   // the a of about
  er            | :vowel         | 30        | 45   // bird
  ay            | :vowel         | 40        | 95   // bite
  aw            | :vowel         | 42        | 95   // bout
  oy            | :vowel         | 44        | 75   // boy
  w             | :approximant   | 14        | 20
  y             | :approximant   | 14        | 25  // yes
  r             | :approximant   | 14        | 25
  l             | :approximant   | 14        | 30
  m             | :nasal         | 16        | 0
  n             | :nasal         | 13        | 20
  ng            | :nasal         | 17        | 25  // sing
  hh            | :fricative     | 14        | 40  // hat
  f             | :fricative     | 20        | 10
  v             | :fricative     | 13        | 10
  th            | :fricative     | 19        | 20  // thin
  dh            | :fricative     | 10        | 20  // this
  s             | :fricative     | 21        | 10
  z             | :fricative     | 16        | 10
  sh            | :fricative     | 22        | 15
  zh            | :fricative     | 15        | 15  // measure
  p             | :stop          | 16        | 0
  b             | :stop          | 14        | 0
  t             | :stop          | 14        | 15
  d             | :stop          | 12        | 15
  k             | :stop          | 16        | 25
  g             | :stop          | 14        | 25
  ch            | :affricate     | 24        | 15
  jh            | :affricate     | 19        | 15  // judge
}

pub fn Sound.is_vowel(self) -> Bool {
  // The claims about slowing rely on this, so the vowels are listed again here.
  claim result
    == (self is :iy | :ih | :ey | :eh | :ae | :aa | :ao | :ow | :uh | :uw | :ah | :ax | :er | :ay
      | :aw | :oy)

  @manner == :vowel
}

pub fn Sound.closes_lips(self) -> Bool { self is :p | :b | :m }

// Whether the throat buzzes during the sound.
pub fn Sound.is_voiced(self) -> Bool {
  self is not :pause | :hh | :f | :th | :s | :sh | :p | :t | :k | :ch
}
