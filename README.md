# voicebox

A robot voice for a talking toy, with no recordings. It packs phrases into a ROM at a byte for each
speech sound, and speaks them by passing a buzz and a hiss through three fixed-point resonators. It
writes the audio, and the commands for the motor that moves the toy's jaw.

    stet build -o voicebox
    ./voicebox pack examples/robot.txt --out robot.rom
    ./voicebox list robot.rom
    ./voicebox say robot.rom 1 2 3 --audio hello.wav --jaw hello.csv
    ./voicebox say robot.rom 2 --interrupt 4@900 --pitch 180 --audio ouch.wav --jaw ouch.csv
    ./voicebox say robot.rom 1 --volume 40 --audio bedtime.wav --jaw bedtime.csv

The hundred example phrases take 1,580 of the ROM's 4,096 bytes, or 2.8 bytes a syllable. A hundred
phrases always fit if they average 39 sounds, pauses and blanks or fewer, and have no names.

The second example has the thirty number words and five phrases with blanks. With the first, it takes
2,044 bytes.

    cat examples/robot.txt examples/numbers.txt > both.txt
    ./voicebox pack both.txt --out both.rom
    ./voicebox list both.rom score:n=42
    ./voicebox say both.rom sum:two:n=205 answer:n=207 --audio sum.wav --jaw sum.csv

## Writing phrases
Put one phrase on each line. They're numbered from 1, and `#` starts a comment. Byte order marks
at the start of a line are ignored, so files that have them can be joined.

    hh-ax 'l-ow, ay ae-m ax ^r-ow b-aa-t!  # Hello, I am a robot!

Hyphens join the sounds of a syllable, which has at most one vowel, and spaces separate syllables.
`'` before a syllable stresses it, and `^` stresses it more. A comma is a pause. A final `.`, `?` or
`!` sets the tune.

    score: y-uw 's-k-ao-r-d _ 'p-oy-n-t-s!  # You scored _ points!

A line may begin with a name and, straight after it, a colon. A name is 1 to 16 of `a-z`, `0-9` and
`_`, beginning with a letter, and no two phrases can share one. It costs its length plus one byte.
Named phrases still have numbers.

`_` in place of a syllable is a blank, and costs one byte. It can't have a stress mark or a hyphen. A
phrase may have blanks and no sounds.

`list ROM` prints the phrases in this form, and its output packs to the same ROM.

The sounds have their ARPAbet names:

| Kind | Sounds |
|-|-|
| Vowels | `iy` beet, `ih` bit, `ey` bait, `eh` bet, `ae` bat, `aa` father, `ao` bought, `ow` boat, `uh` book, `uw` boot, `ah` but, `ax` the a of about, `er` bird, `ay` bite, `aw` bout, `oy` boy |
| Lip-closing | `p` `b` `m` |
| Others | `t` `d` `k` `g` `f` `v` `s` `z` `n` `l` `r` `w` `y`, `hh` hat, `ng` sing, `th` thin, `dh` this, `sh` she, `zh` measure, `ch` chip, `jh` judge |

## Sentences
| Write | For |
|-|-|
| `4`, `forty` | A phrase, by its number or its name |
| `forty+two` | Pieces joined into a part, with no pause added |
| `score:forty+two` | The first part, with each later part in its next blank |
| `n=1205` | `one+thousand+two+hundred+five`, for any number from 0 to 999999 |

A sentence is spoken as one phrase, with one tune and one rest, and an interruption drops all that's
left of it. It has the ending of the first part's last phrase. Stresses and commas stay.

`n=` uses the phrases named `zero` to `nineteen`, `twenty` to `ninety`, `hundred` and `thousand`. Only
the words that it uses have to be in the ROM, and those can't have blanks. A word with a blank can
still be asked for by its name or its number.

`list ROM SENTENCE...` prints each sentence written out on a line.

A sentence that isn't of this form exits with 2. One exits with 1 if the ROM lacks a phrase or word,
if there isn't exactly one later part for each blank, if a later part or a word of `n=` has a blank,
or if it has over 4,087 sounds and pauses. Either way, nothing is written or printed but the error.

## Speaking
`say` speaks its sentences in turn. It exits with 1 if it refuses its input, and with 2 for a
wrong option or a file that it can't read or write, as the other commands do. Any command exits with
101 if its standard output can't be written, and `say` and `pack` have saved their files by then. If
that's a pipe whose reader has gone, as with `| head`, it ends quietly with 141.

| Option | Meaning | Range | Default |
|-|-|-|-|
| `--interrupt SENTENCE@MS` | Asks for a sentence at that time. It can be repeated | | |
| `--pitch HZ` | The pitch that the tune moves around | 50 to 400 | 110 |
| `--volume PERCENT` | Scales each sample, rounding toward zero | 0 to 400 | 100 |
| `--jaw-travel MS` | The motor's time from shut to wide open | 5 to 2000, by fives | 100 |
| `--jaw-lag MS` | The motor's delay before it obeys a command | 0 to 500, by fives | 20 |

The voice never clips. If a volume would take any sample past 16 bits, `say` exits with 1, writes
nothing, and names the loudest volume that fits. That depends on the phrases and the pitch, and is
never below 100. Said one at a time at the usual pitch, the hundred example phrases all fit at 155,
and half of them at 230. At 0 the audio is silent, and the jaw still moves.

Either output can be /dev/null. With both, `say` just prints the length, which times a sentence.

Runs on the same files take turns, so both files come from the last to finish. After Ctrl-C or a
plain `kill` the two are both old or both new, and neither `say` nor `pack` leaves a partly written
file.

The audio is a 16-bit mono WAV file at 10 kHz. The jaw file has a row for every 5 ms:

| Column | Meaning |
|-|-|
| `ms` | The time in the audio |
| `command` | The position to send to the motor now, from 0 (shut) to 1000 (wide open) |
| `position` | Where the jaw is now |
| `phrase`, `frame`, `sound` | What's being heard, if anything: the stored phrase that it comes from, its place there (a blank counts as a frame), and its name |

The ROM's format is at the top of src/rom.stet.

## What's proved
These hold for any phrases, playlist, interruptions, motor options, pitch and volume. To the toy a
sentence is one phrase, so what's said here about speaking a phrase holds across every join.

- **The jaw is shut in time.** A motor that's fed the jaw file's rounded commands is fully shut from
  the start to the end of every row of a p, b or m, and when the file ends. This assumes that the
  motor has the travel and lag that its options give.
- **The jaw opens.** From the start of every vowel it opens at full speed, until it's as wide as the
  vowel asks or the vowel's usual length is over. The motor follows that to within a thousandth of
  wide open.
- **Slowing is exact.** Every sound has its usual length, except the last vowel before a p, b or m.
  If the jaw needs longer to open and shut again, that vowel is held for just the extra time, even if
  an interruption then cancels the p, b or m.
- **A phrase is heard whole,** with no tick skipped or repeated, unless it's interrupted. Even then,
  the syllable that's being heard is finished, and no later one is begun. A phrase that's
  interrupted before its first sound isn't heard at all. The playlist's phrases never interrupt: each
  waits until the toy has finished and rested for 250 ms.
- **An interruption is heard as soon as it can be.** It's asked for at the first tick at or after its
  time. Its phrase starts once the syllable is over, the motor's lag has passed, and the jaw can shut
  for any p, b or m before its first vowel. It waits in silence for no longer than the lag plus the
  travel. But if another interruption comes before it starts, it's dropped, and the wait begins again
  for the new one. Which of two wins when they have the same millisecond is only tested.
- **The files aren't cut short.** They end when every phrase and interruption has been asked for, the
  last phrase has ended, and the jaw has shut and rested. A performance is refused as too long only
  if it's still going at a WAV file's limit.
- **Neither the pitch nor the volume changes the number of samples.** The WAV file has 50 for each row
  of the jaw file, and both sizes in its header say so. The jaw file is made without either.
- **The volume never clips or wraps a sample.** Each is exactly the voice's own, times the volume,
  divided by 100 and rounded toward zero. A volume is refused only if a sample wouldn't fit in 16
  bits, so never at 100 or below, and the one that's offered is the loudest that fits.
- **The audio and the jaw file are in step.** Each row says what's commanded, seen and heard in its
  tick, and the 50 samples at that time are what the voice makes of that same tick's sound.
- **A ROM gives back exactly the phrases that were packed,** with their names and blanks, so long as
  there's at least one and no name is repeated. Phrases are refused for their size only if they need
  more than 4,096 bytes, and no ROM is larger.
- **A damaged ROM is refused.** This is proved for a wrong checksum, a repeated name, no phrases, and
  bytes that don't read as phrases. No bytes can crash the unpacker. Which names are allowed, and
  where a vowel, a pause or a blank may stand, are only tested.
- **A sentence has the sounds, stresses and pauses that writing it on one line would give,** and the
  ending of its first part's last phrase. Each piece is the phrase with that number or name. It's
  refused exactly if a phrase is missing, a later part or a word of `n=` has a blank, there isn't one
  later part for each blank, or it's too long. Asking for it again gives the same.
- **A number's words are proper English for that number.** Which word has which value is only tested.
- **The sequencer, the glide and the voice allocate no memory in a tick.** That doesn't cover the
  queue that holds sounds back for the motor's lag, or writing the files.

These rules share some gaps:

- The proofs take the voice's samples as they come. How it sounds, that it adds no delay, and that it
  doesn't clip before it's scaled are only tested.
- Working out a vowel's usual length and opening from its stress is only tested.
- Reading the command line, passing a sentence's pieces on in order, saving the files and wording the
  errors, such as putting the loudest volume in one, are only tested.
- Apart from the ROM's, the proofs cover the runs that finish, and don't rule out a panic.

src/listener.stet and src/servo.stet say what's expected of the toy, and src/recording_claims.stet
says what's in the files.

## What's only tested
- Reading phrases from text, turning the command line into a script, a motor and a volume, saving
  the files, and the format's fields in the WAV header.
- A ROM is accepted exactly if `pack` could have written it, and then its listing packs to the same
  bytes. That's tried on short ROMs and phrase files made in every way from a few pieces, and on
  every change of one byte in a longer ROM.
- In the built program, random sentences have the same audio and jaw movements as their sounds on one
  line, with four motors and pitches and with interruptions. Their `phrase` and `frame` columns match
  a model. It's proved only that the place that's named holds that same sound.
- `n=` gives the same words as a model does, for every number from 0 to 999999.
- The first example's ROM, and a performance of it, are the same as before names, blanks and the
  volume, both without `--volume` and at 100.
- Runs at once on the same two files all succeed, and leave one run's pair and nothing else.
- A signal at any stage of `say` or `pack` leaves the files all old or all new, and stops a long run
  promptly.
- If the disk fills up, or the volume would clip, `say` leaves both of its old files as they were.
- The voice adds no delay: in the built program's audio, a sound after a silence and the burst of a p
  each begin on their own row of the jaw file.
- The voice doesn't clip, on every pair of sounds at ten pitches, on the loudest vowel at every pitch,
  on interrupted phrases and on generated ones.
- The resonators match a floating-point model, and the spectrum peaks where it should. The voice was
  tuned by spectrogram, and no listener has judged how easy it is to understand.

## What's checked at run time
Overflow in the resonators, and any index or range that the compiler couldn't prove safe, stop the
program with a panic.
