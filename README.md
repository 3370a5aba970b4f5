# voicebox

voicebox gives a talking toy a robot voice, with no recordings. You write phrases as speech sounds,
and it packs them into a ROM of at most 4,096 bytes, at a byte for each sound. It speaks them by
passing a buzz and a hiss through three fixed-point resonators. It writes the audio, and a jaw file
with the commands for the motor that moves the toy's jaw.

## A first phrase
Build the program with `stet build -o voicebox`. These commands then write "Hello, mama!" as speech
sounds, pack it into a ROM, and say it. What each one prints is shown below it.

    $ echo "hello: hh-ax 'l-ow, 'm-aa m-ax!" > hello.txt
    $ ./voicebox pack hello.txt --out hello.rom
    1 phrase in 24 of 4096 bytes
    $ ./voicebox say hello.rom hello --audio hello.wav --jaw hello.csv
    13450 samples, 1345 ms
    $ head -n 7 hello.csv
    ms,command,position,phrase,frame,sound
    0,300,0,,,
    5,300,0,,,
    10,300,0,,,
    15,300,0,,,
    20,300,0,1,1,hh
    25,300,50,1,1,hh

You can play hello.wav in any audio player. hello.csv is the jaw file. It tells the motor to open 20
ms before the first sound, because the motor takes that long to obey.

## More examples
examples/robot.txt has a hundred phrases, which take 2.8 bytes a syllable. A hundred phrases always
fit if they average 39 sounds, pauses and blanks or fewer, and have no names. These commands say three
of them in turn, interrupt one with another, and say one quietly.

    $ ./voicebox pack examples/robot.txt --out robot.rom
    100 phrases in 1580 of 4096 bytes
    $ ./voicebox say robot.rom 1 2 3 --audio three.wav --jaw three.csv
    62500 samples, 6250 ms
    $ ./voicebox say robot.rom 2 --interrupt 4@900 --pitch 180 --audio ouch.wav --jaw ouch.csv
    25550 samples, 2555 ms
    $ ./voicebox say robot.rom 1 --volume 40 --audio bedtime.wav --jaw bedtime.csv
    18300 samples, 1830 ms

examples/numbers.txt has the thirty number words, and five phrases with blanks to put them in. These
commands write out "You scored 42 points!", and say a sum and its answer.

    $ cat examples/robot.txt examples/numbers.txt > both.txt
    $ ./voicebox pack both.txt --out both.rom
    135 phrases in 2044 of 4096 bytes
    $ ./voicebox list both.rom score:n=42
    y-uw 's-k-ao-r-d 'f-ao-r t-iy 't-uw 'p-oy-n-t-s!
    $ ./voicebox say both.rom sum:two:n=205 answer:n=207 --audio sum.wav --jaw sum.csv
    45000 samples, 4500 ms

## Writing phrases
Put one phrase on each line. They're numbered from 1, and `#` starts a comment. Byte order marks
at the start of a line are ignored, so files that have them can be joined.

    hh-ax 'l-ow, ay ae-m ax ^r-ow b-aa-t!  # Hello, I am a robot!

Hyphens join the sounds of a syllable, which has at most one vowel, and spaces separate syllables.
`'` before a syllable stresses it, and `^` stresses it more. A comma is a pause. A final `.`, `?` or
`!` sets the tune.

    score: y-uw 's-k-ao-r-d _ 'p-oy-n-t-s!  # You scored _ points!

A line may begin with a name and, straight after it, a colon. A name is 1 to 16 of `a-z`, `0-9` and
`_`, beginning with a letter, and no two phrases can share one. It costs its length plus one byte.
Named phrases still have numbers.

`_` in place of a syllable is a blank, and costs one byte. It can't have a stress mark or a hyphen. A
phrase may have blanks and no sounds.

`list ROM` prints the phrases in this form, and its output packs to the same ROM.

The sounds have their ARPAbet names:

| Kind | Sounds |
|-|-|
| Vowels | `iy` beet, `ih` bit, `ey` bait, `eh` bet, `ae` bat, `aa` father, `ao` bought, `ow` boat, `uh` book, `uw` boot, `ah` but, `ax` the a of about, `er` bird, `ay` bite, `aw` bout, `oy` boy |
| Lip-closing | `p` `b` `m` |
| Others | `t` `d` `k` `g` `f` `v` `s` `z` `n` `l` `r` `w` `y`, `hh` hat, `ng` sing, `th` thin, `dh` this, `sh` she, `zh` measure, `ch` chip, `jh` judge |

## Sentences
`say` and `list` take sentences, each of which is put together from one or more of the ROM's phrases.

| Write | For |
|-|-|
| `4`, `forty` | A phrase, by its number or its name |
| `forty+two` | Pieces joined into a part, with no pause added |
| `score:forty+two` | The first part, with each later part in its next blank |
| `n=1205` | `one+thousand+two+hundred+five`, for any number from 0 to 999999 |

A sentence is spoken as one phrase, with one tune and one rest, and an interruption drops all that's
left of it. It has the ending of the first part's last phrase. Stresses and commas stay.

`n=` uses the phrases named `zero` to `nineteen`, `twenty` to `ninety`, `hundred` and `thousand`. Only
the words that it uses have to be in the ROM, and those can't have blanks. A word with a blank can
still be asked for by its name or its number.

`list ROM SENTENCE...` prints each sentence written out on a line.

A sentence that isn't of this form exits with 2. One exits with 1 if the ROM lacks a phrase or word,
if there isn't exactly one later part for each blank, if a later part or a word of `n=` has a blank,
or if it has over 4,087 sounds and pauses. Either way, nothing is written or printed but the error.

## Speaking
`say ROM SENTENCE... --audio WAV --jaw CSV` speaks its sentences in turn. They're called the playlist.

| Option | Meaning | Range | Default |
|-|-|-|-|
| `--interrupt SENTENCE@MS` | Asks for a sentence at that time. It can be repeated | | |
| `--pitch HZ` | The pitch that the tune moves around | 50 to 400 | 110 |
| `--volume PERCENT` | Scales each sample, rounding toward zero | 0 to 400 | 100 |
| `--jaw-travel MS` | The motor's time from shut to wide open | 5 to 2000, by fives | 100 |
| `--jaw-lag MS` | The motor's delay before it obeys a command | 0 to 500, by fives | 20 |

The voice never clips. If a volume would take any sample past 16 bits, `say` exits with 1, writes
nothing, and names the loudest volume that fits. That depends on the phrases and the pitch, and is
never below 100. Said one at a time at the usual pitch, the hundred example phrases all fit at 155,
and half of them at 230. At 0 the audio is silent, and the jaw still moves.

Either output can be /dev/null. With both, `say` just prints the length, which times a sentence.

Runs on the same files take turns, so both files come from the last to finish. After Ctrl-C or a
plain `kill` the two are both old or both new, and neither `say` nor `pack` leaves a partly written
file.

The audio is a 16-bit mono WAV file at 10 kHz. The jaw file has a row for every 5 ms, which is
called a tick:

| Column | Meaning |
|-|-|
| `ms` | The time in the audio |
| `command` | The position to send to the motor now, from 0 (shut) to 1000 (wide open) |
| `position` | Where the jaw is now |
| `phrase`, `frame`, `sound` | What's being heard, if anything: the stored phrase that it comes from, its place there (a blank counts as a frame), and its name |

## Exit codes
A command exits with 1 if it refuses its input, and with 2 for a wrong option or a file that it can't
read or write. It exits with 101 if its standard output can't be written, and `say` and `pack` have
saved their files by then. If that's a pipe whose reader has gone, as with `| head`, it ends quietly
with 141.

## What's proved
These hold for any phrases, playlist, interruptions, motor options, pitch and volume. To the toy a
sentence is one phrase, so what's said here about speaking a phrase holds across every join.

The proofs cover the runs that finish. Apart from the ROM's, they don't rule out a panic: overflow in
the resonators, and any index or range that the compiler couldn't prove safe, are checked as the
program runs, and stop it. The proofs also take some things as they come, which are listed under
"What's only tested".

- **The jaw is shut in time.** A motor that's fed the jaw file's rounded commands is fully shut from
  the start to the end of every row of a p, b or m, and when the file ends. This assumes that the
  motor has the travel and lag that its options give.
- **The jaw opens.** From the start of every vowel it opens at full speed, until it's as wide as the
  vowel asks or the vowel's usual length is over. The motor follows that to within a thousandth of
  wide open.
- **Slowing is exact.** Every sound has its usual length, except the last vowel before a p, b or m.
  If the jaw needs longer to open and shut again, that vowel is held for just the extra time, even if
  an interruption then cancels the p, b or m.
- **A phrase is heard whole,** with no tick skipped or repeated, unless it's interrupted. Even then,
  the syllable that's being heard is finished, and no later one is begun. A phrase that's
  interrupted before its first sound isn't heard at all. The playlist's phrases never interrupt: each
  waits until the toy has finished and rested for 250 ms.
- **An interruption is heard as soon as it can be.** It's asked for at the first tick at or after its
  time. Its phrase starts once the syllable is over, the motor's lag has passed, and the jaw can shut
  for any p, b or m before its first vowel. It waits in silence for no longer than the lag plus the
  travel. But if another interruption comes before it starts, it's dropped, and the wait begins again
  for the new one.
- **The files aren't cut short.** They end when every phrase and interruption has been asked for, the
  last phrase has ended, and the jaw has shut and rested. A performance is refused as too long only
  if it's still going at a WAV file's limit.
- **Neither the pitch nor the volume changes the number of samples.** The WAV file has 50 for each row
  of the jaw file, and both sizes in its header say so. The jaw file is made without either.
- **The volume never clips or wraps a sample.** Each is exactly the voice's own, times the volume,
  divided by 100 and rounded toward zero. A volume is refused only if a sample wouldn't fit in 16
  bits, so never at 100 or below, and the one that's offered is the loudest that fits.
- **The audio and the jaw file are in step.** Each row says what's commanded, seen and heard in its
  tick, and the 50 samples at that time are what the voice makes of that same tick's sound.
- **A ROM gives back exactly the phrases that were packed,** with their names and blanks, so long as no
  name is repeated. The packer refuses only if there are no phrases or they need more than 4,096
  bytes, and no ROM is larger.
- **A damaged ROM is refused,** if it has a wrong checksum, a repeated name, no phrases, or bytes that
  don't read as phrases. No bytes can crash the unpacker.
- **A sentence has the sounds, stresses and pauses that writing it on one line would give,** and the
  ending of its first part's last phrase. Each piece is the phrase with that number or name. It's
  refused exactly if a phrase is missing, a later part or a word of `n=` has a blank, there isn't one
  later part for each blank, or it's too long. Asking for it again gives the same.
- **A number's words are proper English for that number,** given the value of each word.
- **The sequencer, the glide and the voice allocate no memory in a tick.** That doesn't cover the
  queue that holds sounds back for the motor's lag, or writing the files.

src/listener.stet and src/servo.stet say what's expected of the toy, and src/recording_claims.stet
says what's in the files.

## What's only tested
**The voice.** The proofs take its samples as they come.
- The resonators match a floating-point model, and the spectrum peaks where it should. The voice was
  tuned by spectrogram, and no listener has judged how easy it is to understand.
- The voice adds no delay: in the built program's audio, a sound after a silence and the burst of a p
  each begin on their own row of the jaw file.
- The voice doesn't clip before it's scaled. That's tried on every pair of sounds at ten pitches, on
  the loudest vowel at every pitch, on interrupted phrases and on generated ones.

**Timing.**
- A vowel's usual length and opening are worked out from its stress.
- Of two interruptions with the same millisecond, the one that's given last wins.

**Phrases and ROMs.**
- Phrases are read from text as described above. That includes which names are allowed, and where a
  vowel, a pause or a blank may stand, both in a phrase file and in a ROM.
- A ROM is accepted exactly if `pack` could have written it, and then its listing packs to the same
  bytes. That's tried on short ROMs and phrase files made in every way from a few pieces, and on
  every change of one byte in a longer ROM.
- The ROM of examples/robot.txt, and a performance of it, match a fixed checksum, both without
  `--volume` and at 100.

**Sentences.**
- A sentence's pieces are passed on in order. In the built program, random sentences have the same
  audio and jaw movements as their sounds on one line, with four motors and pitches and with
  interruptions.
- Their `phrase` and `frame` columns match a model. The proof says only that the place that's named
  holds that same sound.
- Each number word has the right value. `n=` gives the same words as a model does, for every number
  from 0 to 999999.

**The command and its files.**
- The command line is turned into the right playlist, interruptions, motor, pitch and volume. Errors
  are worded as they should be, as when one names the loudest volume.
- The files are saved as they were made, and the WAV header has the right fields for its format.
- A file that's named twice is refused, and left as it was.
- Runs at once on the same two files all succeed, and leave one run's pair and nothing else.
- A signal at any stage of `say` or `pack` leaves the files all old or all new, and stops a long run
  promptly.
- If the disk fills up, or the volume would clip, `say` leaves both of its old files as they were.

## How the code fits together
Five types lead from a line of text to what the toy speaks:

1. An `Entry` is one line of a phrase file, with any name and blanks. src/notation.stet reads entries
   from text, and src/rom.stet packs and unpacks them. The ROM's format is at the top of that file.
2. A `Sentence` is what the command line asks for, such as `score:n=42`, before a ROM is looked at.
3. An `Utterance` is a sentence that has been put together from a ROM's entries. It holds one
   `Phrase`, and says where in the ROM each of its sounds came from, for the jaw file.
4. A `Phrase` is just sounds and an ending, with no name and no blanks. It's all that the toy is given.
5. A `Repertoire` keeps the utterances of one run of `say`, each made once, and numbers their phrases
   for the toy.

A `Performance` then runs the `Toy` through those phrases, a tick at a time. A `Recording` turns the
ticks into the two files, and src/saving.stet puts them on the disk.

A module's tests are beside it, and those of the whole command are in src/end_to_end/. The scripts in
test/ try the built program. To check everything, run `stet prove --thorough` and then
`stet test --thorough --scripts`.
