# voicebox

A robot voice for a talking toy, with no recordings. It packs phrases into a ROM at a byte for each
speech sound, and speaks them by passing a buzz and a hiss through three fixed-point resonators. It
writes the audio, and the commands for the motor that moves the toy's jaw.

    stet build -o voicebox
    ./voicebox pack examples/robot.txt --out robot.rom
    ./voicebox list robot.rom
    ./voicebox say robot.rom 1 2 3 --audio hello.wav --jaw hello.csv
    ./voicebox say robot.rom 2 --interrupt 4@900 --pitch 180 --audio ouch.wav --jaw ouch.csv

The hundred example phrases take 1,580 of the ROM's 4,096 bytes, or 2.8 bytes a syllable. A hundred
phrases always fit if they average 39 sounds and pauses or fewer.

## Writing phrases
Put one phrase on each line. They're numbered from 1, and `#` starts a comment.

    hh-ax 'l-ow, ay ae-m ax ^r-ow b-aa-t!  # Hello, I am a robot!

Hyphens join the sounds of a syllable, which has at most one vowel, and spaces separate syllables.
`'` before a syllable stresses it, and `^` stresses it more. A comma is a pause. A final `.`, `?` or
`!` sets the tune.

The sounds have their ARPAbet names:

| Kind | Sounds |
|-|-|
| Vowels | `iy` beet, `ih` bit, `ey` bait, `eh` bet, `ae` bat, `aa` father, `ao` bought, `ow` boat, `uh` book, `uw` boot, `ah` but, `ax` the a of about, `er` bird, `ay` bite, `aw` bout, `oy` boy |
| Lip-closing | `p` `b` `m` |
| Others | `t` `d` `k` `g` `f` `v` `s` `z` `n` `l` `r` `w` `y`, `hh` hat, `ng` sing, `th` thin, `dh` this, `sh` she, `zh` measure, `ch` chip, `jh` judge |

## Speaking
`say` speaks the numbered phrases in turn. It exits with 1 if it refuses its input, and with 2 for a
wrong option or a file that it can't read or write, as the other commands do.

| Option | Meaning | Range | Default |
|-|-|-|-|
| `--interrupt PHRASE@MS` | Asks for a phrase at that time. It can be repeated | | |
| `--pitch HZ` | The pitch that the tune moves around | 50 to 400 | 110 |
| `--jaw-travel MS` | The motor's time from shut to wide open | 5 to 2000, by fives | 100 |
| `--jaw-lag MS` | The motor's delay before it obeys a command | 0 to 500, by fives | 20 |

The audio is a 16-bit mono WAV file at 10 kHz. The jaw file has a row for every 5 ms:

| Column | Meaning |
|-|-|
| `ms` | The time in the audio |
| `command` | The position to send to the motor now, from 0 (shut) to 1000 (wide open) |
| `position` | Where the jaw is now |
| `phrase`, `frame`, `sound` | What's being heard, if anything |

The ROM's format is at the top of src/rom.stet.

## What's proved
These hold for any phrases, playlist, interruptions, motor options and pitch.

- **The jaw is shut in time.** A motor that's fed the jaw file's rounded commands is fully shut from
  the start to the end of every row of a p, b or m, and when the file ends. That takes the motor to
  move as its options say.
- **The jaw opens.** From the start of every vowel it opens at full speed, until it's as wide as the
  vowel asks or the vowel's usual length is over. The motor is within a thousandth of that plan.
- **Slowing is exact.** Every sound has its usual length, except that the last vowel before a p, b or
  m gets just the time that the jaw lacks to open that far and shut again. Working out a vowel's
  usual length and opening from its stress is only tested.
- **A phrase is heard whole,** with no tick skipped or repeated, unless it's interrupted. Even then,
  the syllable that's being heard is finished, and no later one is begun. A phrase that's
  interrupted before its first sound isn't heard at all. The playlist's phrases never interrupt: each
  waits until the toy has finished and rested for 250 ms.
- **An interruption is heard as soon as it can be.** It's asked for at the first tick at or after its
  time. Its phrase starts once the syllable is over, the motor's lag has passed, and the jaw can shut
  for any p, b or m before its first vowel, unless a later request has replaced it. The silence that
  it waits in is never longer than the lag plus the travel. Which of two interruptions wins when they
  have the same millisecond is only tested.
- **The files hold the whole performance.** They end when the playlist and the interruptions have all
  had their turn, the last phrase has ended, and the jaw has shut and rested. A performance is
  refused as too long only if it's still going at a WAV file's limit.
- **The pitch never changes the number of samples.** The WAV file has 50 for each row of the jaw
  file, and both sizes in its header say so.
- **The audio and the jaw file are in step.** Each row says what's commanded, seen and heard in its
  tick, and the 50 samples at that time are what the voice makes of that same tick's sound. That the
  voice itself adds no delay is only tested.
- **A ROM gives back exactly the phrases that were packed.** Phrases are refused for their size only
  if they need more than 4,096 bytes, and no ROM is larger. No bytes can crash the unpacker, and it
  refuses any with a wrong checksum.
- Sequencing, gliding and rendering a tick don't allocate memory.

The proofs about speaking start from a script and a motor that are already in memory, and stop at the
bytes that are handed over to be saved. They cover the runs that finish, and don't rule out a panic.
src/listener.stet and src/servo.stet say what's expected of the toy, and src/recording_claims.stet
says what's in the files.

## What's only tested
- Reading phrases from text, turning the command line into a script and a motor, saving the files,
  and the format's fields in the WAV header.
- If the disk fills up, `say` leaves both of its old files as they were.
- The voice adds no delay: in the built program's audio, a sound after a silence and the burst of a p
  each begin on their own row of the jaw file.
- The voice doesn't clip, on every pair of sounds at ten pitches, on the loudest vowel at every pitch,
  on interrupted phrases and on generated ones.
- The resonators match a floating-point model, and the spectrum peaks where it should. The voice was
  tuned by spectrogram, and no listener has judged how easy it is to understand.

## What's checked at run time
Overflow in the resonators, and any index or range that the compiler couldn't prove safe, stop the
program with a panic.
