# voicebox

A robot voice for a talking toy, with no recordings. It packs phrases into a ROM at a byte for each
speech sound, and speaks them by passing a buzz and a hiss through three fixed-point resonators. It
writes the audio, and the commands for the motor that moves the toy's jaw.

    stet build -o voicebox
    ./voicebox pack examples/robot.txt --out robot.rom
    ./voicebox list robot.rom
    ./voicebox say robot.rom 1 2 3 --audio hello.wav --jaw hello.csv
    ./voicebox say robot.rom 2 --interrupt 4@900 --pitch 180 --audio ouch.wav --jaw ouch.csv

The hundred example phrases take 1,580 of the ROM's 4,096 bytes, or 2.8 bytes a syllable. A hundred
phrases always fit if they average 39 sounds and pauses or fewer.

## Writing phrases
Put one phrase on each line. They're numbered from 1, and `#` starts a comment.

    hh-ax 'l-ow, ay ae-m ax ^r-ow b-aa-t!  # Hello, I am a robot!

Hyphens join the sounds of a syllable, which has at most one vowel, and spaces separate syllables.
`'` before a syllable stresses it, and `^` stresses it more. A comma is a pause. A final `.`, `?` or
`!` sets the tune.

The sounds have their ARPAbet names:

| Kind | Sounds |
|-|-|
| Vowels | `iy` beet, `ih` bit, `ey` bait, `eh` bet, `ae` bat, `aa` father, `ao` bought, `ow` boat, `uh` book, `uw` boot, `ah` but, `ax` the a of about, `er` bird, `ay` bite, `aw` bout, `oy` boy |
| Lip-closing | `p` `b` `m` |
| Others | `t` `d` `k` `g` `f` `v` `s` `z` `n` `l` `r` `w` `y`, `hh` hat, `ng` sing, `th` thin, `dh` this, `sh` she, `zh` measure, `ch` chip, `jh` judge |

## Speaking
`say` speaks the numbered phrases in turn. It exits with 1 if it refuses its input, and with 2 for a
wrong option or a file that it can't read or write, as the other commands do.

| Option | Meaning | Range | Default |
|-|-|-|-|
| `--interrupt PHRASE@MS` | Asks for a phrase at that time. It can be repeated | | |
| `--pitch HZ` | The pitch that the tune moves around | 50 to 400 | 110 |
| `--jaw-travel MS` | The motor's time from shut to wide open | 5 to 2000, by fives | 100 |
| `--jaw-lag MS` | The motor's delay before it obeys a command | 0 to 500, by fives | 20 |

The audio is a 16-bit mono WAV file at 10 kHz. The jaw file has a row for every 5 ms:

| Column | Meaning |
|-|-|
| `ms` | The time in the audio |
| `command` | The position to send to the motor now, from 0 (shut) to 1000 (wide open) |
| `position` | Where the jaw is now |
| `phrase`, `frame`, `sound` | What's being heard, if anything |

The ROM's format is at the top of src/rom.stet.

## What's proved
- The jaw is shut throughout every p, b and m, for any phrases, motor options and interruptions.
  That takes the motor to move as its options say. Writing its commands to the file is only tested.
- Only the last vowel before a p, b or m is ever slowed, and by exactly the time that the jaw lacks
  to open and shut again. That the jaw does open that far is only tested.
- An interruption keeps the rest of the syllable that's being heard, and drops all that follows it.
  Turning `--interrupt` times into requests, and when the new phrase is heard, are only tested.
- Phrases are refused for their size only if they need more than 4,096 bytes, no ROM is larger, and
  unpacking gives back exactly the phrases that were packed. No bytes can crash the unpacker, and it
  refuses any with a wrong checksum. Reading phrases from text is only tested.
- Sequencing, gliding and rendering a tick don't allocate memory.

## What's only tested
- The pitch never changes the number of samples. The code that sets the timing isn't given the
  pitch, and each tick is an array of 50 samples. Tests compare whole files at different pitches.
- The voice doesn't clip, on every pair of sounds at ten pitches and on generated phrases. Overflow
  in the resonators is checked at run time.
- The resonators match a floating-point model, and the spectrum peaks where it should. The voice was
  tuned by spectrogram, and no listener has judged how easy it is to understand.
