# Reviews

## 2027-01-07, at 8b99d02
One minor bug, which takes a ROM that `pack` didn't make. None was found in what `pack` writes, or in
how `say` speaks it.

### Bug: a ROM that no phrase file could give is accepted, and its listing doesn't pack back
The input is a ROM with a right checksum, as another tool might write from the format in src/rom.stet:

    printf 'VBX1\106\001\077\124\136\147\004' > two.rom
    voicebox list two.rom > two.txt
    voicebox pack two.txt --out again.rom

It has one syllable with two vowels. `list` and `say` should refuse it with exit code 1, since
README.md says that a ROM is refused if no phrases would be packed as it, that a syllable has at most
one vowel, and that the output of `list` packs to the same ROM. But `say` speaks it, and `list` prints
`aa-iy.` and exits with 0. `pack` then refuses that line. These are accepted too:

| The bytes after `VBX1`, with the checksum | What it has | `list` prints | Packing that |
|-|-|-|-|
| `46 80 3f 5e f7 ff 26` | A stressed pause | `aa,.` | Gives a different ROM, with no warning |
| `46 00 15 3f 1c 96 cf 66` | A pause inside a syllable | `aa,-m.` | Is refused |
| `46 40 15 3f dc 1b 55 16` | A sound that continues a pause | `aa,-m.` | Is refused |
| `40 3f b2 8b 29 24` | Only a pause | `,.` | Is refused |
| `aa 01 80 9f` | No phrases | Nothing | Is refused |

### For the owner to decide
The examples use the ROM of examples/robot.txt.

- **Should two runs of `say` be able to write the same files at once?** With `say ROM 1` and
  `say ROM 2` started together on the same `--audio` and `--jaw`, 122 of 300 tries left one run's audio
  with the other's jaw file. Both runs can exit with 0. Such a pair breaks rules 1 and 8 of NOTES.md,
  which names only a kill, a power cut or a disk fault as causes. It isn't counted as a bug, since
  most commands leave this to their caller.
- **Should `say` warn when a phrase is never heard?** `say ROM 1 2 3 --interrupt 4@1840` says 1, 4 and
  3, while at 1815 it says 1, 4, 2 and 3. With `--jaw-lag 500`, ten interruptions 400 ms apart give
  4.1 s of silence, and only the last is spoken. Both follow the settled rules, but the exit code is 0
  and nothing is said about what was dropped.
- **The open question about volumes that clip still matters.** Of the hundred phrases, 100 fit at 155,
  51 at 230 and 2 at 400, as NOTES.md says. Changing only the pitch can get a run refused: phrase 1
  fits at up to 259 at 110 Hz, and 245 at 50 Hz. With `--audio /dev/null`, a volume passes that a real
  run would refuse.

Two smaller things were noticed. If standard output is full, the exit code is 101 and not 2, and `say`
has replaced its files by then. Ctrl-C leaves a hidden, partly written copy of the audio until that
file is next saved.

### What was tried
- 7,700 random performances, with sentences, blanks, pauses, interruptions, and random motors, pitches
  and volumes. A separate model checked the motor, the wait for a syllable, each scaled sample and the
  loudest volume that's offered. Each was compared with its sounds on one line, and at another pitch.
- A search for the loudest phrase, over about 390,000 phrases at random pitches. The highest peak was
  22,305 of 32,767, so nothing came near to clipping at a volume of 100.
- Odd phrase files, names, sentences and option values: line endings, byte order marks, Unicode
  spaces, stray marks, signs, leading zeros and huge numbers.
- A ROM cut short at every byte, with a bit flipped in every byte, doubled and padded. All were refused.
- Outputs that are folders, pipes, devices, links, the input or each other, a limit on file size, and
  signals during a save. No refusal or signal harmed an old file. `list` piped into `pack` gives the
  same ROM.
- Phrases of 4,087 sounds, 5,000 sentences (4 s), 40,000 interruptions (1 s), and a jaw file at the
  59-hour limit (23 s).

## 2027-01-07, second review, at b6c6466
No new bug was found. The code hasn't changed since the review above, so its bug and its questions
still stand.

### For the owner to decide
The examples use the ROM of examples/robot.txt and examples/numbers.txt together.

- **Should Ctrl-C be able to leave the new jaw file with the old audio?** Run `say ROM 1`, and then
  `say ROM 2` on the same `--audio` and `--jaw`, with a SIGINT at a random moment of its 4 ms. In 122
  of 1,000 tries, the audio was phrase 1's and the jaw file was phrase 2's. No message says so, and a
  toy that plays the pair breaks rules 1 and 8 of NOTES.md. NOTES.md allows this for "a kill", and the
  exit code isn't 0, so it isn't counted as a bug. But an ordinary Ctrl-C does it, and the moment takes
  in two syncs, so it will be longer on a slow card. The review above saw no signal harm an old file.
- **Should both outputs be allowed to be /dev/null?** `say ROM 1 --audio /dev/null --jaw /dev/null`
  would be the way to learn a sentence's length without writing anything. It exits with 1 and "the same
  file is named twice". NOTES.md says that outputs can be /dev/null, and either one alone can.

Two smaller things were noticed. If two phrase files with byte order marks are joined by `cat`, as in
README.md, and the second begins with a phrase, `pack` refuses that line. The mark is invisible in the
message, which then seems to say that `"zero" isn't a name`. And a phrase with no vowel has a flat
tune, so `hh-m-m-m?` stays at 175 Hz and doesn't rise.

### What was tried
- A full disk, a disk error, an interrupted call and three signals, each injected in turn at the file
  calls of `say` and `pack` (750 runs). Every file was wholly old or wholly new, and exit code 0 always
  meant that all were new. The pair was mixed only between its two renames, as NOTES.md says. The full
  disk was an injected error, and not a real one.
- Rules 11 and 13, against builds of fc22a29, b4cd080 and c26cd7c. 100 random ROMs, their listings and
  1,000 performances were the same, byte for byte.
- Every line of up to five tokens from `aa`, `m`, a space and `-'^,_?:#` (177,155 lines), against a
  separate parser written from README.md. They agreed on what's refused, and on each listing.
- Up to 5,000 interruptions that share three times. The last one given for each time always won.
- The audio itself. Every sound is heard at 50, 110 and 400 Hz, and no two sounds give the same
  samples. The pitch follows `--pitch` and the ending, and a sound dies away within 50 ms.
- Phrases named `help`, `none`, `n` and `say`, repeated options, and file names that aren't UTF-8.
- 45 more kinds of path and redirection, such as chains of dangling links, trailing slashes, 255-byte
  names, /dev/fd, and a ROM that arrives slowly on a pipe. A ROM was repacked 1,000 times while in use.
- A real WAV file at the limit (4,294,967,244 bytes, in 36 s and 13 MB). It reads back, and one more
  tick is refused. Also a sentence with 4,084 blanks, and a phrase file of 70 MB (refused in 2 s).
