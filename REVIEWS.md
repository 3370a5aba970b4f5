# Reviews

## 2027-01-07, at 8b99d02
One minor bug, which takes a ROM that `pack` didn't make. None was found in what `pack` writes, or in
how `say` speaks it.

### Bug: a ROM that no phrase file could give is accepted, and its listing doesn't pack back
The input is a ROM with a right checksum, as another tool might write from the format in src/rom.stet:

    printf 'VBX1\106\001\077\124\136\147\004' > two.rom
    voicebox list two.rom > two.txt
    voicebox pack two.txt --out again.rom

It has one syllable with two vowels. `list` and `say` should refuse it with exit code 1, since
README.md says that a ROM is refused if no phrases would be packed as it, that a syllable has at most
one vowel, and that the output of `list` packs to the same ROM. But `say` speaks it, and `list` prints
`aa-iy.` and exits with 0. `pack` then refuses that line. These are accepted too:

| The bytes after `VBX1`, with the checksum | What it has | `list` prints | Packing that |
|-|-|-|-|
| `46 80 3f 5e f7 ff 26` | A stressed pause | `aa,.` | Gives a different ROM, with no warning |
| `46 00 15 3f 1c 96 cf 66` | A pause inside a syllable | `aa,-m.` | Is refused |
| `46 40 15 3f dc 1b 55 16` | A sound that continues a pause | `aa,-m.` | Is refused |
| `40 3f b2 8b 29 24` | Only a pause | `,.` | Is refused |
| `aa 01 80 9f` | No phrases | Nothing | Is refused |

### For the owner to decide
The examples use the ROM of examples/robot.txt.

- **Should two runs of `say` be able to write the same files at once?** With `say ROM 1` and
  `say ROM 2` started together on the same `--audio` and `--jaw`, 122 of 300 tries left one run's audio
  with the other's jaw file. Both runs can exit with 0. Such a pair breaks rules 1 and 8 of NOTES.md,
  which names only a kill, a power cut or a disk fault as causes. It isn't counted as a bug, since
  most commands leave this to their caller.
- **Should `say` warn when a phrase is never heard?** `say ROM 1 2 3 --interrupt 4@1840` says 1, 4 and
  3, while at 1815 it says 1, 4, 2 and 3. With `--jaw-lag 500`, ten interruptions 400 ms apart give
  4.1 s of silence, and only the last is spoken. Both follow the settled rules, but the exit code is 0
  and nothing is said about what was dropped.
- **The open question about volumes that clip still matters.** Of the hundred phrases, 100 fit at 155,
  51 at 230 and 2 at 400, as NOTES.md says. Changing only the pitch can get a run refused: phrase 1
  fits at up to 259 at 110 Hz, and 245 at 50 Hz. With `--audio /dev/null`, a volume passes that a real
  run would refuse.

Two smaller things were noticed. If standard output is full, the exit code is 101 and not 2, and `say`
has replaced its files by then. Ctrl-C leaves a hidden, partly written copy of the audio until that
file is next saved.

### What was tried
- 7,700 random performances, with sentences, blanks, pauses, interruptions, and random motors, pitches
  and volumes. A separate model checked the motor, the wait for a syllable, each scaled sample and the
  loudest volume that's offered. Each was compared with its sounds on one line, and at another pitch.
- A search for the loudest phrase, over about 390,000 phrases at random pitches. The highest peak was
  22,305 of 32,767, so nothing came near to clipping at a volume of 100.
- Odd phrase files, names, sentences and option values: line endings, byte order marks, Unicode
  spaces, stray marks, signs, leading zeros and huge numbers.
- A ROM cut short at every byte, with a bit flipped in every byte, doubled and padded. All were refused.
- Outputs that are folders, pipes, devices, links, the input or each other, a limit on file size, and
  signals during a save. No refusal or signal harmed an old file. `list` piped into `pack` gives the
  same ROM.
- Phrases of 4,087 sounds, 5,000 sentences (4 s), 40,000 interruptions (1 s), and a jaw file at the
  59-hour limit (23 s).
