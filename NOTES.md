# Notes

## Open questions
None.

## Rules that must always hold
1. The jaw is shut from the start to the end of every p, b and m, even around an interruption or
   across a join in a sentence.
2. The jaw opens for the vowel before such a sound, and the phrase is slowed no more than that takes.
3. Neither the pitch nor the volume changes the number of samples, or anything in the jaw file.
4. An interrupting phrase waits for the syllable that's being heard to finish, and for no later one.
   It waits in silence for no longer than the motor's lag plus its travel.
5. A hundred phrases fit in 4,096 bytes, and no ROM is ever larger.
6. The toy says what was written: a ROM gives back the phrases that were packed, with their names
   and blanks. A ROM is accepted exactly if `pack` could have written it, so its listing always
   packs to the same bytes. Any other is refused as damaged.
7. The voice never overflows or clips, whatever the sounds, the pitch and the volume.
8. The audio and the jaw file have the same length, and each row names what's heard at its time.
9. A sentence has exactly the audio and jaw movements of the same sounds written on one line, with
   any motor, pitch and interruptions.
10. A number is always spoken as that number, or refused.
11. Once the runs have ended, the audio and the jaw file come from one run, even after two runs at
    once on the same two files, Ctrl-C or a plain `kill`. Those leave no partly written file either.

## Other rules
Phrases and ROMs:
- A line of phrases ends with LF, CR LF or CR, and a file with no phrases is refused.
- The names of sounds can be in either case, but a phrase's name can't. That name may have spaces
  before it, and needs none after its colon.
- A syllable may have no vowel, as in `hh-m-m`, and a phrase with no vowel has a flat tune.
- The four kilobytes count the whole ROM, with its header and checksum, but not the firmware's fixed
  tables of sounds.

Sentences:
- A phrase's number and an `n=` may have leading zeros, so `n=007` is `seven`. Any run of digits is a
  phrase's number, so one that's too large exits with 1. A piece that couldn't be a name exits with 2.
- `n=` refuses a word that has a blank even if a part is given to fill it. If several of its words
  are missing or have blanks, the first is named.
- Every sentence is checked before anything is said or printed, even one that would never be heard.

Speaking:
- The motor is a position servo that moves at a steady speed. From a travel of 150 ms, it's too slow
  to open as far as some vowels ask. At 400 ms, the jaw opens 18% for `m-ah m-ah`, and not 48%.
- No phrase is heard until the motor's lag after it's asked for, so the audio begins with that much
  silence.
- An interruption doesn't wait for a pause, or for the rest that follows a phrase. The phrase that it
  cuts short or drops is never resumed and gets no warning, and the playlist goes on with the next.
  That's so even in the lag before a phrase sounds, so `say ROM 1 --interrupt 2@0` never says phrase 1.
- Only a sample that's heard can make a volume too loud. With `--audio /dev/null` no audio is made, so
  no volume is.
- Audio past a WAV file's limit of about 59 hours is refused.

Saving:
- No command overwrites its own input. Outputs have to be files or /dev/null, and can't be pipes.
- A run of `say` waits, silently and for as long as it takes, while another is writing either of its
  files. Runs that share only one file still each replace it, so the other's partner won't match.
- If either the audio or the jaw file can't be written, as on a full disk, neither is replaced. They
  take their names one after the other, so `kill -9`, a power cut or a disk fault at that moment can
  leave the new jaw file with the old audio. `say` doesn't exit with 0 then. Those can also leave a
  hidden file, until the next run on the same files.
- SIGHUP, SIGQUIT and SIGXCPU stop a run as cleanly as Ctrl-C does. It ends by its signal and prints
  no summary, even if its files are new. Any other signal that ends a program, such as SIGUSR1, counts
  as `kill -9`. One that the run was started to ignore is ignored.
