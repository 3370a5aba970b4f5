# Notes

## Open questions
None.

## Rules that must always hold
1. The jaw is shut from the start to the end of every p, b and m, even around an interruption.
2. The jaw opens for the vowel before such a sound, and the phrase is slowed no more than that takes.
3. Changing the pitch never changes how many samples a phrase lasts.
4. An interrupting phrase waits for the syllable that's being heard to finish, and for no later one.
   It waits in silence for no longer than the motor's lag plus its travel.
5. A hundred phrases fit in 4,096 bytes, and no ROM is ever larger.
6. The toy says what was written: a ROM gives back the phrases that were packed, with their names
   and blanks. A ROM is accepted exactly if `pack` could have written it, so its listing always
   packs to the same bytes. Any other is refused as damaged.
7. The voice never overflows or clips, whatever the sounds, the pitch and the volume.
8. The audio and the jaw file have the same length, and each row names what's heard at its time.
9. A sentence has exactly the audio and jaw movements of the same sounds written on one line, with
   any motor, pitch and interruptions. So the jaw is shut for every p, b and m across a join too.
10. A number is always spoken as that number, or refused.
11. A file with no names or blanks packs to the same bytes as it always has, and old ROMs play as
    they always have.
12. The volume never changes the number of samples, or anything in the jaw file.
13. Without `--volume`, or at 100, both files are exactly as they were before there was a volume.
14. Once the runs have ended, the audio and the jaw file come from one run, even after two runs at
    once on the same two files, Ctrl-C or a plain `kill`. Those leave no partly written file either.
15. Whatever `pack` has ever accepted still gives the same ROM, audio and jaw file.

## Other rules
- The motor is a position servo that moves at a steady speed, and obeys each command after a fixed
  lag.
- The jaw opens as far as the last vowel before a p, b or m asks, and only then may it shut. That
  vowel is held longer if there isn't time for both. A motor that's too slow to open that far in the
  vowel's usual length opens as far as it can in that time, as it does for any other vowel. That
  begins at a travel of 150 ms. At 400 ms, the jaw opens 18% for `m-ah m-ah`, and not 48%.
- A vowel stays slowed for a p, b or m that an interruption cancels. With a travel of 400 ms,
  interrupting the start of `'aa m-ax` waits for a vowel of 340 ms, and not 170.
- An interruption in the motor's lag before a playlist's phrase sounds takes that phrase's place, so
  `say ROM 1 --interrupt 2@0` never says phrase 1.
- If two phrases wait for the same syllable to finish, the later is spoken and the earlier dropped.
- A phrase that an interruption drops gets no warning.
- The four kilobytes count the whole ROM, with its header and checksum, but not the firmware's fixed
  tables of sounds.
- An interrupted phrase isn't resumed. The playlist goes on with its next phrase afterward.
- An interruption doesn't wait for a pause.
- A request is noticed at the next 5 ms tick. No phrase is heard until the motor's lag after its
  request, so the audio begins with that much silence.
- An interrupting phrase waits in silence if the jaw is too far open for a p, b or m at its start.
- Once a phrase has ended and the jaw has shut, 250 ms of silence follow, unless it's interrupted.
- A syllable may have no vowel, as in `hh-m-m`. The names of sounds can be in either case.
- A phrase with no vowel has a flat tune.
- A phrase's name may have spaces before it, and needs none after its colon. It's in lower case only.
- A phrase's number and an `n=` may have leading zeros, so `n=007` is `seven`. Any run of digits is a
  phrase's number, so one that's too large exits with 1. A piece that couldn't be a name exits with 2.
- `n=` refuses a word of its number that has a blank, whether or not a part is given to fill it. If
  several words are missing or have blanks, the first is named.
- A sample is its usual value times the volume, divided by 100 and rounded toward zero. A volume is
  too loud only if that takes a sample that's heard outside -32768 to 32767. With `--audio /dev/null`
  no audio is made, so no volume is too loud.
- Every sentence is checked before anything is said or printed, even one that would never be heard.
- A line of phrases ends with LF, CR LF or CR.
- A file with no phrases is refused, and so is audio past a WAV file's limit of about 59 hours.
- No command overwrites its own input. Outputs have to be files or /dev/null, and can't be pipes.
- A run of `say` waits, silently and for as long as it takes, while another is writing either of its
  files. Runs that share only one file still each replace it, so the other's partner won't match.
- If either the audio or the jaw file can't be written, as on a full disk, neither is replaced. They
  take their names one after the other, so `kill -9`, a power cut or a disk fault at that moment can
  leave the new jaw file with the old audio. `say` doesn't exit with 0 then. Those can also leave a
  hidden file, until the next run on the same files.
- SIGHUP, SIGQUIT and SIGXCPU stop a run as cleanly as Ctrl-C does. Any other signal that ends a
  program, such as SIGUSR1, counts as `kill -9`. One that the run was started to ignore is ignored.
- A run that's stopped ends by its signal and prints no summary, even if its files are new.
