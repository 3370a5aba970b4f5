#!/bin/sh
# Tries the built program, $PROGRAM, on the hundred example phrases. It runs in an empty folder.
set -eu

"$PROGRAM" pack "$(dirname "$0")/../examples/robot.txt" --out robot.rom
test "$(wc -c < robot.rom)" -le 4096
test "$("$PROGRAM" list robot.rom | wc -l)" -eq 100

# This checksum is from the program as it was before names and blanks.
"$PROGRAM" say robot.rom 1 2 3 --interrupt 4@900 --audio old.wav --jaw old.csv
test "$(cat robot.rom old.wav old.csv | cksum)" = "3218777221 167238"
"$PROGRAM" say robot.rom 1 2 3 --interrupt 4@900 --volume 100 --audio old.wav --jaw old.csv
test "$(cat robot.rom old.wav old.csv | cksum)" = "3218777221 167238"

# One phrase that fills the ROM, with the slowest motor.
{ yes '^m-aa' | head -n 2043 | tr '\n' ' '; echo m; } > long.txt
test "$("$PROGRAM" pack long.txt --out long.rom)" = "1 phrase in 4096 of 4096 bytes"
"$PROGRAM" say long.rom 1 --jaw-travel 2000 --jaw-lag 500 --audio long.wav --jaw long.csv
test "$(wc -c < long.wav)" -eq $((44 + 100 * ($(wc -l < long.csv) - 1)))

# A sentence of that length is just the same.
printf '^m-aa\nthen_m: _ m' > parts.txt
"$PROGRAM" pack parts.txt --out parts.rom
sentence="then_m:$(yes 1 | head -n 2043 | paste -s -d +)"
"$PROGRAM" say parts.rom "$sentence" --jaw-travel 2000 --jaw-lag 500 --audio parts.wav --jaw /dev/null
cmp long.wav parts.wav

# The longest phrase, as many times as an argument has room for.
code=0
"$PROGRAM" list long.rom "$(yes 1 | head -n 65000 | paste -s -d +)" 2> error || code=$?
test "$code" -eq 1
grep -q 'the most is 4087' error

# Far too many names are refused promptly.
seq 300000 | sed 's/.*/a&: aa/' > many.txt
code=0
timeout 30 "$PROGRAM" pack many.txt --out many.rom 2> error || code=$?
test "$code" -eq 1
grep -q 'only the first 599 of' error

# Either output can be thrown away, and the other is the same.
"$PROGRAM" say robot.rom 1 --audio both.wav --jaw both.csv
"$PROGRAM" say robot.rom 1 --audio /dev/null --jaw only.csv
"$PROGRAM" say robot.rom 1 --audio only.wav --jaw /dev/null
cmp both.csv only.csv
cmp both.wav only.wav

# So can both.
test "$("$PROGRAM" say robot.rom 1 --audio /dev/null --jaw /dev/null)" = "18300 samples, 1830 ms"

# Audio that's thrown away isn't made, so it can't clip.
"$PROGRAM" say robot.rom 1 --volume 400 --audio /dev/null --jaw loud.csv
cmp both.csv loud.csv

# Standard output is for the summary, so no output can go there.
code=0
"$PROGRAM" pack long.txt --out /dev/stdout > printed 2> error || code=$?
test "$code" -eq 2
test ! -s printed

# A summary that can't be written has its own exit code, and the files are saved all the same.
code=0
"$PROGRAM" say robot.rom 1 --audio full.wav --jaw full.csv > /dev/full 2> error || code=$?
test "$code" -eq 101
cmp both.wav full.wav
cmp both.csv full.csv

# A WAV file can't last a year.
code=0
"$PROGRAM" say robot.rom --interrupt 1@31536000000 --audio a.wav --jaw a.csv 2> error || code=$?
test "$code" -eq 1
test ! -e a.wav
grep -q 'too long for a WAV file' error
