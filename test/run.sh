#!/bin/sh
# Tries the built program, $PROGRAM, on the hundred example phrases. It runs in an empty folder.
set -eu

"$PROGRAM" pack "$(dirname "$0")/../examples/robot.txt" --out robot.rom
test "$(wc -c < robot.rom)" -le 4096
test "$("$PROGRAM" list robot.rom | wc -l)" -eq 100
