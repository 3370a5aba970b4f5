#!/usr/bin/env python3
# Gives the built program the largest inputs that it accepts, and some that are far too large.
import os
from pathlib import Path

from program import pack_lines, pack_robot, read, run

SLOWEST_MOTOR = ["--jaw-travel", 2000, "--jaw-lag", 500]

# One phrase that fills the ROM, with the slowest motor.
assert pack_lines(["^m-aa " * 2043 + "m"], "long.rom").stdout == "1 phrase in 4096 of 4096 bytes\n"
run("say", "long.rom", 1, *SLOWEST_MOTOR, "--audio", "long.wav", "--jaw", "long.csv")
assert len(read("long.wav")) == 44 + 100 * (read("long.csv").count(b"\n") - 1)

# A sentence of that length is just the same.
pack_lines(["^m-aa", "then_m: _ m"], "parts.rom")
sentence = "then_m:" + "+".join(["1"] * 2043)
run("say", "parts.rom", sentence, *SLOWEST_MOTOR, "--audio", "parts.wav", "--jaw", "/dev/null")
assert read("parts.wav") == read("long.wav")

# The longest phrase, as many times as an argument has room for.
assert "the most is 4087" in run("list", "long.rom", "+".join(["1"] * 65_000), exit_code=1).stderr

# Far too many names are refused promptly.
Path("many.txt").write_text("".join(f"a{number}: aa\n" for number in range(1, 300_001)))
refused = run("pack", "many.txt", "--out", "many.rom", exit_code=1, timeout=30)
assert "only the first 599 of" in refused.stderr

# A WAV file can't last a year.
pack_robot()
refused = run("say", "robot.rom", "--interrupt", "1@31536000000", "--audio", "a.wav", "--jaw", "a.csv", exit_code=1)
assert "too long for a WAV file" in refused.stderr and not os.path.exists("a.wav")
