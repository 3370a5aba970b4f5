#!/usr/bin/env python3
# Has the built program say the hundred example phrases while it's interrupted, and feeds the jaw
# file's commands to a motor that's modeled here.
import csv
import os
import random
import subprocess
import wave
from fractions import Fraction

EXAMPLES = os.path.join(os.path.dirname(__file__), "..", "examples", "robot.txt")


def run(*arguments):
    subprocess.run([os.environ["PROGRAM"], *map(str, arguments)], check=True, stdout=subprocess.DEVNULL)


def say(options, pitch):
    run("say", "robot.rom", *range(1, 101), *options, "--pitch", pitch, "--audio", "a.wav", "--jaw", "a.csv")
    with wave.open("a.wav") as audio, open("a.csv") as jaw:
        assert os.path.getsize("a.wav") == 44 + 2 * audio.getnframes()
        return audio.getnframes(), list(csv.DictReader(jaw))


run("pack", EXAMPLES, "--out", "robot.rom")
chance = random.Random(1)
for travel, lag in [(5, 0), (100, 20), (235, 65), (2000, 500)]:
    options = ["--jaw-travel", travel, "--jaw-lag", lag]
    for _ in range(150):
        options += ["--interrupt", f"{chance.randint(1, 100)}@{chance.randrange(150_000)}"]

    samples, rows = say(options, 50)
    assert say(options, 400) == (samples, rows) and samples == 50 * len(rows)

    position, speed, closed_rows = 0, Fraction(1000 * 5, travel), 0
    targets = [0] * (lag // 5) + [int(row["command"]) for row in rows]
    for row, target in zip(rows, targets):
        start = position
        position += max(-speed, min(target - position, speed))
        assert abs(start - int(row["position"])) < 2, row
        if row["sound"] in ("p", "b", "m"):
            assert start == 0 and position == 0, row
            closed_rows += 1

    assert closed_rows > 1000 and position == 0
