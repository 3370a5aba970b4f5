#!/usr/bin/env python3
# Has the built program say the hundred example phrases while it's interrupted, and feeds the jaw
# file's commands to a motor that's modeled here. It also listens to the audio, to check that each
# row is heard at its own time.
import csv
import os
import random
from fractions import Fraction

from program import pack_robot, run, samples_in


# The sharp edges in the audio have to fall on the right row, and not a row before or after.
def check_audio(samples, rows):
    peaks = [max(map(abs, samples[at : at + 50])) for at in range(0, len(samples), 50)]
    assert max(peaks) < 30000

    quiet_rows, onsets, bursts = 20, 0, 0
    for at, row in enumerate(rows):
        assert int(row["ms"]) == 5 * at
        if row["sound"] in ("", "pause"):
            # After 100 ms, the last sound has died away.
            quiet_rows += 1
            assert quiet_rows <= 20 or peaks[at] == 0, row
            continue

        # Only these sounds begin in silence.
        if quiet_rows > 20 and row["sound"] not in ("p", "t", "k", "ch"):
            assert peaks[at] > 0, row
            onsets += 1
        quiet_rows = 0

        # A p is silent until the burst in its last 15 ms.
        if row["sound"] == "p" and rows[at + 1]["sound"] != "p":
            assert peaks[at - 3] < 20 and peaks[at - 2] > 200, (row, peaks[at - 3 : at])
            bursts += 1

    assert onsets > 50 and bursts > 10, (onsets, bursts)


def say(options, pitch):
    run("say", "robot.rom", *range(1, 101), *options, "--pitch", pitch, "--audio", "a.wav", "--jaw", "a.csv")
    samples = samples_in("a.wav")
    assert os.path.getsize("a.wav") == 44 + 2 * len(samples)
    with open("a.csv") as jaw:
        rows = list(csv.DictReader(jaw))
    check_audio(samples, rows)
    return len(samples), rows


pack_robot()
chance = random.Random(1)
for travel, lag in [(5, 0), (100, 20), (235, 65), (2000, 500)]:
    options = ["--jaw-travel", travel, "--jaw-lag", lag]
    for _ in range(150):
        options += ["--interrupt", f"{chance.randint(1, 100)}@{chance.randrange(150_000)}"]

    samples, rows = say(options, 50)
    assert say(options, 400) == (samples, rows) and samples == 50 * len(rows)

    position, speed, closed_rows = 0, Fraction(1000 * 5, travel), 0
    targets = [0] * (lag // 5) + [int(row["command"]) for row in rows]
    for row, target in zip(rows, targets):
        start = position
        position += max(-speed, min(target - position, speed))
        assert abs(start - int(row["position"])) < 2, row
        if row["sound"] in ("p", "b", "m"):
            assert start == 0 and position == 0, row
            closed_rows += 1

    assert closed_rows > 1000 and position == 0
