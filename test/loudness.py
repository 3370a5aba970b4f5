#!/usr/bin/env python3
# Has the built program say every pair of sounds, emphatically, and checks that nothing clips.
import array
import filecmp
import os
import subprocess
import wave

VOWELS = "iy ih ey eh ae aa ao ow uh uw ah ax er ay aw oy".split()
CONSONANTS = "w y r l m n ng hh f v th dh s z sh zh p b t d k g ch jh".split()
SOUNDS = VOWELS + CONSONANTS
PITCHES = [50, 63, 80, 110, 150, 200, 250, 300, 350, 400]


def run(*arguments):
    subprocess.run([os.environ["PROGRAM"], *map(str, arguments)], check=True, stdout=subprocess.DEVNULL)


def samples_in(path):
    with wave.open(path) as audio:
        return array.array("h", audio.readframes(audio.getnframes()))


def pair(first, second):
    return f"^{first} ^{second}" if first in VOWELS and second in VOWELS else f"^{first}-{second}"


# The tune changes how the buzz's harmonics meet the resonances, so each ending is tried.
for ending in ".?!":
    with open("pairs.txt", "w") as text:
        for first in SOUNDS:
            print(" ".join(pair(first, second) for second in SOUNDS) + ending, file=text)

    run("pack", "pairs.txt", "--out", "pairs.rom")
    for pitch in PITCHES:
        numbers = range(1, len(SOUNDS) + 1)
        run("say", "pairs.rom", *numbers, "--pitch", pitch, "--audio", "a.wav", "--jaw", "a.csv")
        samples = samples_in("a.wav")
        peak = max(max(samples), -min(samples))
        assert 5000 < peak < 30000, f"the peak is {peak} at {pitch} Hz"

# The same sounds, turned up as far as they go, are scaled exactly. Any further is refused.
for pitch in [50, 110, 400]:
    say = ["say", "pairs.rom", *numbers, "--interrupt", "5@900", "--pitch", pitch]
    run(*say, "--audio", "a.wav", "--jaw", "a.csv")
    usual = samples_in("a.wav")
    low, high = min(usual), max(usual)
    loudest = max(v for v in range(401) if -32768 <= int(low * v / 100) and int(high * v / 100) <= 32767)

    say += ["--audio", "b.wav", "--jaw", "b.csv", "--volume"]
    for volume in [0, 33, 100, loudest]:
        run(*say, volume)
        assert samples_in("b.wav").tolist() == [int(sample * volume / 100) for sample in usual], volume
        assert filecmp.cmp("a.csv", "b.csv", shallow=False), volume
        os.remove("b.wav")
        os.remove("b.csv")

    names = set(os.listdir())
    for volume in [loudest + 1, 400]:
        ended = subprocess.run([os.environ["PROGRAM"], *map(str, say), str(volume)], capture_output=True)
        assert (ended.returncode, ended.stdout) == (1, b""), volume
        assert ended.stderr.endswith(f"the loudest that fits is {loudest}\n".encode()), ended.stderr
        assert set(os.listdir()) == names
