#!/usr/bin/env python3
# Has the built program say every pair of sounds, emphatically, and checks that nothing clips.
import array
import os
import subprocess
import wave

VOWELS = "iy ih ey eh ae aa ao ow uh uw ah ax er ay aw oy".split()
CONSONANTS = "w y r l m n ng hh f v th dh s z sh zh p b t d k g ch jh".split()
SOUNDS = VOWELS + CONSONANTS
PITCHES = [50, 63, 80, 110, 150, 200, 250, 300, 350, 400]


def run(*arguments):
    subprocess.run([os.environ["PROGRAM"], *map(str, arguments)], check=True, stdout=subprocess.DEVNULL)


def pair(first, second):
    return f"^{first} ^{second}" if first in VOWELS and second in VOWELS else f"^{first}-{second}"


# The tune changes how the buzz's harmonics meet the resonances, so each ending is tried.
for ending in ".?!":
    with open("pairs.txt", "w") as text:
        for first in SOUNDS:
            print(" ".join(pair(first, second) for second in SOUNDS) + ending, file=text)

    run("pack", "pairs.txt", "--out", "pairs.rom")
    for pitch in PITCHES:
        numbers = range(1, len(SOUNDS) + 1)
        run("say", "pairs.rom", *numbers, "--pitch", pitch, "--audio", "a.wav", "--jaw", "a.csv")
        with wave.open("a.wav") as audio:
            samples = array.array("h", audio.readframes(audio.getnframes()))

        peak = max(max(samples), -min(samples))
        assert 5000 < peak < 30000, f"the peak is {peak} at {pitch} Hz"
