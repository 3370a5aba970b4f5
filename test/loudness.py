#!/usr/bin/env python3
# Has the built program say every pair of sounds, emphatically, and checks that nothing clips.
from program import run, samples_in
from sound_pairs import pack_sound_pairs

PITCHES = [50, 63, 80, 110, 150, 200, 250, 300, 350, 400]

# The tune changes how the buzz's harmonics meet the resonances, so each ending is tried.
for ending in ".?!":
    phrases = pack_sound_pairs(ending, "sounds.rom")
    for pitch in PITCHES:
        run("say", "sounds.rom", *phrases, "--pitch", pitch, "--audio", "a.wav", "--jaw", "a.csv")
        samples = samples_in("a.wav")
        peak = max(max(samples), -min(samples))
        assert 5000 < peak < 30000, f"the peak is {peak} at {pitch} Hz"
