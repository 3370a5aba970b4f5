#!/usr/bin/env python3
# Has the built program say every pair of sounds at volumes up to the loudest that fits, and checks
# that they're scaled exactly. Any louder has to be refused.
import os

from program import read, run, samples_in
from sound_pairs import pack_sound_pairs

phrases = pack_sound_pairs("!", "sounds.rom")
for pitch in [50, 110, 400]:
    say = ["say", "sounds.rom", *phrases, "--interrupt", "5@900", "--pitch", pitch]
    run(*say, "--audio", "a.wav", "--jaw", "a.csv")
    usual = samples_in("a.wav")
    low, high = min(usual), max(usual)
    loudest = max(v for v in range(401) if -32768 <= int(low * v / 100) and int(high * v / 100) <= 32767)

    say += ["--audio", "b.wav", "--jaw", "b.csv", "--volume"]
    for volume in [0, 33, 100, loudest]:
        run(*say, volume)
        assert samples_in("b.wav").tolist() == [int(sample * volume / 100) for sample in usual], volume
        assert read("b.csv") == read("a.csv"), volume
        os.remove("b.wav")
        os.remove("b.csv")

    names = set(os.listdir())
    for volume in [loudest + 1, 400]:
        refused = run(*say, volume, exit_code=1)
        assert refused.stdout == "", volume
        assert refused.stderr.endswith(f"the loudest that fits is {loudest}\n"), refused.stderr
        assert set(os.listdir()) == names
