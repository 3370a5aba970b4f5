#!/usr/bin/env python3
# Sends the built program's outputs to real devices, which the simulated machine only imitates or lacks.
from program import EXAMPLES, pack_robot, read, run


def say(audio, jaw, *options, **how):
    return run("say", "robot.rom", 1, *options, "--audio", audio, "--jaw", jaw, **how)


pack_robot()
say("both.wav", "both.csv")

# Either output can be thrown away, and the other is the same.
say("/dev/null", "only.csv")
say("only.wav", "/dev/null")
assert read("only.csv") == read("both.csv") and read("only.wav") == read("both.wav")

# So can both.
assert say("/dev/null", "/dev/null").stdout == "18300 samples, 1830 ms\n"

# Audio that's thrown away isn't made, so it can't clip.
say("/dev/null", "loud.csv", "--volume", 400)
assert read("loud.csv") == read("both.csv")

# Any other device is refused for what it is, even if it's named twice.
assert say("/dev/zero", "/dev/zero", exit_code=2).stderr == say("/dev/zero", "a.csv", exit_code=2).stderr

# Standard output is for the summary, so no output can go there.
with open("printed", "w") as printed:
    run("pack", EXAMPLES / "robot.txt", "--out", "/dev/stdout", stdout=printed, exit_code=2)
assert read("printed") == b""

# A summary that can't be written has its own exit code, and the files are saved all the same.
with open("/dev/full", "w") as full:
    say("full.wav", "full.csv", stdout=full, exit_code=101)
assert read("full.wav") == read("both.wav") and read("full.csv") == read("both.csv")
