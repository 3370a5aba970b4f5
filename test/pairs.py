#!/usr/bin/env python3
# Checks that the built program leaves the audio and the jaw file of one run, and nothing else.
import os
import subprocess

EXAMPLES = os.path.join(os.path.dirname(__file__), "..", "examples", "robot.txt")
OUTPUTS = ["out.wav", "out.csv"]


def start(*arguments):
    command = [os.environ["PROGRAM"], *map(str, arguments)]
    return subprocess.Popen(command, stdout=subprocess.DEVNULL, stderr=subprocess.PIPE)


def say(*arguments):
    return start("say", "robot.rom", *arguments, "--audio", OUTPUTS[0], "--jaw", OUTPUTS[1])


def exit_code(run):
    _, error = run.communicate(timeout=60)
    assert error == b"", error
    return run.returncode


def files():
    assert set(os.listdir(".")) == {"robot.rom", *OUTPUTS}, os.listdir(".")
    return [open(name, "rb").read() for name in OUTPUTS]


def said_alone(phrase):
    assert exit_code(say(phrase)) == 0
    return files()


def check_runs_at_once(alone):
    for turn in range(150):
        if turn % 2 == 0:
            for name in OUTPUTS:
                os.remove(name)

        phrases = range(1, 9 if turn % 5 == 0 else 3)
        runs = [say(phrase) for phrase in phrases]
        assert [exit_code(run) for run in runs] == [0] * len(runs)
        assert files() in [alone[phrase] for phrase in phrases]


assert exit_code(start("pack", EXAMPLES, "--out", "robot.rom")) == 0
alone = {phrase: said_alone(phrase) for phrase in range(1, 9)}
check_runs_at_once(alone)
