#!/usr/bin/env python3
# Checks that the built program leaves the audio and the jaw file of one run, and nothing else, when
# runs overlap or a signal comes.
import os
import random
import signal
import subprocess
import time

from program import command, pack_robot, read

OUTPUTS = ["out.wav", "out.csv"]


# Starts a run, and doesn't wait for it.
def say(*arguments):
    line = command("say", "robot.rom", *arguments, "--audio", OUTPUTS[0], "--jaw", OUTPUTS[1])
    return subprocess.Popen(line, stdout=subprocess.DEVNULL, stderr=subprocess.PIPE)


def exit_code(run):
    _, error = run.communicate(timeout=60)
    assert error == b"", error
    return run.returncode


def files():
    assert set(os.listdir(".")) == {"robot.rom", *OUTPUTS}, os.listdir(".")
    return [read(name) for name in OUTPUTS]


def said_alone(phrase):
    assert exit_code(say(phrase)) == 0
    return files()


def check_runs_at_once(alone):
    for turn in range(150):
        if turn % 2 == 0:
            for name in OUTPUTS:
                os.remove(name)

        phrases = range(1, 9 if turn % 5 == 0 else 3)
        runs = [say(phrase) for phrase in phrases]
        assert [exit_code(run) for run in runs] == [0] * len(runs)
        assert files() in [alone[phrase] for phrase in phrases]


def check_signals_at_random_moments(alone):
    began = time.monotonic()
    said_alone(1)
    run_time = time.monotonic() - began
    for _ in range(300):
        said_alone(1)
        run, sent = say(2), random.choice([signal.SIGINT, signal.SIGTERM])
        time.sleep(random.uniform(0, run_time))
        run.send_signal(sent)
        code = exit_code(run)
        assert code in (0, -sent)
        assert files() == alone[2] or (files() == alone[1] and code != 0)


# Returns once the run has begun to write.
def start_writing(*arguments):
    changed = os.stat(".").st_mtime_ns
    run = say(*arguments)
    while os.stat(".").st_mtime_ns == changed and run.poll() is None:
        time.sleep(0.001)

    return run


# These have about 30 s of work left when they're stopped. The second is too loud after its first
# minute, and then has to find the loudest volume that fits.
def check_long_runs(alone):
    said_alone(1)
    for options in [[], ["--interrupt", "1@60000", "--volume", 400]]:
        run = start_writing("--interrupt", "2@200000000", *options)
        time.sleep(0.3)
        run.send_signal(signal.SIGINT)
        run.wait(timeout=5)
        assert exit_code(run) == -signal.SIGINT and files() == alone[1]


# A shell script starts its background jobs so, to keep them from its own Ctrl-C.
def check_ignored_signal():
    signal.signal(signal.SIGINT, signal.SIG_IGN)
    run = start_writing("--interrupt", "2@1000000")
    run.send_signal(signal.SIGINT)
    assert exit_code(run) == 0 and len(files()[0]) > 20_000_000


signal.signal(signal.SIGINT, signal.default_int_handler)
pack_robot()
alone = {phrase: said_alone(phrase) for phrase in range(1, 9)}
check_runs_at_once(alone)
check_signals_at_random_moments(alone)
check_long_runs(alone)
check_ignored_signal()
