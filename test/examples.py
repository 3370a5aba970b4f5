#!/usr/bin/env python3
# Checks that the hundred example phrases fit in a ROM, and that it and a performance of it keep
# their exact bytes, which toys that are already made depend on.
import subprocess

from program import pack_robot, read, run

pack_robot()
assert len(read("robot.rom")) <= 4096
assert run("list", "robot.rom").stdout.count("\n") == 100

for volume in [[], ["--volume", 100]]:
    run("say", "robot.rom", 1, 2, 3, "--interrupt", "4@900", *volume, "--audio", "a.wav", "--jaw", "a.csv")
    files = read("robot.rom") + read("a.wav") + read("a.csv")
    assert subprocess.check_output("cksum", input=files) == b"3218777221 167238\n", volume
