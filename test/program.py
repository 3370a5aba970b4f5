# What the scripts in this folder share. Each starts in an empty folder, with the built program in
# $PROGRAM.
import array
import os
import subprocess
import wave
from pathlib import Path

EXAMPLES = Path(__file__).parent.parent / "examples"


def command(*arguments):
    return [os.environ["PROGRAM"], *map(str, arguments)]


# Runs the program, checks its exit code, and returns what it printed as `stdout` and `stderr`.
def run(*arguments, exit_code=0, stdout=subprocess.PIPE, timeout=None):
    ended = subprocess.run(command(*arguments), stdout=stdout, stderr=subprocess.PIPE, text=True, timeout=timeout)
    assert ended.returncode == exit_code, (ended.returncode, ended.stderr)
    return ended


def pack_robot():
    run("pack", EXAMPLES / "robot.txt", "--out", "robot.rom")


def pack_lines(lines, rom):
    Path("lines.txt").write_text("\n".join(lines))
    return run("pack", "lines.txt", "--out", rom)


def read(path):
    return Path(path).read_bytes()


def samples_in(path):
    with wave.open(path) as audio:
        samples = array.array("h", audio.readframes(audio.getnframes()))
        assert len(samples) == audio.getnframes()
        return samples
