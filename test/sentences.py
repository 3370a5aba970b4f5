#!/usr/bin/env python3
# Has the built program put sentences together from the two examples, and compares them with a model
# that works on the text.
import csv
import random
import re

from program import EXAMPLES, pack_lines, read, run

SMALL = """zero one two three four five six seven eight nine ten eleven twelve thirteen fourteen
    fifteen sixteen seventeen eighteen nineteen""".split()
TENS = "twenty thirty forty fifty sixty seventy eighty ninety".split()


def english(number):
    if number < 20:
        return [SMALL[number]]
    if number < 100:
        head, rest = [TENS[number // 10 - 2]], number % 10
    else:
        scale, word = (100, "hundred") if number < 1000 else (1000, "thousand")
        head, rest = english(number // scale) + [word], number % scale
    return head + english(rest) if rest else head


lines = (read(EXAMPLES / "robot.txt") + read(EXAMPLES / "numbers.txt")).decode().splitlines()
lines = [line for line in lines if line and not line.startswith("#")]
lines += ["only: _", "ah: ^aa", "map: 'm-ae-p?", "spy: , 's-p-ay,"]
pack_lines(lines, "parts.rom")

# A phrase is its ending, and a list of its sounds, commas and blanks, each with what's written before it.
names, phrases = {}, {}
for number, line in enumerate(lines, 1):
    name, body, ending = re.fullmatch(r"(?:(\w+):)?(.*?)([.?!]?)", line).groups()
    names[name or str(number)] = number
    phrases[number] = (ending or ".", re.findall(r"([ -]?['^]?)(\w+|,)", " " + body.strip()))


def numbers_in(part):
    pieces = [english(int(piece[2:])) if "=" in piece else [piece] for piece in part.split("+")]
    return [names[word] for words in pieces for word in words]


def places(part):
    return [(number, at) for number in numbers_in(part) for at in range(len(phrases[number][1]))]


def sound_at(place):
    return phrases[place[0]][1][place[1]][1]


# Returns the sentence on one line, and where each of its sounds is stored.
def write_out(sentence):
    said, *fillers = sentence.split(":")
    origins = []
    for place in places(said):
        origins += places(fillers.pop(0)) if sound_at(place) == "_" else [place]
    text = "".join("".join(phrases[number][1][at]) for number, at in origins)
    return text.replace(" ,", ",").strip() + phrases[numbers_in(said)[-1]][0], origins


chance = random.Random(1)
with_blanks = [name for name in names if "_" in map(sound_at, places(name))]
plain = [name for name in names if name not in with_blanks]


def random_part(*choices):
    choices += (plain, ["ah", "map", "spy"], [f"n={chance.randrange(10 ** chance.randint(1, 6))}"])
    return "+".join(chance.choice(chance.choice(choices)) for _ in range(chance.randint(1, 3)))


def random_sentence():
    said = random_part(with_blanks, with_blanks)
    return ":".join([said] + [random_part() for place in places(said) if sound_at(place) == "_"])


# The first half of these are the playlist, and the rest interrupt it.
def say(rom, asked, times, options):
    cues = [f"--interrupt={sentence}@{ms}" for sentence, ms in zip(asked[len(times) :], times)]
    run("say", rom, *asked[: len(times)], *cues, *options, "--audio", "a.wav", "--jaw", "a.csv")
    return read("a.wav"), list(csv.reader(read("a.csv").decode().splitlines()))[1:]


for travel, lag, pitch in [(5, 0, 50), (100, 20, 110), (235, 65, 200), (2000, 500, 400)] * 3:
    sentences = [random_sentence() for _ in range(16)]
    written, origins = zip(*map(write_out, sentences))
    assert run("list", "parts.rom", *sentences).stdout.splitlines() == list(written), sentences

    pack_lines(written, "whole.rom")
    times = [chance.randrange(60_000) for _ in range(8)]
    options = ["--jaw-travel", travel, "--jaw-lag", lag, "--pitch", pitch]
    audio, rows = say("whole.rom", range(1, 17), times, options)
    for row in rows:
        if row[3]:
            number, at = origins[int(row[3]) - 1][int(row[4]) - 1]
            row[3:5] = str(number), str(at + 1)
    assert say("parts.rom", sentences, times, options) == (audio, rows), sentences

# Every number there is.
spelled = {word: write_out(word)[0][:-1] for word in SMALL + TENS + ["hundred", "thousand"]}
assert len(set(spelled.values())) == 30
for first in range(0, 1_000_000, 10_000):
    batch = range(first, first + 10_000)
    expected = [" ".join(spelled[word] for word in english(number)) + "." for number in batch]
    listed = run("list", "parts.rom", *(f"n={number}" for number in batch))
    assert listed.stdout.splitlines() == expected, first
