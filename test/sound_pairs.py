# A ROM that has every pair of sounds, spoken emphatically, for the scripts that look for clipping.
from program import pack_lines

VOWELS = "iy ih ey eh ae aa ao ow uh uw ah ax er ay aw oy".split()
CONSONANTS = "w y r l m n ng hh f v th dh s z sh zh p b t d k g ch jh".split()
SOUNDS = VOWELS + CONSONANTS


def pair(first, second):
    return f"^{first} ^{second}" if first in VOWELS and second in VOWELS else f"^{first}-{second}"


# Packs a phrase for each first sound, and returns the phrases' numbers.
def pack_sound_pairs(ending, rom):
    pack_lines([" ".join(pair(first, second) for second in SOUNDS) + ending for first in SOUNDS], rom)
    return range(1, len(SOUNDS) + 1)
