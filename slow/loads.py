"""Writes the inputs for the jobs that the program is tuned on, into the current folder.

    velani17.grammar   the sample with seventeen particles: 103 million forms, nearly all different
    stems.grammar      20,000 stems in no order, and four optional suffixes: 45 million forms
    long.prefixes      100,000 prefixes of the second language, each a stem and a suffix
    short.prefixes     1,000 prefixes of one or two letters
"""
import pathlib
import random
import re

SAMPLE = pathlib.Path(__file__).parent.parent / "samples" / "velani.grammar"

# Seventeen particles in place of one make nine times as many forms.
PARTICLES = "+ko|+ye|+da|+su|+ri|+che|+lo|+fa|+gi|+bu|+ŋe|+tho|+ve|+po|+ki|+du|+ro"

VOWELS = "a e i o u".split()
CONSONANTS = "p b m f v t d n th s l r ch sh y k g ŋ h".split()
SUFFIXES = {
    "number": "li na ru",
    "owner": "m t s mi ti shi",
    "case": "n a ek os ul ha pe ith vo",
    "clitic": "ko ye da su e che ba",
}
CHANGES = """
change <vowel> + -> 0 / _ <vowel>
change n -> m / _ + <lip>
change <hiss> + -> 0 / _ <hiss>
change + -> i / <consonant> _ <stop>
"""


def write(name, text):
    pathlib.Path(name).write_text(text, encoding="utf-8")


def random_stem(rng):
    syllables = [rng.choice(CONSONANTS) + rng.choice(VOWELS) for _ in range(rng.randint(2, 3))]
    return "".join(syllables) + rng.choice(["", "", "n", "s", "l", "k"])


rng = random.Random(1)
sample = SAMPLE.read_text(encoding="utf-8")
write("velani17.grammar", re.sub(r"(?m)^<question> = .*", f"<question> = {PARTICLES}", sample))

stems = {}
while len(stems) < 20_000:
    stems[random_stem(rng)] = None
stems = list(stems)

lines = [
    "letters " + " ".join(VOWELS + CONSONANTS),
    "<vowel> = " + " | ".join(VOWELS),
    "<consonant> = " + " | ".join(CONSONANTS),
    "<lip> = p | b | m",
    "<hiss> = s | sh | ch",
    "<stop> = m | t | n",
    "<stem> = " + "\n  | ".join(stems),
]
lines += [f"<{name}> = +" + " | +".join(all.split()) for name, all in SUFFIXES.items()]
lines.append("words <stem> " + " ".join(f"<{name}>?" for name in SUFFIXES))
write("stems.grammar", "\n".join(lines) + CHANGES)

suffixes = " ".join(SUFFIXES.values()).split()
write("long.prefixes", "".join(
    rng.choice(stems) + rng.choice(suffixes) + "\n" for _ in range(100_000)
))
write("short.prefixes", "".join(
    rng.choice(CONSONANTS) + rng.choice(["", rng.choice(VOWELS)]) + "\n" for _ in range(1000)
))
