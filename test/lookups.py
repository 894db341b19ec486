#!/usr/bin/env python3
"""Looks up words in large dictionaries with the built program, $PROGRAM.

Each run has five seconds and a gigabyte. It's the processor's time that counts, since other scripts
run alongside. It runs in an empty folder.
"""
import itertools
import os
import pathlib
import random
import resource
import subprocess

VELANI = (pathlib.Path(__file__).parent.parent / "samples" / "velani.grammar").read_text("utf-8")
CONSONANTS, VOWELS = "pbmfvtdnslrykgh", "aeiou"
ROOTS = ["".join(root) for root in itertools.product(*[CONSONANTS, VOWELS] * 2, CONSONANTS)]


def run(source, command, *arguments, lines=()):
    pathlib.Path("grammar").write_text(source, encoding="utf-8")
    done = subprocess.run(
        [os.environ["PROGRAM"], command, "grammar", *arguments],
        input="".join(line + "\n" for line in lines),
        capture_output=True,
        encoding="utf-8",
        preexec_fn=lambda: resource.setrlimit(resource.RLIMIT_CPU, (5, 5)),
    )
    assert (done.returncode, done.stderr) == (0, ""), f"{command}: {done.returncode} {done.stderr}"
    kilobytes = resource.getrusage(resource.RUSAGE_CHILDREN).ru_maxrss
    assert kilobytes < 1_000_000, f"{command} took {kilobytes:,} KB"
    return done.stdout


def velani(roots, parts="", change=""):
    """Adds noun roots, the parts that they name, and a change before Velani's own."""
    source = VELANI.replace("#guest\n", "#guest\n" + "".join(f"  | {root}\n" for root in roots))
    source = source.replace("<noun-root> =", f"{parts}<noun-root> =")
    return source.replace("\nchange", f"\n{change}\nchange", 1)


def look_up_foot(source):
    struck = source + "except tebako velim tamu'ek\n"
    assert run(source, "find", "tebako") == "tebako\t1\n"
    assert run(source, "explain", "teba") == "teba\ttep+a\tfoot GEN\n"
    assert run(struck, "find", "--with=foot", "--without=DU", "tebako", "tebulko") == "tebulko\t1\n"
    assert run(struck, "explain", "--with=foot", "--without=DU", "teba") == "teba\ttep+a\tfoot GEN\n"


def chain(roots):
    """Each part extends the one before."""
    parts = "".join(f"<r{n + 1}> = <r{n}> | {root}\n" for n, root in enumerate(roots))
    return velani([f"<r{len(roots)}>"], parts.replace("<r0> | ", ""))


assert run(chain(ROOTS[::83][:900]), "find", "tebako", "papabak", "gevunliko") == (
    "tebako\t1\npapabako\t1\ngevunliko\t1\n"
)
look_up_foot(chain(ROOTS[::83][:500]))
look_up_foot(chain(ROOTS[::16][:5000]))


def irregular(roots):
    """Each root has two stems and its own endings."""
    rng = random.Random(1)
    endings = [f"+{vowel}{rest}" for vowel in VOWELS for rest in ["", "n", "s", "m"]]
    lines = [
        "letters " + " ".join(VOWELS + CONSONANTS),
        "<prefix> = " + " | ".join(f"{c}a+ #PREFIX" for c in CONSONANTS[:9]),
        "<particle> = " + " | ".join(f"+{c}{v}" for c in CONSONANTS[:6] for v in VOWELS),
    ]
    for root in roots:
        lines.append(f"<{root}-stem> = {root} | {root}ir")
        lines.append(f"<{root}-ending> = +a #OBJ | " + " | ".join(rng.sample(endings[1:], 7)))
    lines.append("<word> = " + " | ".join(f"<{root}-stem> <{root}-ending>" for root in roots))
    return "\n".join(lines) + "\nwords <prefix>? <word> <particle>?\n"


roots = random.Random(1).sample(ROOTS, 20_000)
words = [root + "a" for root in roots]
ways = "".join(f"{root}a\t{root}+a\tOBJ\n\n" for root in roots)
assert run(irregular(roots), "explain", lines=words) == ways
struck = irregular(roots) + f"except {roots[0]}ira {roots[1]}ira\n"
assert run(struck, "explain", "--with=OBJ", "--without=PREFIX", lines=words) == ways

DROP = "change <vowel> -> 0 / _ <consonant> <vowel> <consonant> + <vowel>"
UMLAUT = "change a -> e / _ <consonant> <vowel> <consonant> + i"
dropping, umlauted = velani(ROOTS[::41], change=DROP), velani(ROOTS[::17], change=UMLAUT)
assert run(dropping, "find", "tebako", "ppabithk") == "tebako\t1\nppabithko\t1\n"
assert run(umlauted, "explain", "pepabith", "velpepabithko") == (
    "pepabith\tpapap+ith\tSIM\nvelpepabithko\tvel+papap+ith+ko\triver COMPOUND SIM Q\n"
)
for source in [dropping, umlauted, velani(ROOTS)]:
    look_up_foot(source)
