#!/usr/bin/env python3
"""Looks up words in large dictionaries.

Each run has five seconds and a gigabyte. It's the processor's time that counts, since other scripts
run alongside.
"""
import itertools
import random
import resource

from harness import VELANI, expect_runs_below, run, run_checks

CONSONANTS, VOWELS = "pbmfvtdnslrykgh", "aeiou"
ROOTS = ["".join(root) for root in itertools.product(*[CONSONANTS, VOWELS] * 2, CONSONANTS)]


def velani(roots, parts="", change=""):
    """Adds noun roots, the parts that they name, and a change before Velani's own."""
    source = VELANI.replace("#guest\n", "#guest\n" + "".join(f"  | {root}\n" for root in roots))
    source = source.replace("<noun-root> =", f"{parts}<noun-root> =")
    return source.replace("\nchange", f"\n{change}\nchange", 1)


def chain(roots):
    """Each part extends the one before."""
    parts = "".join(f"<r{n + 1}> = <r{n}> | {root}\n" for n, root in enumerate(roots))
    return velani([f"<r{len(roots)}>"], parts.replace("<r0> | ", ""))


def irregular(roots):
    """Each root has two stems and its own endings."""
    rng = random.Random(1)
    endings = [f"+{vowel}{rest}" for vowel in VOWELS for rest in ["", "n", "s", "m"]]
    lines = [
        "letters " + " ".join(VOWELS + CONSONANTS),
        "<prefix> = " + " | ".join(f"{c}a+ #PREFIX" for c in CONSONANTS[:9]),
        "<particle> = " + " | ".join(f"+{c}{v}" for c in CONSONANTS[:6] for v in VOWELS),
    ]
    for root in roots:
        lines.append(f"<{root}-stem> = {root} | {root}ir")
        lines.append(f"<{root}-ending> = +a #OBJ | " + " | ".join(rng.sample(endings[1:], 7)))
    lines.append("<word> = " + " | ".join(f"<{root}-stem> <{root}-ending>" for root in roots))
    return "\n".join(lines) + "\nwords <prefix>? <word> <particle>?\n"


def look_up(*arguments, lines=()):
    def limit_time():
        resource.setrlimit(resource.RLIMIT_CPU, (5, 5))

    printed = run(*arguments, lines=lines, preexec_fn=limit_time)
    expect_runs_below(kilobytes=1_000_000)
    return printed


def look_up_foot(source):
    assert look_up(source, "find", "tebako") == "tebako\t1\n"
    assert look_up(source, "explain", "teba") == "teba\ttep+a\tfoot GEN\n"

    struck, selection = source + "except tebako velim tamu'ek\n", ["--with=foot", "--without=DU"]
    assert look_up(struck, "find", *selection, "tebako", "tebulko") == "tebulko\t1\n"
    assert look_up(struck, "explain", *selection, "teba") == "teba\ttep+a\tfoot GEN\n"


def check_parts_that_each_extend_the_one_before():
    assert look_up(chain(ROOTS[::83][:900]), "find", "tebako", "papabak", "gevunliko") == (
        "tebako\t1\npapabako\t1\ngevunliko\t1\n"
    )
    look_up_foot(chain(ROOTS[::83][:500]))
    look_up_foot(chain(ROOTS[::16][:5000]))


def check_roots_with_their_own_stems_and_endings():
    roots = random.Random(1).sample(ROOTS, 20_000)
    words = [root + "a" for root in roots]
    ways = "".join(f"{root}a\t{root}+a\tOBJ\n\n" for root in roots)
    assert look_up(irregular(roots), "explain", lines=words) == ways
    struck = irregular(roots) + f"except {roots[0]}ira {roots[1]}ira\n"
    assert look_up(struck, "explain", "--with=OBJ", "--without=PREFIX", lines=words) == ways


def check_thousands_of_roots_with_a_change_that_drops_a_vowel():
    drop = "change <vowel> -> 0 / _ <consonant> <vowel> <consonant> + <vowel>"
    source = velani(ROOTS[::41], change=drop)
    assert look_up(source, "find", "tebako", "ppabithk") == "tebako\t1\nppabithko\t1\n"
    look_up_foot(source)


def check_thousands_of_roots_with_an_umlaut():
    source = velani(ROOTS[::17], change="change a -> e / _ <consonant> <vowel> <consonant> + i")
    assert look_up(source, "explain", "pepabith", "velpepabithko") == (
        "pepabith\tpapap+ith\tSIM\nvelpepabithko\tvel+papap+ith+ko\triver COMPOUND SIM Q\n"
    )
    look_up_foot(source)


def check_tens_of_thousands_of_roots():
    look_up_foot(velani(ROOTS))


run_checks(globals())
