#!/usr/bin/env python3
"""Checks the memory that the program takes, and what it says of that."""
import itertools
import re

from harness import expect_runs_below, run, run_checks

# A dictionary that gives each of its 20,000 stems a name. Its words of x and y make it large enough
# to be worth a graph.
STEMS = ["".join(letters) for letters in itertools.product("abcdefghij", repeat=5)][::5]
DICTIONARY = (
    "letters a b c d e f g h i j x y\n<case> = +a\n<x> = x | y\n"
    + "".join(f"<{stem}> = {stem}\n" for stem in STEMS)
    + "<stem> = " + " | ".join(f"<{stem}>" for stem in STEMS)
    + "\nwords <stem> <case>? |" + " <x>" * 23
)


def check_finding_every_named_stem_takes_little_memory():
    assert run(DICTIONARY, "find", lines=STEMS) == "".join(f"{s}\t1\n{s}a\t1\n\n" for s in STEMS)
    assert run(DICTIONARY, "find", "-c", lines=STEMS) == "".join(f"{s}\t2\t2\n" for s in STEMS)
    expect_runs_below(kilobytes=200_000)


# Linux starts a child's resource usage at the memory of the program that started it, so this has to
# come after the check above.
def check_the_peak_in_stats_is_the_runs_own():
    _ballast = b"x" * 300_000_000
    peak = int(re.search(r"peak +(\S+)", run(DICTIONARY, "stats"))[1].replace(",", ""))
    assert 5_000_000 < peak < 200_000_000, f"stats says that it took {peak:,} bytes"


run_checks(globals())
