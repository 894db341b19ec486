#!/usr/bin/env python3
"""Checks the memory that the built program, $PROGRAM, takes. It runs in an empty folder."""
import itertools
import os
import pathlib
import re
import resource
import subprocess


def run(*arguments, lines=()):
    return subprocess.run(
        [os.environ["PROGRAM"], *arguments],
        input="".join(line + "\n" for line in lines),
        stdout=subprocess.PIPE,
        encoding="utf-8",
        check=True,
    ).stdout


# A dictionary that gives each of its 20,000 stems a name, and then looks each one up. Its words of
# x and y make it large enough to be worth a graph.
stems = ["".join(letters) for letters in itertools.product("abcdefghij", repeat=5)][::5]
pathlib.Path("grammar").write_text(
    "letters a b c d e f g h i j x y\n<case> = +a\n<x> = x | y\n"
    + "".join(f"<{stem}> = {stem}\n" for stem in stems)
    + "<stem> = " + " | ".join(f"<{stem}>" for stem in stems)
    + "\nwords <stem> <case>? |" + " <x>" * 23
)
assert run("find", "grammar", lines=stems) == "".join(f"{s}\t1\n{s}a\t1\n\n" for s in stems)
assert run("find", "grammar", "-c", lines=stems) == "".join(f"{s}\t2\t2\n" for s in stems)
kilobytes = resource.getrusage(resource.RUSAGE_CHILDREN).ru_maxrss
assert kilobytes < 200_000, f"finding 40,000 words took {kilobytes:,} KB"

# Linux starts a child's resource usage at the memory of the program that started it, so this has to
# come after the check above.
ballast = b"x" * 300_000_000
peak = int(re.search(r"peak +(\S+)", run("stats", "grammar"))[1].replace(",", ""))
assert 5_000_000 < peak < 200_000_000, f"stats says that it took {peak:,} bytes"
