#!/usr/bin/env python3
"""Runs explain, selections and except in the built program, $PROGRAM, on very large grammars.

It runs in an empty folder. Going through every form of most of these would take hours.
"""
import collections
import os
import pathlib
import resource
import signal
import subprocess

PROGRAM = os.environ["PROGRAM"]
SAMPLE = pathlib.Path(__file__).parent.parent / "samples" / "velani.grammar"
signal.alarm(120)


def run(*arguments, lines=()):
    return subprocess.run(
        [PROGRAM, *arguments],
        input="".join(line + "\n" for line in lines),
        stdout=subprocess.PIPE,
        encoding="utf-8",
        check=True,
        timeout=30,
    ).stdout


def start(*arguments):
    pipe = subprocess.PIPE
    return subprocess.Popen([PROGRAM, *arguments], stdin=pipe, stdout=pipe, encoding="utf-8")


def grammar(source):
    pathlib.Path("grammar").write_text(source)
    return "grammar"


# A word with a trillion ways starts at once. So many seams in a row leave no small graph.
for no_graph in ["", " | b" + " <seam>" * 1100]:
    many = grammar("letters a b\n<seam> = +\n<x> = #A | #B\nwords a" + " <x>" * 40 + no_graph)
    with start("explain", many, "a") as process:
        for ending in ["A A", "A B", "B A", "B B"]:
            assert process.stdout.readline() == "a\ta\t" + "A " * 38 + ending + "\n"
    assert process.returncode == -signal.SIGPIPE  # A shell shows this as 141.

    # Each answer has to arrive while the input is still open, even if the next line has begun.
    few = grammar("letters a b\n<seam> = +\nwords a #A | aa" + no_graph)
    with start("explain", few) as process:
        for sent, answer in [("a\na", "a\ta\tA\n"), ("a\n", "aa\taa\t\n")]:
            print(sent, end="", file=process.stdin, flush=True)
            assert [process.stdout.readline(), process.stdout.readline()] == [answer, "\n"]
    assert process.returncode == 0

# Ten words are selected from a thousand trillion.
slots = {f"<x{n}>": " | ".join(f"{c} #{c}{n}" for c in "abcdefghij") for n in range(15)}
parts = "".join(f"{name} = {choices}\n" for name, choices in slots.items())
huge = grammar(f"letters a b c d e f g h i j\n{parts}words {' '.join(slots)}")
options = [f"--with=j{n}" for n in range(1, 15)]
assert run("list", huge, *options) == "".join(f"{c}{'j' * 14}\t1\n" for c in "abcdefghij")
assert run("find", huge, "-c", "", "a", *options, "--without=a0") == "\t9\t9\na\t0\t0\n"

# One of those is struck, and so is a word with a trillion ways.
huge = grammar(pathlib.Path(huge).read_text() + f"\nexcept {'j' * 15}")
assert run("list", huge, *options) == "".join(f"{c}{'j' * 14}\t1\n" for c in "abcdefghi")
assert run("find", huge, "-c", "j" * 12) == f"{'j' * 12}\t999\t999\n"
many = grammar("letters a b\nexcept a\n<x> = 0 | +\nwords b | a" + " <x>" * 40)
assert run("list", many) == "b\t1\n"

kilobytes = resource.getrusage(resource.RUSAGE_CHILDREN).ru_maxrss
assert kilobytes < 100_000, f"one of those took {kilobytes:,} KB"

# Each of a Velani verb's words has as many ways as its count.
listed = dict(line.split("\t") for line in run("list", SAMPLE, "--with=see").splitlines())
assert len(listed) > 10_000
ways = run("explain", SAMPLE, "--with=see", lines=listed)
counts = collections.Counter(line.split("\t")[0] for line in ways.splitlines() if line)
assert {word: str(count) for word, count in counts.items()} == listed

# These ten million forms have no small graph, so the words have to share a pass over them.
far = grammar(
    "letters o 1 2 3 4 5 6 7 8 9\n<d> = o | 1 | 2 | 3 | 4 | 5 | 6 | 7 | 8 | 9\n"
    f"words <d> +{' <d>' * 6}\nchange <d> + -> 0 / _{' <d>' * 6} #"
)
words = [f"{n:06}".replace("0", "o") for n in range(0, 1_000_000, 20)]
assert run("explain", far, lines=words) == "".join(
    "".join(f"{word}\t{digit}+{word}\t\n" for digit in "o123456789") + "\n" for word in words
)
