#!/usr/bin/env python3
"""Checks when the built program, $PROGRAM, says that a lookup will be slow.

It runs in an empty folder.
"""
import os
import pathlib
import signal
import subprocess

signal.alarm(240)
DIGITS = "letters o 1 2 3 4 5 6 7 8 9\n<n> = 1|2|3|4|5|6|7|8|9\n<d> = o | <n>\n<seam> = +\n"

# So many seams in a row leave no small graph.
LONG_FORM = "o" + " <seam>" * 1100


def notice(forms):
    return (
        f"lexicon: this will be slow, as all {forms:,} forms have to be made first;"
        ' see "Slow lookups" in README.md\n'
    )


def start(source, command, *arguments, stderr=subprocess.STDOUT):
    pathlib.Path("grammar").write_text(source, encoding="utf-8")
    return subprocess.Popen(
        [os.environ["PROGRAM"], command, "grammar", *arguments],
        stdin=subprocess.PIPE,
        stdout=subprocess.PIPE,
        stderr=stderr,
        encoding="utf-8",
    )


def run(*arguments, **options):
    """Returns the exit code, and both streams in the order that they were written."""
    with start(*arguments, **options) as process:
        printed = process.communicate("")[0]
    return process.returncode, printed


numbers = " | ".join("<n>" + " <d>" * size for size in range(7))
ten_million = f"{DIGITS}words {LONG_FORM} | {numbers}"
one_more = ten_million + " | oo #LAST"
said = notice(10_000_001)

assert run(one_more, "find", "1234567") == (0, said + "1234567\t1\n")
assert run(one_more, "explain", "12") == (0, said + "12\t12\t\n")
assert run(ten_million, "find", "1234567") == (0, "1234567\t1\n")
assert run(ten_million, "explain", "12") == (0, "12\t12\t\n")
