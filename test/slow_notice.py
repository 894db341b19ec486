#!/usr/bin/env python3
"""Checks when the built program, $PROGRAM, says that a lookup will be slow.

It runs in an empty folder.
"""
import itertools
import os
import pathlib
import select
import signal
import subprocess

signal.alarm(240)
DIGITS = "letters o 1 2 3 4 5 6 7 8 9\n<n> = 1|2|3|4|5|6|7|8|9\n<d> = o | <n>\n<seam> = +\n"

# So many seams in a row leave no small graph.
LONG_FORM = "o" + " <seam>" * 1100


def notice(forms):
    return (
        f"lexicon: this will be slow, as all {forms:,} forms have to be made first;"
        ' see "Slow lookups" in README.md\n'
    )


def start(source, command, *arguments, stderr=subprocess.STDOUT):
    pathlib.Path("grammar").write_text(source, encoding="utf-8")
    return subprocess.Popen(
        [os.environ["PROGRAM"], command, "grammar", *arguments],
        stdin=subprocess.PIPE,
        stdout=subprocess.PIPE,
        stderr=stderr,
        encoding="utf-8",
    )


def run(*arguments, **options):
    """Returns the exit code, and both streams in the order that they were written."""
    with start(*arguments, **options) as process:
        printed = process.communicate("")[0]
    return process.returncode, printed


numbers = " | ".join("<n>" + " <d>" * size for size in range(7))
ten_million = f"{DIGITS}words {LONG_FORM} | {numbers}"
one_more = ten_million + " | oo #LAST"
said = notice(10_000_001)

assert run(one_more, "find", "1234567") == (0, said + "1234567\t1\n")
assert run(one_more, "explain", "12") == (0, said + "12\t12\t\n")
assert run(ten_million, "find", "1234567") == (0, "1234567\t1\n")
assert run(ten_million, "explain", "12") == (0, "12\t12\t\n")

two_ways = f"{DIGITS}words{' <d>' * 7} #NUMBER | 1234567 #NAME | {LONG_FORM}"
assert run(two_ways, "explain", "1234567") == (
    0, notice(10_000_002) + "1234567\t1234567\tNUMBER\n1234567\t1234567\tNAME\n"
)

# It's said once, however many passes a run makes.
with start(one_more + "\nexcept oo", "explain") as process:
    for word, lines in [("12", [said]), ("34", [])]:
        print(word, file=process.stdin, flush=True)
        lines += [f"{word}\t{word}\t\n", "\n"]
        assert [process.stdout.readline() for _ in lines] == lines
    assert process.communicate("")[0] == "" and process.returncode == 0

# These aren't lookups, or have no need of the forms.
assert run(one_more + "\nexcept oo", "list", "--without=LAST", "--with=LAST") == (0, "")
assert run(one_more, "stats")[1].startswith("forms")
assert run(one_more, "explain") == (0, "")
assert run(one_more + "\nexcept 12", "explain", "12") == (0, 'lexicon: "12" has no ways\n')
assert run(one_more, "find", "1", "--with=X") == (2, 'lexicon: the grammar has no gloss "X"\n')

# The answer doesn't depend on whether it can be said.
unread, closed_pipe = os.pipe()
os.close(unread)
for stderr in [open("/dev/full", "w"), closed_pipe]:
    assert run(one_more, "explain", "12", stderr=stderr) == (0, "12\t12\t\n")

# No run could make a trillion forms. So whatever needs them, the notice has to come before that,
# and a run that answers can't have needed them.
LAST_WORD = "9" * 12
for (has_graph, shape), has_accent, struck, options, (command, answer) in itertools.product(
    [(True, "| o"), (False, f"| {LONG_FORM}")],
    [False, True],
    ["", "except " + "o" * 12, "except " + "9" * 11 + "8"],
    [[], ["--with=G"]],
    [("find", f"{LAST_WORD}\t1\n"), ("explain", f"{LAST_WORD}\t{LAST_WORD}\tG\n")],
):
    letters = DIGITS.replace("letters", "letters \u0301") if has_accent else DIGITS
    source = f"{letters}words #G{' <d>' * 12} {shape}\n{struck}"
    with start(source, command, LAST_WORD, *options) as process:
        has_printed = select.select([process.stdout], [], [], 20)[0]
        first = process.stdout.readline() if has_printed else "nothing"
        process.kill()
    expected = answer if has_graph else notice(10**12 + 1)
    assert first == expected, f"{command} {options} printed {first} for:\n{source[:200]}"
