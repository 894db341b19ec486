#!/usr/bin/env python3
"""Runs explain, selections and except on very large grammars.

Going through every form of most of these would take hours. The checks on memory cover all the runs
before them, so they come first.
"""
import collections
import signal
import subprocess

from harness import SEAM_PART, TOO_MANY_SEAMS, VELANI, expect_runs_below, run, run_checks, start

signal.alarm(120)
TIMEOUT = 30
LITTLE_MEMORY = 100_000

# These end a grammar's words. The second leaves it no small graph.
WITH_AND_WITHOUT_A_GRAPH = ["", " | b" + TOO_MANY_SEAMS]

# It has a thousand trillion words, of which the selection keeps ten.
SLOTS = {f"<x{n}>": " | ".join(f"{c} #{c}{n}" for c in "abcdefghij") for n in range(15)}
HUGE = (
    "letters a b c d e f g h i j\n"
    + "".join(f"{name} = {choices}\n" for name, choices in SLOTS.items())
    + f"words {' '.join(SLOTS)}"
)
SELECTION = [f"--with=j{n}" for n in range(1, 15)]


def check_a_word_with_a_trillion_ways_starts_at_once():
    for last_choice in WITH_AND_WITHOUT_A_GRAPH:
        source = f"letters a b\n{SEAM_PART}<x> = #A | #B\nwords a" + " <x>" * 40 + last_choice
        # Without a graph it gives the notice, which slow_notice.py checks.
        with start(source, "explain", "a", stderr=subprocess.DEVNULL) as process:
            for ending in ["A A", "A B", "B A", "B B"]:
                assert process.stdout.readline() == "a\ta\t" + "A " * 38 + ending + "\n"
        assert process.returncode == -signal.SIGPIPE  # A shell shows this as 141.
    expect_runs_below(LITTLE_MEMORY)


def check_each_answer_arrives_while_the_next_line_is_still_open():
    for last_choice in WITH_AND_WITHOUT_A_GRAPH:
        with start(f"letters a b\n{SEAM_PART}words a #A | aa{last_choice}", "explain") as process:
            for sent, answer in [("a\na", "a\ta\tA\n"), ("a\n", "aa\taa\t\n")]:
                print(sent, end="", file=process.stdin, flush=True)
                assert [process.stdout.readline(), process.stdout.readline()] == [answer, "\n"]
        assert process.returncode == 0
    expect_runs_below(LITTLE_MEMORY)


def check_ten_words_are_selected_from_a_thousand_trillion():
    listed = run(HUGE, "list", *SELECTION, timeout=TIMEOUT)
    assert listed == "".join(f"{c}{'j' * 14}\t1\n" for c in "abcdefghij")
    counted = run(HUGE, "find", "-c", "", "a", *SELECTION, "--without=a0", timeout=TIMEOUT)
    assert counted == "\t9\t9\na\t0\t0\n"
    expect_runs_below(LITTLE_MEMORY)


def check_one_word_is_struck_from_a_thousand_trillion():
    source = HUGE + f"\nexcept {'j' * 15}"
    listed = run(source, "list", *SELECTION, timeout=TIMEOUT)
    assert listed == "".join(f"{c}{'j' * 14}\t1\n" for c in "abcdefghi")
    assert run(source, "find", "-c", "j" * 12, timeout=TIMEOUT) == f"{'j' * 12}\t999\t999\n"
    expect_runs_below(LITTLE_MEMORY)


def check_a_word_with_a_trillion_ways_is_struck():
    source = "letters a b\nexcept a\n<x> = 0 | +\nwords b | a" + " <x>" * 40
    assert run(source, "list", timeout=TIMEOUT) == "b\t1\n"
    expect_runs_below(LITTLE_MEMORY)


def check_each_of_a_verbs_words_has_as_many_ways_as_its_count():
    listing = run(VELANI, "list", "--with=see", timeout=TIMEOUT)
    listed = dict(line.split("\t") for line in listing.splitlines())
    assert len(listed) > 10_000
    ways = run(VELANI, "explain", "--with=see", lines=listed, timeout=TIMEOUT)
    counts = collections.Counter(line.split("\t")[0] for line in ways.splitlines() if line)
    assert {word: str(count) for word, count in counts.items()} == listed


def check_many_words_share_a_pass_over_ten_million_forms():
    # This change has to see the whole of each form, which leaves no small graph.
    source = (
        "letters o 1 2 3 4 5 6 7 8 9\n<d> = o | 1 | 2 | 3 | 4 | 5 | 6 | 7 | 8 | 9\n"
        f"words <d> +{' <d>' * 6}\nchange <d> + -> 0 / _{' <d>' * 6} #"
    )
    words = [f"{n:06}".replace("0", "o") for n in range(0, 1_000_000, 20)]
    assert run(source, "explain", lines=words, timeout=TIMEOUT) == "".join(
        "".join(f"{word}\t{digit}+{word}\t\n" for digit in "o123456789") + "\n" for word in words
    )


run_checks(globals())
