#!/usr/bin/env python3
"""Checks when the program says that a lookup will be slow."""
import itertools
import os
import select
import signal

from harness import SEAM_PART, TOO_MANY_SEAMS, run, run_checks, start

signal.alarm(240)
DIGITS = f"letters o 1 2 3 4 5 6 7 8 9\n<n> = 1|2|3|4|5|6|7|8|9\n<d> = o | <n>\n{SEAM_PART}"
LONG_FORM = "o" + TOO_MANY_SEAMS

NUMBERS = " | ".join("<n>" + " <d>" * size for size in range(7))
TEN_MILLION = f"{DIGITS}words {LONG_FORM} | {NUMBERS}"
ONE_MORE = TEN_MILLION + " | oo #LAST"


def notice(forms=10_000_001):
    return (
        f"lexicon: this will be slow, as all {forms:,} forms have to be made first;"
        ' see "Slow lookups" in README.md\n'
    )


def check_over_ten_million_forms_get_the_notice():
    assert run(ONE_MORE, "find", "1234567") == notice() + "1234567\t1\n"
    assert run(ONE_MORE, "explain", "12") == notice() + "12\t12\t\n"


def check_just_ten_million_forms_get_no_notice():
    assert run(TEN_MILLION, "find", "1234567") == "1234567\t1\n"
    assert run(TEN_MILLION, "explain", "12") == "12\t12\t\n"


def check_ways_keep_their_order_after_the_notice():
    source = f"{DIGITS}words{' <d>' * 7} #NUMBER | 1234567 #NAME | {LONG_FORM}"
    assert run(source, "explain", "1234567") == (
        notice(10_000_002) + "1234567\t1234567\tNUMBER\n1234567\t1234567\tNAME\n"
    )


def check_the_notice_comes_once_however_many_passes_a_run_makes():
    with start(ONE_MORE + "\nexcept oo", "explain") as process:
        for word, lines in [("12", [notice()]), ("34", [])]:
            print(word, file=process.stdin, flush=True)
            lines += [f"{word}\t{word}\t\n", "\n"]
            assert [process.stdout.readline() for _ in lines] == lines
        assert process.communicate("")[0] == "" and process.returncode == 0


def check_list_and_stats_give_no_notice():
    assert run(ONE_MORE + "\nexcept oo", "list", "--without=LAST", "--with=LAST") == ""
    assert run(ONE_MORE, "stats").startswith("forms")


def check_a_lookup_with_no_need_of_the_forms_gives_no_notice():
    assert run(ONE_MORE, "explain") == ""
    assert run(ONE_MORE + "\nexcept 12", "explain", "12") == 'lexicon: "12" has no ways\n'
    refusal = run(ONE_MORE, "find", "1", "--with=X", exit_code=2)
    assert refusal == 'lexicon: the grammar has no gloss "X"\n'


def check_the_answer_comes_even_if_the_notice_cannot_be_written():
    unread, closed_pipe = os.pipe()
    os.close(unread)
    for stderr in [open("/dev/full", "w"), closed_pipe]:
        assert run(ONE_MORE, "explain", "12", stderr=stderr) == "12\t12\t\n"


# No run could make a trillion forms. So whatever needs them, the notice has to come before that,
# and a run that answers can't have needed them.
def check_no_lookup_makes_a_trillion_forms_unannounced():
    word = "9" * 12
    for (has_graph, shape), has_accent, struck, options, (command, answer) in itertools.product(
        [(True, "| o"), (False, f"| {LONG_FORM}")],
        [False, True],
        ["", "except " + "o" * 12, "except " + "9" * 11 + "8"],
        [[], ["--with=G"]],
        [("find", f"{word}\t1\n"), ("explain", f"{word}\t{word}\tG\n")],
    ):
        letters = DIGITS.replace("letters", "letters \u0301") if has_accent else DIGITS
        source = f"{letters}words #G{' <d>' * 12} {shape}\n{struck}"
        with start(source, command, word, *options) as process:
            has_printed = select.select([process.stdout], [], [], 20)[0]
            first = process.stdout.readline() if has_printed else "nothing"
            process.kill()
        expected = answer if has_graph else notice(10**12 + 1)
        assert first == expected, f"{command} {options} printed {first} for:\n{source[:200]}"


run_checks(globals())
