#!/usr/bin/env python3
"""Compares the program's listings, prefix queries and totals with those of model.py."""
import random

from comparing import compare_listings, has_nodes
from drawn import large_grammar, random_grammar
from harness import run_checks


def check_small_grammars():
    rng = random.Random(1)
    for _ in range(200):
        compare_listings(random_grammar(rng), [1, rng.randint(2, 40), 2048, None], rng)


def check_grammars_that_the_default_limits_divide():
    rng = random.Random(2)
    for number in range(13):
        source = large_grammar(rng, number)
        compare_listings(source, [rng.randint(1, 300), None], rng)
        assert has_nodes(source), f"grammar {number} is too small to divide or split"


run_checks(globals())
