#!/usr/bin/env python3
"""Compares the program's ways, steps and selections with those of model.py."""
import random

from comparing import compare_ways
from drawn import large_grammar, random_grammar, with_glosses
from harness import run_checks


def check_small_grammars():
    rng = random.Random(4)
    for _ in range(200):
        compare_ways(with_glosses(random_grammar(rng), rng), rng)


def check_large_grammars_without_a_graph_and_with_one():
    rng = random.Random(5)
    for number in [0, 11]:
        compare_ways(with_glosses(large_grammar(rng, number), rng), rng)


run_checks(globals())
