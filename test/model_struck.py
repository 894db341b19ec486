#!/usr/bin/env python3
"""Compares the program with model.py on grammars that strike words."""
import random

from comparing import compare_listings, compare_ways, has_nodes
from drawn import dictionary, large_grammar, random_grammar, with_except, with_glosses
from harness import run_checks


def compare_with_except(plain, splits, rng):
    """Returns the grammar, with the glosses and the struck words that it added."""
    source = with_except(with_glosses(plain, rng), rng)
    compare_listings(source, splits, rng)
    compare_ways(source, rng)
    return source


def check_small_grammars():
    rng = random.Random(7)
    for _ in range(60):
        compare_with_except(random_grammar(rng), [rng.randint(1, 40), None], rng)


def check_large_grammars_without_a_graph_and_with_one():
    rng = random.Random(8)
    for number in [4, 5, 11]:
        compare_with_except(large_grammar(rng, number), [rng.randint(1, 40), None], rng)


def check_dictionaries_whose_lists_of_roots_are_split():
    rng = random.Random(9)
    for _ in range(6):
        source = compare_with_except(dictionary(rng), [None], rng)
        assert has_nodes(source, 1_000_000), f"this dictionary has no graph to split:\n{source}"


run_checks(globals())
