#!/usr/bin/env python3
"""Compares the program with model.py on the sample language, cut down to what the model can do."""
import random

from comparing import compare_listings, compare_ways
from harness import VELANI, run_checks

# Without its compounds, it has about 190,000 forms.
SHORT_VELANI = VELANI.replace("<modifier>?", "")


def check_listings():
    compare_listings(SHORT_VELANI, [3, 200, 2048, None], random.Random(3))


def check_ways():
    compare_ways(SHORT_VELANI.replace("<question>?", ""), random.Random(6))


run_checks(globals())
