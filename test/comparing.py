"""Compares what the program prints for one grammar with what model.py gives."""
import collections
import re
import subprocess

from harness import run
from model import Language


def split_option(split):
    """A split of None leaves the option out, so that the program's own default is tried."""
    return ["--split", str(split)] if split else []


def compare_listings(source, splits, rng):
    """Tries list, find and find --count, at each value of --split."""
    language = Language(source)
    entries = language.tally()
    prefixes = [language.spell(rng.choice(entries)[0][: rng.randint(1, 5)]) for _ in range(8)]
    entries = [entry for entry in entries if entry[1].split("\t")[0] not in language.struck]
    listing = "".join(line for _, line in entries)
    answers = counts = ""
    for prefix in prefixes:
        letters = language.read(prefix)
        lines = [line for word, line in entries if word.startswith(letters)]
        forms = sum(int(line.split("\t")[1]) for line in lines)
        answers += "".join(lines) + "\n"
        counts += f"{prefix}\t{len(lines)}\t{forms}\n"

    for split in splits:
        for command, expected in [("list", listing), ("find", answers), ("find -c", counts)]:
            printed = run(source, *command.split(), *split_option(split), lines=prefixes)
            assert printed == expected, f"{command} --split {split} differs for:\n{source}"


def compare_ways(source, rng):
    """Tries list and explain --steps, with no selection and with two that are drawn."""
    language = Language(source)
    forms = language.ways(language.parts["words"])
    ways = [(*language.explain(form, glosses), set(glosses)) for form, glosses in forms]
    for chance in [0, 0.4, 0.9]:
        wanted = {name for name in sorted(rng.choice(ways)[2]) if rng.random() < chance}
        unwanted = {name for name in sorted(rng.choice(ways)[2]) if rng.random() < chance / 4}
        options = [f"--with={name}" for name in wanted] + [f"--without={name}" for name in unwanted]
        kept = collections.defaultdict(list)
        for word, lines, glosses in ways:
            if wanted <= glosses and not unwanted & glosses and word not in language.struck:
                kept[word].append(lines)

        in_order = sorted(kept, key=language.read)
        listing = "".join(f"{word}\t{len(kept[word])}\n" for word in in_order)
        assert run(source, "list", *options) == listing, f"list {options} differs for:\n{source}"

        asked = [*kept, "", *(rng.choice(ways)[0] for _ in range(5))]
        answers = "".join("".join(kept[word]) + "\n" for word in asked)
        printed = run(
            source, "explain", "--steps", *options, lines=asked, stderr=subprocess.DEVNULL
        )
        assert printed == answers, f"explain {options} differs for:\n{source}"


def has_nodes(source, split=None):
    """Whether a branch is divided or a leaf is split, by what stats says."""
    return re.search(r"nodes +(\S+)", run(source, "stats", *split_option(split)))[1] != "0"
