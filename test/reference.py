#!/usr/bin/env python3
"""Compares the built program, $PROGRAM, with a plain version that was written from README.md.

The plain version makes a list of all the forms, changes them with regular expressions, and sorts
and tallies them. It works on strings that have one private-use character for each letter.
"""
import collections
import itertools
import os
import pathlib
import random
import re
import subprocess

SAMPLE = pathlib.Path(__file__).parent.parent / "samples" / "velani.grammar"
FIRST_LETTER = 0xE000


class Language:
    def __init__(self, source):
        self.parts, self.changes = {}, []
        for statement in re.split(r"\n(?=\S)", re.sub(r"//.*", "", source).strip()):
            head, body = statement.split(None, 1)
            if head == "letters":
                self.letters = body.split()
            elif head == "change":
                self.changes.append(self.change(body))
            else:
                self.parts[head] = body.lstrip("=")

    def read(self, text):
        if not text:
            return ""
        for letter in sorted(filter(text.startswith, self.letters), key=len, reverse=True):
            rest = self.read(text[len(letter):])
            if rest is not None:
                return chr(FIRST_LETTER + self.letters.index(letter)) + rest
        return None

    def spell(self, word):
        return "".join(self.letters[ord(letter) - FIRST_LETTER] for letter in word)

    def items(self, text):
        """Returns the forms of each item in the text."""
        for token in re.findall(r"<[^>]+>\??|\+|[^\s<+]+", text):
            if token[0] == "<":
                yield [""] * (token[-1] == "?") + self.forms(self.parts[token.rstrip("?")])
            else:
                yield [token if token in "+#" else "" if token == "0" else self.read(token)]

    def forms(self, choices):
        return [
            "".join(pieces)
            for choice in choices.split("|")
            for pieces in itertools.product(*self.items(choice))
        ]

    def change(self, text):
        def pattern(side):
            return "".join(f"(?:{'|'.join(map(re.escape, item))})" for item in self.items(side))

        target, replacement, before, after = re.fullmatch(
            r"(.*)->([^/]*)(?:/(.*)_(.*))?", text.strip()
        ).groups("")
        # The word is matched between two #, and nothing may be put outside them.
        found = f"(?<=.)(?<={pattern(before)}){pattern(target)}(?={pattern(after)})(?=.)"
        return re.compile(found), self.forms(replacement)[0]

    def tally(self):
        counts = collections.Counter()
        for form in self.forms(self.parts["words"]):
            form = f"#{form}#"
            for found, replacement in self.changes:
                form = found.sub(replacement, form)
            counts[self.spell(form[1:-1].replace("+", ""))] += 1
        return sorted((self.read(text), f"{text}\t{count}\n") for text, count in counts.items())


def random_grammar(rng):
    letters = rng.sample(["a", "b", "c", "é", "ab", "bc", "aa", "abc", "cé", "ééééé"], 5)

    def some(items, low, high):
        return " ".join(rng.choice(items) for _ in range(rng.randint(low, high))) or "0"

    symbols = letters + ["+"]
    lines = ["letters " + " ".join(letters), "<k> = " + " | ".join(rng.sample(symbols, 3))]
    lines.append("<x> = " + " | ".join(some(symbols + ["<k>"], 0, 3) for _ in range(4)))
    lines.append("words " + " | ".join("<x> " + some(symbols + ["<x>?"], 0, 3) for _ in range(4)))
    for _ in range(rng.randint(0, 5)):
        before = rng.choice(["", "", "# "]) + some(symbols + ["<k>"], 0, 1)
        after = some(symbols + ["<k>"], 0, 1) + rng.choice(["", "", " #"])
        target = some(symbols + ["<k>"], int(before == after == "0"), 2)
        lines.append(f"change {target} -> {some(symbols, 0, 2)} / {before} _ {after}")
    return "\n".join(lines)


def compare(source, splits, rng):
    language = Language(source)
    entries = language.tally()
    prefixes = [language.spell(rng.choice(entries)[0][: rng.randint(1, 5)]) for _ in range(8)]
    listing = "".join(line for _, line in entries)
    answers = "".join(
        "".join(line for word, line in entries if word.startswith(prefix)) + "\n"
        for prefix in map(language.read, prefixes)
    )
    pathlib.Path("grammar").write_text(source, encoding="utf-8")
    for split in splits:
        for command, expected in [("list", listing), ("find", answers)]:
            printed = subprocess.run(
                [os.environ["PROGRAM"], command, "grammar", "--split", str(split)],
                input="\n".join(prefixes) + "\n",
                stdout=subprocess.PIPE,
                encoding="utf-8",
                check=True,
            ).stdout
            assert printed == expected, f"{command} --split {split} differs for:\n{source}"


rng = random.Random(1)
for _ in range(200):
    compare(random_grammar(rng), [1, rng.randint(2, 40), 2048], rng)

# Without its compounds, the sample has about 190,000 forms.
compare(SAMPLE.read_text(encoding="utf-8").replace("<modifier>?", ""), [3, 200, 2048], rng)
