#!/usr/bin/env python3
"""Compares the built program, $PROGRAM, with a plain version that was written from README.md.

The plain version makes a list of all the forms, changes them with regular expressions, and sorts
and tallies them. It works on strings that have one private-use character for each letter.
"""
import collections
import itertools
import os
import pathlib
import random
import re
import subprocess

SAMPLE = pathlib.Path(__file__).parent.parent / "samples" / "velani.grammar"
FIRST_LETTER = 0xE000


class Language:
    def __init__(self, source):
        self.parts, self.changes, self.struck = {}, [], set()
        code = re.sub(r"//.*", "", source)
        for statement in re.finditer(r"(?ms)^\S.*?(?=^\S|\Z)", code):
            head, body = statement[0].split(None, 1)
            if head == "letters":
                self.letters = body.split()
                self.by_first = collections.defaultdict(list)
                for number, letter in sorted(enumerate(self.letters), key=lambda x: -len(x[1])):
                    self.by_first[letter[0]].append((letter, chr(FIRST_LETTER + number)))
            elif head == "change":
                self.changes.append((code.count("\n", 0, statement.start()) + 1, *self.change(body)))
            elif head == "except":
                self.struck.update("" if word == "0" else word for word in body.split())
            else:
                self.parts[head] = body.lstrip("=")

    def read(self, text):
        if not text:
            return ""
        for letter, character in self.by_first[text[0]]:
            rest = self.read(text[len(letter):]) if text.startswith(letter) else None
            if rest is not None:
                return character + rest
        return None

    def spell(self, word):
        return "".join(self.letters[ord(letter) - FIRST_LETTER] for letter in word)

    def items(self, text):
        """Returns the forms of each item in the text."""
        for token in re.findall(r"<[^>]+>\??|\+|[^\s<+]+", text):
            if token[0] == "<":
                yield [""] * (token[-1] == "?") + self.forms(self.parts[token.rstrip("?")])
            else:
                yield [token if token in "+#" else "" if token == "0" else self.read(token)]

    def ways(self, choices):
        """Returns each form with its glosses, in the grammar's order."""
        def of_token(token):
            if token[0] == "<":
                return [("", [])] * (token[-1] == "?") + self.ways(self.parts[token.rstrip("?")])
            return [("", [token[1:]])] if token[0] == "#" else [(self.forms(token)[0], [])]

        return [
            ("".join(form for form, _ in pieces), [name for _, names in pieces for name in names])
            for choice in choices.split("|")
            for pieces in itertools.product(*map(of_token, choice.split()))
        ]

    def forms(self, choices):
        return [
            "".join(pieces)
            for choice in re.sub(r"#\S+", "", choices).split("|")
            for pieces in itertools.product(*self.items(choice))
        ]

    def change(self, text):
        def pattern(side):
            return "".join(f"(?:{'|'.join(map(re.escape, item))})" for item in self.items(side))

        target, replacement, before, after = re.fullmatch(
            r"(.*)->([^/]*)(?:/(.*)_(.*))?", text.strip()
        ).groups("")
        # The word is matched between two #, and nothing may be put outside them.
        found = f"(?<=.)(?<={pattern(before)}){pattern(target)}(?={pattern(after)})(?=.)"
        return re.compile(found), self.forms(replacement)[0]

    def tally(self):
        counts = collections.Counter()
        for form in self.forms(self.parts["words"]):
            form = f"#{form}#"
            for _, found, replacement in self.changes:
                form = found.sub(replacement, form)
            counts[self.spell(form[1:-1].replace("+", ""))] += 1
        return sorted((self.read(text), f"{text}\t{count}\n") for text, count in counts.items())

    def explain(self, form, glosses):
        """Returns the way's word, and its lines with --steps."""
        def written(symbols):
            return "+".join(map(self.spell, symbols.strip("#").split("+")))

        changed, steps = f"#{form}#", ""
        for line, found, replacement in self.changes:
            before, changed = changed, found.sub(replacement, changed)
            if changed != before and written(changed) != written(before):
                steps += f"  line {line}: {written(changed)}\n"
        word = written(changed).replace("+", "")
        return word, f"{word}\t{written(form)}\t{' '.join(glosses)}\n{steps}"


def random_grammar(rng):
    letters = rng.sample(["a", "b", "c", "é", "ab", "bc", "aa", "abc", "cé", "ééééé"], 5)

    def some(items, low, high):
        return " ".join(rng.choice(items) for _ in range(rng.randint(low, high))) or "0"

    symbols = letters + ["+"]
    lines = ["letters " + " ".join(letters), "<k> = " + " | ".join(rng.sample(symbols, 3))]
    lines.append("<x> = " + " | ".join(some(symbols + ["<k>"], 0, 3) for _ in range(4)))
    lines.append("words " + " | ".join("<x> " + some(symbols + ["<x>?"], 0, 3) for _ in range(4)))
    for _ in range(rng.randint(0, 5)):
        before = rng.choice(["", "", "# "]) + some(symbols + ["<k>"], 0, 1)
        after = some(symbols + ["<k>"], 0, 1) + rng.choice(["", "", " #"])
        target = some(symbols + ["<k>"], int(before == after == "0"), 2)
        lines.append(f"change {target} -> {some(symbols, 0, 2)} / {before} _ {after}")
    return "\n".join(lines)


def large_grammar(rng, number):
    """Has 20,000 to 50,000 forms, so that branches are divided and leaves split by default.

    Its number goes through the alphabet's sizes on each side of a step in a letter's bits. Some
    words are too long to pack, some counts are about 255, and every fourth has no small graph.
    """
    size = [3, 4, 7, 8, 15, 16, 31, 32, 63, 64, 127, 128, 250][number]
    letters = ["a", "b", "ab"] + [chr(0x4E00 + n) for n in range(size - 3)]
    rng.shuffle(letters)
    used = sorted({"a", "b", "ab", letters[0], letters[-1]})

    def choices(count, longest):
        sizes = (max(rng.randint(0, longest), rng.randint(0, longest)) for _ in range(count))
        return " | ".join(" ".join(rng.choices(used, k=size)) or "0" for size in sizes)

    lines = [
        "letters " + " ".join(letters),
        "<any> = + | " + " | ".join(used),
        "<stem> = " + choices(rng.randint(100, 200), rng.choice([9, 14, 30])),
        "<x> = " + choices(rng.randint(13, 15), 5),
        "<often> = " + " | ".join(["0"] * rng.choice([127, 128, 254, 255, 256])),
        "<rare> = " + choices(8, 12),
        "words <stem> + <x>? + <x> | <rare>? <often>",
    ]
    for _ in range(rng.randint(0, 3)):
        target, replacement, after = rng.choices(used, k=3)
        lines.append(f"change {target} + -> {rng.choice([replacement, '0'])} / _ {after}")
    if number % 4 == 0:
        lines.append("change <any> -> 0 / # _" + " <any>" * 60)
    return "\n".join(lines)


def dictionary(rng):
    """Has compounds of enough roots, in chains of parts, that the program splits their lists."""
    def root():
        return "".join(rng.choice(["ptkms", "aei"][n % 2]) for n in range(rng.randint(0, 1), 4))

    lines = ["letters a e i p t k m s", "<v> = a | e | i", "<c> = p | t | k | m | s", "<r0> = ta"]
    for n in range(40):
        lines.append(f"<stem{n}> = {root()} | {root()}")
        choices = [f"<r{n}>", root(), f"<stem{n}>" + rng.choice(["", " +a"])]
        rng.shuffle(choices)
        lines.append(f"<r{n + 1}> = " + " | ".join(choices))
    lines += ["<first> = <r40> +", "words <first>? <r40>"]
    for after in ["<c> <v> + <c>", *rng.sample(["<v> + <v>", "+ <c> i", "+ p", "<c> <v> #"], 2)]:
        lines.append(f"change {rng.choice(['<v>', 'a', 't'])} -> {rng.choice('0ek')} / _ {after}")
    return "\n".join(lines + ["change <c> -> t / <v> + _"])


def run(command, split, prefixes=(), stderr=None):
    """A split of None leaves the option out, so that the program's own default is tried."""
    return subprocess.run(
        [os.environ["PROGRAM"], *command, "grammar", *(["--split", str(split)] if split else [])],
        input="".join(prefix + "\n" for prefix in prefixes),
        stdout=subprocess.PIPE,
        stderr=stderr,
        encoding="utf-8",
        check=True,
    ).stdout


def compare(source, splits, rng):
    language = Language(source)
    entries = language.tally()
    prefixes = [language.spell(rng.choice(entries)[0][: rng.randint(1, 5)]) for _ in range(8)]
    entries = [entry for entry in entries if entry[1].split("\t")[0] not in language.struck]
    listing = "".join(line for _, line in entries)
    answers = counts = ""
    for prefix in prefixes:
        letters = language.read(prefix)
        lines = [line for word, line in entries if word.startswith(letters)]
        forms = sum(int(line.split("\t")[1]) for line in lines)
        answers += "".join(lines) + "\n"
        counts += f"{prefix}\t{len(lines)}\t{forms}\n"

    pathlib.Path("grammar").write_text(source, encoding="utf-8")
    for split in splits:
        for command, expected in [("list", listing), ("find", answers), ("find -c", counts)]:
            printed = run(command.split(), split, prefixes)
            assert printed == expected, f"{command} --split {split} differs for:\n{source}"


def with_glosses(source, rng):
    def gloss(line):
        head, *rest = re.split(r" (?!=)", line)
        return head + "".join(rng.choice([" "] * 9 + [" #A ", " #B ", " #c "]) + t for t in rest)

    return re.sub(r"(?m)^(<|words).*", lambda line: gloss(line[0]), source)


def with_except(source, rng):
    words = [line.split("\t")[0] or "0" for _, line in Language(source).tally()]
    struck = rng.choices(words, k=rng.choice([1, 1 + len(words) // 20, len(words)]))
    return source + "\nexcept" + "".join(rng.choice([" ", "\n  "]) + word for word in struck)


def compare_ways(source, rng):
    language = Language(source)
    forms = language.ways(language.parts["words"])
    ways = [(*language.explain(form, glosses), set(glosses)) for form, glosses in forms]
    pathlib.Path("grammar").write_text(source, encoding="utf-8")
    for chance in [0, 0.4, 0.9]:
        wanted = {name for name in sorted(rng.choice(ways)[2]) if rng.random() < chance}
        unwanted = {name for name in sorted(rng.choice(ways)[2]) if rng.random() < chance / 4}
        options = [f"--with={name}" for name in wanted] + [f"--without={name}" for name in unwanted]
        kept = collections.defaultdict(list)
        for word, lines, glosses in ways:
            if wanted <= glosses and not unwanted & glosses and word not in language.struck:
                kept[word].append(lines)

        in_order = sorted(kept, key=language.read)
        listing = "".join(f"{word}\t{len(kept[word])}\n" for word in in_order)
        assert run(["list", *options], None) == listing, f"list {options} differs for:\n{source}"

        asked = [*kept, "", *(rng.choice(ways)[0] for _ in range(5))]
        answers = "".join("".join(kept[word]) + "\n" for word in asked)
        printed = run(["explain", "--steps", *options], None, asked, stderr=subprocess.DEVNULL)
        assert printed == answers, f"explain {options} differs for:\n{source}"


rng = random.Random(1)
for _ in range(200):
    compare(random_grammar(rng), [1, rng.randint(2, 40), 2048, None], rng)

for number in range(13):
    compare(large_grammar(rng, number), [rng.randint(1, 300), None], rng)
    nodes = re.search(r"nodes +(\S+)", run(["stats"], None))[1]
    assert nodes != "0", f"large grammar {number} is too small to divide a branch or split a leaf"

# Without its compounds, the sample has about 190,000 forms.
sample = SAMPLE.read_text(encoding="utf-8").replace("<modifier>?", "")
compare(sample, [3, 200, 2048, None], rng)
compare_ways(sample.replace("<question>?", ""), rng)

for _ in range(200):
    compare_ways(with_glosses(random_grammar(rng), rng), rng)

for number in [0, 11]:
    compare_ways(with_glosses(large_grammar(rng, number), rng), rng)

for source in [random_grammar(rng) for _ in range(60)] + [large_grammar(rng, n) for n in [4, 5, 11]]:
    source = with_except(with_glosses(source, rng), rng)
    compare(source, [rng.randint(1, 40), None], rng)
    compare_ways(source, rng)

for _ in range(6):
    source = with_except(with_glosses(dictionary(rng), rng), rng)
    compare(source, [None], rng)
    compare_ways(source, rng)
    nodes = re.search(r"nodes +(\S+)", run(["stats"], 1_000_000))[1]
    assert nodes != "0", f"this dictionary has no graph to split:\n{source}"
