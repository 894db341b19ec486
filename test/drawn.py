"""Draws grammars at random, for the scripts that compare the program with model.py."""
import re

from model import Language


def random_grammar(rng):
    letters = rng.sample(["a", "b", "c", "é", "ab", "bc", "aa", "abc", "cé", "ééééé"], 5)

    def some(items, low, high):
        return " ".join(rng.choice(items) for _ in range(rng.randint(low, high))) or "0"

    symbols = letters + ["+"]
    lines = ["letters " + " ".join(letters), "<k> = " + " | ".join(rng.sample(symbols, 3))]
    lines.append("<x> = " + " | ".join(some(symbols + ["<k>"], 0, 3) for _ in range(4)))
    lines.append("words " + " | ".join("<x> " + some(symbols + ["<x>?"], 0, 3) for _ in range(4)))
    for _ in range(rng.randint(0, 5)):
        before = rng.choice(["", "", "# "]) + some(symbols + ["<k>"], 0, 1)
        after = some(symbols + ["<k>"], 0, 1) + rng.choice(["", "", " #"])
        target = some(symbols + ["<k>"], int(before == after == "0"), 2)
        lines.append(f"change {target} -> {some(symbols, 0, 2)} / {before} _ {after}")
    return "\n".join(lines)


def large_grammar(rng, number):
    """Has 20,000 to 50,000 forms, so that branches are divided and leaves split by default.

    Its number goes through the alphabet's sizes on each side of a step in a letter's bits. Some
    words are too long to pack, some counts are about 255, and every fourth has no small graph.
    """
    size = [3, 4, 7, 8, 15, 16, 31, 32, 63, 64, 127, 128, 250][number]
    letters = ["a", "b", "ab"] + [chr(0x4E00 + n) for n in range(size - 3)]
    rng.shuffle(letters)
    used = sorted({"a", "b", "ab", letters[0], letters[-1]})

    def choices(count, longest):
        sizes = (max(rng.randint(0, longest), rng.randint(0, longest)) for _ in range(count))
        return " | ".join(" ".join(rng.choices(used, k=size)) or "0" for size in sizes)

    lines = [
        "letters " + " ".join(letters),
        "<any> = + | " + " | ".join(used),
        "<stem> = " + choices(rng.randint(100, 200), rng.choice([9, 14, 30])),
        "<x> = " + choices(rng.randint(13, 15), 5),
        "<often> = " + " | ".join(["0"] * rng.choice([127, 128, 254, 255, 256])),
        "<rare> = " + choices(8, 12),
        "words <stem> + <x>? + <x> | <rare>? <often>",
    ]
    for _ in range(rng.randint(0, 3)):
        target, replacement, after = rng.choices(used, k=3)
        lines.append(f"change {target} + -> {rng.choice([replacement, '0'])} / _ {after}")
    if number % 4 == 0:
        lines.append("change <any> -> 0 / # _" + " <any>" * 60)
    return "\n".join(lines)


def dictionary(rng):
    """Has compounds of enough roots, in chains of parts, that the program splits their lists."""
    def root():
        return "".join(rng.choice(["ptkms", "aei"][n % 2]) for n in range(rng.randint(0, 1), 4))

    lines = ["letters a e i p t k m s", "<v> = a | e | i", "<c> = p | t | k | m | s", "<r0> = ta"]
    for n in range(40):
        lines.append(f"<stem{n}> = {root()} | {root()}")
        choices = [f"<r{n}>", root(), f"<stem{n}>" + rng.choice(["", " +a"])]
        rng.shuffle(choices)
        lines.append(f"<r{n + 1}> = " + " | ".join(choices))
    lines += ["<first> = <r40> +", "words <first>? <r40>"]
    for after in ["<c> <v> + <c>", *rng.sample(["<v> + <v>", "+ <c> i", "+ p", "<c> <v> #"], 2)]:
        lines.append(f"change {rng.choice(['<v>', 'a', 't'])} -> {rng.choice('0ek')} / _ {after}")
    return "\n".join(lines + ["change <c> -> t / <v> + _"])


def with_glosses(source, rng):
    def gloss(line):
        head, *rest = re.split(r" (?!=)", line)
        return head + "".join(rng.choice([" "] * 9 + [" #A ", " #B ", " #c "]) + t for t in rest)

    return re.sub(r"(?m)^(<|words).*", lambda line: gloss(line[0]), source)


def with_except(source, rng):
    words = [line.split("\t")[0] or "0" for _, line in Language(source).tally()]
    struck = rng.choices(words, k=rng.choice([1, 1 + len(words) // 20, len(words)]))
    return source + "\nexcept" + "".join(rng.choice([" ", "\n  "]) + word for word in struck)
