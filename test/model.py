"""A plain version of the program, written from README.md. It shares no code with the real one.

It makes a list of all the forms, changes them with regular expressions, and sorts and tallies them.
It works on strings that have one private-use character for each letter.
"""
import collections
import itertools
import re

FIRST_LETTER = 0xE000


class Language:
    def __init__(self, source):
        self.parts, self.changes, self.struck = {}, [], set()
        code = re.sub(r"//.*", "", source)
        for statement in re.finditer(r"(?ms)^\S.*?(?=^\S|\Z)", code):
            head, body = statement[0].split(None, 1)
            if head == "letters":
                self.letters = body.split()
                self.by_first = collections.defaultdict(list)
                for number, letter in sorted(enumerate(self.letters), key=lambda x: -len(x[1])):
                    self.by_first[letter[0]].append((letter, chr(FIRST_LETTER + number)))
            elif head == "change":
                self.changes.append((code.count("\n", 0, statement.start()) + 1, *self.change(body)))
            elif head == "except":
                self.struck.update("" if word == "0" else word for word in body.split())
            else:
                self.parts[head] = body.lstrip("=")

    def read(self, text):
        if not text:
            return ""
        for letter, character in self.by_first[text[0]]:
            rest = self.read(text[len(letter):]) if text.startswith(letter) else None
            if rest is not None:
                return character + rest
        return None

    def spell(self, word):
        return "".join(self.letters[ord(letter) - FIRST_LETTER] for letter in word)

    def items(self, text):
        """Returns the forms of each item in the text."""
        for token in re.findall(r"<[^>]+>\??|\+|[^\s<+]+", text):
            if token[0] == "<":
                yield [""] * (token[-1] == "?") + self.forms(self.parts[token.rstrip("?")])
            else:
                yield [token if token in "+#" else "" if token == "0" else self.read(token)]

    def ways(self, choices):
        """Returns each form with its glosses, in the grammar's order."""
        def of_token(token):
            if token[0] == "<":
                return [("", [])] * (token[-1] == "?") + self.ways(self.parts[token.rstrip("?")])
            return [("", [token[1:]])] if token[0] == "#" else [(self.forms(token)[0], [])]

        return [
            ("".join(form for form, _ in pieces), [name for _, names in pieces for name in names])
            for choice in choices.split("|")
            for pieces in itertools.product(*map(of_token, choice.split()))
        ]

    def forms(self, choices):
        return [
            "".join(pieces)
            for choice in re.sub(r"#\S+", "", choices).split("|")
            for pieces in itertools.product(*self.items(choice))
        ]

    def change(self, text):
        def pattern(side):
            return "".join(f"(?:{'|'.join(map(re.escape, item))})" for item in self.items(side))

        target, replacement, before, after = re.fullmatch(
            r"(.*)->([^/]*)(?:/(.*)_(.*))?", text.strip()
        ).groups("")
        # The word is matched between two #, and nothing may be put outside them.
        found = f"(?<=.)(?<={pattern(before)}){pattern(target)}(?={pattern(after)})(?=.)"
        return re.compile(found), self.forms(replacement)[0]

    def tally(self):
        counts = collections.Counter()
        for form in self.forms(self.parts["words"]):
            form = f"#{form}#"
            for _, found, replacement in self.changes:
                form = found.sub(replacement, form)
            counts[self.spell(form[1:-1].replace("+", ""))] += 1
        return sorted((self.read(text), f"{text}\t{count}\n") for text, count in counts.items())

    def explain(self, form, glosses):
        """Returns the way's word, and its lines with --steps."""
        def written(symbols):
            return "+".join(map(self.spell, symbols.strip("#").split("+")))

        changed, steps = f"#{form}#", ""
        for line, found, replacement in self.changes:
            before, changed = changed, found.sub(replacement, changed)
            if changed != before and written(changed) != written(before):
                steps += f"  line {line}: {written(changed)}\n"
        word = written(changed).replace("+", "")
        return word, f"{word}\t{written(form)}\t{' '.join(glosses)}\n{steps}"
