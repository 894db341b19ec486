// Reads a grammar. README.md describes the notation. It makes no words, so the mistakes that only
// show in those are left to vetting.stet.
import ./alphabet { Alphabet, max_letters }
import ./tokens { Mistake, Sign, Statement, Token }

// A symbol is a letter or one of these marks, which only spelling changes can see.
pub const seam: u8 = max_letters  // where two pieces of a form were joined
pub const word_start: u8 = max_letters + 1
pub const word_end: u8 = max_letters + 2

// A part is named by its index in `Grammar.parts`.
pub type Item = symbols(List<u8>) | part(Int)

// It stands in one of a part's choices, after that many of the choice's items. Glosses aren't items
// themselves, so that a grammar has the very same choices with them as without them.
pub data Gloss { choice: Int, items_before: Int, name: Text }

// Its forms are those of each of its choices, and a choice's are those of its items, joined in
// every way. `form_count` counts a form once for each way that it's made. The glosses are in the
// order that they were written.
pub data Part { choices: List<List<Item>>, form_count: Int, glosses: List<Gloss> }

// The symbols that one place in a pattern accepts.
pub type Class = Set<u8>

// Wherever the whole pattern matches, the `target_size` symbols from `target_at` on are replaced.
// Its statement begins on `line`.
pub data Change {
  pattern: List<Class>,
  target_at: Int,
  target_size: Int,
  replacement: List<u8>,
  line: Int,
}

// A word in an `except`. It has no `letters` if it can't be spelled with the language's.
pub data StruckWord { written: Text, letters: List<u8>?, line: Int }

// A part only names parts before it, so every grammar is finite.
pub data Grammar {
  alphabet: Alphabet,
  letter_lines: List<Int>,  // For each letter, the line that lists it.
  parts: List<Part>,
  words: Int,
  changes: List<Change>,
  excepted: List<StruckWord>,  // in the order that they were written
  struck: Set<List<u8>>,       // the finished words that those take out of the lexicon
}

// It includes the forms of struck words.
pub fn Grammar.form_count(self) -> Int { @parts[@words].form_count }

// The first test saves hashing every word of a grammar that strikes none.
pub inline fn Grammar.strikes(self, word: [u8]) -> Bool {
  not @struck.is_empty() and @struck.has(word)
}

pub fn Grammar.has_gloss(self, name: Str) -> Bool {
  @parts.any(part => part.glosses.any(gloss => gloss.name == name))
}

type Parser {
  alphabet: Alphabet,
  parts: List<Part> = [],
  part_named: Map<Text, Int> = Map(),
  classes: List<Class?> = [],  // For each part, its symbols, if every choice is a single one.
  words: Int? = none,
  changes: List<Change> = [],
  excepted: List<StruckWord> = [],
}

pub fn parse(source: Str) -> Grammar {
  statements = tokens.statements(source)
  first = statements.first() else fail Mistake { line: 1, message: "the grammar is empty" }
  var parser = Parser { alphabet: parse_letters(first) }
  for statement in statements[1..] { parser.add(statement) }

  words = parser.words
    else fail statements[statements.size - 1].head.mistake("the grammar has no \"words\" statement")

  struck = words_struck_by(parser.excepted)
  Grammar {
    alphabet: parser.alphabet,
    letter_lines: first.body.map(letter => letter.line),
    parts: parser.parts,
    words,
    changes: parser.changes,
    excepted: parser.excepted,
    struck,
  }
}

fn words_struck_by(named: [StruckWord]) -> Set<List<u8>> {
  // Every word that's named is struck, and no other. Vetting refuses one that has no letters.
  claim every word in named {
    if word.letters is some(letters) { result.has(letters) }
  }

  claim every letters in result { named.any(word => word.letters == letters) }

  Set.of(named.filter_map(word => copy word.letters))
}

fn parse_letters(statement: Statement) -> Alphabet {
  if statement.head.kind != :text("letters") { fail statement.head.unexpected("\"letters\"") }
  if statement.body.is_empty() { fail statement.head.mistake("there are no letters") }

  var spellings = List<Text>()
  for token in statement.body {
    :text(spelling) = token.kind else fail token.unexpected("a letter")
    if spellings.has(spelling) {
      fail token.mistake("the letter \"{spelling}\" is listed twice")
    }

    if spellings.size == max_letters { fail token.mistake("there are over {max_letters} letters") }
    spellings.push(spelling)
  }

  Alphabet.new(spellings)
}

fn Parser.add(edit self, statement: Statement) {
  head = statement.head
  match head.kind {
    :name(name) => {
      if @part_named.has(name) { fail head.mistake("<{name}> is defined twice") }
      equals = statement.body.first() else fail head.mistake("expected = after <{name}>")
      if equals.kind != :sign(:equals) { fail equals.unexpected("=") }
      part = @add_choices(equals, statement.body[1..])
      @part_named[name] = part
    }
    :text("words") => {
      if @words is not none { fail head.mistake("there's already a \"words\" statement") }
      @words = @add_choices(head, statement.body)
    }
    :text("change") => @changes.push(@parse_change(statement))
    :text("except") => {
      if statement.body.is_empty() { fail head.mistake("expected a word after \"except\"") }
      for token in statement.body { @excepted.push(@parse_struck(token)) }
    }
    else => fail head.unexpected("a <name>, \"words\", \"change\" or \"except\"")
  }
}

fn Parser.parse_struck(self, token: Token) -> StruckWord {
  match token.kind {
    :text(text) => StruckWord { written: text, letters: @alphabet.read(text), line: token.line }
    :nothing => StruckWord { written: "0", letters: List<u8>(), line: token.line }
    else => fail token.unexpected("a whole word")
  }
}

// Adds a part with the choices that follow `opening`, and returns its index.
fn Parser.add_choices(edit self, opening: Token, body: [Token]) -> Int {
  var choices = List<List<Item>>(), glosses = List<Gloss>(), from = 0
  for to in 0..=body.size {
    if to < body.size and body[to].kind != :sign(:bar) { continue }
    if from == to {
      before = if from == 0 { opening } else { body[from - 1] }
      fail before.mistake("a choice is missing; write 0 for one that adds nothing")
    }

    choices.push(@parse_choice(body[from..to], choices.size, edit glosses))
    from = to + 1
  }

  @add_part(opening, choices, glosses)
}

// Returns the items of the part's choice with this number, and appends its glosses.
fn Parser.parse_choice(
  edit self,
  choice: [Token],
  number: Int,
  edit glosses: List<Gloss>,
) -> List<Item> {
  var items = List<Item>()
  for at, token in choice {
    match token.kind {
      :name(name) => items.push(:part(@find_part(token, name)))
      :gloss(name) => glosses.push(Gloss { choice: number, items_before: items.size, name })
      :sign(:optional) => {
        if at == 0 or choice[at - 1].kind is not :name(_) {
          fail token.mistake("? can only follow a <name>")
        }

        edit named = items[items.size - 1]
        named = :part(@add_part(token, [[], [copy named]], []))
      }
      else => {
        symbols = @symbols_of(token, "letters, + or a <name>")
        if edit items.last() is some(:symbols(before)) {
          before.append(symbols)
        } else {
          items.push(:symbols(symbols))
        }
      }
    }
  }

  items
}

fn Parser.add_part(
  edit self,
  token: Token,
  take choices: List<List<Item>>,
  take glosses: List<Gloss>,
) -> Int {
  form_count = count_forms(choices, @parts)
    else fail token.mistake("this makes more than {Int.max_value().with_commas()} forms")

  @classes.push(class_of(choices, @classes))
  @parts.push(Part { choices, form_count, glosses })
  @parts.size - 1
}

// Returns none if there are too many to count.
fn count_forms(choices: [List<Item>], parts: [Part]) -> Int? {
  var total = 0
  for choice in choices {
    var product = 1
    for item in choice {
      if item is :part(part) { product = try product.checked_mul(parts[part].form_count) }
    }

    total = try total.checked_add(product)
  }

  total
}

fn class_of(choices: [List<Item>], classes: [Class?]) -> Class? {
  var class = Class()
  for choice in choices {
    match choice {
      [:symbols([symbol])] => class.add(symbol)
      [:part(part)] => class.add_all(try classes[part])
      else => return none
    }
  }

  class
}

// Reads `change TARGET -> REPLACEMENT`, which may go on with `/ BEFORE _ AFTER`.
fn Parser.parse_change(self, statement: Statement) -> Change {
  head = statement.head
  (target, some(rest)) = cut(statement.body, :arrow) else fail head.mistake("a change needs a ->")
  (replacing, context) = cut(rest, :slash)
  if target.is_empty() or replacing.is_empty() {
    fail head.mistake("a side of -> is missing; write 0 for nothing")
  }

  (before, after) = if context is some(around) {
    (left, some(right)) = cut(around, :gap) else fail head.mistake("a change needs a _ after its /")
    (left, right)
  } else {
    (rest[..0], rest[..0])
  }

  is_at_start = before.first()?.kind == :sign(:edge)
  is_at_end = after.last()?.kind == :sign(:edge)
  var pattern = List<Class>()
  if is_at_start { pattern.push(Set.of([word_start])) }
  pattern.append(@parse_pattern(before[Int(is_at_start)..]))
  target_at = pattern.size
  pattern.append(@parse_pattern(target))
  target_size = pattern.size - target_at
  pattern.append(@parse_pattern(after[..after.size - Int(is_at_end)]))
  if is_at_end { pattern.push(Set.of([word_end])) }
  if pattern.is_empty() {
    fail head.mistake("a change from 0 has to say where, after a /")
  }

  replacement = replacing.flat_map(token => @symbols_of(token, "letters, + or 0"))
  Change { pattern, target_at, target_size, replacement, line: head.line }
}

fn Parser.parse_pattern(self, written: [Token]) -> List<Class> {
  var pattern = List<Class>()
  for token in written {
    if token.kind is :name(name) {
      class = @classes[@find_part(token, name)]
        else fail token.mistake("<{name}> can't be in a change, as not every choice is one letter")

      pattern.push(class)
    } else {
      for symbol in @symbols_of(token, "letters, + or a <name>") { pattern.push(Set.of([symbol])) }
    }
  }

  pattern
}

// Returns the tokens before the first such sign, and those after it if there is one.
fn cut(written: [Token], sign: Sign) -> ([Token], [Token]?) {
  at = written.find_where(token => token.kind == :sign(sign)) else return (written, none)
  (written[..at], written[at + 1..])
}

fn Parser.find_part(self, token: Token, name: Str) -> Int {
  @part_named.get(name) else fail token.mistake("<{name}> isn't defined above this statement")
}

// Reads letters, a seam, or the 0 that stands for nothing.
fn Parser.symbols_of(self, token: Token, expected: Str) -> List<u8> {
  match token.kind {
    :text(text) =>
      @alphabet.read(text) else fail token.mistake("\"{text}\" can't be spelled with the letters")
    :sign(:seam) => [seam]
    :nothing => []
    else => fail token.unexpected(expected)
  }
}
