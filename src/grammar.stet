// Reads a grammar. README.md describes the notation.
import ./alphabet { Alphabet, max_letters }
import ./tokens { Mistake, Statement, Token }

// Marks where two pieces of a form were joined. It's stored among the letters, but isn't one.
pub const seam: u8 = max_letters

// A part is named by its index in `Grammar.parts`.
pub type Item = symbols(List<u8>) | part(Int)

// Its forms are those of each of its choices, and a choice's are those of its items, joined in
// every way. `form_count` counts a form once for each way that it's made.
pub data Part { choices: List<List<Item>>, form_count: Int }

// A part only names parts before it, so every grammar is finite.
pub data Grammar { alphabet: Alphabet, parts: List<Part>, words: Int }

pub fn Grammar.form_count(self) -> Int { @parts[@words].form_count }

type Parser {
  alphabet: Alphabet,
  parts: List<Part> = [],
  part_named: Map<Text, Int> = Map(),
  words: Int? = none,
}

pub fn parse(source: Str) -> Grammar {
  statements = tokens.statements(source)
  first = statements.first() else fail Mistake { line: 1, message: "the grammar is empty" }
  var parser = Parser { alphabet: parse_letters(first) }
  for statement in statements[1..] { parser.add(statement) }

  words = parser.words
    else fail statements[statements.size - 1].head.mistake("the grammar has no \"words\" statement")

  Grammar { alphabet: parser.alphabet, parts: parser.parts, words }
}

fn parse_letters(statement: Statement) -> Alphabet {
  if statement.head.kind != :text("letters") { fail statement.head.unexpected("\"letters\"") }
  if statement.body.is_empty() { fail statement.head.mistake("there are no letters") }

  var spellings = List<Text>()
  for token in statement.body {
    :text(spelling) = token.kind else fail token.unexpected("a letter")
    if spellings.has(spelling) {
      fail token.mistake("the letter \"{spelling}\" is listed twice")
    }

    if spellings.size == max_letters { fail token.mistake("there are over {max_letters} letters") }
    spellings.push(spelling)
  }

  Alphabet.new(spellings)
}

fn Parser.add(edit self, statement: Statement) {
  head = statement.head
  match head.kind {
    :name(name) => {
      if @part_named.has(name) { fail head.mistake("<{name}> is defined twice") }
      equals = statement.body.first() else fail head.mistake("expected = after <{name}>")
      if equals.kind != :sign(:equals) { fail equals.unexpected("=") }
      part = @add_choices(equals, statement.body[1..])
      @part_named[name] = part
    }
    :text("words") => {
      if @words is not none { fail head.mistake("there's already a \"words\" statement") }
      @words = @add_choices(head, statement.body)
    }
    else => fail head.unexpected("a <name> or \"words\"")
  }
}

// Adds a part with the choices that follow `opening`, and returns its index.
fn Parser.add_choices(edit self, opening: Token, body: [Token]) -> Int {
  var choices = List<List<Item>>(), from = 0
  for to in 0..=body.size {
    if to < body.size and body[to].kind != :sign(:bar) { continue }
    if from == to {
      before = if from == 0 { opening } else { body[from - 1] }
      fail before.mistake("a choice is missing; write 0 for one that adds nothing")
    }

    choices.push(@parse_choice(body[from..to]))
    from = to + 1
  }

  @add_part(opening, choices)
}

fn Parser.parse_choice(edit self, choice: [Token]) -> List<Item> {
  var items = List<Item>()
  for at, token in choice {
    match token.kind {
      :name(name) => items.push(:part(@find_part(token, name)))
      :sign(:optional) => {
        if at == 0 or choice[at - 1].kind is not :name(_) {
          fail token.mistake("? can only follow a <name>")
        }

        edit named = items[items.size - 1]
        named = :part(@add_part(token, [[], [copy named]]))
      }
      else => {
        symbols = @symbols_of(token, "letters, + or a <name>")
        if edit items.last() is some(:symbols(before)) {
          before.append(symbols)
        } else {
          items.push(:symbols(symbols))
        }
      }
    }
  }

  items
}

fn Parser.add_part(edit self, token: Token, take choices: List<List<Item>>) -> Int {
  form_count = count_forms(choices, @parts)
    else fail token.mistake("this makes more than {Int.max_value().with_commas()} forms")

  @parts.push(Part { choices, form_count })
  @parts.size - 1
}

// Returns none if there are too many to count.
fn count_forms(choices: [List<Item>], parts: [Part]) -> Int? {
  var total = 0
  for choice in choices {
    var product = 1
    for item in choice {
      if item is :part(part) { product = try product.checked_mul(parts[part].form_count) }
    }

    total = try total.checked_add(product)
  }

  total
}

fn Parser.find_part(self, token: Token, name: Str) -> Int {
  @part_named.get(name) else fail token.mistake("<{name}> isn't defined above this statement")
}

// Reads letters, a seam, or the 0 that stands for nothing.
fn Parser.symbols_of(self, token: Token, expected: Str) -> List<u8> {
  match token.kind {
    :text(text) =>
      @alphabet.read(text) else fail token.mistake("\"{text}\" can't be spelled with the letters")
    :sign(:seam) => [seam]
    :nothing => []
    else => fail token.unexpected(expected)
  }
}
