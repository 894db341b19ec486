// Cuts a grammar's text into statements, and those into tokens.
import unicode

pub data Mistake { line: Int, message: Text }

pub table Sign | text: Str {
  arrow        | "->"
  equals       | "="
  bar          | "|"
  optional     | "?"
  seam         | "+"
  slash        | "/"
  gap          | "_"
  edge         | "#"
}

pub type Kind = text(Text) | name(Text) | gloss(Text) | nothing | sign(Sign)

pub data Token { kind: Kind, line: Int }

// A statement begins on a line that isn't indented, and goes on over the indented lines below it.
pub data Statement { head: Token, body: List<Token> }

pub fn statements(source: Str) -> List<Statement> {
  var found = List<Statement>(), has_choices = false

  // An accented letter can be typed as one character or two, and editors don't show which.
  for index, line in unicode.nfc(source.trim_prefix("\u{feff}")).lines() {
    (code, _) = line.cut_text("//")
    var rest = unicode.trim(code)
    var begins_statement = code.starts_with(rest)

    // It would join the statement above, and leave its words in the lexicon.
    if not begins_statement and first_run(rest) == "except" {
      fail Mistake { line: index + 1, message: "\"except\" mustn't be indented" }
    }

    while not rest.is_empty() {
      (kind, size) = first_token(rest, index + 1, has_choices and not begins_statement)
      token = Token { kind, line: index + 1 }
      if begins_statement {
        has_choices = token.kind is :name(_) | :text("words")
        found.push(Statement { head: token, body: [] })
      } else {
        edit statement = found.last() else fail token.mistake("the first statement is indented")
        statement.body.push(token)
      }

      begins_statement = false
      rest = unicode.trim(rest[size..])
    }
  }

  found
}

// Returns the token that the text begins with, and its size in bytes. Only a choice has glosses,
// since in a change `#e` is the word's edge and then a letter.
fn first_token(text: Str, line: Int, is_in_choice: Bool) -> (Kind, Int) {
  if is_in_choice and text.strip_prefix("#") is some(rest) {
    name = first_run(rest)
    if name is not "" | "0" { return (:gloss(name), name.size + 1) }
  }

  if sign_at_start(text) is some(sign) { return (:sign(sign), sign.text.size) }
  if text.strip_prefix("<") is some(rest) {
    name = first_run(rest)
    if not name.is_empty() and rest[name.size..].starts_with(">") {
      return (:name(name), name.size + 2)
    }
  }

  run = first_run(text)
  if run.is_empty() {
    fail Mistake { line, message: "< and > go around a name, as in <noun>" }
  }

  (if run == "0" { :nothing } else { :text(run) }, run.size)
}

// Returns the characters before the first space, sign or angle bracket.
fn first_run(text: Str) -> Str {
  var size = 0
  for char in text.chars {
    if char.is_space() or char is '<' | '>' or sign_at_start(text[size..]) is not none { break }
    size += char.utf8_size()
  }

  text[..size]
}

fn sign_at_start(text: Str) -> Sign? { Sign.all.first_where(sign => text.starts_with(sign.text)) }

pub fn Token.mistake(self, message: Str) -> Mistake { Mistake { line: @line, message } }

// Says what belongs where this token is.
pub fn Token.unexpected(self, expected: Str) -> Mistake {
  written = match @kind {
    :text(text) => "{text}"
    :name(name) => "<{name}>"
    :gloss(name) => "#{name}"
    :nothing => "0"
    :sign(sign) => "{sign.text}"
  }

  @mistake("expected {expected}, but found \"{written}\"")
}
