fn kinds(source: Str) -> List<List<Kind>> {
  statements(source).map(statement => [copy statement.head.kind] + statement.body.map(t => t.kind))
}

test "signs and names need no spaces around them" {
  expect kinds("<a-b>=k'a-|+<c>?|0") == [
    [
      :name("a-b"),
      :sign(:equals),
      :text("k'a-"),
      :sign(:bar),
      :sign(:seam),
      :name("c"),
      :sign(:optional),
      :sign(:bar),
      :nothing,
    ],
  ]
  expect kinds("a0->b/_#")
    == [[:text("a0"), :sign(:arrow), :text("b"), :sign(:slash), :sign(:gap), :sign(:edge)]]
}

test "a statement goes on over indented lines, comments and blank lines" {
  source = "\u{feff}a // b\r\n\n// c\n\td\u{a0}e\nf"
  expect kinds(source) == [[:text("a"), :text("d"), :text("e")], [:text("f")]]
  expect statements(source)[0].body[0].line == 4
}

test "an accent is the same however it was typed" { expect kinds("a\u{301}") == [[:text("á")]] }

test "a broken name or a stray indent is refused" {
  expect statements("a\nb " + each("<", ">", "<>", "<c", "<c d>")) fails Mistake { line: 2, .. }
  expect statements("\n a") fails Mistake { line: 2, .. }
}

test "an indented except is refused if a space, a sign or the line's end follows it" {
  rest = each("", " a", "+a", "|a", "<x>", "#A", "//")
  expect statements(each("", "words a", "except a") + "\n  except{rest}") fails Mistake {
    line: 2,
    message: "\"except\" mustn't be indented",
  }
}

test "a # and a name are a gloss in a choice, and nowhere else" {
  expect kinds("words a#1SG#a\u{301}.b+\nchange #e\n<x>=#00") == [
    [:text("words"), :text("a"), :gloss("1SG"), :gloss("á.b"), :sign(:seam)],
    [:text("change"), :sign(:edge), :text("e")],
    [:name("x"), :sign(:equals), :gloss("00")],
  ]
}
