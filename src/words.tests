test "every word comes once, wherever the batches and the rounds end" {
  form_count = each(1, 23, 24, 25, 47, 48, 49, 100)
  choices = List.filled_by(form_count, n => "a".repeat(n) + "+b").join(" | ")
  language = grammar.parse("letters a b c\nwords {choices}\nchange b -> c")
  var found = List<List<u8>>()
  each_word(language, each(1, 2, 7), word => found.push(copy word))
  expect found == List.filled_by(form_count, n => List.filled(n, u8(0)) + [2])
}
