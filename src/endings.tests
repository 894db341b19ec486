fn expect_sorted(words: [List<u8>]) {
  different = Set.of(words).keys()
  var endings = List<Ending>()
  for word in different { endings.push(Ending { letters: word, count: 1 }) }
  sort(edit endings)
  expect endings.map(ending => copy ending.letters) == different.sorted()
}

test "endings sort as the built-in sort does" (words: List<List<u8>>) { expect_sorted(words) }

// Letter 0 looks like the padding in a key, and 255 fills its top bit.
test "endings sort in order when they tie past the end of one key, and of two" {
  letter = each(u8(0), u8(255))
  var words = List<List<u8>>()
  for length in reverse 0..24 {
    start = List.filled(length, letter)
    words.append([start + [1, 0], start + [1], start + [254], copy start])
  }

  expect_sorted(words)
}
