import random

test "packed endings are spelled as they are one at a time, whatever the letters" (seed: u8) {
  var rng = random.new(seed)
  letter_count = [1, 3, 28, 40, 250][rng.below(5)]
  longest = 1 + rng.below(9)
  alphabet = Alphabet.new(List.filled_by(letter_count, n => {
    "{Char.of(u32(33 + n)) else panic("it's a character")}" + "x".repeat(rng.below(longest))
  }))

  speller = Speller.new(alphabet)

  var page = Page.new(), expected = List<u8>()
  for _ in 0..4 {
    stem = "s".repeat([0, 5, 32, 33, 200][rng.below(5)])
    most_letters = rng.below(speller.packing.capacity + 1)
    var entries = List<u64>()
    for _ in 0..rng.below(20) {
      ending = List.filled_by(rng.below(most_letters + 1), _ => u8(rng.below(letter_count)))
      count = 1 + rng.below(254)
      entries.push(speller.packing.pack(ending) | u64(count))
      expected.extend(stem + ending.map(n => copy alphabet.spellings[n]).join("") + "\t{count}\n")
    }

    speller.add_lines(stem, :packed(entries), edit page)
    speller.add_lines(stem, :single([0], 1000), edit page)
    page.add("\n")
    expected.extend("{stem}{alphabet.spellings[0]}\t1000\n\n")
  }

  expect page.text() == expected
}
