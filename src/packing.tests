import random

type LetterCount = Int where 1 <= it <= 256

// The first and last letters are the likeliest to be mistaken for padding, or to overflow.
fn random_ending(edit rng: random.Rng, packing: Packing) -> List<u8> {
  last = packing.letter_count - 1
  List.filled_by(
    rng.below(packing.capacity + 1),
    _ => u8([0, last, rng.below(last + 1)][rng.below(3)]),
  )
}

test "an entry gives back its ending and count, and sorts as its ending does" (
  letter_count: LetterCount,
  seed: u8,
) {
  packing = Packing.new(letter_count)
  var rng = random.new(seed)
  for _ in 0..20 {
    (a, b) = (random_ending(edit rng, packing), random_ending(edit rng, packing))
    entry = packing.pack(a) | 200
    expect packing.unpack(entry) == a and count_of(entry) == 200
    expect (entry < packing.pack(b)) == (a < b)
  }
}

test "entries are chosen by a prefix, and grouped by their first letter" (
  letter_count: LetterCount,
  seed: u8,
) {
  packing = Packing.new(letter_count)
  var rng = random.new(seed)
  endings = List.filled_by(30, _ => random_ending(edit rng, packing))
  entries = endings.map(ending => packing.pack(ending) | 7)

  prefix = endings[0].first_items(rng.below(60)) + List.filled(rng.below(2), u8(0))
  var kept = copy entries
  packing.retain_prefix(edit kept, prefix)
  expect kept.map(entry => packing.unpack(entry)) == endings.filter(e => e.starts_with(prefix))

  groups = packing.group(entries)
  expect groups.count_without_letters() == 7 * endings.count(e => e.is_empty())
  for letter in 0..letter_count {
    expect groups.after(letter)
      == endings.filter(e => e.first() == u8(letter)).map(e => packing.pack(e[1..]) | 7)
  }
}
