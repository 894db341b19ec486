import random
import ./helpers { listing, sort_and_tally }

type Letter = u8 where it < 3
type Word = List<Letter>
type SmallLimit = Int where 1 <= it <= 5

fn bytes_of(word: Word) -> List<u8> { word.map(letter => u8(letter)) }

fn trie_of(words: [List<u8>], letter_count: Size, leaf_limit: LeafLimit) -> Trie {
  var trie = Trie.new(letter_count, leaf_limit)
  for word in words { trie.add(word) }
  trie
}

test "after each word, the listing is the words so far, sorted and tallied" (
  words: List<Word>,
  limit: SmallLimit,
) {
  var trie = Trie.new(3, limit), added = List<List<u8>>()
  for word in words {
    trie.add(bytes_of(word))
    added.push(bytes_of(word))
    expect listing(trie) == sort_and_tally(added)
    expect trie.leaves.all(leaf => 1 <= leaf.size() <= limit)
  }
}

test "after each packed batch, the listing is the words so far" (seed: u8, limit: SmallLimit) {
  var rng = random.new(seed), trie = Trie.new(3, limit), added = List<List<u8>>()
  for _ in 0..5 {
    words = List.filled_by(rng.below(40), _ => List.filled_by(rng.below(6), _ => u8(rng.below(3))))
    trie.add_packed(words.map(word => trie.packing.pack(word) | 2))
    added.append(words + words)
    expect listing(trie) == sort_and_tally(added)
    expect trie.leaves.all(leaf => 1 <= leaf.size() <= limit)
  }
}

test "every run of four short words is listed sorted and tallied" {
  short: List<List<u8>> = [[], [0], [1], [0, 0], [0, 1], [1, 0], [0, 0, 0], [0, 0, 1]]
  limit = each(1, 2, 3)
  for n in 0..8 * 8 * 8 * 8 {
    words = List.filled_by(4, i => copy short[(n >> (3 * i)) % 8])
    expect listing(trie_of(words, 2, limit)) == sort_and_tally(words)
  }
}

test "a word that ends exactly at a split keeps its count, and goes on counting" {
  var trie = Trie.new(3, 2)
  for _ in 0..200 { trie.add([1, 2]) }
  trie.add([1, 2, 0])
  expect trie.ending_at_node.is_empty()

  trie.add([1, 2, 2])  // This splits three times: at the root, after 1, and after 1 2.
  expect trie.ending_at_node == [0, 0, 200]

  trie.add([1, 2])
  trie.add([1])
  expect listing(trie) == [([1], 1), ([1, 2], 201), ([1, 2, 0], 1), ([1, 2, 2], 1)]
}

test "a prefix gives its part of the listing, whether it ends at a node or in a leaf" (seed: u8) {
  var rng = random.new(seed)
  words = List.filled_by(300, _ => List.filled_by(rng.below(7), _ => u8(rng.below(3))))
  trie = trie_of(words, 4, 1 + rng.below(60))
  all = sort_and_tally(words)
  expect listing(trie) == all

  for _ in 0..30 {
    prefix = List.filled_by(rng.below(6), _ => u8(rng.below(4)))
    wanted = all.filter(entry => entry.0.starts_with(prefix))
    expect listing(trie, prefix) == wanted
    expect trie.totals(prefix) == Totals { words: wanted.size, forms: wanted.sum(entry => entry.1) }
  }
}

test "words may share a long beginning, and use every byte as a letter" {
  shared = List.filled(500, u8(255))
  words = List.filled_by(256, i => shared + [u8(255 - i)]) + [copy shared]
  expect listing(trie_of(words, 256, 4)) == sort_and_tally(words)
}
