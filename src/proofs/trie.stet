// Why a change at one place in the trie only touches the words that lead there.
part of trie

// For each link, the letters that lead to it and the place of the node that it's in.
spec data Place { stem: List<u8>, parent: Int }

spec fn child_of(node: u32, letter: Int, letter_count: Int) -> Int {
  opaque

  1 + Int(node) * letter_count + letter
}

spec fn is_tree(links: [Link], places: [Place], letter_count: Int) -> Bool {
  1 <= links.size == places.size
    and places[root].stem == []
    and letter_count <= 256
    and (every place in 1..links.size { has_parent(links, places, letter_count, place) })
    and every place in 0..links.size {
      if links[place] is :node(node) { has_children(places, letter_count, place, node) }
    }
}

spec fn has_parent(links: [Link], places: [Place], letter_count: Int, place: Int) -> Bool {
  here = places.get(place) else return false
  letter = here.stem.last() else return false
  0 <= here.parent < place
    and letter < letter_count
    and links.get(here.parent) is some(:node(node))
    and place == child_of(node, letter, letter_count)
    and here.stem == places[here.parent].stem + [letter]
}

spec fn has_children(places: [Place], letter_count: Int, place: Int, node: u32) -> Bool {
  0 <= place < places.size and every letter in 0..min(letter_count, 256) {
    places.get(child_of(node, letter, letter_count)) is some(child)
      and child.stem == places[place].stem + [u8(letter)]
  }
}

// Each node or leaf has at most one link to it.
spec fn have_targets(links: [Link], node_count: Int, leaf_count: Int) -> Bool {
  (every link in links {
    match link {
      :empty => true
      :node(node) => node < node_count
      :leaf(index) => index < leaf_count
    }
  })
    and every a in 0..links.size {
      every b in 0..links.size { a == b or links[a] is :empty or links[a] != links[b] }
    }
}

spec fn leads_to(link: Link, leaves: [Leaf], part: Leaf) -> Bool {
  match link {
    :empty => part.is_empty()
    :leaf(index) => index < leaves.size and identical(leaves[index], part)
    :node(_) => false
  }
}

spec fn children(places: [Place], parent: Int, letter_count: Int) -> [Place] {
  require 0 <= parent < places.size

  range_list(0, letter_count)
    .map(letter => Place { stem: places[parent].stem + [u8(letter.floor_mod(256))], parent })
}

// What a word's count gains from entries that are added after a stem.
spec fn gain(packing: Packing, stem: [u8], entries: [u64], word: [u8]) -> Int {
  if word.starts_with(stem) { packing.tallied(entries, word[stem.size..]) } else { 0 }
}

proof fn has_child(trie: Trie, place: Int, node: u32, letter: Int) {
  require trie.links.get(place) == :node(node), 0 <= letter < trie.packing.letter_count

  spec child = child_of(node, letter, trie.packing.letter_count)
  claim 0 <= child < trie.links.size,
    trie.places[child].stem == trie.places[place].stem + [u8(letter)]
}

proof fn gains_below(packing: Packing, stem: [u8], entries: [u64], letter: u8) {
  require packing.are_ready(entries), letter < packing.letter_count
  claim every word: List<u8> {
    gain(packing, stem + [letter], packing.group_of(entries, Int(letter) + 1), word)
      == if word.size > stem.size and word[stem.size] == letter {
        gain(packing, stem, entries, word)
      } else {
        0
      }
  } by {
    groups_keep_counts(packing, entries)
  }
}

// A leaf can become a node whose links are added at the end.
proof fn grows(trie: Trie, place: Int, links: [Link], places: [Place]) {
  spec size = trie.links.size
  spec letter_count = trie.packing.letter_count

  require 0 <= place < size,
    trie.links[place] is :leaf(_),
    trie.ending_at_node.size <= u32.max_value()

  spec node = u32(trie.ending_at_node.size)

  require links.size == size + letter_count,
    links[..size] == trie.links.with_item_at(place, :node(node))
  require every i in size..links.size { links[i] is not :node(_) }
  require places == trie.places + children(trie.places, place, letter_count)

  claim is_tree(links, places, letter_count)
}

// A word that begins with a place's stem is counted from there.
proof fn descends(trie: Trie, place: Int, word: [u8]) {
  require 0 <= place < trie.links.size, word.starts_with(trie.places[place].stem)
  decreases place
  claim trie.count_for(word)
    == trie.count_from(trie.links[place], word[trie.places[place].stem.size..])

  if place != root {
    Place { stem, parent } = trie.places[place]
    descends(trie, parent, word)
  }
}

// The tries differ only in one link, its own leaf or count, and what's new below it.
spec fn differ_only_at(before: Trie, after: Trie, place: Int) -> Bool {
  after.packing == before.packing
    and before.places.is_prefix_of(after.places)
    and 0 <= place < before.links.size
    and (before.links[place] is not :node(_) or after.links[place] == before.links[place])
    and every other in 0..before.links.size {
      other == place
        or (after.links[other] == before.links[other] and match before.links[other] {
          :empty => true
          :node(node) => after.ending_at_node.get(node) == before.ending_at_node.get(node)
          :leaf(index) => identical(after.leaves.get(index), before.leaves.get(index))
        })
    }
}

spec fn Trie.ends_at(self, place: Int, word: [u8]) -> Bool {
  require 0 <= place < @links.size

  if @links[place] is :node(_) {
    word == @places[place].stem
  } else {
    word.starts_with(@places[place].stem)
  }
}

proof fn leaves_alone(before: Trie, after: Trie, place: Int, word: [u8], from: Int) {
  require differ_only_at(before, after, place), not before.ends_at(place, word)
  require 0 <= from < before.links.size, word.starts_with(before.places[from].stem)

  spec depth = before.places[from].stem.size

  decreases word.size - depth

  claim after.count_from(after.links[from], word[depth..])
    == before.count_from(before.links[from], word[depth..])

  if before.links[from] is :node(node)
      and depth < word.size
      and word[depth] < before.packing.letter_count {
    leaves_alone(
      before,
      after,
      place,
      word,
      child_of(node, word[depth], before.packing.letter_count),
    )
  }
}

proof fn changes_at(before: Trie, after: Trie, place: Int) {
  require differ_only_at(before, after, place)

  spec depth = before.places[place].stem.size
  claim every word: List<u8> {
    after.count_for(word) - before.count_for(word)
      == if before.ends_at(place, word) {
        after.count_from(after.links[place], word[depth..])
          - before.count_from(before.links[place], word[depth..])
      } else {
        0
      }
  } by {
    if before.ends_at(place, word) {
      descends(before, place, word)
      descends(after, place, word)
    } else {
      leaves_alone(before, after, place, word, root)
    }
  }
}
