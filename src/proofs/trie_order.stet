// Why a trie's sections, each sorted by itself, make the sorted tally of its words.
part of trie

// The count that a section has for what follows its stem.
spec fn Trie.count_in(self, content: Content, rest: [u8]) -> Int {
  match content {
    :word(count) => if rest.is_empty() { count } else { 0 }
    :endings(index, prefix) => if rest.starts_with(prefix) {
      @count_from(:leaf(index), rest)
    } else {
      0
    }
  }
}

spec fn Trie.count_in_all(self, sections: [Section], word: [u8]) -> Int {
  sections.sum(section => if word.starts_with(section.stem) {
    @count_in(section.content, word[section.stem.size..])
  } else {
    0
  })
}

spec fn Trie.count_by(self, visit: Visit, prefix: [u8], word: [u8]) -> Int {
  if not word.starts_with(visit.stem) { return 0 }
  rest = word[visit.stem.size..]
  if rest.starts_with(prefix) { @count_from(visit.link, rest) } else { 0 }
}

spec fn Trie.count_to_visit(self, to_visit: [Visit], prefix: [u8], word: [u8]) -> Int {
  to_visit.sum(visit => @count_by(visit, prefix, word))
}

// The word's count, if it goes on from the node by letter `from` or a later one.
spec fn Trie.count_below(self, node: u32, stem: [u8], from: Int, word: [u8]) -> Int {
  goes_on = word.starts_with(stem) and word.size > stem.size and word[stem.size] >= from
  if goes_on { @count_from(:node(node), word[stem.size..]) } else { 0 }
}

// Whether every word that begins with `a` comes before every one that begins with `b`.
spec fn are_apart(a: [u8], b: [u8]) -> Bool {
  opaque

  a < b and not b.starts_with(a)
}

spec fn Section.precedes(self, stem: [u8]) -> Bool {
  if @content is :word(_) { @stem < stem } else { are_apart(@stem, stem) }
}

spec fn all_precede(sections: [Section], stem: [u8]) -> Bool {
  every section in sections { section.precedes(stem) }
}

spec fn all_follow(stem: [u8], to_visit: [Visit]) -> Bool {
  every visit in to_visit { are_apart(stem, visit.stem) }
}

spec fn are_in_order(sections: [Section]) -> Bool {
  every j in 0..sections.size {
    every i in 0..j { sections[i].precedes(sections[j].stem) }
  }
}

spec fn are_stacked(to_visit: [Visit]) -> Bool {
  every j in 0..to_visit.size {
    every i in 0..j { are_apart(to_visit[j].stem, to_visit[i].stem) }
  }
}

proof fn stay_apart(a: [u8], b: [u8], more: [u8]) {
  require are_apart(a, b)
  decreases a.size
  claim a < b, are_apart(a + more, b), are_apart(a, b + more)

  if a[0] == b[0] { stay_apart(a[1..], b[1..], more) }
}

proof fn begins_at(trie: Trie, top: Int, prefix: [u8], depth: Int) {
  require 0 <= top < trie.links.size,
    0 <= depth <= prefix.size,
    trie.places[top].stem == prefix[..depth]
  require prefix.size <= 1 << 48

  spec visit = Visit { link: trie.links[top], stem: prefix[..depth] }
  claim every word: List<u8> {
    trie.count_by(visit, prefix[depth..], word)
      == if word.starts_with(prefix) { trie.count_for(word) } else { 0 }
  } by {
    if word.starts_with(prefix) { descends(trie, top, word) }
  }
}

// A stem that's one letter longer still comes after what was found, and before what's left.
proof fn goes_between(found: [Section], stem: [u8], letter: u8, to_visit: [Visit]) {
  require all_follow(stem, to_visit)
  require every section in found {
    section.precedes(stem) or (section.stem == stem and section.content is :word(_))
  }

  claim all_follow(stem + [letter], to_visit), all_precede(found, stem + [letter])

  prove every visit in to_visit { are_apart(stem + [letter], visit.stem) } by {
    stay_apart(stem, visit.stem, [letter])
  }
}

spec fn after_stem(stem: [u8], lines: [Line]) -> [Line] {
  lines.map(line => Line { word: stem + line.word, count: line.count })
}

// A section's lines go on from those of the earlier sections.
proof fn lists_section(listed: [Line], section: Section, lines: [Line]) {
  require is_in_order(listed), every line in listed { line.word < section.stem }, is_in_order(lines)

  spec whole = after_stem(section.stem, lines)
  claim is_in_order(listed + whole)
  claim every word: List<u8> {
    total(whole, word)
      == if word.starts_with(section.stem) { total(lines, word[section.stem.size..]) } else { 0 }
  }
}

proof fn comes_before(section: Section, lines: [Line], stem: [u8]) {
  require section.precedes(stem),
    section.content is :endings(_, _) or every line in lines { line.word.is_empty() }
  claim every line in after_stem(section.stem, lines) { line.word < stem }

  prove every line in lines { section.stem + line.word < stem } by {
    if section.content is :endings(_, _) { stay_apart(section.stem, stem, line.word) }
  }
}
