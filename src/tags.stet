// What a selection needs to know about each choice, so that it can be made on a graph.
//
// A choice's tag is the set of its glosses that the selection mentions. A path is kept if its tags
// have every wanted gloss between them, and no unwanted one. So a search carries the set of those
// that it still needs.
import bitset { BitSet }
import ./grammar { Grammar }
import ./selection { Selection }
import ./sublists { Sublists }

// This stands for every unwanted gloss. The wanted ones are numbered from 1.
const unwanted = 0

// A tag is named by its index in `sets`, and the first is empty.
pub type Tags {
  sets: List<BitSet> = [BitSet.new()],
  by_choice: Map<(Int, Int), u32> = Map(),
  pub readonly needed_at_start: BitSet? = BitSet.new(),  // It's none if every way is unwanted.
}

// These keep every path.
pub fn Tags.blank() -> Tags { Tags {} }

// A part with only one choice passes its tag up to each choice that names it. So tags are only on
// the edges where paths divide, and never make a path longer. A choice that's a sublist has no
// edge, so it passes its tag down to each of the sublist's choices.
pub fn Tags.new(language: Grammar, selected: Selection) -> Tags {
  if selected.is_everything() { return Tags.blank() }

  var bit_of = Map<Text, Int>(), needed = BitSet.new()
  for at, name in selected.wanted { needed.add(bit_of.get_or_insert(name, at + 1)) }
  for name in selected.unwanted { bit_of[name] = unwanted }

  var sets_of = List<List<BitSet>>(), passed_up = List<BitSet>()
  for part in language.parts {
    var sets = List.filled(part.choices.size, BitSet.new())
    for gloss in part.glosses {
      if bit_of.get(gloss.name) is some(bit) { sets[gloss.choice].add(bit) }
    }

    for choice, edit set in sets {
      for item in part.choices[choice] {
        if item is :part(inner) { set.add_all(passed_up[inner]) }
      }
    }

    passed_up.push(if sets.size == 1 { replace(edit sets[0], BitSet.new()) } else { BitSet.new() })
    sets_of.push(sets)
  }

  var tags = Tags { needed_at_start: still_needed(needed, passed_up[language.words]) }
  var known = Map<List<u64>, u32>()
  sublists = Sublists.new(language)
  while sets_of.pop() is some(sets) {
    number = sets_of.size
    for choice, set in sets {
      if set.is_empty() { continue }
      if sublists.named_by(number, language.parts[number].choices[choice]) is some(inner) {
        for edit below in sets_of[inner] { below.add_all(set) }
      } else {
        tag = known.get_or_insert(set.key(), u32(tags.sets.size))
        if tag == tags.sets.size { tags.sets.push(set) }
        tags.by_choice[(number, choice)] = tag
      }
    }
  }

  tags
}

pub fn Tags.are_blank(self) -> Bool { @by_choice.is_empty() }

pub inline fn Tags.of_choice(self, part: Int, choice: Int) -> u32 {
  if @are_blank() { 0 } else { @by_choice.get((part, choice)) else 0 }
}

// Returns what a path needs after an edge with this tag, or none if it may not take that edge.
pub fn Tags.after(self, tag: u32, needed: BitSet) -> BitSet? { still_needed(needed, @sets[tag]) }

fn still_needed(take needed: BitSet, met: BitSet) -> BitSet? {
  if met.has(unwanted) { return none }
  needed.remove_all(met)
  needed
}

// The wanted glosses on the paths from some place, and the most that any one of them has. Without
// it, a search would try every subset of the wanted glosses.
pub type Supply { glosses: BitSet, most: Int }

pub fn Supply.new() -> Supply { Supply { glosses: BitSet.new(), most: 0 } }

// Takes in the paths by one more edge.
pub fn Supply.add(edit self, tags: Tags, tag: u32, onward: Supply) {
  met = tags.sets[tag]
  if met.has(unwanted) { return }
  @glosses.add_all(met)
  @glosses.add_all(onward.glosses)
  @most = max(@most, met.count() + onward.most)
}

// It's false only if no path has all that's needed.
pub fn Supply.may_meet(self, needed: BitSet) -> Bool {
  needed.count() <= @most and @glosses.has_all(needed)
}
