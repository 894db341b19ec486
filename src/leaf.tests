import random

type Tally = List<(List<u8>, Int)>

// An entry holds seven of these letters, so the endings below fall on both sides of that.
const wide = Packing.new(200)

fn listing(leaf: Leaf, prefix: [u8] = []) -> Tally {
  var listed = Tally()
  leaf.sorted(wide, prefix).each_run(wide, run => {
    run.each(wide, (ending, count) => listed.push((copy ending, count)))
  })

  listed
}

fn random_ending(edit rng: random.Rng) -> List<u8> {
  List.filled_by(rng.below(11), _ => u8(rng.below(rng.below(3) + 1)))
}

// Returns a leaf, and the sorted tally that a Map makes of the same additions.
fn random_leaf(edit rng: random.Rng) -> (Leaf, Tally) {
  var leaf = Leaf.new(), model = Map<List<u8>, Int>()
  for _ in 0..rng.below(400) {
    (ending, count) = (random_ending(edit rng), 1 + rng.below(200))
    leaf.add(wide, ending, count)
    model.get_or_insert(ending, 0) += count
    expect leaf.size() == model.size
  }

  (leaf, model.map((ending, count) => (copy ending, count)).sorted())
}

test "short and long endings are listed and counted together" (seed: u8) {
  var rng = random.new(seed)
  (leaf, all) = random_leaf(edit rng)
  expect listing(leaf) == all

  for _ in 0..10 {
    prefix = random_ending(edit rng)
    wanted = all.filter(entry => entry.0.starts_with(prefix))
    expect listing(leaf, prefix) == wanted
    expect leaf.totals(wide, prefix)
      == Totals { words: wanted.size, forms: wanted.sum(entry => entry.1) }
  }
}

test "a split keeps every ending and count, and its parts can still find them" (seed: u8) {
  var rng = random.new(seed), rejoined = Tally()
  (leaf, all) = random_leaf(edit rng)
  var split = leaf.split(wide)
  if split.empty_count > 0 { rejoined.push(([], split.empty_count)) }
  for letter, edit part in split.by_letter {
    before = listing(part)
    for (rest, count) in before {
      rejoined.push(([u8(letter)] + rest, count))
      part.add(wide, rest, 1)
    }

    expect listing(part) == before.map(((rest, count)) => (copy rest, count + 1))
  }

  expect rejoined == all
}
