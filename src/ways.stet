// Finds the ways that words are made, by their numbers in the expander's order.
import ./maker { Maker }
import ./routes { Routes }
import ./selection { Selection }
import ./tags { Tags }

// The most ways that a pass over the forms holds for words whose turn hasn't come.
pub const usual_max_held = 8_000_000

// Only a grammar that has no small graph is without routes.
pub type Ways { maker: Maker, selected: read Selection, routes: Routes? }

// Each holds the index of a word that was asked about.
pub type Found = way(word: Int, number: Int) | end(word: Int)

pub fn Ways.new(take maker: Maker, selected: Selection) -> Ways {
  tagged = Tags.new(maker.language, selected)
  paths = maker.take_graph(tagged) else return Ways { maker, selected, routes: none }
  Ways { maker, selected, routes: Routes.new(paths, tagged) }
}

// Whether each call of `find` has to make every form.
pub fn Ways.makes_every_form(self) -> Bool { @routes is none }

// For each word in turn, visits the ways that are kept, in order, and then its end. A misspelled
// word is none, and has no ways. Nor has a struck one.
pub fn Ways.find<E>(
  edit self,
  asked: [List<u8>?],
  max_held: Size,
  visit: nonblocking fn(Found) fails E,
) {
  var done = 0
  while done < asked.size {
    if asked[done] is some(word) and @is_sought(word) {
      edit routes = @routes else {
        done = @pass(word, asked, done, max_held, visit)
        continue
      }

      routes.each_path(word, number => visit(:way(done, number)))
    }

    visit(:end(done))
    done += 1
  }
}

// The graph and the forms both still have the struck words, so those are never searched for.
fn Ways.is_sought(self, word: [u8]) -> Bool { not @maker.language.strikes(word) }

// Makes every form once. The word that's `first` is answered as its ways come, and as many later
// ones as can be held are answered afterward. Returns the index of the first that wasn't.
fn Ways.pass<E>(
  self,
  first_word: [u8],
  asked: [List<u8>?],
  first: Int,
  max_held: Size,
  visit: nonblocking fn(Found) fails E,
) -> Int {
  var later = Set<List<u8>>()
  for next in asked[first + 1..] {
    if next is some(word) and @is_sought(word) { later.add(word) }
  }

  var held = List.filled(later.size, List<Int>()), held_count = 0
  @maker.each_word(@selected, (number, word) => {
    if word == first_word { visit(:way(first, number)) }
    if later.position(word) is some(at) and at < held.size {
      held[at].push(number)
      held_count += 1
      while held_count > max_held and held.pop() is some(dropped) { held_count -= dropped.size }
    }
  })

  visit(:end(first))
  for index in first + 1..asked.size {
    if asked[index] is some(word) and @is_sought(word) {
      at = later.position(word) else panic("each later word was added")
      numbers = held.get(at) else return index
      for number in numbers { visit(:way(index, number)) }
    }

    visit(:end(index))
  }

  asked.size
}
