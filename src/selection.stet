// Which of a grammar's ways are kept, by their glosses.
import unicode
import ./grammar { Grammar }

pub data Selection { wanted: List<Text> = [], unwanted: List<Text> = [] }

pub data UnknownGloss { name: Text }

// Takes the names as a user typed them.
pub fn Selection.new(language: Grammar, wanted: [Text], unwanted: [Text]) -> Selection {
  Selection {
    wanted: wanted.map(typed => known_gloss(language, typed)),
    unwanted: unwanted.map(typed => known_gloss(language, typed)),
  }
}

fn known_gloss(language: Grammar, typed: Str) -> Text {
  name = unicode.nfc(typed)
  if not language.has_gloss(name) { fail UnknownGloss { name: typed } }
  name
}

// `has` says whether the way has a gloss.
pub inline fn Selection.keeps(self, has: fn(Str) -> Bool) -> Bool {
  @wanted.all(name => has(name)) and not @unwanted.any(name => has(name))
}

pub fn Selection.mentions(self, name: Str) -> Bool { @wanted.has(name) or @unwanted.has(name) }

pub fn Selection.is_everything(self) -> Bool { @wanted.is_empty() and @unwanted.is_empty() }

// Each way is given as its glosses.
spec fn kept_count(selected: Selection, ways: [List<Text>]) -> Int {
  ways.count(glosses => selected.keeps(name => glosses.has(name)))
}

// Whatever else is selected, asking with a gloss and without it loses no way and repeats none.
pub proof fn counts_add_up(selected: Selection, gloss: Text, ways: [List<Text>]) {
  require selected.wanted.size < Size.max_items(), selected.unwanted.size < Size.max_items()

  spec having = Selection { ..selected, wanted: selected.wanted + [gloss] }
  spec lacking = Selection { ..selected, unwanted: selected.unwanted + [gloss] }
  claim kept_count(having, ways) + kept_count(lacking, ways) == kept_count(selected, ways)
  claim kept_count(Selection {}, ways) == ways.size
}
