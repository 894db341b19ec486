// Which of a grammar's ways are kept, by their glosses.

pub data Selection { wanted: List<Text> = [], unwanted: List<Text> = [] }

// `has` says whether the way has a gloss.
pub inline fn Selection.keeps(self, has: fn(Str) -> Bool) -> Bool {
  @wanted.all(name => has(name)) and not @unwanted.any(name => has(name))
}

pub fn Selection.mentions(self, name: Str) -> Bool { @wanted.has(name) or @unwanted.has(name) }

pub fn Selection.is_everything(self) -> Bool { @wanted.is_empty() and @unwanted.is_empty() }
