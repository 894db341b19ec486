// Generates a grammar's forms, before any spelling change.
//
// It works like an odometer. It remembers each choice that led to the current form, moves the last
// one that can move, and rebuilds the form from that point. The forms are numbered in that order,
// and a run can start at any number, so that runs are independent of each other.
import ./grammar { Gloss, Grammar, Item }

// The grammar as a flat program. Each choice is a run of steps that closes with `end`.
type Step = symbols(List<u8>) | part(Choices) | gloss(Int) | end

// A part's choices are `from..to` in `Expander.choices`.
type Choices { from: Int, to: Int, form_count: Int }

// `forms_before` counts the forms of the part's earlier choices.
type Choice { first_step: Int, forms_before: Int, form_count: Int }

pub type Expander {
  steps: List<Step> = [],
  choices: List<Choice> = [],
  start: Int = 0,
  pub readonly gloss_names: List<Text> = [],
}

// A form, and the glosses that came with it, from left to right, as indexes in `gloss_names`.
pub data Way { form: List<u8> = [], glosses: List<Int> = [] }

// A choice that was made on the way to the current form.
type Decision {
  choice: Int,
  last_choice: Int,
  form_size: Int,  // how much of the form had been built by then
  gloss_count: Int,
  resume: Cursor,  // where to go on when the choice's steps end
}

// A step, and the index of the decision whose choice it's in.
type Cursor { step: Int, decision: Int? }

// Its ways only have the glosses that are needed, so that the others cost nothing.
pub fn Expander.new(grammar: Grammar, is_needed: fn(Str) -> Bool) -> Expander {
  var expander = Expander {}, choices_of = List<Choices>()
  for part in grammar.parts {
    from = expander.choices.size
    needed = part.glosses.filter(gloss => is_needed(gloss.name))
    var forms_before = 0, glosses = needed[..]
    for number, items in part.choices {
      own = glosses.find_where(gloss => gloss.choice != number) else glosses.size
      first_step = expander.steps.size
      form_count = expander.add_steps(items, glosses[..own], choices_of)
      glosses = glosses[own..]
      expander.choices.push(Choice { first_step, forms_before, form_count })
      forms_before += form_count
    }

    choices_of.push(Choices { from, to: expander.choices.size, form_count: part.form_count })
  }

  expander.start = expander.steps.size
  _ = expander.add_steps([:part(grammar.words)], [], choices_of)
  expander
}

// Returns how many forms the items make.
fn Expander.add_steps(edit self, items: [Item], glosses: [Gloss], choices_of: [Choices]) -> Int {
  var form_count = 1, glossed = 0
  for at in 0..=items.size {
    while glosses.get(glossed) is some(gloss) and gloss.items_before == at {
      @steps.push(:gloss(@gloss_names.size))
      @gloss_names.push(gloss.name)
      glossed += 1
    }

    item = items.get(at) else break
    match item {
      :symbols(symbols) => @steps.push(:symbols(symbols))
      :part(part) => {
        @steps.push(:part(choices_of[part]))
        form_count *= choices_of[part].form_count
      }
    }
  }

  @steps.push(:end)
  form_count
}

// Visits the ways numbered `from..to`. There has to be at least one, and the grammar has to have
// them all.
pub inline fn Expander.each_way(self, from: Int, to: Int, visit: fn(Int, Way)) {
  require 0 <= from < to

  var way = Way {}, decisions = List<Decision>()
  @seek(from, edit way, edit decisions)
  for number in from..to {
    if number > from { @advance(edit way, edit decisions) }
    visit(number, way)
  }
}

pub inline fn Expander.has_gloss(self, way: Way, name: Str) -> Bool {
  way.glosses.any(gloss => @gloss_names[gloss] == name)
}

// Builds the form with this number from nothing.
fn Expander.seek(self, number: Int, edit way: Way, edit decisions: List<Decision>) {
  :part(words) = @steps[@start] else panic("the program starts with the words")

  // `in_reach` forms share the decisions so far, and the one that's wanted is `skip` into them.
  var skip = number, in_reach = words.form_count
  @finish(Cursor { step: @start, decision: none }, edit way, edit decisions, part => {
    each_leads_to = in_reach / part.form_count
    passed = @choices[part.from..part.to].partition_point(
      choice => choice.forms_before * each_leads_to <= skip
    )
    chosen = part.from + passed - 1
    skip -= @choices[chosen].forms_before * each_leads_to
    in_reach = @choices[chosen].form_count * each_leads_to
    chosen
  })
}

// Turns the form into the next one.
inline fn Expander.advance(self, edit way: Way, edit decisions: List<Decision>) {
  var last = decisions.size - 1
  while decisions[last].choice == decisions[last].last_choice { last -= 1 }
  decisions.truncate(last + 1)
  decisions[last].choice += 1
  way.form.truncate(decisions[last].form_size)
  way.glosses.truncate(decisions[last].gloss_count)
  cursor = Cursor { step: @choices[decisions[last].choice].first_step, decision: last }
  @finish(cursor, edit way, edit decisions, part => part.from)
}

// Builds the rest of a form, and asks `choose` at each part that it comes to.
inline fn Expander.finish(
  self,
  from: Cursor,
  edit way: Way,
  edit decisions: List<Decision>,
  choose: fn(Choices) -> Int,
) {
  var cursor = from
  loop {
    step = @steps[cursor.step]
    cursor.step += 1
    match step {
      :symbols(symbols) => way.form.extend(symbols)
      :gloss(gloss) => way.glosses.push(gloss)
      :part(part) => {
        choice = choose(part)
        decisions.push(Decision {
          choice,
          last_choice: part.to - 1,
          form_size: way.form.size,
          gloss_count: way.glosses.size,
          resume: cursor,
        })

        cursor = Cursor { step: @choices[choice].first_step, decision: decisions.size - 1 }
      }
      :end => {
        ended = cursor.decision else return
        cursor = decisions[ended].resume
      }
    }
  }
}
