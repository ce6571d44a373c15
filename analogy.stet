// Learns how words inflect from example tables, and proposes the forms of a new word by analogy.
//
// A table has one form for each slot, such as "plural" or "past". An empty form means that the word
// has no such form, as "scissors" has no singular.

pub module

import ./core/grouping { Group, group_tables }
import ./core/letters { letters_of }

// What was learned from a set of example tables.
pub type Model {
  pub readonly slots: List<Text>,
  pub readonly examples: List<List<Text>>,
  groups: List<Group>,
}

// An `example` is a position in the list of examples, from 0.
pub type LearnError =
  | no_slots
  | repeated_slot(Text)
  | wrong_form_count(example: Size)
  | no_forms(example: Size)

pub LearnError is Shown {
  fn text(self) -> Text {
    match self {
      :no_slots => "there are no slots"
      :repeated_slot(slot) => "the slot \"{slot}\" is listed twice"
      :wrong_form_count(example) =>
        "the example at index {example} doesn't have one form for each slot"
      :no_forms(example) => "the example at index {example} has only empty forms"
    }
  }
}

// Learns from tables that each list one word's forms, in the order of `slots`.
pub fn learn(slots: [Text], examples: [List<Text>]) -> Model fails LearnError {
  if slots.is_empty() { fail :no_slots }
  var seen = Set<Text>()
  for slot in slots {
    if not seen.add(slot) { fail :repeated_slot(slot) }
  }

  for at, forms in examples {
    if forms.size != slots.size { fail :wrong_form_count(at) }
    if forms.all(form => form.is_empty()) { fail :no_forms(at) }
  }

  tables = examples.map(forms => forms.map(form => letters_of(form)))
  Model { slots, examples, groups: group_tables(tables) }
}

// A way of inflecting, and the example words that follow it.
pub data Pattern {
  // One for each slot, with numbers for the letters that stay constant, as in "ge{1}u{2}en".
  templates: List<Text>,
  words: List<Text>,
}

// Lists the patterns that were learned, those with the most examples first.
pub fn Model.patterns(self) -> List<Pattern> {
  var patterns = @groups.map(group => Pattern {
    templates: group.pattern.template_texts(),
    words: group.members.map(member => headword(@examples[member.example])),
  })

  patterns.sort_by(pattern => -pattern.words.size)
  patterns
}

// A word is named by the first form that it has.
fn headword(forms: [Text]) -> Text {
  forms.first_where(form => not form.is_empty()) else panic("learn refuses a table with no forms")
}
