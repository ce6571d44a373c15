// Learns how words inflect from example tables, and proposes the forms of a new word by analogy.
//
// A table has one form for each slot, such as "plural" or "past". An empty form means that the word
// has no such form, as "scissors" has no singular.
//
// This file has the three calls: `learn`, `Model.inflect` and `Model.patterns`. The steps of
// `inflect` are in inflect/, and the terms that the claims use are defined in proofs/terms.stet.

pub module

// The words come from an app's own users, so none may be able to stop it.
must not panic

part inflect/query, inflect/candidates, inflect/capitalized, proofs/terms, proofs/analogy

import unicode
import ./core/capitals {
  TypedCapital, capitalized_as, capitals_typed_in, is_capitalized, uncapitalized,
}
import ./core/casings { other_casings }
import ./core/copying/merging { merge_groups, only_merges }
import ./core/fit { KnownForm, are_usable, gives }
import ./core/grouping { group_tables }
import ./core/groups { Group, are_all_apart }
import ./core/guess { agrees, agrees_in_nfc, guess, has_letters, longest_ending, shares_ending }
import ./core/letters { Letters, letters_of, text_of }
import ./core/loose_fit { tangles_in }
import ./core/members { are_spelled, lists }
import ./core/pattern { Table }
import ./core/question { best_question, is_disputed }
import ./core/ranking { has_no_repeats, is_ranked, is_ranked_after, may_precede, rank, rank_after }
import ./core/stem { Stem }

// What was learned from a set of example tables.
pub type Model {
  pub readonly slots: List<Text>,
  pub readonly examples: List<List<Text>>,
  tables: List<Table>,  // The examples, as letters.
  groups: List<Group>,
  group_of: List<Size>,  // For each example, the position of its group.
}
  claim are_distinct(@slots)
  claim @tables.size == @examples.size
  claim every at, forms in @examples { forms.size == @slots.size and spells(@tables[at], forms) }
  claim every forms in @examples {
    any form in forms { not form.is_empty() }
  }

  // Each example is in one group, whose pattern spells it, and no two groups could be one.
  claim every group in @groups { are_spelled(group.members, group.pattern, @tables) }
  claim @group_of.size == @examples.size
  claim every example, at in @group_of { at < @groups.size and lists(@groups[at].members, example) }
  claim are_all_apart(@groups, @tables)

// An `example` is a position in the list of examples, from 0.
pub type LearnError =
  | no_slots
  | repeated_slot(Text)
  | wrong_form_count(example: Size)
  | no_forms(example: Size)

pub LearnError is Shown {
  fn text(self) -> Text {
    match self {
      :no_slots => "there are no slots"
      :repeated_slot(slot) => "the slot \"{slot}\" is listed twice"
      :wrong_form_count(example) =>
        "the example at index {example} doesn't have one form for each slot"
      :no_forms(example) => "the example at index {example} has only empty forms"
    }
  }
}

// Learns from tables that each list one word's forms, in the order of `slots`. With `copying`, a
// pattern may repeat letters of the word, as in buku, buku-buku and in stop, stopped.
pub fn learn(slots: [Text], examples: [List<Text>], copying: Bool = false) -> Model
    fails LearnError {
  claim terminates
  claim if succeeds { result.slots == slots and result.examples == examples }

  // Copying only merges, and without it nothing is merged.
  claim if succeeds { only_merges(group_tables(result.tables), result.groups) }
  claim if succeeds and not copying { result.groups == group_tables(result.tables) }
  claim succeeds
    == (slots.size > 0 and are_distinct(slots) and every forms in examples {
      forms.size == slots.size and forms.any(form => not form.is_empty())
    })

  // A refusal names a real fault, so that an app can point its user to it.
  claim if fails :no_slots { slots.size == 0 }
  claim if fails :repeated_slot(slot) {
    any at, name in slots { name == slot and slots[..at].has(slot) }
  }

  claim if fails :wrong_form_count(at) { at < examples.size and examples[at].size != slots.size }
  claim if fails :no_forms(at) {
    at < examples.size and examples[at].all(form => form.is_empty())
  }

  if slots.is_empty() { fail :no_slots }
  var seen = Set<Text>()
  for at, slot in slots {
    invariant every name in seen { slots[..at].has(name) }

    if not seen.add(slot) { fail :repeated_slot(slot) }
  }

  for at, forms in examples {
    if forms.size != slots.size { fail :wrong_form_count(at) }
    if forms.all(form => form.is_empty()) { fail :no_forms(at) }
  }

  tables = examples.map(forms => forms.map(form => letters_of(form)))
  plain = group_tables(tables)
  groups = if copying { merge_groups(plain, tables) } else { plain }
  Model { slots, examples, tables, groups, group_of: index_groups(groups, examples.size) }
}

// Returns the position of each example's group.
fn index_groups(groups: [Group], example_count: Size) -> List<Size> {
  proved require every group in groups {
    every member in group.members { member.example < example_count }
  }

  claim result.size == example_count
  claim every group in groups {
    every member in group.members {
      result[member.example] < groups.size
        and lists(groups[result[member.example]].members, member.example)
    }
  }

  var group_of = List.filled(example_count, Size(0))
  for at, group in groups {
    for member in group.members { group_of[member.example] = at }
  }

  group_of
}

// A proposed table, with its model word and the evidence for its rank.
pub type Proposal = ranking.Proposal

pub data Inflection {
  // The best is first, and no table is listed twice. It's empty if no pattern fits.
  proposals: List<Proposal>,

  // The slot whose form would best tell the proposals apart. It's none if they all read the same.
  question: Text?,
}

pub type InflectError = no_known_form | unknown_slot(Text) | conflicting_forms(slot: Text)

pub InflectError is Shown {
  fn text(self) -> Text {
    match self {
      :no_known_form => "at least one form that isn't empty has to be known"
      :unknown_slot(slot) => "there's no slot named \"{slot}\""
      :conflicting_forms(slot) => "the slot \"{slot}\" was given two different forms"
    }
  }
}

// Proposes tables for a word, given some of its forms as `(slot, form)` pairs. With `capitals`, a
// form such as "Kikombe" is inflected like "kikombe", and the forms that are filled in get a
// capital.
pub fn Model.inflect(self, known: [(Text, Text)], capitals: Bool = false) -> Inflection
    fails InflectError {
  spec is_read_as_typed = not capitals or every pair in known { not is_capitalized(pair.1) }

  // No table contradicts the caller.
  claim if succeeds {
    every proposal in result.proposals { @has_forms(proposal.forms, known) }
  }

  claim if succeeds { has_no_repeats(result.proposals) }
  claim if succeeds and is_read_as_typed { is_ranked(result.proposals) }

  // Each table follows its model word's pattern, and the evidence that it's ranked by is true.
  claim if succeeds and is_read_as_typed {
    every proposal in result.proposals { @is_sound(proposal, @query(known).as_letters) }
  }

  // No pattern that fits is left out, or ranked lower than its own examples would put it.
  claim if succeeds and is_read_as_typed {
    @leaves_none_out(result.proposals, @query(known).as_letters)
  }

  // Every example is reproduced from any of its forms, and no guess comes ahead of it.
  claim if succeeds and is_read_as_typed { examples_come_first(result.proposals) }
  claim if succeeds { @reproduces_examples(result.proposals, known) }

  // The option changes nothing unless a form is capitalized. Then the examples that were typed come
  // first, the other tables are in order, and none that the small spelling gets is lost.
  claim if succeeds and is_read_as_typed { result.proposals == @query(known).proposals() }

  claim if succeeds and not is_read_as_typed {
    is_ranked_after(result.proposals, @query(known).typed_examples())
  }

  claim if succeeds and not is_read_as_typed {
    @query(known).has_with_capitals(result.proposals, @query(known).in_small_letters().proposals())
  }

  // There's a question whenever a reader has a choice, and it's about a form that shows the choice.
  claim if succeeds and result.question is none {
    every slot in 0..@slots.size { not is_disputed(result.proposals, slot) }
  }

  claim if succeeds and result.question is some(name) {
    not known.any(pair => pair.0 == name)
      and any slot, each in @slots { each == name and is_disputed(result.proposals, slot) }
  }

  claim succeeds == (@is_consistent(known) and known.any(pair => not pair.1.is_empty()))
  claim if fails error { @is_at_fault(known, error) }
  claim terminates

  query = @query(known)
  proposals = if capitals and known.any(pair => is_capitalized(pair.1)) {
    query.capitalized_proposals()
  } else {
    query.proposals()
  }

  question = best_question(proposals, @slots.size).map(slot => @slots[slot])
  Inflection { proposals, question }
}

// A way of inflecting, and the example words that follow it.
pub data Pattern {
  // One for each slot, with numbers for the letters that stay constant, as in "ge{1}u{2}en", and
  // names for any copies of them, as in "{1}-{stem}".
  templates: List<Text>,
  words: List<Text>,
  indexes: List<Size>,  // Each word's position in the list of examples.
}

// Lists the patterns that were learned, those with the most examples first.
pub fn Model.patterns(self) -> List<Pattern> {
  claim terminates
  claim result.size == @groups.size
  claim every group in @groups {
    any pattern in result { @shows(pattern, group) }
  }

  claim every pattern in result {
    any group in @groups { @shows(pattern, group) }
  }

  var patterns = @groups.map(group => Pattern {
    templates: group.pattern.template_texts(),
    words: group.members.map(member => headword(@examples[member.example])),
    indexes: group.members.map(member => member.example),
  })

  prove every at, group in @groups { @shows(patterns[at], group) }
  patterns.sort_by(pattern => -pattern.words.size)
  patterns
}

// A word is named by the first form that it has.
fn headword(forms: [Text]) -> Text {
  proved require any form in forms { not form.is_empty() }
  claim is_headword(result, forms)

  forms.first_where(form => not form.is_empty()) else panic("learn refuses a table with no forms")
}
