// Learns how words inflect from example tables, and proposes the forms of a new word by analogy.
//
// A table has one form for each slot, such as "plural" or "past". An empty form means that the word
// has no such form, as "scissors" has no singular.

pub module

// The words come from an app's own users, so none may be able to stop it.
must not panic

part proofs/analogy

import unicode
import ./core/capitals {
  TypedCapital, capitalized_as, capitals_typed_in, is_capitalized, uncapitalized,
}
import ./core/casings { other_casings }
import ./core/copying/merging { merge_groups, only_merges }
import ./core/fit { KnownForm, are_usable, gives }
import ./core/grouping { group_tables }
import ./core/groups { Group, are_all_apart }
import ./core/guess { agrees, agrees_in_nfc, guess, has_letters, longest_ending, shares_ending }
import ./core/letters { Letters, letters_of, text_of }
import ./core/loose_fit { tangles_in }
import ./core/members { are_spelled, lists }
import ./core/pattern { Table }
import ./core/question { best_question, is_disputed }
import ./core/ranking { has_no_repeats, is_ranked, is_ranked_after, may_precede, rank, rank_after }
import ./core/stem { Stem }

// What was learned from a set of example tables.
pub type Model {
  pub readonly slots: List<Text>,
  pub readonly examples: List<List<Text>>,
  tables: List<Table>,  // The examples, as letters.
  groups: List<Group>,
  group_of: List<Size>,  // For each example, the position of its group.
}
  claim are_distinct(@slots)
  claim @tables.size == @examples.size
  claim every at, forms in @examples { forms.size == @slots.size and spells(@tables[at], forms) }
  claim every forms in @examples {
    any form in forms { not form.is_empty() }
  }

  // Each example is in one group, whose pattern spells it, and no two groups could be one.
  claim every group in @groups { are_spelled(group.members, group.pattern, @tables) }
  claim @group_of.size == @examples.size
  claim every example, at in @group_of { at < @groups.size and lists(@groups[at].members, example) }
  claim are_all_apart(@groups, @tables)

// An `example` is a position in the list of examples, from 0.
pub type LearnError =
  | no_slots
  | repeated_slot(Text)
  | wrong_form_count(example: Size)
  | no_forms(example: Size)

pub LearnError is Shown {
  fn text(self) -> Text {
    match self {
      :no_slots => "there are no slots"
      :repeated_slot(slot) => "the slot \"{slot}\" is listed twice"
      :wrong_form_count(example) =>
        "the example at index {example} doesn't have one form for each slot"
      :no_forms(example) => "the example at index {example} has only empty forms"
    }
  }
}

// Learns from tables that each list one word's forms, in the order of `slots`. With `copying`, a
// pattern may repeat letters of the word, as in buku, buku-buku and in stop, stopped.
pub fn learn(slots: [Text], examples: [List<Text>], copying: Bool = false) -> Model
    fails LearnError {
  claim terminates
  claim if succeeds { result.slots == slots and result.examples == examples }

  // Copying only merges, and without it nothing is merged.
  claim if succeeds { only_merges(group_tables(result.tables), result.groups) }
  claim if succeeds and not copying { result.groups == group_tables(result.tables) }
  claim succeeds
    == (slots.size > 0 and are_distinct(slots) and every forms in examples {
      forms.size == slots.size and forms.any(form => not form.is_empty())
    })

  // A refusal names a real fault, so that an app can point its user to it.
  claim if fails :no_slots { slots.size == 0 }
  claim if fails :repeated_slot(slot) {
    any at, name in slots { name == slot and slots[..at].has(slot) }
  }

  claim if fails :wrong_form_count(at) { at < examples.size and examples[at].size != slots.size }
  claim if fails :no_forms(at) {
    at < examples.size and examples[at].all(form => form.is_empty())
  }

  if slots.is_empty() { fail :no_slots }
  var seen = Set<Text>()
  for at, slot in slots {
    invariant every name in seen { slots[..at].has(name) }

    if not seen.add(slot) { fail :repeated_slot(slot) }
  }

  for at, forms in examples {
    if forms.size != slots.size { fail :wrong_form_count(at) }
    if forms.all(form => form.is_empty()) { fail :no_forms(at) }
  }

  tables = examples.map(forms => forms.map(form => letters_of(form)))
  plain = group_tables(tables)
  groups = if copying { merge_groups(plain, tables) } else { plain }
  Model { slots, examples, tables, groups, group_of: index_groups(groups, examples.size) }
}

// Returns the position of each example's group.
fn index_groups(groups: [Group], example_count: Size) -> List<Size> {
  proved require every group in groups {
    every member in group.members { member.example < example_count }
  }

  claim result.size == example_count
  claim every group in groups {
    every member in group.members {
      result[member.example] < groups.size
        and lists(groups[result[member.example]].members, member.example)
    }
  }

  var group_of = List.filled(example_count, Size(0))
  for at, group in groups {
    for member in group.members { group_of[member.example] = at }
  }

  group_of
}

// A proposed table, with its model word and the evidence for its rank.
pub type Proposal = ranking.Proposal

pub data Inflection {
  // The best is first, and no table is listed twice. It's empty if no pattern fits.
  proposals: List<Proposal>,

  // The slot whose form would best tell the proposals apart. It's none if they all read the same.
  question: Text?,
}

pub type InflectError = no_known_form | unknown_slot(Text) | conflicting_forms(slot: Text)

pub InflectError is Shown {
  fn text(self) -> Text {
    match self {
      :no_known_form => "at least one form that isn't empty has to be known"
      :unknown_slot(slot) => "there's no slot named \"{slot}\""
      :conflicting_forms(slot) => "the slot \"{slot}\" was given two different forms"
    }
  }
}

// Proposes tables for a word, given some of its forms as `(slot, form)` pairs. With `capitals`, a
// form such as "Kikombe" is inflected like "kikombe", and the forms that are filled in get a
// capital.
pub fn Model.inflect(self, known: [(Text, Text)], capitals: Bool = false) -> Inflection
    fails InflectError {
  spec is_read_as_typed = not capitals or every pair in known { not is_capitalized(pair.1) }

  // No table contradicts the caller.
  claim if succeeds {
    every proposal in result.proposals { @has_forms(proposal.forms, known) }
  }

  claim if succeeds { has_no_repeats(result.proposals) }
  claim if succeeds and is_read_as_typed { is_ranked(result.proposals) }

  // Each table follows its model word's pattern, and the evidence that it's ranked by is true.
  claim if succeeds and is_read_as_typed {
    every proposal in result.proposals { @is_sound(proposal, @read_known(known)) }
  }

  // No pattern that fits is left out, or ranked lower than its own examples would put it.
  claim if succeeds and is_read_as_typed { @leaves_none_out(result.proposals, @read_known(known)) }

  // Every example is reproduced from any of its forms, and no guess comes ahead of it.
  claim if succeeds and is_read_as_typed { examples_come_first(result.proposals) }
  claim if succeeds { @reproduces_examples(result.proposals, known) }

  // The option changes nothing unless a form is capitalized. Then the examples that were typed come
  // first, the other tables are in order, and none that the small spelling gets is lost.
  claim if succeeds and is_read_as_typed {
    result.proposals == @proposals_for(known, @read_known(known))
  }

  claim if succeeds and not is_read_as_typed {
    is_ranked_after(result.proposals, @typed_examples(known, @read_known(known)))
  }

  claim if succeeds and not is_read_as_typed {
    @has_with_capitals(result.proposals, @small_proposals(known), known)
  }

  // There's a question whenever a reader has a choice, and it's about a form that shows the choice.
  claim if succeeds and result.question is none {
    every slot in 0..@slots.size { not is_disputed(result.proposals, slot) }
  }

  claim if succeeds and result.question is some(name) {
    not known.any(pair => pair.0 == name)
      and any slot, each in @slots { each == name and is_disputed(result.proposals, slot) }
  }

  claim succeeds == (@is_consistent(known) and known.any(pair => not pair.1.is_empty()))
  claim if fails error { @is_at_fault(known, error) }
  claim terminates

  forms = @read_known(known)
  proposals = if capitals and known.any(pair => is_capitalized(pair.1)) {
    @capitalized_proposals(known, forms)
  } else {
    @proposals_for(known, forms)
  }

  question = best_question(proposals, @slots.size).map(slot => @slots[slot])
  Inflection { proposals, question }
}

// The proposals for the forms just as they were typed.
fn Model.proposals_for(self, known: [(Text, Text)], forms: [KnownForm]) -> List<Proposal> {
  proved require @is_consistent(known)
    and @are_read_from(forms, known)
    and are_usable(forms, @slots.size)
  claim every each in result { @is_sound(each, forms) and @has_forms(each.forms, known) }
  claim is_ranked(result) and has_no_repeats(result) and examples_come_first(result)
  claim @leaves_none_out(result, forms) and @reproduces_examples(result, known)

  candidates = @typed_candidates(known, forms)
  spec unranked = candidates
  proposals = rank(candidates)
  proof ranking_keeps_all(self, unranked, proposals, forms)
  proof examples_rank_first(self, unranked, proposals, forms)
  proposals
}

// The proposals for a word that was typed with a capital.
fn Model.capitalized_proposals(self, known: [(Text, Text)], forms: [KnownForm]) -> List<Proposal>
    fails InflectError {
  proved require @is_consistent(known)
    and @are_read_from(forms, known)
    and are_usable(forms, @slots.size)
  claim succeeds and every each in result { @has_forms(each.forms, known) }
  claim succeeds and has_no_repeats(result) and @reproduces_examples(result, known)
  claim succeeds and is_ranked_after(result, @typed_examples(known, forms))
  claim succeeds and @has_with_capitals(result, @small_proposals(known), known)

  found = @small_proposals(known) + @other_candidates(forms, @read_known(in_small_letters(known)))
  capitals = @typed_capitals(known)
  rank_after(
    @typed_examples(known, forms),
    found.map(each => @with_capitals(each, known, capitals)),
  )
}

// An example may have a capital of its own, and then it comes back as it was given.
fn Model.typed_examples(self, known: [(Text, Text)], forms: [KnownForm]) -> List<Proposal> {
  proved require @is_consistent(known)
    and @are_read_from(forms, known)
    and are_usable(forms, @slots.size)
  claim every each in result {
    each.is_example and @is_sound(each, forms) and @has_forms(each.forms, known)
  }

  claim has_no_repeats(result) and is_ranked(result) and @reproduces_examples(result, known)

  @proposals_for(known, forms).filter(each => each.is_example)
}

// What's proposed for the same word with a small first letter.
fn Model.small_proposals(self, known: [(Text, Text)]) -> List<Proposal> fails InflectError {
  claim succeeds
    == (@is_consistent(in_small_letters(known)) and known.any(pair => not pair.1.is_empty()))
  claim if succeeds {
    every each in result { each.forms.size == @slots.size }
  }

  small = in_small_letters(known)
  @proposals_for(small, @read_known(small))
}

// The candidates of the patterns that don't fit the small spelling, but do fit what was typed.
fn Model.other_candidates(self, typed: [KnownForm], small: [KnownForm]) -> List<Proposal> {
  proved require are_usable(typed, @slots.size) and are_usable(small, @slots.size)
  claim every each in result { each.forms.size == @slots.size }

  var others = List<Proposal>()
  for casing, groups in other_casings(@groups, @tables, typed, small) {
    for each in @candidates(casing) {
      // An example may stand for another group's guess. One that was typed gets no capitals.
      is_wanted = if each.is_example {
        not agrees(@tables[each.model_index], typed)
      } else {
        groups.has(@group_of[each.model_index])
      }

      if is_wanted { others.push(each) }
    }
  }

  others
}

fn in_small_letters(known: [(Text, Text)]) -> List<(Text, Text)> {
  known.map(pair => (pair.0, uncapitalized(pair.1)))
}

// They're in the order of their slots, since the earlier of two for one small letter counts.
fn Model.typed_capitals(self, known: [(Text, Text)]) -> List<TypedCapital> {
  capitals_typed_in(@slots.filter_map(name => known.first_where(pair => pair.0 == name)?.1))
}

// Puts a capital on each form that's filled in, and the caller's own text in the known slots.
fn Model.with_capitals(
  self,
  proposal: Proposal,
  known: [(Text, Text)],
  capitals: [TypedCapital],
) -> Proposal {
  proved require proposal.forms.size == @slots.size and @is_consistent(known)
  proved require capitals == @typed_capitals(known)
  claim @has_forms(result.forms, known) and @shows_capitals(result.forms, proposal.forms, known)

  forms = proposal.forms.map(form => capitalized_as(form, capitals))
  Proposal { ..proposal, forms: @as_typed(forms, known) }
}

fn Model.read_known(self, known: [(Text, Text)]) -> List<KnownForm> fails InflectError {
  claim if succeeds { @are_read_from(result, known) }
  claim if succeeds { are_usable(result, @slots.size) }
  claim succeeds == (@is_consistent(known) and known.any(pair => not pair.1.is_empty()))
  claim if fails error { @is_at_fault(known, error) }

  var forms = List<KnownForm>()
  for (name, form) in known {
    slot = @slots.find(name) else fail :unknown_slot(name)
    if known.any(other => other.0 == name and other.1 != form) { fail :conflicting_forms(name) }
    forms.push(KnownForm { slot, letters: letters_of(form) })
  }

  if forms.all(form => form.letters.is_empty()) { fail :no_known_form }
  forms
}

// The candidates, with the caller's own text in the known slots.
fn Model.typed_candidates(self, known: [(Text, Text)], forms: [KnownForm]) -> List<Proposal> {
  proved require @is_consistent(known)
    and @are_read_from(forms, known)
    and are_usable(forms, @slots.size)
  claim every each in result { @is_sound(each, forms) and @has_forms(each.forms, known) }
  claim @leaves_none_out(result, forms)
  claim @reproduces_examples(result, known)

  candidates = @candidates(forms)
  var typed = List<Proposal>()
  for each in candidates {
    invariant every done, proposal in typed {
      is_typed_from(proposal, candidates[done], forms)
        and @has_forms(proposal.forms, known)
        and if @has_forms(candidates[done].forms, known) {
          proposal.forms == candidates[done].forms
        }
    }

    proposal = Proposal { ..each, forms: @as_typed(each.forms, known) }
    typed.push(proposal)
  }

  proof typing_keeps_all(self, candidates, typed, forms)

  typed
}

// Letters ignore how an accent was encoded, but callers get back exactly what they passed.
fn Model.as_typed(self, forms: [Text], known: [(Text, Text)]) -> List<Text> {
  proved require forms.size == @slots.size
  claim result.size == @slots.size
  claim if @is_consistent(known) { @has_forms(result, known) }
  claim every slot, form in result {
    form == forms[slot] or any pair in known { pair.0 == @slots[slot] and pair.1 == form }
  }

  claim if @has_forms(forms, known) { result == forms }

  List.filled_by(
    @slots.size,
    slot => known.first_where(pair => pair.0 == @slots[slot])?.1 else forms[slot],
  )
}

fn Model.candidates(self, known: [KnownForm]) -> List<Proposal> {
  proved require are_usable(known, @slots.size)
  claim every each in result { @is_candidate(each, known) }
  claim every at, table in @tables {
    if has_letters(table, known) {
      any each in result { each.forms == @examples[at] and each.is_example }
    }
  }

  claim @leaves_none_out(result, known)

  matches = @matching_examples(known)
  guesses = @guesses(known, matches)
  proof together_cover_all(self, matches, guesses, known)
  matches + guesses
}

// Proposes each example that has the known forms, just as it was given.
fn Model.matching_examples(self, known: [KnownForm]) -> List<Proposal> {
  proved require are_usable(known, @slots.size)
  claim @are_matches(result, known, @tables.size)

  var matches = List<Proposal>()
  for at, table in @tables {
    invariant @are_matches(matches, known, at)

    if not agrees(table, known) { continue }
    matches.push(Proposal {
      forms: @examples[at],
      model_word: headword(@examples[at]),
      model_index: at,
      is_example: true,
      shared_ending: longest_ending(table, known),
      example_count: @groups[@group_of[at]].members.size,
    })
  }

  matches
}

// Proposes a table for each pattern that fits, unless one of `matches` already speaks for it.
fn Model.guesses(self, known: [KnownForm], matches: [Proposal]) -> List<Proposal> {
  proved require are_usable(known, @slots.size)
  proved require @are_matches(matches, known, @tables.size)
  claim every each in result { @is_candidate(each, known) }
  claim every group in @groups { @is_covered(group, matches, result, known) }

  matched_groups = Set.of(matches.map(each => @group_of[each.model_index]))

  // Letters can differ and still read the same, as when a pattern puts an accent after an "e".
  matched_tables = Set.of(matches.map(each => texts_of(@tables[each.model_index])))
  tangles = tangles_in(known)
  var guesses = List<Proposal>()
  for at, group in @groups {
    invariant every each in guesses { @is_candidate(each, known) }
    invariant every done in @groups[..at] { @is_covered(done, matches, guesses, known) }

    prove every each in matches {
      if @group_of[each.model_index] == at { @stands_for(each, group, known) }
    }

    if matched_groups.has(at) { continue }
    found = guess(group, @tables, known, tangles) else continue
    forms = texts_of(found.table)
    prove every each in matches {
      if is_text_of(forms, @tables[each.model_index]) { @stands_for(each, group, known) }
    } by {
      match_stands_in(self, each, group, found.table, forms, known)
    }

    if matched_tables.has(forms) { continue }
    proposal = Proposal {
      forms,
      model_word: headword(@examples[found.model]),
      model_index: found.model,
      is_example: false,
      shared_ending: found.shared_ending,
      example_count: group.members.size,
    }

    proof has_one_group(self, at)
    prove reads_as(proposal.forms, found.table) and is_made_by(proposal.forms, group, known)
    prove @is_candidate(proposal, known) and @stands_for(proposal, group, known)
    guesses.push(proposal)
  }

  guesses
}

fn texts_of(table: [Letters]) -> List<Text> {
  claim is_text_of(result, table)

  table.map(form => text_of(form))
}

// A way of inflecting, and the example words that follow it.
pub data Pattern {
  // One for each slot, with numbers for the letters that stay constant, as in "ge{1}u{2}en", and
  // names for any copies of them, as in "{1}-{stem}".
  templates: List<Text>,
  words: List<Text>,
  indexes: List<Size>,  // Each word's position in the list of examples.
}

// Lists the patterns that were learned, those with the most examples first.
pub fn Model.patterns(self) -> List<Pattern> {
  claim terminates
  claim result.size == @groups.size
  claim every group in @groups {
    any pattern in result { @shows(pattern, group) }
  }

  claim every pattern in result {
    any group in @groups { @shows(pattern, group) }
  }

  var patterns = @groups.map(group => Pattern {
    templates: group.pattern.template_texts(),
    words: group.members.map(member => headword(@examples[member.example])),
    indexes: group.members.map(member => member.example),
  })

  prove every at, group in @groups { @shows(patterns[at], group) }
  patterns.sort_by(pattern => -pattern.words.size)
  patterns
}

// A word is named by the first form that it has.
fn headword(forms: [Text]) -> Text {
  proved require any form in forms { not form.is_empty() }
  claim is_headword(result, forms)

  forms.first_where(form => not form.is_empty()) else panic("learn refuses a table with no forms")
}

// The claims above are written in terms of these definitions.

// Whether a table has each of the known forms in its slot, byte for byte.
pub spec fn Model.has_forms(self, forms: [Text], known: [(Text, Text)]) -> Bool {
  forms.size == @slots.size and every pair in known {
    any slot, name in @slots { name == pair.0 and forms[slot] == pair.1 }
  }
}

// Whether a proposal is what it says it is. An example's forms are the very text that was given.
spec fn Model.is_sound(self, proposal: Proposal, known: [KnownForm]) -> Bool {
  proposal.forms.size == @slots.size
    and @has_true_evidence(proposal, known)
    and is_made_by(proposal.forms, @group_for(proposal), known)
    and if proposal.is_example {
      is_retyped(proposal.forms, @examples[proposal.model_index], known)
    }
}

spec fn Model.leaves_none_out(self, proposals: [Proposal], known: [KnownForm]) -> Bool {
  every group in @groups {
    if fits(group, known) {
      any proposal in proposals { @stands_for(proposal, group, known) }
    }
  }
}

// Whether each example that has the known forms is proposed just as it was given.
spec fn Model.reproduces_examples(self, proposals: [Proposal], known: [(Text, Text)]) -> Bool {
  every example in @examples {
    if @has_forms(example, known) {
      any proposal in proposals { proposal.forms == example and proposal.is_example }
    }
  }
}

// Whether each of the small spelling's tables is proposed, with capitals.
spec fn Model.has_with_capitals(
  self,
  proposals: [Proposal],
  small: [Proposal],
  known: [(Text, Text)],
) -> Bool {
  every each in small {
    any proposal in proposals { @shows_capitals(proposal.forms, each.forms, known) }
  }
}

// Whether each form that isn't known reads as the small one does with a capital.
spec fn Model.shows_capitals(self, forms: [Text], small: [Text], known: [(Text, Text)]) -> Bool {
  forms.size == @slots.size and small.size == @slots.size and every slot, name in @slots {
    (any pair in known { pair.0 == name })
      or unicode.nfc(forms[slot])
        == unicode.nfc(capitalized_as(small[slot], @typed_capitals(known)))
  }
}

// The group of a proposal's model word.
spec fn Model.group_for(self, proposal: Proposal) -> Group {
  require proposal.model_index < @examples.size

  @groups[@group_of[proposal.model_index]]
}

spec fn Model.has_true_evidence(self, proposal: Proposal, known: [KnownForm]) -> Bool {
  proposal.model_index < @examples.size
    and is_headword(proposal.model_word, @examples[proposal.model_index])
    and proposal.is_example == has_letters(@tables[proposal.model_index], known)
    and proposal.example_count == @group_for(proposal).members.size
    and shares_ending(@tables[proposal.model_index], known, proposal.shared_ending)
    and not @has_ending(@group_for(proposal), known, proposal.shared_ending + 1)
}

// Whether one of the group's examples shares this many final letters with a known form.
spec fn Model.has_ending(self, group: Group, known: [KnownForm], count: Int) -> Bool {
  any member in group.members {
    member.example < @tables.size and shares_ending(@tables[member.example], known, count)
  }
}

spec fn fits(group: Group, known: [KnownForm]) -> Bool {
  any stem: Stem { gives(group.pattern, stem, known) }
}

// Whether the group's pattern makes all of these forms, and the known ones, from one stem.
spec fn is_made_by(forms: [Text], group: Group, known: [KnownForm]) -> Bool {
  any table: Table {
    group.pattern.can_spell(table) and agrees_in_nfc(table, known) and reads_as(forms, table)
  }
}

// Whether the proposal is a table of the group's, with evidence at least as good as the group's.
spec fn Model.stands_for(self, proposal: Proposal, group: Group, known: [KnownForm]) -> Bool {
  is_made_by(proposal.forms, group, known)
    and not @has_ending(group, known, proposal.shared_ending + 1)
    and (proposal.is_example
      or proposal.example_count >= group.members.size
      or not @has_ending(group, known, proposal.shared_ending))
}

spec fn examples_come_first(proposals: [Proposal]) -> Bool {
  every j in 0..proposals.size {
    every i in 0..j { proposals[i].is_example or not proposals[j].is_example }
  }
}

// Whether the forms are the table's, however their accents are encoded.
spec fn reads_as(forms: [Text], table: [Letters]) -> Bool {
  forms.size == table.size and every slot, form in forms {
    form == text_of(table[slot]) or text_of(letters_of(form)) == text_of(table[slot])
  }
}

// Whether the tables are the same, but for how the known forms are encoded.
spec fn is_retyped(typed: [Text], forms: [Text], known: [KnownForm]) -> Bool {
  typed.size == forms.size and every slot, text in typed {
    text == forms[slot]
      or any form in known { form.slot == slot and form.letters == letters_of(text) }
  }
}

spec fn is_headword(word: Text, forms: [Text]) -> Bool {
  word.size > 0 and any slot, form in forms {
    form == word and every earlier in forms[..slot] { earlier.size == 0 }
  }
}

spec fn Model.shows(self, pattern: Pattern, group: Group) -> Bool {
  pattern.indexes.size == group.members.size
    and pattern.words.size == group.members.size
    and every at, member in group.members {
      pattern.indexes[at] == member.example
        and member.example < @examples.size
        and is_headword(pattern.words[at], @examples[member.example])
    }
}

spec fn spells(table: [Letters], forms: [Text]) -> Bool {
  table.size == forms.size and every slot, form in forms { table[slot] == letters_of(form) }
}

// Whether each known form names a slot, and no slot has two different ones.
pub spec fn Model.is_consistent(self, known: [(Text, Text)]) -> Bool {
  every a in known {
    @slots.has(a.0) and every b in known { a.0 != b.0 or a.1 == b.1 }
  }
}

// Whether the known forms have the fault that the error names.
spec fn Model.is_at_fault(self, known: [(Text, Text)], error: InflectError) -> Bool {
  match error {
    :no_known_form => every pair in known { pair.1.is_empty() }
    :unknown_slot(name) => not @slots.has(name) and any pair in known { pair.0 == name }
    :conflicting_forms(name) => any a in known {
      any b in known { a.0 == name and b.0 == name and a.1 != b.1 }
    }
  }
}

spec fn are_distinct(names: [Text]) -> Bool {
  every j in 0..names.size {
    every i in 0..j { names[i] != names[j] }
  }
}
