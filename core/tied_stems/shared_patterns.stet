// Finds the patterns that words share by a stem which ties with the one that they have alone.
//
// Fahima and yafhamu share f+a+m, but also f+h+m and a+h+m, and only other verbs can show which is
// the stem. A form may have a stem in several places too, so a word with many forms has
// exponentially many patterns. Those aren't listed. They're drafted one slot at a time, and a draft
// is dropped as soon as an earlier suggestion has all the words that it may still spell.

import ../affix { affix_of }
import ../fit { KnownForm, all_forms, fit }
import ../letters { Letters, occurs_at }
import ../members { Member, is_suggestible, stem_is_short }
import ../pattern { Pattern, Separation, Table, Template, are_words }
import ../stem { Stem, find_from }
import ./separations { Layout, layouts_of, limit_for, tied_stems }

// The layouts that a slot's form may have. It's none if the word has no such form.
type Options = List<Layout>?

type Choice = no_form | not_yet | chosen(Layout)

// A choice for each slot, and the examples that the chosen layouts spell.
data Draft { choices: List<Choice>, examples: List<Size> }

// For each example, all the examples of each suggestion that spells it.
type Suggested { by_example: Map<Size, List<Frozen<Set<Size>>>> = Map() }

// An example, with what `letter_bits` gives for its forms.
data Word { example: Size, bits: u64 }

// Returns more patterns to suggest, each with the stem of the first example that it spells. `own`
// has the examples of `batch` with the stems that they have alone, and `spelled` has the examples
// of each pattern that's been suggested already.
pub fn shared_patterns(
  tables: [Table],
  batch: [Size],
  own: [Member],
  spelled: [List<Size>],
) -> List<Separation> {
  proved require are_words(tables) and are_among(batch, tables)
  proved require every member in own { member.example < tables.size }
  claim every each in result { is_suggestible(each, batch, tables) }

  var suggested = Suggested {}
  for examples in spelled { suggested.add(examples) }

  words = batch.map(example => Word { example, bits: letter_bits(tables[example]) })
  var tried = Set<List<Options>>(), found = List<Separation>()
  for member in own {
    invariant every each in found { is_suggestible(each, batch, tables) }

    table = tables[member.example]
    limit = limit_for(table)
    for stem in tied_stems(table, member.stem, limit) {
      options = table.map(form => options_for(form, stem, limit))
      if not tried.add(options) { continue }
      examples = candidates(options, words, tables)
      for draft in finished(options, examples, tables, suggested, limit) {
        if suggested.covers(draft.examples) { continue }
        found.push(draft.separation(tables) else continue)
        if draft.examples.size == batch.size { return found }
        suggested.add(draft.examples)
      }
    }
  }

  found
}

fn options_for(form: [Char], stem: [Letters], limit: Size) -> Options {
  if form.is_empty() { none } else { layouts_of(form, stem, limit) }
}

// A finished draft's pattern, with its first example cut as early as it can be.
fn Draft.separation(self, tables: [Table]) -> Separation? {
  proved require are_words(tables) and are_among(@examples, tables)
  proved require every table in tables { table.size == @choices.size }
  claim if result is some(first) { is_suggestible(first, @examples, tables) }

  pattern = try pattern_of(@choices)
  table = tables[try @examples.first()]
  stem = (try fit(pattern, all_forms(table))).stem_near(List.filled(pattern.piece_count, 0))
  proof stem_is_short(pattern, stem, table)
  Separation { pattern, stem }
}

// Rules out most examples for far less work than a fit.
fn candidates(options: [Options], words: [Word], tables: [Table]) -> List<Size> {
  proved require every word in words { word.example < tables.size }
  proved require every table in tables { table.size == options.size }
  claim every example in result {
    any word in words { word.example == example }
  }

  // All the layouts of a form add the same letters.
  added = letter_bits(options.flat_map(each => copy each?.first() else List<Letters>()))
  var found = List<Size>()
  for word in words {
    if (word.bits & added) == added and may_fit(tables[word.example], options) {
      found.push(word.example)
    }
  }

  found
}

// Has a bit for each of the letters, which it shares with other letters.
fn letter_bits(parts: [Letters]) -> u64 {
  var bits: u64 = 0
  for part in parts {
    for letter in part { bits |= u64(1) << (Int(letter) % 64) }
  }

  bits
}

// Whether each form has the affixes of one of its slot's layouts.
fn may_fit(table: [Letters], options: [Options]) -> Bool {
  proved require table.size == options.size

  for slot, form in table {
    may_match = match options[slot] {
      some(layouts) => layouts.any(layout => has_affixes(form, layout))
      none => form.is_empty()
    }

    if not may_match { return false }
  }

  true
}

fn has_affixes(form: [Char], layout: Layout) -> Bool {
  suffix = layout[layout.size - 1]
  occurs_at(form, layout[0], 0)
    and occurs_at(form, suffix, form.size - suffix.size)
    and layout.all(affix => find_from(form, affix, 0) is not none)
}

// Chooses a layout for each slot that has several. The drafts with the most words come first.
fn finished(
  options: [Options],
  examples: [Size],
  tables: [Table],
  suggested: Suggested,
  limit: Size,
) -> List<Draft> {
  proved require are_among(examples, tables)
  claim every draft in result { draft.is_within(options.size, examples) }

  if suggested.covers(examples) { return [] }
  settled = options.map(each => first_choice(each))
  var drafts: List<Draft> = [Draft.new(settled, examples, tables)]
  for slot, each in options {
    invariant every draft in drafts { draft.is_within(options.size, examples) }

    layouts = each else continue
    if layouts.size == 1 { continue }
    drafts = drafts.flat_map(draft => draft.with_each(layouts, slot, tables, suggested))
    drafts.sort_by(draft => -draft.examples.size)
    drafts = without_repeats(drafts, tables, limit)
  }

  drafts
}

// A slot is settled from the start unless it has several layouts.
fn first_choice(options: Options) -> Choice {
  layouts = options else return :no_form
  if layouts.size == 1 { :chosen(layouts[0]) } else { :not_yet }
}

// Keeps the examples that the chosen layouts spell. That's all of them if none has been chosen.
fn Draft.new(take choices: List<Choice>, examples: [Size], tables: [Table]) -> Draft {
  proved require are_among(examples, tables)
  claim result.is_within((old choices).size, examples)

  pattern = pattern_of(choices) else return Draft { choices, examples }
  spelled = examples.filter(example => not stems_of(tables[example], pattern, 1).is_empty())
  Draft { choices, examples: spelled }
}

// Returns a draft for each of the slot's layouts that may still lead to a new suggestion.
fn Draft.with_each(
  self,
  layouts: [Layout],
  slot: Size,
  tables: [Table],
  suggested: Suggested,
) -> List<Draft> {
  proved require slot < @choices.size and are_among(@examples, tables)
  claim every draft in result { draft.is_within(@choices.size, @examples) }

  if suggested.covers(@examples) { return [] }
  var found = List<Draft>()
  for layout in layouts {
    var choices = copy @choices
    choices[slot] = :chosen(layout)
    draft = Draft.new(choices, @examples, tables)
    if not suggested.covers(draft.examples) { found.push(draft) }
  }

  found
}

// Drafts that spell the same words from the same stems can go on in the same ways.
fn without_repeats(take drafts: List<Draft>, tables: [Table], limit: Size) -> List<Draft> {
  proved require every draft in drafts { are_among(draft.examples, tables) }
  claim every kept in result { (old drafts).has(kept) }

  if drafts.size < 2 { return drafts }
  var seen = Set<List<(Size, List<Stem>)>>(), kept = List<Draft>()
  for draft in take drafts {
    if kept.size == limit { break }
    pattern = pattern_of(draft.choices) else continue
    stems = draft.examples.map(example => (example, stems_of(tables[example], pattern, limit)))
    if seen.add(stems) { kept.push(draft) }
  }

  kept
}

// The stems from which the pattern spells the table, in the slots that it has a template for.
fn stems_of(table: [Letters], pattern: Pattern, limit: Size) -> List<Stem> {
  var known = List<KnownForm>()
  for slot, template in pattern.templates {
    if template is not none and table.get(slot) is some(letters) {
      known.push(KnownForm { slot, letters })
    }
  }

  if known.all(form => form.letters.is_empty()) { return [] }
  found = fit(pattern, known) else return []
  found.stems(limit)
}

// The pattern has a template for each layout that's been chosen. Returns none if none has a piece.
fn pattern_of(choices: [Choice]) -> Pattern? {
  claim if result is some(pattern) {
    pattern.is_plain() and pattern.templates.size == choices.size
  }

  templates = choices.map(choice => template_of(choice))
  gap_count = try templates.filter_map(each => each?.affixes.size).first()
  Pattern.of(gap_count - 1, templates)
}

fn template_of(choice: Choice) -> Template? {
  claim if result is some(template) { not template.has_copies }

  :chosen(layout) = choice else return none
  Template.new(layout.map(letters => affix_of(letters)))
}

fn Suggested.add(edit self, examples: [Size]) {
  all = Frozen.of(Set.of(examples))
  for example in examples { @by_example.get_or_insert(example, []).push(all) }
}

// Whether one suggestion spells all the examples.
fn Suggested.covers(self, examples: [Size]) -> Bool {
  first = examples.first() else return true
  sets = @by_example.get(first) else return false
  sets.any(set => examples.all(example => set.has(example)))
}

spec fn are_among(examples: [Size], tables: [Table]) -> Bool {
  every example in examples { example < tables.size }
}

// Whether it has a choice for each slot, and none but these examples.
spec fn Draft.is_within(self, slot_count: Int, examples: [Size]) -> Bool {
  @choices.size == slot_count and every example in @examples { examples.has(example) }
}
